// Four days at a made-up shop, which the page shows until there's a real one.
import time
import ./cash_up { figures_of }
import ./money { Count, Currency, NetAmount }
import ./shift { Payment, Shift }

// `counts` run from $100 bills down to pennies. The register's totals are worked out from the
// differences that the shift should end with.
data Sketch {
  counts: List<Count>,
  slips: List<NetAmount>,
  parcels: List<Payment> = [],
  payouts: List<Payment> = [],
  cash_difference: Int = 0,
  card_difference: Int = 0,
  note: Text = "",
}

const sketches: List<Sketch> = [
  Sketch { counts: [0, 1, 9, 6, 12, 0, 52, 0, 0, 66, 74, 55, 58], slips: [1420, 675, 2890] },
  Sketch {
    counts: [1, 0, 15, 8, 14, 1, 47, 0, 0, 58, 71, 52, 63],
    slips: [2215, 3960, 1149, 780],
    parcels: [Payment { amount: 4500, label: "Haddad" }],
    cash_difference: -35,
  },
  Sketch {
    counts: [0, 0, 12, 7, 11, 0, 49, 1, 0, 61, 68, 49, 54],
    slips: [999, 2450],
    cash_difference: 120,
  },
  Sketch {
    counts: [0, 2, 16, 9, 12, 0, 44, 0, 0, 52, 73, 51, 57],
    slips: [1875, 5230, 640, 2799],
    payouts: [Payment { amount: 1500, label: "Window cleaner" }],
    cash_difference: -1000,
    note: "Counted twice. The $10 never turned up.",
  },
  Sketch {
    counts: [0, 1, 10, 5, 13, 0, 51, 0, 0, 48, 70, 47, 66],
    slips: [3110, 1265, 890],
    parcels: [Payment { amount: 1999, label: "Novak" }],
  },
  Sketch {
    counts: [1, 0, 13, 8, 10, 0, 46, 0, 1, 44, 69, 50, 52],
    slips: [2640, 1500, 4385],
    cash_difference: -2000,
  },
  Sketch {
    counts: [0, 0, 14, 6, 12, 0, 43, 0, 0, 31, 66, 48, 59],
    slips: [745, 2280, 1630],
    parcels: [Payment { amount: 3200, label: "Moreau" }],
    cash_difference: 2000,
  },
  Sketch {
    counts: [1, 1, 14, 7, 13, 0, 28, 0, 0, 17, 64, 43, 61],
    slips: [1275, 1840, 3120, 899, 4605],
    parcels: [
      Payment { amount: 2450, label: "Okafor" },
      Payment { amount: 3800, label: "Lindqvist" },
    ],
    payouts: [Payment { amount: 2200, label: "Milk delivery" }],
    cash_difference: -1840,
    card_difference: 1840,
  },
]

// There are two shifts a day, and the last was yesterday evening.
pub fn example_shifts(today: time.Date) -> List<Shift> {
  List.filled_by(sketches.size, at => {
    date = today.plus_days((at - sketches.size).floor_div(2)) else today
    name = if at % 2 == 0 { "Morning" } else { "Evening" }
    filled_in(
      Shift { ..Shift.first("example-{at}", date, :usd, 20_000), number: at + 1, name },
      sketches[at],
    )
  })
}

fn filled_in(take shift: Shift, sketch: Sketch) -> Shift {
  for at, piece in Currency.usd.pieces() {
    if sketch.counts[at] > 0 { shift.set_count(piece, sketch.counts[at]) }
  }

  (shift.slips, shift.parcels, shift.payouts) = (sketch.slips, sketch.parcels, sketch.payouts)
  shift.note = sketch.note
  unrung = figures_of(shift)
  shift.register_cash = unrung.cash_difference - sketch.cash_difference
  shift.register_card = unrung.card_difference - sketch.card_difference
  shift
}
