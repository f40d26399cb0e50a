import ./cash_up { figures_of, paid }
import ./closing { shifts_under }
import ./helpers { balanced_shift, day, trip_after }
import ./ledger { in_order }
import ./plan { paid_in }
import ./shift { Payment }

fn trip_for(shifts: [Shift], choices: Choices = Choices {}) -> Trip? {
  safe_of(shifts, Trips.of([])).next_trip(shifts, choices, 1, day("2027-01-09"), "new")
}

test "change starts a shift only if the latest has been counted" {
  uncounted = Shift { ..balanced_shift(), id: "b", counts: Map() }
  expect trip_for([balanced_shift()])?.change_for?.id == "new"
  expect trip_for([balanced_shift(), uncounted])?.change_for?.id == "b"
  expect trip_for([balanced_shift()], choices: Choices { gets_change: false })
    is some(Trip { change_for: none, .. })
}

test "a trip is refused if any waiting shift isn't filled in, or if it would take nothing" {
  expect trip_for([Shift { ..balanced_shift(), id: "b", register_card: none }, balanced_shift()])
    is none
  expect trip_for([Shift { ..balanced_shift(), to_leave: 51_250 }]) is none
  expect trip_for([Shift { ..balanced_shift(), to_leave: 51_250 }], choices: Choices {
    banks_loose_coins: true,
  }) is not none
}

type Step =
  | count(shift: u8, kind: u8, count: u8)
  | parcel(shift: u8, cents: u16)
  | leave(shift: u8, cents: u16)
  | delete(shift: u8)
  | new_shift
  | record(Choices)
  | undo

// The edits go straight to what's saved, as they would from a tab that hasn't heard of any trip.
test "every piece is accounted for, whatever is counted, banked, deleted or undone" (
  steps: List<Step>,
) {
  var saved = Map.of([balanced_shift()], shift => (shift.id, shift)), made = List<Trip>()
  for turn, step in steps {
    shifts = in_order(shifts_under(Trips.of(made), saved))
    match step {
      :count(at, kind, count) => {
        var shift = copy shifts[at % shifts.size]
        shift.set_count(Currency.usd.pieces()[kind % 13], count)
        saved[shift.id] = Shift { ..shift, register_cash: 0 }
      }
      :parcel(at, amount) => {
        shift = shifts[at % shifts.size]
        saved[shift.id] = Shift { ..shift, parcels: [Payment { amount }] }
      }
      :leave(at, to_leave) => {
        shift = shifts[at % shifts.size]
        saved[shift.id] = Shift { ..shift, to_leave }
      }
      :delete(at) => if saved.size > 1 { _ = saved.swap_remove(shifts[at % shifts.size].id) }
      :new_shift => saved["s{turn}"] = next_shift(shifts, "s{turn}", day("2027-01-09"))
      :record(choices) => {
        safe = safe_of(shifts, Trips.of(made))
        if safe.next_trip(shifts, choices, turn, day("2027-01-09"), "s{turn}") is some(trip) {
          made.push(trip)
        }
      }
      :undo => _ = made.pop()
    }

    expect_all_accounted_for(shifts_under(Trips.of(made), saved), made)
  }
}

// The slow model shares out every shift again, and doesn't look at the trips' copies of the bags.
fn expect_all_accounted_for(shifts: [Shift], made: [Trip]) {
  expect Trips.of(made).all == made
  stock = safe_of(shifts, Trips.of(made)).stock
  shares = shifts.flat_map(shift => share_out(shift))
  rows = made.flat_map(trip => trip.rows)
  for piece in Currency.usd.pieces() {
    out = rows
      .filter(it => it.piece == piece)
      .sum(it => it.handed + it.from_safe * piece.pack_size())
    expect shares.filter(it => it.piece == piece).sum(it => it.bank) == count_in(stock, piece) + out
  }

  expect shares.sum(it => it.bank * it.piece.face)
    == stock.map((piece, count) => count * piece.face).sum()
      + paid_in(rows)
      + shifts.sum(shift => shift.change_put_in)
}
