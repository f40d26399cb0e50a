import ./helpers { Few, balanced_shift, day, trip_after }
import ./money { NetAmount }
import ./shift { Payment }

const milk = Payment { amount: 1500, label: "Milk" }
const windows = Payment { amount: 2000, label: "Windows" }

// Each of its lists has two lines, and its second slip is a refund.
fn shift_called(id: Str) -> Shift {
  Shift {
    ..balanced_shift(),
    id,
    parcels: [milk, windows],
    payouts: [milk, windows],
    slips: [1840, -500],
  }
}

test "a shift's neighbors are the next columns, whatever their dates" {
  shifts = [Shift { ..shift_called("a"), date: day("2020-01-01") }, shift_called("b")]
  expect Side.after.neighbor(shifts, "a")?.id == "b"
  expect Side.before.neighbor(shifts, "b")?.id == "a"
  expect Side.before.neighbor(shifts, "a") is none and Side.after.neighbor(shifts, "b") is none
  expect Side.before.neighbor(shifts, "gone") is none
}

test "a line goes to the end of the same list, and nothing else changes" {
  (a, b) = (shift_called("a"), shift_called("b"))
  expect LineMove(:parcels, a, 0, b).made_in([a, b], Trips.of([]))
    == (Shift { ..a, parcels: [windows] }, Shift { ..b, parcels: [milk, windows, milk] })
  expect LineMove(:payouts, b, 0, a).made_in([a, b], Trips.of([]))
    == (Shift { ..b, payouts: [windows] }, Shift { ..a, payouts: [milk, windows, milk] })
  expect LineMove(:slips, a, 1, b).made_in([a, b], Trips.of([]))
    == (Shift { ..a, slips: [1840] }, Shift { ..b, slips: [1840, -500, -500] })
}

test "a line of zero, which only a backup can have, moves like any other" {
  (a, b) = (Shift { ..shift_called("a"), slips: [0] }, shift_called("b"))
  expect LineMove(:slips, a, 0, b).made_in([a, b], Trips.of([])).1.slips == [1840, -500, 0]
}

test "a move is refused if either list has changed, or either shift has gone" {
  (a, b) = (shift_called("a"), shift_called("b"))
  shifts = each<List<Shift>>(
    [Shift { ..a, payouts: [windows, milk] }, b],
    [a, Shift { ..b, payouts: [milk] }],
    [a],
    [b],
  )
  expect LineMove(:payouts, a, 0, b).made_in(shifts, Trips.of([])) fails Refusal.changed
}

test "a closed shift gives and gets payouts and slips, but no parcels" {
  (closed, open) = (shift_called("a"), shift_called("b"))
  trips = Trips.of([trip_after([closed], Trips.of([]))])
  (from, to) = each((closed, open), (open, closed))
  expect LineMove(:parcels, from, 0, to).made_in([from, to], trips) fails Refusal.closed
  expect LineMove(each(Tally.payouts, :slips), from, 0, to).made_in([from, to], trips) succeeds
}

test "undoing puts the line back in its old place, and keeps what else was typed since" {
  (a, b) = (shift_called("a"), shift_called("b"))
  move = LineMove(each(Tally.parcels, :payouts, :slips), a, each<Size>(0, 1), b)
  (from, to) = move.made_in([a, b], Trips.of([]))
  since = [Shift { ..from, note: "Late" }, Shift { ..to, opening: 5 }]
  expect move.reversed().made_in(since, Trips.of([]))
    == (Shift { ..b, opening: 5 }, Shift { ..a, note: "Late" })
}

type Step = move(Few, Few, Side) | undo(Few) | add(Few, Few) | remove(Few, Few)

// A move as the model remembers it, with all the piles before and after.
data Made {
  move: LineMove,
  ends: List<Int>,
  before: List<List<NetAmount>>,
  after: List<List<NetAmount>>,
}

// There are few amounts, so lines are often alike. Any earlier move's Undo may be pressed.
test "moves and undos agree with plain piles of slips" (steps: List<Step>) {
  var piles = List.filled<List<NetAmount>>(3, [1, 2, 1])
  var shifts = List.filled_by(3, at => Shift { ..shift_called("{at}"), slips: piles[at] })
  var made = List<Made>()
  for step in steps {
    match step {
      :move(which, at, side) => {
        (from, to) = (which % 3, which % 3 + if side == :before { -1 } else { 1 })
        other = side.neighbor(shifts, "{from}")
        expect (other is none) == (to < 0 or to > 2)
        if other is some(neighbor) and at < piles[from].size {
          move = LineMove(:slips, shifts[from], at, neighbor)
          before = copy piles
          slip = piles[from].remove(at)
          piles[to].push(slip)
          made.push(Made { move, ends: [from, to], before, after: piles })
          expect saves(move, edit shifts)
        }
      }
      :undo(back) => if made.get(made.size - 1 - back) is some(old_move) {
        is_unchanged = old_move.ends.all(at => piles[at] == old_move.after[at])
        expect saves(old_move.move.reversed(), edit shifts) == is_unchanged
        if is_unchanged {
          for at in old_move.ends { piles[at] = old_move.before[at] }
        }
      }
      :add(which, amount) => {
        piles[which % 3].push(amount)
        shifts[which % 3].slips.push(amount)
      }
      :remove(which, at) => if at < piles[which % 3].size {
        _ = piles[which % 3].remove(at)
        _ = shifts[which % 3].slips.remove(at)
      }
    }

    expect shifts == List.filled_by(3, at => Shift { ..shift_called("{at}"), slips: piles[at] })
  }
}

fn saves(move: LineMove, edit shifts: List<Shift>) -> Bool {
  (from, to) = move.made_in(shifts, Trips.of([])) catch _ { return false }
  for edit shift in shifts {
    if shift.id == from.id { shift = from } else if shift.id == to.id { shift = to }
  }

  true
}
