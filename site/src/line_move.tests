import ./helpers { balanced_shift, day, trip_after }
import ./shift { Payment }

const milk = Payment { amount: 1500, label: "Milk" }
const windows = Payment { amount: 2000, label: "Windows" }

// Each of its lists has two lines, and its second slip is a refund.
fn shift_called(id: Str) -> Shift {
  Shift {
    ..balanced_shift(),
    id,
    parcels: [milk, windows],
    payouts: [milk, windows],
    slips: [1840, -500],
  }
}

test "a shift's neighbors are the next columns, whatever their dates" {
  shifts = [Shift { ..shift_called("a"), date: day("2020-01-01") }, shift_called("b")]
  expect Side.after.neighbor(shifts, "a")?.id == "b"
  expect Side.before.neighbor(shifts, "b")?.id == "a"
  expect Side.before.neighbor(shifts, "a") is none and Side.after.neighbor(shifts, "b") is none
  expect Side.before.neighbor(shifts, "gone") is none
}

test "a line goes to the end of the same list, and nothing else changes" {
  (a, b) = (shift_called("a"), shift_called("b"))
  expect LineMove(:parcels, a, 0, b).made_in([a, b], Trips.of([]))
    == (Shift { ..a, parcels: [windows] }, Shift { ..b, parcels: [milk, windows, milk] })
  expect LineMove(:payouts, b, 0, a).made_in([a, b], Trips.of([]))
    == (Shift { ..b, payouts: [windows] }, Shift { ..a, payouts: [milk, windows, milk] })
  expect LineMove(:slips, a, 1, b).made_in([a, b], Trips.of([]))
    == (Shift { ..a, slips: [1840] }, Shift { ..b, slips: [1840, -500, -500] })
}

test "a line of zero, which only a backup can have, moves like any other" {
  (a, b) = (Shift { ..shift_called("a"), slips: [0] }, shift_called("b"))
  expect LineMove(:slips, a, 0, b).made_in([a, b], Trips.of([])).1.slips == [1840, -500, 0]
}

test "a move is refused if either list has changed, or either shift has gone" {
  (a, b) = (shift_called("a"), shift_called("b"))
  shifts = each<List<Shift>>(
    [Shift { ..a, payouts: [windows, milk] }, b],
    [a, Shift { ..b, payouts: [milk] }],
    [a],
    [b],
  )
  expect LineMove(:payouts, a, 0, b).made_in(shifts, Trips.of([])) fails Refusal.changed
}

test "a closed shift gives and gets payouts and slips, but no parcels" {
  (closed, open) = (shift_called("a"), shift_called("b"))
  trips = Trips.of([trip_after([closed], Trips.of([]))])
  (from, to) = each((closed, open), (open, closed))
  expect LineMove(:parcels, from, 0, to).made_in([from, to], trips) fails Refusal.closed
  expect LineMove(each(Tally.payouts, :slips), from, 0, to).made_in([from, to], trips) succeeds
}
