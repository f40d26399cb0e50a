import ./helpers { balanced_shift, first_trip }

test "of two trips' change for one drawer, a count may be short by just the latest's" {
  trip = first_trip()
  change = change_of(trip.rows)
  short_by = each(0, change - 1, change, change + 1, 2 * change)
  shift = Shift {
    ..balanced_shift(),
    id: "after-1",
    change_put_in: 2 * change,
    register_cash: 31_275 - 2 * change + short_by,
  }

  expect undo_blocker(trip, [balanced_shift(), shift])
    == if short_by == change { none } else { some(shift) }
}
