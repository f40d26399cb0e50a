import ./bag { bag_of }
import ./helpers { balanced_shift, first_trip }
import ./plan { change_of }
import ./trips { Trip }

test "a closed shift keeps its bag, whatever is saved over it" (drawn: Shift) {
  settled =
    shifts_under(Trips.of([first_trip()]), Map.of([drawn], it => ("a", Shift { ..it, id: "a" })))[0]
  expect bag_of(settled).piles == first_trip().bags[0].piles and settled.change_put_in == 0
  expect (settled.name, settled.register_cash, settled.slips)
    == (drawn.name, drawn.register_cash, drawn.slips)
}

test "the shifts that a trip needs come back if they've gone" {
  trip = first_trip()
  shifts = shifts_under(Trips.of([trip]), Map())
  expect shifts.map(shift => (shift.id, Int(shift.change_put_in)))
    == [("a", 0), ("after-1", change_of(trip.rows))]
}

test "two trips' change for one drawer adds up" {
  trip = first_trip()
  again = Trip { ..trip, bags: [bag_of(Shift { ..balanced_shift(), id: "b" })] }
  expect shifts_under(Trips.of([trip, again]), Map()).map(shift => Int(shift.change_put_in))
    == [0, 2 * change_of(trip.rows), 0]
}

test "a shift that was edited while it had change has none once the trip is undone" {
  saved = Map.of(shifts_under(Trips.of([first_trip()]), Map()), shift => (shift.id, shift))
  expect shifts_under(Trips.of([]), saved).map(shift => Int(shift.change_put_in)) == [0, 0]
}
