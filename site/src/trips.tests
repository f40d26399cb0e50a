import ./bag { bag_of }
import ./helpers { balanced_shift, day, trip_after }
import ./plan { Choices }
import ./shift { Payment }

// Its bag has a $100 bill, ten $20 bills, two $5, two $1 and three 25¢.
fn first_trip() -> Trip { trip_after([balanced_shift()], Trips {}) }

fn with_move(take trip: Trip, piece: Piece, make_change: fn(edit Move)) -> Trip {
  for edit move in trip.moves {
    if move.piece == piece { make_change(edit move) }
  }

  trip
}

test "a trip closes the shift that it covers, and leaves its loose coins" {
  trips = Trips.of([first_trip()])
  expect trips.is_closed("a") and not trips.is_closed("after-1")
  expect trips.left.filter((_, count) => count > 0)
    == Map.of([(Piece.usd_25_cent, Size(3))], it => it)
}

test "a trip that couldn't have been made is left out" {
  trip = first_trip()
  wrong = each(
    with_move(trip, :usd_25_cent, move => move.handed = 4),
    with_move(trip, :usd_25_cent, move => move.from_safe = 1),
    with_move(trip, :usd_50_bill, move => move.handed = 1 << 56),
    with_move(trip, :usd_100_bill, move => move.bought = 4),
    Trip { ..trip, bags: trip.bags + trip.bags },
    Trip { ..trip, currency: :eur },
    Trip { ..trip, change_for: none },
    Trip { ..trip, moves: trip.moves.map(move => Move { piece: move.piece }), change_for: none },
  )
  expect Trips.of([wrong]).all == [] and not Trips.of([wrong]).is_closed("a")
}

test "a bag is only covered once, and a trip can't take what an earlier one took" {
  trip = first_trip()
  expect Trips.of([trip, each(trip, Trip { ..trip, bags: [] })]).all == [trip]
}

test "a closed shift keeps its bag, whatever is saved over it" (drawn: Shift) {
  settled =
    Trips.of([first_trip()]).shifts_from(Map.of([drawn], it => ("a", Shift { ..it, id: "a" })))[0]
  expect bag_of(settled).piles == first_trip().bags[0].piles and settled.change_put_in == 0
  expect (settled.name, settled.register_cash, settled.slips)
    == (drawn.name, drawn.register_cash, drawn.slips)
}

test "the shifts that a trip needs come back if they've gone" {
  trip = first_trip()
  shifts = Trips.of([trip]).shifts_from(Map())
  expect shifts.map(shift => (shift.id, Int(shift.change_put_in)))
    == [("a", 0), ("after-1", change_of(trip.moves))]
}

test "two trips' change for one drawer adds up" {
  trip = first_trip()
  again = Trip { ..trip, bags: [bag_of(Shift { ..balanced_shift(), id: "b" })] }
  expect Trips.of([trip, again]).shifts_from(Map()).map(shift => Int(shift.change_put_in))
    == [0, 2 * change_of(trip.moves), 0]
}

test "a shift that was edited while it had change has none once the trip is undone" {
  saved = Map.of(Trips.of([first_trip()]).shifts_from(Map()), shift => (shift.id, shift))
  expect Trips.of([]).shifts_from(saved).map(shift => Int(shift.change_put_in)) == [0, 0]
}

test "of two trips' change for one drawer, a count may be short by just the latest's" {
  trip = first_trip()
  change = change_of(trip.moves)
  short_by = each(0, change - 1, change, change + 1, 2 * change)
  shift = Shift {
    ..balanced_shift(),
    id: "after-1",
    change_put_in: 2 * change,
    register_cash: 31_275 - 2 * change + short_by,
  }

  expect trip.kept_by([balanced_shift(), shift])
    == if short_by == change { none } else { some(shift) }
}
