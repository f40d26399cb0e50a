import ./helpers { first_trip }

fn with_move(take trip: Trip, piece: Piece, make_change: fn(edit Move)) -> Trip {
  for edit move in trip.moves {
    if move.piece == piece { make_change(edit move) }
  }

  trip
}

test "a trip closes the shift that it covers, and leaves its loose coins" {
  trips = Trips.of([first_trip()])
  expect trips.is_closed("a") and not trips.is_closed("after-1")
  expect trips.left.filter((_, count) => count > 0)
    == Map.of([(Piece.usd_25_cent, Size(3))], it => it)
}

test "a trip that couldn't have been made is left out" {
  trip = first_trip()
  wrong = each(
    with_move(trip, :usd_25_cent, move => move.handed = 4),
    with_move(trip, :usd_25_cent, move => move.from_safe = 1),
    with_move(trip, :usd_50_bill, move => move.handed = 1 << 56),
    with_move(trip, :usd_100_bill, move => move.bought = 4),
    Trip { ..trip, bags: trip.bags + trip.bags },
    Trip { ..trip, currency: :eur },
    Trip { ..trip, change_for: none },
    Trip { ..trip, moves: trip.moves.map(move => Move { piece: move.piece }), change_for: none },
  )
  expect Trips.of([wrong]).all == [] and not Trips.of([wrong]).is_closed("a")
}

test "a bag is only covered once, and a trip can't take what an earlier one took" {
  trip = first_trip()
  expect Trips.of([trip, each(trip, Trip { ..trip, bags: [] })]).all == [trip]
}
