import ./helpers { first_trip }

fn with_row(take trip: Trip, piece: Piece, make_change: fn(edit PlanRow)) -> Trip {
  for edit row in trip.rows {
    if row.piece == piece { make_change(edit row) }
  }

  trip
}

test "a trip closes the shift that it covers, and leaves its loose coins" {
  trips = Trips.of([first_trip()])
  expect trips.is_closed("a") and not trips.is_closed("after-1")
  expect trips.left.filter((_, count) => count > 0)
    == Map.of([(Piece.usd_25_cent, Size(3))], it => it)
}

test "a trip that couldn't have been made is left out" {
  trip = first_trip()
  wrong = each(
    with_row(trip, :usd_25_cent, row => row.handed = 4),
    with_row(trip, :usd_25_cent, row => row.from_safe = 1),
    with_row(trip, :usd_50_bill, row => row.handed = 1 << 56),
    with_row(trip, :usd_100_bill, row => row.bought = 4),
    Trip { ..trip, bags: trip.bags + trip.bags },
    Trip { ..trip, currency: :eur },
    Trip { ..trip, change_for: none },
    Trip { ..trip, rows: trip.rows.map(row => PlanRow { piece: row.piece }), change_for: none },
  )
  expect Trips.of([wrong]).all == [] and not Trips.of([wrong]).is_closed("a")
}

test "a bag is only covered once, and a trip can't take what an earlier one took" {
  trip = first_trip()
  expect Trips.of([trip, each(trip, Trip { ..trip, bags: [] })]).all == [trip]
}
