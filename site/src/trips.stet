// The trips that have been made to the bank, and what they fix in the shifts.
import json { Json }
import time
import ./bag { Bag, bagged, with_bags }
import ./money { Currency, Piece }
import ./plan { Move, Stock, change_of, count_in, left_after, paid_in, taken }
import ./shift { Shift }

// A trip has its own copy of each shift that it covers or gives change to. Tabs can't lock what
// they save, so one that hasn't heard of the trip could still change or delete the original.
pub data Trip {
  // Puts the trips in order.
  number: Int,
  date: time.Date,
  currency: Currency,
  bags: List<Bag>,
  moves: List<Move>,
  change_for: Shift? = none,
}

pub Trip is Json

// `left` is what the trips have left of the bags that they covered. `closed` has those bags'
// shifts, and `filled` has the shifts that got change, each with all that it got.
pub type Trips {
  pub readonly all: List<Trip> = [],
  pub readonly left: Stock = Map(),
  closed: Map<Text, Shift> = Map(),
  filled: Map<Text, Shift> = Map(),
}
  // Every piece of every covered bag has been taken out or is still there.
  claim every piece: Piece {
    @all.sum(trip => bagged(trip.bags, piece))
      == count_in(@left, piece) + @all.sum(trip => taken(trip.moves, piece))
  }
  claim every trip in @all { paid_in(trip.moves) >= 0 }

// Leaves out any trip that doesn't fit those before it.
pub fn Trips.of(trips: [Trip]) -> Trips {
  var made = Trips {}
  for trip in trips { _ = made.add(trip) }
  made
}

// Returns false, and does nothing, if the trip couldn't have been made after these.
fn Trips.add(edit self, trip: Trip) -> Bool {
  claim if result { @all == old @all + [trip] } else { identical(self, old self) }

  ids = Set.of(trip.bags.map(bag => bag.shift.id))
  if ids.size != trip.bags.size or trip.bags.any(bag => @is_closed(bag.shift.id)) { return false }
  left = left_after(with_bags(@left, trip.bags), trip.moves) else return false
  if not trip.makes_sense() { return false }

  @left = left
  for bag in trip.bags { @closed[bag.shift.id] = bag.shift }
  if trip.change_for is some(shift) {
    change_put_in = @change_for(shift.id) + change_of(trip.moves)
    @filled[shift.id] = Shift { ..shift, change_put_in }
  }

  @all.push(trip)
  true
}

fn Trip.makes_sense(self) -> Bool {
  @moves.map(move => move.piece) == @currency.pieces()
    and @moves.any(move => move.taken() > 0)
    and paid_in(@moves) >= 0
    and (change_of(@moves) > 0) == (@change_for is not none)
}

pub fn Trips.is_closed(self, shift_id: Str) -> Bool { @closed.has(shift_id) }

// Such a shift can't be deleted.
pub fn Trips.needs(self, shift_id: Str) -> Bool { @is_closed(shift_id) or @filled.has(shift_id) }

fn Trips.change_for(self, shift_id: Str) -> Size { @filled.get(shift_id)?.change_put_in else 0 }

// The shift with its change and, if it's closed, with all that decides its bag as that was.
pub fn Trips.settle(self, take shift: Shift) -> Shift {
  shift.change_put_in = @change_for(shift.id)
  was = @closed.get(shift.id) else return shift
  Shift {
    ..shift,
    currency: was.currency,
    counts: was.counts,
    parcels: was.parcels,
    to_leave: was.to_leave,
    usual: was.usual,
  }
}

// The shop's shifts, from those that are saved by id. Any that a trip needs are put back.
pub fn Trips.shifts_from(self, saved: Map<Text, Shift>) -> List<Shift> {
  var shifts = saved.values()
  for id, shift in @closed {
    if not saved.has(id) { shifts.push(shift) }
  }

  for id, shift in @filled {
    if not saved.has(id) and not @is_closed(id) { shifts.push(shift) }
  }

  shifts.map(shift => @settle(shift))
}
