// The trips that have been made to the bank, and what they fix in the shifts.
import json { Json }
import time
import ./bag { Bag, bagged, with_bags }
import ./money { Currency, Piece }
import ./plan { Move, Stock, change_of, count_in, left_after, paid_in, taken }
import ./shift { Shift }

// A trip has its own copy of each shift that it covers or gives change to. Tabs can't lock what
// they save, so one that hasn't heard of the trip could still change or delete the original.
pub data Trip {
  // Puts the trips in order.
  number: Int,
  date: time.Date,
  currency: Currency,
  bags: List<Bag>,
  moves: List<Move>,
  change_for: Shift? = none,
}

pub Trip is Json

// A shift that a trip has covered or given change to, as it was then, and all the change that it
// got.
data Hold { shift: Shift, is_closed: Bool = false, change: Size = 0 }

// `left` is what the trips have left of the bags that they covered.
pub type Trips {
  pub readonly all: List<Trip> = [],
  pub readonly left: Stock = Map(),
  holds: Map<Text, Hold> = Map(),
}
  // Every piece of every covered bag has been taken out or is still there.
  claim every piece: Piece {
    @all.sum(trip => bagged(trip.bags, piece))
      == count_in(@left, piece) + @all.sum(trip => taken(trip.moves, piece))
  }
  claim every trip in @all { paid_in(trip.moves) >= 0 }

// Leaves out any trip that doesn't fit those before it.
pub fn Trips.of(trips: [Trip]) -> Trips {
  var made = Trips {}
  for trip in trips { _ = made.add(trip) }
  made
}

// Returns false, and does nothing, if the trip couldn't have been made after these.
fn Trips.add(edit self, trip: Trip) -> Bool {
  claim if result { @all == old @all + [trip] } else { identical(self, old self) }

  ids = Set.of(trip.bags.map(bag => bag.shift.id))
  if ids.size != trip.bags.size or trip.bags.any(bag => @is_closed(bag.shift.id)) { return false }
  left = left_after(with_bags(@left, trip.bags), trip.moves) else return false
  if not trip.makes_sense() { return false }

  @left = left
  for bag in trip.bags {
    change = @change_for(bag.shift.id)
    @holds[bag.shift.id] = Hold { shift: bag.shift, is_closed: true, change }
  }

  if trip.change_for is some(shift) {
    @holds.get_or_insert(shift.id, Hold { shift }).change += change_of(trip.moves)
  }

  @all.push(trip)
  true
}

fn Trip.makes_sense(self) -> Bool {
  @moves.map(move => move.piece) == @currency.pieces()
    and @moves.any(move => move.taken() > 0)
    and paid_in(@moves) >= 0
    and (change_of(@moves) > 0) == (@change_for is not none)
}

pub fn Trips.is_closed(self, shift_id: Str) -> Bool { @holds.get(shift_id)?.is_closed else false }

// Such a shift can't be deleted.
pub fn Trips.needs(self, shift_id: Str) -> Bool { @holds.has(shift_id) }

fn Trips.change_for(self, shift_id: Str) -> Size { @holds.get(shift_id)?.change else 0 }

// The shop's shifts, from those that are saved by id. Each gets its change, and whatever has been
// changed or deleted in spite of a trip is put back.
pub fn Trips.shifts_from(self, saved: Map<Text, Shift>) -> List<Shift> {
  var shifts = saved.values()
  for id, hold in @holds {
    if not saved.has(id) { shifts.push(hold.shift) }
  }

  for edit shift in shifts {
    if @holds.get(shift.id) is some(hold) {
      hold.apply(edit shift)
    } else if shift.change_put_in != 0 {
      shift.change_put_in = 0
    }
  }

  shifts
}

// This runs for thousands of shifts at each key, so it only writes what differs.
fn Hold.apply(self, edit shift: Shift) {
  if shift.change_put_in != @change { shift.change_put_in = @change }
  if @is_closed and not has_same_bag(shift, @shift) {
    (shift.currency, shift.counts, shift.parcels) = (@shift.currency, @shift.counts, @shift.parcels)
    (shift.to_leave, shift.usual) = (@shift.to_leave, @shift.usual)
  }
}

// They agree in all that decides what goes in the bag.
pub fn has_same_bag(one: Shift, other: Shift) -> Bool {
  one.currency == other.currency
    and one.counts == other.counts
    and one.parcels == other.parcels
    and one.to_leave == other.to_leave
    and one.usual == other.usual
}
