// The trips that have been made to the bank, each checked against those before it. closing.stet has
// what they close in a shift, and undoing.stet has when one can be undone.
import json { Json }
import time
import ./bag { Bag, bagged, with_bags }
import ./money { Currency, Piece }
import ./plan { PlanRow, Stock, change_of, count_in, left_after, paid_in, taken }
import ./shift { Shift }

// A trip has its own copy of each shift that it covers or gives change to. Tabs can't lock what
// they save, so one that hasn't heard of the trip could still change or delete the original.
pub data Trip {
  // Puts the trips in order.
  number: Int,
  date: time.Date,
  currency: Currency,
  bags: List<Bag>,
  // The plan that it followed.
  rows: List<PlanRow>,
  change_for: Shift? = none,
}

pub Trip is Json { rows as "moves" }

// A shift that a trip has covered or given change to, as it was then, and all the change that it
// got.
pub data Hold { shift: Shift, is_closed: Bool = false, change: Size = 0 }

// `left` is what the trips have left of the bags that they covered.
pub type Trips {
  pub readonly all: List<Trip> = [],
  pub readonly left: Stock = Map(),
  pub readonly holds: Map<Text, Hold> = Map(),
}
  // Every piece of every covered bag has been taken out or is still there.
  claim every piece: Piece {
    @all.sum(trip => bagged(trip.bags, piece))
      == count_in(@left, piece) + @all.sum(trip => taken(trip.rows, piece))
  }
  claim every trip in @all { paid_in(trip.rows) >= 0 }
  // A covered shift is closed as its trip saw it.
  claim every trip in @all {
    every bag in trip.bags { closes(@holds, bag.shift) }
  }
  // No other shift is closed, so every bag is either waiting or covered.
  claim every id: Text {
    if is_closed_in(@holds, id) {
      any trip in @all { trip.covers(id) }
    }
  }
  claim every id: Text { change_held(@holds, id) == change_given(@all, id) }

// Leaves out any trip that doesn't fit those before it.
pub fn Trips.of(trips: [Trip]) -> Trips {
  claim every trip in result.all { trips.has(trip) }

  var made = Trips {}
  for trip in trips { _ = made.add(trip) }
  made
}

// Returns false, and does nothing, if the trip couldn't have been made after these.
fn Trips.add(edit self, trip: Trip) -> Bool {
  claim if result { @all == old @all + [trip] } else { identical(self, old self) }

  // No bag is covered twice.
  claim if result {
    every at, bag in trip.bags {
      not old @is_closed(bag.shift.id)
        and every other in trip.bags[..at] { other.shift.id != bag.shift.id }
    }
  }

  ids = Set.of(trip.bags.map(bag => bag.shift.id))
  if ids.size != trip.bags.size or trip.bags.any(bag => @is_closed(bag.shift.id)) { return false }
  left = left_after(with_bags(@left, trip.bags), trip.rows) else return false
  if not trip.makes_sense() { return false }

  trip.hold_its_shifts(edit @holds)
  @left = left
  @all.push(trip)
  true
}

fn Trip.hold_its_shifts(self, edit holds: Map<Text, Hold>) {
  proved require every at, bag in @bags {
    every other in @bags[..at] { other.shift.id != bag.shift.id }
  }

  claim every bag in @bags { closes(holds, bag.shift) }
  claim every shift: Shift {
    if closes(old holds, shift) and (every bag in @bags { bag.shift.id != shift.id }) {
      closes(holds, shift)
    }
  }

  claim every id: Text {
    if is_closed_in(holds, id) { is_closed_in(old holds, id) or @covers(id) }
  }

  claim every id: Text {
    change_held(holds, id) == change_held(old holds, id) + @change_to(id)
  }

  for at, bag in @bags {
    invariant every id: Text { change_held(holds, id) == change_held(old holds, id) }
    invariant every done in @bags[..at] { closes(holds, done.shift) }

    change = holds.get(bag.shift.id)?.change else 0
    holds[bag.shift.id] = Hold { shift: bag.shift, is_closed: true, change }
  }

  if @change_for is some(shift) {
    holds.get_or_insert(shift.id, Hold { shift }).change += change_of(@rows)
  }
}

fn Trip.makes_sense(self) -> Bool {
  @rows.map(row => row.piece) == @currency.pieces()
    and @rows.any(row => row.taken() > 0)
    and paid_in(@rows) >= 0
    and (change_of(@rows) > 0) == (@change_for is not none)
}

pub fn Trips.is_closed(self, shift_id: Str) -> Bool { @holds.get(shift_id)?.is_closed else false }

// The shift as it was when a trip covered it, or else when one first gave it change.
pub fn Trips.copy_of(self, shift_id: Str) -> read Shift? { @holds.get(shift_id)?.shift }

// A shift that a trip has a copy of can't be deleted.
pub fn Trips.needs(self, shift_id: Str) -> Bool { @holds.has(shift_id) }

// The rest of this file is the vocabulary of the claims.

spec fn Trip.covers(self, shift_id: Str) -> Bool {
  any bag in @bags { bag.shift.id == shift_id }
}

spec fn is_closed_in(holds: Map<Text, Hold>, shift_id: Str) -> Bool {
  holds.get(shift_id)?.is_closed else false
}

spec fn closes(holds: Map<Text, Hold>, shift: Shift) -> Bool {
  holds.get(shift.id) is some(hold) and hold.is_closed and identical(hold.shift, shift)
}

spec fn change_held(holds: Map<Text, Hold>, shift_id: Str) -> Int {
  holds.get(shift_id)?.change else 0
}

pub spec fn change_given(trips: [Trip], shift_id: Str) -> Int {
  trips.sum(trip => trip.change_to(shift_id))
}

pub spec fn Trip.change_to(self, shift_id: Str) -> Int {
  if @change_for is some(shift) and shift.id == shift_id { change_of(@rows) } else { 0 }
}
