// What a trip closes in a shift that it covers: all that decides what went in the bag. That's said
// four ways here, to compare it, to put it back, and to lock its cells and its list, so a change to
// one is a change to all.
import ./field { Field }
import ./shift { Shift }
import ./tally { Tally }
import ./trips { Hold, Trips, change_given }

pub fn has_same_bag(one: Shift, other: Shift) -> Bool {
  one.currency == other.currency
    and one.counts == other.counts
    and one.parcels == other.parcels
    and one.to_leave == other.to_leave
    and one.usual == other.usual
}

fn put_bag_back(edit shift: Shift, covered: Shift) {
  (shift.currency, shift.counts, shift.parcels) =
    (covered.currency, covered.counts, covered.parcels)
  (shift.to_leave, shift.usual) = (covered.to_leave, covered.usual)
}

pub fn is_cell_locked(field: Field, shift: Shift, trips: Trips) -> Bool {
  field is (:count(_) | :to_leave) and trips.is_closed(shift.id)
}

pub fn is_list_locked(tally: Tally, shift: Shift, trips: Trips) -> Bool {
  tally == :parcels and trips.is_closed(shift.id)
}

// The shop's shifts, from those that are saved by id. Each gets its change, and whatever has been
// changed or deleted in spite of a trip is put back.
pub fn shifts_under(trips: Trips, saved: Map<Text, Shift>) -> List<Shift> {
  // Whatever has been saved since, a covered shift still has all that decided its bag.
  claim every trip in trips.all {
    every bag in trip.bags {
      every shift in result {
        if shift.id == bag.shift.id { has_same_bag(shift, bag.shift) }
      }
    }
  }

  claim every shift in result { shift.change_put_in == change_given(trips.all, shift.id) }

  var shifts = saved.values()
  for id, hold in trips.holds {
    if not saved.has(id) { shifts.push(hold.shift) }
  }

  for at, edit shift in shifts {
    invariant every done in shifts[..at] { agrees_with(trips, done) }

    if trips.holds.get(shift.id) is some(hold) {
      apply_hold(edit shift, hold)
    } else if shift.change_put_in != 0 {
      shift.change_put_in = 0
    }
  }

  shifts
}

// This runs for thousands of shifts at each key, so it only writes what differs.
fn apply_hold(edit shift: Shift, hold: Hold) {
  if shift.change_put_in != hold.change { shift.change_put_in = hold.change }
  if hold.is_closed and not has_same_bag(shift, hold.shift) { put_bag_back(edit shift, hold.shift) }
}

spec fn agrees_with(trips: Trips, shift: Shift) -> Bool {
  hold = trips.holds.get(shift.id) else return shift.change_put_in == 0
  shift.change_put_in == hold.change and (not hold.is_closed or has_same_bag(shift, hold.shift))
}
