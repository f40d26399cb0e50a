// A shift that a trip started follows today, until it's first counted or its name or date is
// edited. That's worked out afresh and not saved, so an idle tab can't save over another's count.
import time
import ./ledger { in_order, name_for }
import ./shift { Shift }
import ./trips { Trips }

pub fn started_by_trip(take shift: Shift) -> Shift { Shift { ..shift, follows_today: true } }

pub fn as_of(take shifts: List<Shift>, trips: Trips, today: time.Date) -> List<Shift> {
  claim result.size == old shifts.size
  claim every at, shift in old shifts { is_up_to_date(result[at], shift, trips, today) }

  for at in 0..shifts.size {
    if not follows_today(shifts[at], trips) { continue }
    if shifts[at].date < today {
      others = in_order(shifts.filter(shift => shift.id != shifts[at].id))
      (shifts[at].date, shifts[at].name) = (today, name_for(others, today))
    }

    // Only an older till's shift lacks this. It's saved with the next edit, as its new date is.
    shifts[at].follows_today = true
  }

  shifts
}

fn follows_today(shift: Shift, trips: Trips) -> Bool {
  claim if shift.is_counted() or shift.follows_today == false { not result }

  not shift.is_counted() and (shift.follows_today else is_as_old_trip_started_it(shift, trips))
}

// What's saved of an edit. Clearing a count doesn't set the date moving again.
pub fn edited(before: Shift, take after: Shift) -> Shift {
  claim identical(result, Shift { ..old after, follows_today: result.follows_today })

  if after.is_counted() != before.is_counted()
      or after.name != before.name
      or after.date != before.date {
    after.follows_today = false
  }

  after
}

// No other shift changes, and this one keeps all that's typed in it.
spec fn is_up_to_date(shown: Shift, shift: Shift, trips: Trips, today: time.Date) -> Bool {
  if not follows_today(shift, trips) { return identical(shown, shift) }
  identical(shown, Shift { ..shift, date: shown.date, name: shown.name, follows_today: true })
    and if shift.date < today {
      shown.date == today
    } else {
      shown.date == shift.date and shown.name == shift.name
    }
}

// The rest of this file is only for older tills, whose shifts have no `follows_today`.

// A trip gave such an id to a shift that it started, and its copy has the name and date that it
// gave.
fn is_as_old_trip_started_it(shift: Shift, trips: Trips) -> Bool {
  started = trips.copy_of(shift.id) else return false
  shift.id.starts_with("after-trip-") and shift.name == started.name and shift.date == started.date
}
