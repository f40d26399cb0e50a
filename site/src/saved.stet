// The shop that's saved in the browser. Each use of `old_trips` is only for older tills.
import ./entries { Key }
import ./old_trips
import ./plan { Choices }
import ./shift { Shift }
import ./trips { Trip, Trips }

pub live is_loading = entries.is_loading or old_trips.is_loading
pub live is_unavailable = entries.is_unavailable or old_trips.is_unavailable
pub live is_empty = not entries.has_shifts and @trips.all.is_empty()

pub live shifts = entries.shifts()
pub live trips = Trips.of(@readable_trips)
pub live choices = entries.choices else Choices {}

// This is a value of its own so that the trips are only checked again when one of them changes.
live new_trips = entries.trips()
live readable_trips = (old_trips.standing() + @new_trips).sorted_by(trip => trip.number)
live unreadable = old_trips.unreadable + entries.unreadable

// These two count all that an erase would take, whether or not it can be read.
pub live shift_count = @shifts.size + @unreadable_shift_count
pub live trip_count = @readable_trips.size + @unreadable.count(key => key is :trip(_))

pub live unreadable_shift_count = @unreadable.count(key => key is :shift(_))

// This also counts those that don't fit the trips before them.
pub live unreadable_trip_count = @trip_count - @trips.all.size

pub fn has_unreadable_shift(id: Str) -> Bool { @unreadable.has(:shift(id)) }

// A trip that can't be read isn't saved over.
pub fn last_trip_number() -> Int {
  unreadable_numbers =
    @unreadable.filter_map(key => if key is :trip(number) { number.to_int() } else { none })
  (@readable_trips.map(trip => trip.number) + unreadable_numbers).max() else 0
}

pub fn save_shift(shift: Shift) { entries.set(:shift(shift.id), :shift(shift)) }

// They're saved in one turn, so they're stored together or not at all.
pub fn save_both(one: Shift, other: Shift) {
  save_shift(one)
  save_shift(other)
  entries.announce_apart()
}

pub fn save_trip(trip: Trip) { entries.set(key_of(trip), :trip(trip)) }

pub fn save_choices(choices: Choices) { entries.set(:choices, :choices(choices)) }

pub fn remove_shift(id: Str) { remove(:shift(id)) }

// The trip's copies go with it, so any of the shifts `shown` that aren't saved just so are saved
// first.
pub fn remove_trip(trip: Trip, shown: [Shift]) {
  stored = @shifts
  for shift in shown {
    if stored.get(shift.id)?.as_saved() != shift.as_saved() { save_shift(shift) }
  }

  remove(key_of(trip))
}

pub fn remove_all() {
  for key in entries.all_keys() + old_trips.all_keys() { remove(key) }
}

fn remove(key: Key) {
  entries.remove(key)
  old_trips.remove(key)
}

fn key_of(trip: Trip) -> Key { :trip("{trip.number}") }
