// All that's saved in the browser. It goes in one set of records, since only then are a turn's
// changes stored all or none, and tried again together if they fail.
import format
import json { Json }
import page
import storage
import ./plan { Choices }
import ./shift { Shift }
import ./trips { Trip, Trips }

// `no_trip` takes the place of an old trip that has been undone or erased.
type Item = shift(Shift) | trip(Trip) | no_trip | choices(Choices)

data Entry { item: format.Flat<Item> }

Item is Json { tag = :member("kind") }

Entry is Json {
  is_saved = true
  version = 2

  fn upgrade(take old: Shift) -> Entry { Entry { item: format.Flat(Item.shift(old)) } }
}

// A shift's key is its id, which has no colon. A trip's is this and its number, so two tabs that
// record one at the same moment save just one.
const trip_prefix = "trip:"
const choices_key = "next:choices"

live entries = storage.records<Entry>("shifts")

// Earlier versions of the page saved trips here, by number. Each counts until an entry replaces it.
live old_trips = storage.records<Trip>("trips")
live old_numbers = Set.of(@old_trips.all.keys() + @old_trips.unreadable)
live replaced = @old_numbers.filter(number => @entries.all.has(trip_prefix + number))

// An old trip is only erased once the entry that replaces it is on the disk.
task erase_replaced_trips {
  run while @entries.is_saved
  restart on @replaced

  for number in @replaced { @old_trips.remove(number) }
}

// When a tab first reads this area, Chromium drops any notices of other tabs' saves that are still
// waiting for it. So that's done as the page opens, and not by its first save.
task start_hearing_other_tabs { _ = Storage.get(:local, "shifts") }

pub live is_loading = @entries.is_loading or @old_trips.is_loading
pub live is_unavailable = @entries.is_unavailable or @old_trips.is_unavailable

pub live shifts = shifts_in(@entries.all.values())

// This is asked before each shift is saved, so it doesn't wait for all of them to be gathered.
live has_shifts = @entries.all.any((_, entry) => entry.item.value is :shift(_))
pub live is_empty = not @has_shifts and @trips.all.is_empty()
pub live unreadable_shift_ids = @entries.unreadable.filter(key => not key.has(':'))

live new_trips = trips_in(@entries.all.values())

live readable_trips = (
  @old_trips.all.filter((number, _) => not @replaced.has(number)).values() + @new_trips
).sorted_by(trip => trip.number)

pub live trips = Trips.of(@readable_trips)

live unreadable_trip_numbers: List<Text> = @old_trips.unreadable.filter(
  number => not @replaced.has(number)
) + @entries.unreadable.filter_map(key => key.strip_prefix(trip_prefix))

// These two count all that an erase would take, whether or not it can be read.
pub live shift_count = @shifts.size + @unreadable_shift_count
pub live trip_count = @readable_trips.size + @unreadable_trip_numbers.size

pub live unreadable_shift_count = @unreadable_shift_ids.size

// This also counts those that don't fit the trips before them.
pub live unreadable_trip_count = @trip_count - @trips.all.size

// A trip that can't be read isn't saved over.
pub fn last_trip_number() -> Int {
  unreadable = @unreadable_trip_numbers.filter_map(number => number.to_int())
  (@readable_trips.map(trip => trip.number) + unreadable).max() else 0
}

pub live choices = if @entries.all.get(choices_key)?.item.value is some(:choices(chosen)) {
  chosen
} else {
  Choices {}
}

// These two run for thousands of entries at each key, so they move what they find, and don't copy
// it.
fn shifts_in(take entries: List<Entry>) -> Map<Text, Shift> {
  var found = Map<Text, Shift>()
  for entry in take entries {
    if take entry.item.value is :shift(shift) { found[shift.id] = shift }
  }

  found
}

fn trips_in(take entries: List<Entry>) -> List<Trip> {
  var found = List<Trip>()
  for entry in take entries {
    if take entry.item.value is :trip(trip) { found.push(trip) }
  }

  found
}

fn save(key: Str, take item: Item) { @entries.set(key, Entry { item: format.Flat(item) }) }

pub fn save_shift(shift: Shift) { save(shift.id, :shift(shift)) }

// They're saved in one turn, so they're stored together or not at all.
pub fn save_both(one: Shift, other: Shift) {
  save_shift(one)
  save_shift(other)
  announce_apart()
}

pub fn save_trip(trip: Trip) { save("{trip_prefix}{trip.number}", :trip(trip)) }

pub fn save_choices(choices: Choices) { save(choices_key, :choices(choices)) }

pub fn remove_shift(id: Str) { @entries.remove(id) }

// The trip's copies go with it, so any of the shifts `shown` that aren't saved just so are saved
// first.
pub fn remove_trip(trip: Trip, shown: [Shift]) {
  stored = @shifts
  for shift in shown {
    if stored.get(shift.id)?.as_saved() != shift.as_saved() { save_shift(shift) }
  }

  remove("{trip_prefix}{trip.number}")
}

pub fn remove_all() {
  for key in @entries.all.keys() + @entries.unreadable { remove(key) }
  for number in @old_numbers { remove(trip_prefix + number) }
}

// An old trip mustn't come back, even one that's being erased and may still be on the disk.
fn remove(key: Str) {
  if key.strip_prefix(trip_prefix) is some(number)
      and (@old_numbers.has(number) or not @old_trips.is_saved) {
    save(key, :no_trip)
  } else {
    @entries.remove(key)
  }
}

// Two saves of just the same keys, at the same moment, can be announced as one, and then the tab
// that lost goes on showing its own. This has the turn's save name a key that no other has.
fn announce_apart() { @entries.remove(page.uuid()) }
