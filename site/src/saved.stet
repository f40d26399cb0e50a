// All that's saved in the browser. It goes in one set of records, since only then are a turn's
// changes stored all or none, and tried again together if they fail.
import format
import json { Json }
import page
import storage
import ./plan { Choices }
import ./shift { Shift }
import ./trips { Trip }

// `no_trip` takes the place of an old trip that has been undone or erased.
type Item = shift(Shift) | trip(Trip) | no_trip | choices(Choices)

data Entry { item: format.Flat<Item> }

Item is Json { tag = :member("kind") }

Entry is Json {
  is_saved = true
  version = 2

  fn upgrade(take old: Shift) -> Entry { Entry { item: format.Flat(Item.shift(old)) } }
}

// A shift's key is its id, which has no colon. A trip's is this and its number, so two tabs that
// record one at the same moment save just one.
const trip_prefix = "trip:"
const choices_key = "next:choices"

live entries = storage.records<Entry>("shifts")

// Earlier versions of the page saved trips here, by number. Each counts until an entry replaces it.
live old_trips = storage.records<Trip>("trips")
live old_numbers = Set.of(@old_trips.all.keys() + @old_trips.unreadable)
live replaced = @old_numbers.filter(number => @entries.all.has(trip_prefix + number))

// An old trip is only erased once the entry that replaces it is on the disk.
task erase_replaced_trips {
  run while @entries.is_saved
  restart on @replaced

  for number in @replaced { @old_trips.remove(number) }
}

// When a tab first reads this area, Chromium drops any notices of other tabs' saves that are still
// waiting for it. So that's done as the page opens, and not by its first save.
task start_hearing_other_tabs { _ = Storage.get(:local, "shifts") }

pub live is_loading = @entries.is_loading or @old_trips.is_loading
pub live is_unavailable = @entries.is_unavailable or @old_trips.is_unavailable

pub live shifts = shifts_in(@entries.all.values())

// This is asked before each shift is saved, so it doesn't wait for all of them to be gathered.
pub live has_shifts = @entries.all.any((_, entry) => entry.item.value is :shift(_))
pub live unreadable_shifts = @entries.unreadable.filter(key => not key.has(':'))

live new_trips = trips_in(@entries.all.values())

pub live trips = (
  @old_trips.all.filter((number, _) => not @replaced.has(number)).values() + @new_trips
).sorted_by(trip => trip.number)

// The numbers of those that can't be read.
pub live unreadable_trips: List<Text> = @old_trips.unreadable.filter(
  number => not @replaced.has(number)
) + @entries.unreadable.filter_map(key => key.strip_prefix(trip_prefix))

pub live choices = if @entries.all.get(choices_key)?.item.value is some(:choices(chosen)) {
  chosen
} else {
  Choices {}
}

// These two run for thousands of entries at each key, so they move what they find, and don't copy
// it.
fn shifts_in(take entries: List<Entry>) -> Map<Text, Shift> {
  var found = Map<Text, Shift>()
  for entry in take entries {
    if take entry.item.value is :shift(shift) { found[shift.id] = shift }
  }

  found
}

fn trips_in(take entries: List<Entry>) -> List<Trip> {
  var found = List<Trip>()
  for entry in take entries {
    if take entry.item.value is :trip(trip) { found.push(trip) }
  }

  found
}

fn keep(key: Str, take item: Item) { @entries.set(key, Entry { item: format.Flat(item) }) }

pub fn keep_shift(shift: Shift) { keep(shift.id, :shift(shift)) }

pub fn keep_trip(trip: Trip) { keep("{trip_prefix}{trip.number}", :trip(trip)) }

pub fn keep_choices(choices: Choices) { keep(choices_key, :choices(choices)) }

pub fn remove_shift(id: Str) { @entries.remove(id) }

pub fn remove_trip(trip: Trip) { remove("{trip_prefix}{trip.number}") }

pub fn remove_all() {
  for key in @entries.all.keys() + @entries.unreadable { remove(key) }
  for number in @old_numbers { remove(trip_prefix + number) }
}

// An old trip mustn't come back, even one that's being erased and may still be on the disk.
fn remove(key: Str) {
  if key.strip_prefix(trip_prefix) is some(number)
      and (@old_numbers.has(number) or not @old_trips.is_saved) {
    keep(key, :no_trip)
  } else {
    @entries.remove(key)
  }
}

// Two saves of just the same keys, at the same moment, can be announced as one, and then the tab
// that lost goes on showing its own. This has the turn's save name a key that no other has.
pub fn announce_apart() { @entries.remove(page.uuid()) }
