// How things are stored in the browser. Shifts, trips and choices are entries in one set of
// records, since only then are a turn's changes stored all or none, and tried again together if
// they fail.
import format
import json { Json }
import page
import storage
import ./plan { Choices }
import ./shift { Shift }
import ./trips { Trip }

// The records once held only shifts. Under another name, a till that's already saved would be lost.
const records_name = "shifts"

pub type Item =
  | shift(Shift)
  | trip(Trip)
  | choices(Choices)
  // Only for older tills (old_trips.stet).
  | old_trip_removed

Item is Json {
  tag = :member("kind")
  old_trip_removed as "no_trip"
}

data Entry { item: format.Flat<Item> }

Entry is Json {
  is_saved = true
  version = 2

  // Only for older tills, in which each record was a shift.
  fn upgrade(take old: Shift) -> Entry { Entry { item: format.Flat(Item.shift(old)) } }
}

// A trip goes by its number, so two tabs that record one at the same moment save just one. That's
// text here, since an entry that can't be read may have any key.
pub type Key = shift(id: Text) | trip(number: Text) | choices | unknown(Text)

const trip_prefix = "trip:"
const choices_key = "next:choices"

fn Key.stored(self) -> Text {
  match self {
    :shift(text) | :unknown(text) => text
    :trip(number) => trip_prefix + number
    :choices => choices_key
  }
}

// A shift is stored under its bare id, as it was before there were other entries. So every other
// key has a colon, which no id does.
fn Key.from_stored(text: Str) -> Key {
  if text.strip_prefix(trip_prefix) is some(number) { return :trip(number) }
  if text == choices_key { return :choices }
  if text.has(':') { :unknown(text) } else { :shift(text) }
}

live records = storage.records<Entry>(records_name)

pub live is_loading = @records.is_loading
pub live is_unavailable = @records.is_unavailable
pub live is_saved = @records.is_saved
pub live unreadable = @records.unreadable.map(Key.from_stored)

// This is asked before each shift is saved, so it doesn't wait for all of them to be gathered.
pub live has_shifts = @records.all.any((_, entry) => entry.item.value is :shift(_))

pub live choices: Choices? = match @records.all.get(Key.choices.stored())?.item.value {
  some(:choices(chosen)) => chosen
  else => none
}

// These two run for thousands of entries at each key, so they move what they find, and don't copy
// it.
pub fn shifts() -> Map<Text, Shift> {
  var found = Map<Text, Shift>()
  for entry in take @records.all.values() {
    if take entry.item.value is :shift(shift) { found[shift.id] = shift }
  }

  found
}

pub fn trips() -> List<Trip> {
  var found = List<Trip>()
  for entry in take @records.all.values() {
    if take entry.item.value is :trip(trip) { found.push(trip) }
  }

  found
}

// Whether there's an entry that can be read.
pub fn has(key: Key) -> Bool { @records.all.has(key.stored()) }

pub fn all_keys() -> List<Key> { @records.all.keys().map(Key.from_stored) + @unreadable }

pub fn set(key: Key, take item: Item) {
  @records.set(key.stored(), Entry { item: format.Flat(item) })
}

pub fn remove(key: Key) { @records.remove(key.stored()) }

// The rest of this file works around two ways that a tab can miss another's save.

// When a tab first reads this area, Chromium drops any notices of other tabs' saves that are still
// waiting for it. So that's done as the page opens, and not by its first save.
task start_hearing_other_tabs { _ = Storage.get(:local, records_name) }

// Two saves of just the same keys, at the same moment, can be announced as one, and then the tab
// that lost goes on showing its own. This has the turn's save name a key that no other has.
pub fn announce_apart() { @records.remove(page.uuid()) }
