// The shop's shifts and its trips to the bank, which are saved in the browser, and which shift is
// open.
import locale
import page
import storage
import time
import ./courier { Envelopes, owed_after }
import ./example { example_shifts }
import ./ledger
import ./line_move { LineMove }
import ./money { Amount, Currency }
import ./plan { Choices }
import ./safe { safe_of }
import ./shift { Shift }
import ./trips { Trip, Trips, has_same_bag }

live saved = storage.records<Shift>("shifts")

// A trip's key is its number, so two tabs that record one at the same moment save just one.
live saved_trips = storage.records<Trip>("trips")
live own_trips = Trips.of(@saved_trips.all.values().sorted_by(trip => trip.number))

// When a tab first reads this area, Chromium drops any notices of other tabs' saves that are still
// waiting for it. So that's done as the page opens, and not by its first save.
task start_hearing_other_tabs { _ = Storage.get(:local, "shifts") }

// The example can be typed over like a real shop, but it's never saved.
var example = example_shop()
var example_trips = List<Trip>()

// With none, or the id of a shift that has gone, the latest shift is open.
var open_id: Text? = none

pub live is_loading = @saved.is_loading or @saved_trips.is_loading
pub live is_unavailable = @saved.is_unavailable or @saved_trips.is_unavailable
pub live unreadable = @saved.unreadable.size
pub live saved_count = @saved.all.size + @unreadable
pub live saved_trip_count = @saved_trips.all.size + @saved_trips.unreadable.size
pub live unreadable_trips = @saved_trip_count - @own_trips.all.size
pub live is_example = @saved.all.is_empty() and @own_trips.all.is_empty()
pub live trips = if @is_example { Trips.of(@example_trips) } else { @own_trips }

pub live shifts =
  ledger.in_order(@trips.shifts_from(if @is_example { @example } else { @saved.all }))

pub live open_at = @shifts.find_where(shift => shift.id == @open_id) else (@shifts.size - 1)
pub live open_shift = @shifts[@open_at]

// Only the Bank screen reads this, so the bags aren't shared out again at each key.
pub live safe = safe_of(@shifts, @trips)

var envelopes = Envelopes()

// What the courier owed when the open shift began, and owes now that it's over.
pub live owed_earlier = owed_after(@shifts[..@open_at], @envelopes)
pub live owed = @owed_earlier + owed_after([@open_shift], @envelopes)

// Only the open shift is typed in, so there's no need to do this at each key.
task remember_envelopes {
  restart on @shifts.size, @open_shift.id

  @envelopes.remember(@shifts)
}

pub fn today() -> time.Date { locale.local_date(Clock.now()) else time.date(Clock.now()) }

// A till's page may stay open for months.
pub var current_day = today()

task follow_the_day {
  loop {
    await sleep(1m)
    @current_day = today()
  }
}

// Whatever edits a shift opens it first, so that it stays open if it moves or a later one is added.
pub fn open(id: Str) { @open_id = id }

// Does nothing if the shift has gone, as it may have in another tab, or if the change would touch a
// bag that a trip has covered.
pub fn change(id: Str, make_change: fn(edit Shift)) {
  before = @shifts.first_where(it => it.id == id) else return
  var shift = copy before
  make_change(edit shift)
  if not is_closed(before) or has_same_bag(shift, before) { keep(shift) }
}

fn keep(shift: Shift) {
  if @is_example { @example[shift.id] = shift } else { @saved.set(shift.id, shift) }
}

fn example_shop() -> Map<Text, Shift> {
  Map.of(example_shifts(today()), shift => (shift.id, shift))
}

// Returns false, and does nothing, if the shift is no longer as it was in `before`.
pub fn replace(before: Shift, after: Shift) -> Bool {
  if not @shifts.has(before) { return false }
  change(before.id, shift => shift = after)
  true
}

// Both shifts are saved in one turn, so they're stored together or not at all.
pub fn move_line(move: LineMove) {
  (from, to) = move.made_in(@shifts, @trips)
  keep(from)
  keep(to)

  // Two saves of just the same keys, at the same moment, can be announced as one, and then the tab
  // that lost goes on showing its own move. So this save also names a key that no other has.
  if not @is_example { @saved.remove(page.uuid()) }
}

pub fn start_shop(currency: Currency, opening: Amount) {
  shift = Shift.first(page.uuid(), today(), currency, opening)
  @saved.set(shift.id, shift)
  open(shift.id)
}

// Returns false, and opens the latest shift instead, if that hasn't been counted yet. So a double
// click adds just one.
pub fn add_shift() -> Bool {
  @open_id = none
  if not @open_shift.is_counted() { return false }

  shift = ledger.next_shift(@shifts, page.uuid(), today())
  keep(shift)
  open(shift.id)
  true
}

// Returns none, and does nothing, if the trip is refused.
pub fn record_trip(choices: Choices) -> Trip? {
  number = last_trip_number() + 1
  trip = try @safe.next_trip(@shifts, choices, number, today(), id_for_shift_after(number))
  if trip.change_for is some(shift) {
    if not @shifts.any(it => it.id == shift.id) { keep(shift) }
    open(shift.id)
  }

  if @is_example { @example_trips.push(trip) } else { @saved_trips.set("{trip.number}", trip) }
  trip
}

// Returns false, and does nothing, unless this is still the latest trip.
pub fn undo_trip(trip: Trip) -> Bool {
  if @trips.all.last() != trip { return false }
  if @is_example {
    _ = @example_trips.pop()
    return true
  }

  // The trip's copies go with it, so any that stand in for what's saved are saved first.
  for shift in copy @shifts {
    if @saved.all.get(shift.id)?.as_saved() != shift.as_saved() { keep(shift) }
  }

  @saved_trips.remove("{trip.number}")
  true
}

// Two tabs that record a trip at the same moment start the same shift, unless its id was taken by
// a trip that's been undone.
fn id_for_shift_after(trip_number: Int) -> Text {
  id = "after-trip-{trip_number}"
  if @shifts.any(shift => shift.id == id) or @saved.unreadable.has(id) { page.uuid() } else { id }
}

// A trip that can't be read isn't saved over.
fn last_trip_number() -> Int {
  if @is_example { return @example_trips.size }
  (@saved_trips.all.keys() + @saved_trips.unreadable).filter_map(key => key.to_int()).max() else 0
}

pub fn is_closed(shift: Shift) -> Bool { @trips.is_closed(shift.id) }

// Returns false, and does nothing, if a trip needs the shift. The example comes back whole when
// there's nothing else to show.
pub fn remove(id: Str) -> Bool {
  if @trips.needs(id) { return false }
  @saved.remove(id)
  _ = @example.swap_remove(id)
  if @example.is_empty() { @example = example_shop() }
  true
}

// With no shifts, the page goes back to the example.
pub fn replace_all(shifts: [Shift], take trips: List<Trip>) {
  for id in @saved.all.keys() + @saved.unreadable { @saved.remove(id) }
  for key in @saved_trips.all.keys() + @saved_trips.unreadable { @saved_trips.remove(key) }

  // Only the order of a file's numbers is kept, since they may leave no room for another.
  for at, shift in shifts.sorted_by(it => (it.number, it.id[..])) {
    @saved.set(shift.id, Shift { ..shift, number: at + 1 })
  }

  for at, trip in take trips {
    @saved_trips.set("{at + 1}", Trip { ..trip, number: at + 1 })
  }
}
