// The shop's shifts and its trips to the bank, which are saved in the browser, and which shift is
// open.
import page
import ./calendar { today }
import ./courier { Envelopes, owed_after }
import ./dating
import ./example { example_shifts }
import ./ledger
import ./line_move { LineMove }
import ./mix { Mix }
import ./money { Amount, Currency }
import ./plan { Choices }
import ./safe { safe_of }
import ./saved
import ./shift { Shift }
import ./trips { Trip, Trips, has_same_bag, started_id_prefix }

live own_trips = Trips.of(saved.trips)

// The example can be typed over like a real shop, but it's never saved.
var example = example_shop()
var example_trips = List<Trip>()
var example_choices = Choices {}

// With none, or the id of a shift that has gone, the latest shift is open.
var open_id: Text? = none

pub live is_loading = saved.is_loading
pub live is_unavailable = saved.is_unavailable
pub live unreadable = saved.unreadable_shifts.size
pub live saved_count = saved.shifts.size + @unreadable
pub live saved_trip_count = saved.trips.size + saved.unreadable_trips.size
pub live unreadable_trips = @saved_trip_count - @own_trips.all.size
pub live is_example = not saved.has_shifts and @own_trips.all.is_empty()
pub live trips = if @is_example { Trips.of(@example_trips) } else { @own_trips }

// These are kept until the next trip is recorded, so that it follows the slip that was printed.
pub live choices = if @is_example { @example_choices } else { saved.choices }

pub live shifts = ledger.in_order(
  dating.as_of(
    @trips.shifts_from(if @is_example { @example } else { saved.shifts }),
    @trips,
    calendar.current_day,
  )
)

pub live open_at = @shifts.find_where(shift => shift.id == @open_id) else (@shifts.size - 1)
pub live open_shift = @shifts[@open_at]

// Only the Bank screen reads this, so the bags aren't shared out again at each key.
pub live safe = safe_of(@shifts, @trips)

var envelopes = Envelopes()

// What the courier owed when the open shift began, and owes now that it's over.
pub live owed_earlier = owed_after(@shifts[..@open_at], @envelopes)
pub live owed = @owed_earlier + owed_after([@open_shift], @envelopes)

// Only the open shift is typed in, so there's no need to do this at each key.
task remember_envelopes {
  restart on @shifts.size, @open_shift.id

  @envelopes.remember(@shifts)
}

// Whatever edits a shift opens it first, so that it stays open if it moves or a later one is added.
pub fn open(id: Str) { @open_id = id }

// Does nothing if the shift has gone, as it may have in another tab, or if the change would touch a
// bag that a trip has covered.
pub fn change(id: Str, make_change: fn(edit Shift)) {
  // A first count fixes the date, and may come just after midnight, or as the device wakes.
  calendar.check_the_day()
  before = @shifts.first_where(it => it.id == id) else return
  var shift = copy before
  make_change(edit shift)
  if not is_closed(before) or has_same_bag(shift, before) { keep(dating.edited(before, shift)) }
}

// New shifts follow the latest one, so they only keep a mix that reaches it.
pub fn passes_mix_on(id: Str) -> Bool { not shifts_after(id).any(shift => shift.is_counted()) }

pub fn set_mix(id: Str, mix: Mix) {
  change(id, shift => shift.usual = mix)
  if @trips.is_closed(id) or not passes_mix_on(id) { return }
  for shift in shifts_after(id) { keep(Shift { ..shift, usual: copy mix }) }
}

fn shifts_after(id: Str) -> List<Shift> {
  at = @shifts.find_where(shift => shift.id == id) else return []
  @shifts[at + 1..]
}

fn keep(shift: Shift) {
  if @is_example { @example[shift.id] = shift } else { saved.keep_shift(shift) }
}

fn example_shop() -> Map<Text, Shift> {
  Map.of(example_shifts(today()), shift => (shift.id, shift))
}

// Returns false, and does nothing, if the shift is no longer as it was in `before`.
pub fn replace(before: Shift, after: Shift) -> Bool {
  if not @shifts.has(before) { return false }
  change(before.id, shift => shift = after)
  true
}

// Both shifts are saved in one turn, so they're stored together or not at all.
pub fn move_line(move: LineMove) {
  (from, to) = move.made_in(@shifts, @trips)
  keep(from)
  keep(to)
  if not @is_example { saved.announce_apart() }
}

pub fn start_shop(currency: Currency, opening: Amount) {
  shift = Shift.first(page.uuid(), today(), currency, opening)
  saved.keep_shift(shift)
  choose(Choices {})
  open(shift.id)
}

// Returns false, and opens the latest shift instead, if that hasn't been counted yet. So a double
// click adds just one.
pub fn add_shift() -> Bool {
  @open_id = none
  if not @open_shift.is_counted() { return false }

  shift = ledger.next_shift(@shifts, page.uuid(), today())
  keep(shift)
  open(shift.id)
  true
}

pub fn choose(choices: Choices) {
  if @is_example { @example_choices = choices } else { saved.keep_choices(choices) }
}

// Returns none, and does nothing, if the trip is refused.
pub fn record_trip() -> Trip? {
  number = last_trip_number() + 1
  trip = try @safe.next_trip(@shifts, @choices, number, today(), id_for_shift_after(number))
  if trip.change_for is some(shift) {
    if not @shifts.any(it => it.id == shift.id) { keep(shift) }
    open(shift.id)
  }

  if @is_example { @example_trips.push(trip) } else { saved.keep_trip(trip) }
  choose(Choices {})
  trip
}

pub type UndoRefusal = not_latest | kept_by(Shift)

// Does nothing if it fails.
pub fn undo_trip(trip: Trip) {
  if @trips.all.last() != trip { fail UndoRefusal.not_latest }
  if trip.kept_by(@shifts) is some(shift) { fail UndoRefusal.kept_by(shift) }
  if @is_example {
    _ = @example_trips.pop()
    return
  }

  // The trip's copies go with it, so any that stand in for what's saved are saved first.
  stored = saved.shifts
  for shift in copy @shifts {
    if stored.get(shift.id)?.as_saved() != shift.as_saved() { keep(shift) }
  }

  saved.remove_trip(trip)
}

// Two tabs that record a trip at the same moment start the same shift, unless its id was taken by
// a trip that's been undone.
fn id_for_shift_after(trip_number: Int) -> Text {
  id = "{started_id_prefix}{trip_number}"
  if @shifts.any(shift => shift.id == id) or saved.unreadable_shifts.has(id) {
    page.uuid()
  } else {
    id
  }
}

// A trip that can't be read isn't saved over.
fn last_trip_number() -> Int {
  if @is_example { return @example_trips.size }
  unreadable_numbers = saved.unreadable_trips.filter_map(number => number.to_int())
  (saved.trips.map(trip => trip.number) + unreadable_numbers).max() else 0
}

pub fn is_closed(shift: Shift) -> Bool { @trips.is_closed(shift.id) }

// Returns false, and does nothing, if a trip needs the shift. The example comes back whole when
// there's nothing else to show.
pub fn remove(id: Str) -> Bool {
  if @trips.needs(id) { return false }
  saved.remove_shift(id)
  _ = @example.swap_remove(id)
  if @example.is_empty() { @example = example_shop() }
  true
}

// With no shifts, the page goes back to the example.
pub fn replace_all(shifts: [Shift], take trips: List<Trip>) {
  saved.remove_all()

  // Only the order of a file's numbers is kept, since they may leave no room for another.
  for at, shift in shifts.sorted_by(it => (it.number, it.id[..])) {
    saved.keep_shift(Shift { ..shift, number: at + 1 })
  }

  for at, trip in take trips { saved.keep_trip(Trip { ..trip, number: at + 1 }) }
}
