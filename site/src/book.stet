// The shop's shifts as the page shows them, which one is open, and all that can be done to a shop.
import page
import ./calendar { today }
import ./closing { has_same_bag }
import ./courier { Envelopes, owed_after }
import ./dating
import ./ledger
import ./line_move { LineMove }
import ./mix { Mix }
import ./money { Amount, Currency }
import ./plan { Choices }
import ./safe { safe_of }
import ./saved
import ./shift { Shift }
import ./shop
import ./trips { Trip }
import ./undoing { undo_blocker }

// With none, or the id of a shift that has gone, the latest shift is open.
var open_id: Text? = none

pub live shifts = ledger.in_order(dating.as_of(shop.shifts(), shop.trips, calendar.current_day))

pub live open_at = @shifts.find_where(shift => shift.id == @open_id) else (@shifts.size - 1)
pub live open_shift = @shifts[@open_at]

// Only the Bank screen reads this, so the bags aren't shared out again at each key.
pub live safe = safe_of(@shifts, shop.trips)

var envelopes = Envelopes()

// What the courier owed when the open shift began, and owes now that it's over.
pub live owed_earlier = owed_after(@shifts[..@open_at], @envelopes)
pub live owed = @owed_earlier + owed_after([@open_shift], @envelopes)

// Only the open shift is typed in, so there's no need to do this at each key.
task remember_envelopes {
  restart on @shifts.size, @open_shift.id

  @envelopes.remember(@shifts)
}

// Whatever edits a shift opens it first, so that it stays open if it moves or a later one is added.
pub fn open(id: Str) { @open_id = id }

// Does nothing if the shift has gone, as it may have in another tab, or if the change would touch a
// bag that a trip has covered.
pub fn change(id: Str, make_change: fn(edit Shift)) {
  // A first count fixes the date, and may come just after midnight, or as the device wakes.
  calendar.check_the_day()
  before = @shifts.first_where(it => it.id == id) else return
  var shift = copy before
  make_change(edit shift)
  if not is_closed(before) or has_same_bag(shift, before) { save(dating.edited(before, shift)) }
}

// New shifts follow the latest one, so they only keep a mix that reaches it.
pub fn passes_mix_on(id: Str) -> Bool { not shifts_after(id).any(shift => shift.is_counted()) }

pub fn set_mix(id: Str, mix: Mix) {
  change(id, shift => shift.usual = mix)
  if shop.trips.is_closed(id) or not passes_mix_on(id) { return }
  for shift in shifts_after(id) { save(Shift { ..shift, usual: copy mix }) }
}

fn shifts_after(id: Str) -> List<Shift> {
  at = @shifts.find_where(shift => shift.id == id) else return []
  @shifts[at + 1..]
}

fn save(take shift: Shift) { shop.apply(:save_shift(shift)) }

// Returns false, and does nothing, if the shift is no longer as it was in `before`.
pub fn replace(before: Shift, after: Shift) -> Bool {
  if not @shifts.has(before) { return false }
  change(before.id, shift => shift = after)
  true
}

pub fn move_line(move: LineMove) {
  (from, to) = move.made_in(@shifts, shop.trips)
  shop.apply(:save_both(from, to))
}

// Once a shift is saved, its shop takes the place of the example.
pub fn start_shop(currency: Currency, opening: Amount) {
  shift = Shift.first(page.uuid(), today(), currency, opening)
  saved.save_shift(shift)
  choose(Choices {})
  open(shift.id)
}

// Returns false, and opens the latest shift instead, if that hasn't been counted yet. So a double
// click adds just one.
pub fn add_shift() -> Bool {
  @open_id = none
  if not @open_shift.is_counted() { return false }

  shift = ledger.next_shift(@shifts, page.uuid(), today())
  save(shift)
  open(shift.id)
  true
}

pub fn choose(choices: Choices) { shop.apply(:save_choices(choices)) }

// Returns none, and does nothing, if the trip is refused.
pub fn record_trip() -> Trip? {
  number = shop.last_trip_number() + 1
  trip = try @safe.next_trip(@shifts, shop.choices, number, today(), id_for_shift_after(number))
  if trip.change_for is some(shift) {
    if not @shifts.any(it => it.id == shift.id) { save(shift) }
    open(shift.id)
  }

  shop.apply(:save_trip(trip))
  choose(Choices {})
  trip
}

pub type UndoRefusal = not_latest | blocked_by(Shift)

// Does nothing if it fails.
pub fn undo_trip(trip: Trip) {
  if shop.trips.all.last() != trip { fail UndoRefusal.not_latest }
  if undo_blocker(trip, @shifts) is some(shift) { fail UndoRefusal.blocked_by(shift) }
  shop.apply(:remove_trip(trip, @shifts))
}

// Two tabs that record a trip at the same moment start the same shift, unless its id was taken by
// a trip that's been undone.
fn id_for_shift_after(trip_number: Int) -> Text {
  id = "after-trip-{trip_number}"
  if @shifts.any(shift => shift.id == id) or saved.has_unreadable_shift(id) {
    page.uuid()
  } else {
    id
  }
}

pub fn is_closed(shift: Shift) -> Bool { shop.trips.is_closed(shift.id) }

// Returns false, and does nothing, if a trip needs the shift.
pub fn remove(id: Str) -> Bool {
  if shop.trips.needs(id) { return false }
  shop.apply(:remove_shift(id))
  true
}

// With no shifts, the page goes back to the example.
pub fn replace_all(shifts: [Shift], take trips: List<Trip>) {
  saved.remove_all()

  // Only the order of a file's numbers is kept, since they may leave no room for another.
  for at, shift in shifts.sorted_by(it => (it.number, it.id[..])) {
    saved.save_shift(Shift { ..shift, number: at + 1 })
  }

  for at, trip in take trips { saved.save_trip(Trip { ..trip, number: at + 1 }) }
}
