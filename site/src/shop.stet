// The shop that's showing: the saved one, or the example while nothing is saved. Only this file
// chooses between them, so an action works on either by reading from here and calling `apply`.
import ./calendar { today }
import ./closing { shifts_under }
import ./example { example_shifts }
import ./plan { Choices }
import ./saved
import ./shift { Shift }
import ./trips { Trip, Trips }

// The ways that a shop can be changed. The rules for each are in book.stet.
pub type Update =
  | save_shift(Shift)
  | save_both(Shift, Shift)
  | remove_shift(id: Text)
  | save_trip(Trip)
  // `shown` has all the shifts as the page shows them, while the trip still stands.
  | remove_trip(Trip, shown: List<Shift>)
  | save_choices(Choices)

// The example can be typed over like a real shop, but it only lasts until a reload.
data Example { shifts: Map<Text, Shift>, trips: List<Trip> = [], choices: Choices = Choices {} }

var example = Example { shifts: whole_example() }

pub live is_example = saved.is_empty
pub live trips = if @is_example { Trips.of(@example.trips) } else { saved.trips }

// These last until the next trip is recorded, so that it follows the slip that was printed.
pub live choices = if @is_example { @example.choices } else { saved.choices }

// These are in no order, and their dates haven't been brought up to today. As a live value, they'd
// all be copied again at each key.
pub fn shifts() -> List<Shift> {
  shifts_under(@trips, if @is_example { @example.shifts } else { saved.shifts })
}

pub fn last_trip_number() -> Int {
  if @is_example { @example.trips.size } else { saved.last_trip_number() }
}

pub fn apply(take update: Update) {
  if @is_example { apply_to_example(update) } else { apply_to_saved(update) }
}

fn apply_to_saved(take update: Update) {
  match take update {
    :save_shift(shift) => saved.save_shift(shift)
    :save_both(one, other) => saved.save_both(one, other)
    :remove_shift(id) => saved.remove_shift(id)
    :save_trip(trip) => saved.save_trip(trip)
    :remove_trip(trip, shown) => saved.remove_trip(trip, shown)
    :save_choices(choices) => saved.save_choices(choices)
  }
}

fn apply_to_example(take update: Update) {
  match take update {
    :save_shift(shift) => @example.shifts[shift.id] = shift
    :save_both(one, other) => for shift in [one, other] { @example.shifts[shift.id] = shift }
    :remove_shift(id) => {
      _ = @example.shifts.swap_remove(id)

      // The example comes back whole when there's nothing else to show.
      if @example.shifts.is_empty() { @example.shifts = whole_example() }
    }
    :save_trip(trip) => @example.trips.push(trip)
    :remove_trip(trip, _) => @example.trips.retain(other => other.number != trip.number)
    :save_choices(choices) => @example.choices = choices
  }
}

fn whole_example() -> Map<Text, Shift> {
  Map.of(example_shifts(today()), shift => (shift.id, shift))
}
