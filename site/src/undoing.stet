// When a trip to the bank can be undone.
import ./cash_up { figures_of }
import ./plan { change_of }
import ./shift { Shift }
import ./trips { Trip }

// The shift that stops this trip from being undone, since the change may be in its count. If it's
// short by just that much, the change never went in.
pub fn undo_blocker(trip: Trip, shifts: [Shift]) -> Shift? {
  claim if result is some(shift) {
    shifts.has(shift)
      and shift.id == trip.change_for?.id
      and shift.is_counted()
      and not (shift.can_be_checked()
        and figures_of(shift).cash_difference == -change_of(trip.rows))
  }

  claim if result is none {
    every shift in shifts {
      if shift.id == trip.change_for?.id and shift.is_counted() {
        shift.can_be_checked() and figures_of(shift).cash_difference == -change_of(trip.rows)
      }
    }
  }

  id = (try trip.change_for).id
  shifts.first_where(
    shift => shift.id == id and shift.is_counted() and not is_short_by(shift, change_of(trip.rows))
  )
}

fn is_short_by(shift: Shift, amount: Int) -> Bool {
  shift.can_be_checked() and figures_of(shift).cash_difference == -amount
}

// Undoing a trip never makes a counted shift's cash over. If it changes its difference at all, the
// shift then balances. `undone` is the shift once the trip's change has come off.
pub proof fn undoing_makes_nothing_over(trip: Trip, shifts: [Shift], shift: Shift, undone: Shift) {
  require undo_blocker(trip, shifts) is none and shifts.has(shift) and shift.is_counted()
  require identical(undone, Shift { ..shift, change_put_in: undone.change_put_in })
  require undone.change_put_in == shift.change_put_in - trip.change_to(shift.id)
  claim figures_of(undone).cash_difference == figures_of(shift).cash_difference
    or figures_of(undone).cash_difference == 0

  prove undone.piles() == shift.piles()
  prove figures_of(undone).cash_difference
    == figures_of(shift).cash_difference + trip.change_to(shift.id)
}
