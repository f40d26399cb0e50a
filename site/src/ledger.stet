// How one shift follows another.
import time
import ./cash { worth_in }
import ./cash_up { figures_of, share_out }
import ./clues { Neighbors }
import ./money { Amount }
import ./shift { Shift }

// The id only settles a tie between shifts that two tabs started at once.
pub fn in_order(take shifts: List<Shift>) -> List<Shift> {
  shifts.sort_by(shift => (shift.date.day_number(), shift.number, shift.id[..]))
  shifts
}

// What a shift left in the drawer, which may not be the amount that it aimed for.
fn left_by(shift: Shift) -> Int? {
  if shift.is_counted() { worth_in(share_out(shift), :drawer) } else { none }
}

fn cash_difference_of(shift: Shift) -> Int? {
  if shift.can_be_checked() { figures_of(shift).cash_difference } else { none }
}

pub fn neighbors_of(shifts: [Shift], at: Size) -> Neighbors {
  Neighbors {
    left_before: if at > 0 { left_by(shifts[at - 1]) } else { none },
    previous_difference: if at > 0 { cash_difference_of(shifts[at - 1]) } else { none },
    next_difference: if at + 1 < shifts.size { cash_difference_of(shifts[at + 1]) } else { none },
  }
}

// The shift after the last of `shifts`. Its opening amount is fixed now, as the cash in the drawer
// is, so a later change to the last shift shows up as a clue and not as a quiet change here.
pub fn next_shift(shifts: [Shift], id: Str, today: time.Date) -> Shift {
  require not shifts.is_empty()

  last = shifts[shifts.size - 1]
  date = if today > last.date { today } else { last.date }
  Shift {
    id,
    date,
    number: (shifts.map(shift => shift.number).max() else 0) + 1,
    name: name_for(shifts, shifts.count(shift => shift.date == date)),
    currency: last.currency,
    opening: Amount.of(left_by(last) else last.to_leave) else last.to_leave,
    to_leave: last.to_leave,
    usual: last.usual,
  }
}

// A day's second shift is named after the latest shift that was the second of its day, and so on.
fn name_for(shifts: [Shift], place_in_day: Size) -> Text {
  var name = "Shift {place_in_day + 1}", place = 0
  for at, shift in shifts {
    place = if at > 0 and shifts[at - 1].date == shift.date { place + 1 } else { 0 }
    if place == place_in_day { name = shift.name }
  }

  name
}
