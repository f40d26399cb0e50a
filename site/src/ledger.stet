// How one shift follows another.
import time
import ./cash { in_drawer, total, worth_in }
import ./cash_up { paid, share_out }
import ./money { Amount, max_amount }
import ./shift { Shift }

// The id only settles a tie between shifts that two tabs started at once.
pub fn in_order(take shifts: List<Shift>) -> List<Shift> {
  claim is_permutation(result, old shifts)
  claim every i, later in result {
    every j in 0..i { not is_earlier(later, result[j]) }
  }

  shifts.sort_by(shift => (shift.date.day_number(), shift.number, shift.id[..]))
  shifts
}

// Shifts go by date, and on one day in the order that they were started.
spec fn is_earlier(one: Shift, other: Shift) -> Bool {
  (day, other_day) = (one.date.day_number(), other.date.day_number())
  day < other_day or (day == other_day and one.number < other.number)
}

// What a shift left in the drawer, which may not be the amount that it aimed for.
pub fn left_by(shift: Shift) -> Int? {
  if shift.is_counted() { worth_in(share_out(shift), :drawer) } else { none }
}

// The shift after the last of `shifts`. Its opening amount is fixed now, as the cash in the drawer
// is, so a later change to the last shift shows up as a clue and not as a quiet change here.
pub fn next_shift(shifts: [Shift], id: Str, today: time.Date) -> Shift {
  require not shifts.is_empty()
  spec before = shifts[shifts.size - 1]

  // It opens with what was left in the drawer, unless that's more than a cell can hold.
  claim if before.is_counted() and in_drawer(share_out(before)) <= max_amount {
    result.opening == in_drawer(share_out(before))
  }

  // No parcel money is carried over, either in the drawer or as a parcel that's owed again.
  claim if before.is_counted() {
    result.opening <= max(0, total(before.piles()) - paid(before.parcels))
  }

  claim result.parcels.is_empty() and not result.is_counted()
  claim result.from_courier == 0 and result.to_courier == 0 and result.change_put_in == 0

  claim result.currency == before.currency
    and result.to_leave == before.to_leave
    and result.usual == before.usual
  claim every shift in shifts {
    if not is_earlier(before, shift) { is_earlier(shift, result) }
  }

  last = shifts[shifts.size - 1]
  date = if today > last.date { today } else { last.date }
  Shift {
    id,
    date,
    number: (shifts.map(shift => shift.number).max() else 0) + 1,
    name: name_for(shifts, date),
    currency: last.currency,
    opening: Amount.of(left_by(last) else last.to_leave) else last.to_leave,
    to_leave: last.to_leave,
    usual: last.usual,
  }
}

// A day's second shift is named after the latest shift that was the second of its day, and so on.
pub fn name_for(shifts: [Shift], date: time.Date) -> Text {
  place_in_day = shifts.count(shift => shift.date == date)
  var name = "Shift {place_in_day + 1}", place = 0
  for at, shift in shifts {
    place = if at > 0 and shifts[at - 1].date == shift.date { place + 1 } else { 0 }
    if place == place_in_day { name = shift.name }
  }

  name
}
