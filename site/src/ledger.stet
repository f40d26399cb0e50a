// How one shift follows another.
import time
import ./cash { in_drawer, total, worth_in }
import ./cash_up { Figures, figures_of, paid, share_out }
import ./clues { Clue, Neighbors, clues_for, is_honest }
import ./mistakes { Mistake }
import ./money { Amount, max_amount }
import ./shift { Shift }

const most_clues = 4

// The id only settles a tie between shifts that two tabs started at once.
pub fn in_order(take shifts: List<Shift>) -> List<Shift> {
  claim is_permutation(result, old shifts)
  claim every i, later in result {
    every j in 0..i { not is_earlier(later, result[j]) }
  }

  shifts.sort_by(shift => (shift.date.day_number(), shift.number, shift.id[..]))
  shifts
}

// Shifts go by date, and on one day in the order that they were started.
spec fn is_earlier(one: Shift, other: Shift) -> Bool {
  (day, other_day) = (one.date.day_number(), other.date.day_number())
  day < other_day or (day == other_day and one.number < other.number)
}

// What a shift left in the drawer, which may not be the amount that it aimed for.
fn left_by(shift: Shift) -> Int? {
  if shift.is_counted() { worth_in(share_out(shift), :drawer) } else { none }
}

fn once_checked(shift: Shift) -> Figures? {
  if shift.can_be_checked() { figures_of(shift) } else { none }
}

fn neighbors_of(shifts: [Shift], at: Size, owed_earlier: Int) -> Neighbors {
  previous = if at > 0 { once_checked(shifts[at - 1]) } else { none }
  next = if at + 1 < shifts.size { once_checked(shifts[at + 1]) } else { none }
  Neighbors {
    left_before: if at > 0 { left_by(shifts[at - 1]) } else { none },
    previous_difference: previous?.cash_difference,
    next_difference: next?.cash_difference,
    previous_card_difference: previous?.card_difference,
    next_card_difference: next?.card_difference,
    unsettled: owed_earlier - shifts[at].from_courier + shifts[at].to_courier,
    change_put_in: shifts[at].change_put_in,
  }
}

// The clues that the page lists for one of the shifts, which are in order. `owed_earlier` is what
// the courier owed when it began.
pub fn clues_to_show(shifts: [Shift], at: Size, owed_earlier: Int) -> List<Clue> {
  require at < shifts.size
  spec cash = figures_of(shifts[at]).cash_difference
  spec card = figures_of(shifts[at]).card_difference
  spec unsettled = owed_earlier - shifts[at].from_courier + shifts[at].to_courier
  claim result.size <= 4 or every clue in result { clue.is_promised() }
  claim if card == -cash and card > 0 {
    result.first() == Clue { mistake: :card_rung_as_cash(card), unexplained: 0 }
  }

  claim if card == -cash and cash > 0 {
    result.first() == Clue { mistake: :cash_rung_as_card(cash), unexplained: 0 }
  }

  claim if cash != 0 and is_out_by(shifts, at + 1, -cash) {
    result.has(Clue { mistake: :opposite_next(-cash), unexplained: 0 })
  }

  claim if cash != 0 and is_out_by(shifts, at - 1, -cash) {
    result.has(Clue { mistake: :opposite_previous(-cash), unexplained: 0 })
  }

  claim if card != 0 and has_cards_out_by(shifts, at + 1, -card) {
    result.has(Clue { mistake: :slip_mixed_with_next(-card), unexplained: 0 })
      and (cash != 0 or result[0].mistake.is_mixed_slip())
  }

  claim if card != 0 and has_cards_out_by(shifts, at - 1, -card) {
    result.has(Clue { mistake: :slip_mixed_with_previous(-card), unexplained: 0 })
      and (cash != 0 or result[0].mistake.is_mixed_slip())
  }

  claim if cash != 0 and cash == unsettled {
    result.has(Clue { mistake: :settled_with_courier(cash), unexplained: 0 })
      and (card != 0 or result[0].mistake == :settled_with_courier(cash))
  }

  // Recording it balances the cash, and leaves nobody owing for the earlier shifts.
  claim every clue in result {
    if clue.mistake is :settled_with_courier(amount) { amount == unsettled and amount == cash }
  }

  // It asks about the change if, and only if, the cash is short by just that.
  claim if cash < 0 and -cash == shifts[at].change_put_in {
    result.has(Clue { mistake: :change_left_out(-cash), unexplained: 0 })
  }

  claim every clue in result {
    if clue.mistake is :change_left_out(amount) {
      amount == shifts[at].change_put_in and amount == -cash
    }
  }

  // No clue points away from the difference, or blames a shift for something that it didn't do.
  claim every clue in result {
    is_honest(clue, figures_of(shifts[at])) and is_fair(clue.mistake, shifts, at)
  }

  shortlist(clues_for(shifts[at], figures_of(shifts[at]), neighbors_of(shifts, at, owed_earlier)))
}

// Drops the weakest clues until the rest fit, but never one that's promised.
fn shortlist(clues: [Clue]) -> List<Clue> {
  claim result.size <= most_clues or every clue in result { clue.is_promised() }
  claim is_cut_from(result, clues)

  var kept: List<Clue> = clues
  while kept.size > most_clues
      and kept.find_last_where(clue => not clue.is_promised()) is some(at) {
    _ = kept.remove(at)
  }

  kept
}

spec fn is_cut_from(kept: [Clue], clues: [Clue]) -> Bool {
  (every clue in kept { clues.has(clue) })
    and (every clue in clues { kept.has(clue) or not clue.is_promised() })
    and if clues.first() is some(first) and first.is_promised() { kept.first() == first }
}

// There's a shift at this place, it's filled in, and it has this cash difference.
spec fn is_out_by(shifts: [Shift], at: Int, difference: Int) -> Bool {
  0 <= at < shifts.size
    and shifts[at].can_be_checked()
    and figures_of(shifts[at]).cash_difference == difference
}

spec fn has_cards_out_by(shifts: [Shift], at: Int, difference: Int) -> Bool {
  0 <= at < shifts.size
    and shifts[at].can_be_checked()
    and figures_of(shifts[at]).card_difference == difference
}

spec fn is_fair(mistake: Mistake, shifts: [Shift], at: Int) -> Bool {
  match mistake {
    :opposite_next(difference) => is_out_by(shifts, at + 1, difference)
    :opposite_previous(difference) => is_out_by(shifts, at - 1, difference)
    :slip_mixed_with_next(difference) => has_cards_out_by(shifts, at + 1, difference)
    :slip_mixed_with_previous(difference) => has_cards_out_by(shifts, at - 1, difference)
    :wrong_opening(_, left) => 0 < at <= shifts.size
      and shifts[at - 1].is_counted()
      and left == in_drawer(share_out(shifts[at - 1]))
    else => true
  }
}

// The shift after the last of `shifts`. Its opening amount is fixed now, as the cash in the drawer
// is, so a later change to the last shift shows up as a clue and not as a quiet change here.
pub fn next_shift(shifts: [Shift], id: Str, today: time.Date) -> Shift {
  require not shifts.is_empty()
  spec before = shifts[shifts.size - 1]

  // It opens with what was left in the drawer, unless that's more than a cell can hold.
  claim if before.is_counted() and in_drawer(share_out(before)) <= max_amount {
    result.opening == in_drawer(share_out(before))
  }

  // No parcel money is carried over, either in the drawer or as a parcel that's owed again.
  claim if before.is_counted() {
    result.opening <= max(0, total(before.piles()) - paid(before.parcels))
  }

  claim result.parcels.is_empty() and not result.is_counted()
  claim result.from_courier == 0 and result.to_courier == 0 and result.change_put_in == 0

  claim result.currency == before.currency
    and result.to_leave == before.to_leave
    and result.usual == before.usual
  claim every shift in shifts {
    if not is_earlier(before, shift) { is_earlier(shift, result) }
  }

  last = shifts[shifts.size - 1]
  date = if today > last.date { today } else { last.date }
  Shift {
    id,
    date,
    number: (shifts.map(shift => shift.number).max() else 0) + 1,
    name: name_for(shifts, date),
    currency: last.currency,
    opening: Amount.of(left_by(last) else last.to_leave) else last.to_leave,
    to_leave: last.to_leave,
    usual: last.usual,
  }
}

// A day's second shift is named after the latest shift that was the second of its day, and so on.
pub fn name_for(shifts: [Shift], date: time.Date) -> Text {
  place_in_day = shifts.count(shift => shift.date == date)
  var name = "Shift {place_in_day + 1}", place = 0
  for at, shift in shifts {
    place = if at > 0 and shifts[at - 1].date == shift.date { place + 1 } else { 0 }
    if place == place_in_day { name = shift.name }
  }

  name
}
