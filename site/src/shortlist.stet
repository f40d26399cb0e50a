// Chooses the clues that the page lists for a shift.
import ./cash { in_drawer }
import ./cash_up { Figures, figures_of, share_out }
import ./clues { Clue, Neighbors, clues_for, is_honest }
import ./ledger { left_by }
import ./mistakes { Mistake }
import ./shift { Shift }

// The promised clues are all shown, however many there are. Others only fill the list up to this.
const full_list_size = 4

// The shifts are in order, and `owed_earlier` is what the courier owed when the one at `at` began.
pub fn clues_to_show(shifts: [Shift], at: Size, owed_earlier: Int) -> List<Clue> {
  require at < shifts.size
  spec cash = figures_of(shifts[at]).cash_difference
  spec card = figures_of(shifts[at]).card_difference
  spec unsettled = owed_earlier - shifts[at].from_courier + shifts[at].to_courier
  claim result.size <= 4 or every clue in result { clue.is_promised() }
  claim if card == -cash and card > 0 {
    result.first() == Clue { mistake: :card_rung_as_cash(card), unexplained: 0 }
  }

  claim if card == -cash and cash > 0 {
    result.first() == Clue { mistake: :cash_rung_as_card(cash), unexplained: 0 }
  }

  claim if cash != 0 and is_out_by(shifts, at + 1, -cash) {
    result.has(Clue { mistake: :opposite_next(-cash), unexplained: 0 })
  }

  claim if cash != 0 and is_out_by(shifts, at - 1, -cash) {
    result.has(Clue { mistake: :opposite_previous(-cash), unexplained: 0 })
  }

  claim if card != 0 and has_cards_out_by(shifts, at + 1, -card) {
    result.has(Clue { mistake: :slip_mixed_with_next(-card), unexplained: 0 })
      and (cash != 0 or result[0].mistake.is_mixed_slip())
  }

  claim if card != 0 and has_cards_out_by(shifts, at - 1, -card) {
    result.has(Clue { mistake: :slip_mixed_with_previous(-card), unexplained: 0 })
      and (cash != 0 or result[0].mistake.is_mixed_slip())
  }

  claim if cash != 0 and cash == unsettled {
    result.has(Clue { mistake: :settled_with_courier(cash), unexplained: 0 })
      and (card != 0 or result[0].mistake == :settled_with_courier(cash))
  }

  // Recording it balances the cash, and leaves nobody owing for the earlier shifts.
  claim every clue in result {
    if clue.mistake is :settled_with_courier(amount) { amount == unsettled and amount == cash }
  }

  // It asks about the change if, and only if, the cash is short by just that.
  claim if cash < 0 and -cash == shifts[at].change_put_in {
    result.has(Clue { mistake: :change_left_out(-cash), unexplained: 0 })
  }

  claim every clue in result {
    if clue.mistake is :change_left_out(amount) {
      amount == shifts[at].change_put_in and amount == -cash
    }
  }

  // No clue points away from the difference, or blames a shift for something that it didn't do.
  claim every clue in result {
    is_honest(clue, figures_of(shifts[at])) and is_fair(clue.mistake, shifts, at)
  }

  shift = shifts[at]
  still_owed = owed_earlier - shift.from_courier + shift.to_courier
  shortlist(clues_for(shift, figures_of(shift), neighbors_of(shifts, at), still_owed))
}

fn once_checked(shift: Shift) -> Figures? {
  if shift.can_be_checked() { figures_of(shift) } else { none }
}

fn neighbors_of(shifts: [Shift], at: Size) -> Neighbors {
  previous = if at > 0 { once_checked(shifts[at - 1]) } else { none }
  next = if at + 1 < shifts.size { once_checked(shifts[at + 1]) } else { none }
  Neighbors {
    left_before: if at > 0 { left_by(shifts[at - 1]) } else { none },
    previous_difference: previous?.cash_difference,
    next_difference: next?.cash_difference,
    previous_card_difference: previous?.card_difference,
    next_card_difference: next?.card_difference,
  }
}

// Drops the weakest clues until the rest fit, but never one that's promised.
fn shortlist(clues: [Clue]) -> List<Clue> {
  claim result.size <= full_list_size or every clue in result { clue.is_promised() }
  claim is_cut_from(result, clues)

  var kept: List<Clue> = clues
  while kept.size > full_list_size
      and kept.find_last_where(clue => not clue.is_promised()) is some(at) {
    _ = kept.remove(at)
  }

  kept
}

// The rest of this file is the vocabulary of the claims.

spec fn is_cut_from(kept: [Clue], clues: [Clue]) -> Bool {
  (every clue in kept { clues.has(clue) })
    and (every clue in clues { kept.has(clue) or not clue.is_promised() })
    and if clues.first() is some(first) and first.is_promised() { kept.first() == first }
}

// There's a shift at this place, it's filled in, and it has this cash difference.
spec fn is_out_by(shifts: [Shift], at: Int, difference: Int) -> Bool {
  0 <= at < shifts.size
    and shifts[at].can_be_checked()
    and figures_of(shifts[at]).cash_difference == difference
}

spec fn has_cards_out_by(shifts: [Shift], at: Int, difference: Int) -> Bool {
  0 <= at < shifts.size
    and shifts[at].can_be_checked()
    and figures_of(shifts[at]).card_difference == difference
}

spec fn is_fair(mistake: Mistake, shifts: [Shift], at: Int) -> Bool {
  match mistake {
    :opposite_next(difference) => is_out_by(shifts, at + 1, difference)
    :opposite_previous(difference) => is_out_by(shifts, at - 1, difference)
    :slip_mixed_with_next(difference) => has_cards_out_by(shifts, at + 1, difference)
    :slip_mixed_with_previous(difference) => has_cards_out_by(shifts, at - 1, difference)
    :wrong_opening(_, left) => 0 < at <= shifts.size
      and shifts[at - 1].is_counted()
      and left == in_drawer(share_out(shifts[at - 1]))
    else => true
  }
}
