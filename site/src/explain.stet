// Puts a mistake into words.
import ./mistakes { Mistake }
import ./money { Currency, Piece }
import ./shift { Payment, Shift }

// `fix` names the correction, for a mistake that has one.
pub data Explanation { question: Text, detail: Text, fix: Text = "" }

// `previous` and `next` name the shifts on either side.
pub fn explain(mistake: Mistake, shift: Shift, previous: Str, next: Str) -> Explanation {
  currency = shift.currency
  match mistake {
    :card_rung_as_cash(amount) => Explanation {
      question: "Was a card sale rung up as cash?",
      detail: "The slips are {currency.show(amount)} more than the register's card sales, and the cash is short.{matching_slips(shift, amount)}",
      fix: "Move {currency.show(amount)} to card sales",
    }
    :cash_rung_as_card(amount) => Explanation {
      question: "Was a cash sale rung up as a card?",
      detail: "The register has {currency.show(amount)} of card sales with no slip, and the cash is over.",
      fix: "Move {currency.show(amount)} to cash sales",
    }
    :settled_with_courier(amount) => settling_up(amount, currency)
    :change_left_out(amount) => Explanation {
      question: "Did the change reach the drawer?",
      detail: "The cash is short by exactly the {currency.show(amount)} of change from the trip to the bank. Look for it in the safe.",
    }
    :opposite_next(difference) => Explanation {
      question: "Did it even out on the next shift?",
      detail: "The next shift is {currency.show_difference(difference)}. The drawer may have been miscounted at the handover, or a sale rung up on one shift and paid for on the other.",
    }
    :opposite_previous(difference) => Explanation {
      question: "Did it come from the shift before?",
      detail: "The shift before was {currency.show_difference(difference)}. The drawer may have been miscounted at the handover, or a sale rung up on one shift and paid for on the other.",
    }
    :slip_mixed_with_next(difference) => mixed_slips(next, difference, currency)
    :slip_mixed_with_previous(difference) => mixed_slips(previous, difference, currency)
    :wrong_opening(typed, left) => Explanation {
      question: "Is the opening amount right?",
      detail: "This shift says that it opened with {currency.show(typed)}, but the one before left {currency.show(left)}.",
      fix: "Open with {currency.show(left)}",
    }
    :parcel_rung_as_sale(parcel) => Explanation {
      question: "Was a parcel rung up as a sale too?",
      detail: "The cash is short by exactly one parcel, {describe(parcel, currency)}. If it wasn't rung up, check that its cash went in the drawer.",
      fix: "Take {currency.show(parcel.amount)} off cash sales",
    }
    :payout_not_taken(payout) => Explanation {
      question: "Did a payout really leave the drawer?",
      detail: "The cash is over by exactly one payout, {describe(payout, currency)}. If it was paid some other way, take it off the list.",
    }
    :cash_digits_swapped(typed, meant) => swapped_digits("cash", typed, meant, currency)
    :card_digits_swapped(typed, meant) => swapped_digits("card", typed, meant, currency)
    :slip_entered_twice(amount) => Explanation {
      question: "Was a card slip entered twice?",
      detail: "There's more than one slip for {currency.show(amount)}, and the cards are out by just that much.",
      fix: "Remove one {currency.show(amount)} slip",
    }
    :slip_not_rung(amount) => Explanation {
      question: "Was a card payment never rung up?",
      detail: "The cards are out by exactly one slip, for {currency.show(amount)}.",
      fix: "Add {currency.show(amount)} to card sales",
    }
    :slip_missing(amount) => Explanation {
      question: "Is a card slip missing?",
      detail: "The register has {currency.show(amount)} of card sales with no slip. Check the card terminal's own report.",
    }
    :miscounted(piece, extra) => miscount(piece, extra)
    :wrong_pile(bill, counted_as) => Explanation {
      question: "Is a {bill.title()} in the {counted_as.label} pile?",
      detail: "That would make exactly this difference.",
    }
  }
}

fn settling_up(amount: Int, currency: Currency) -> Explanation {
  question = "Did you settle up with the courier?"
  shown = currency.show(amount.abs())
  if amount > 0 {
    Explanation {
      question,
      detail: "The cash is over by exactly the {shown} that the courier owed you.",
      fix: "Record {shown} from the courier",
    }
  } else {
    Explanation {
      question,
      detail: "The cash is short by exactly the {shown} that you owed the courier.",
      fix: "Record {shown} to the courier",
    }
  }
}

fn mixed_slips(other_shift: Str, difference: Int, currency: Currency) -> Explanation {
  Explanation {
    question: "Is a card slip in the wrong shift's pile?",
    detail: "The slips of {other_shift} are {currency.show_difference(difference)}. Check the times on both piles before you change any card sales.",
  }
}

// Points to the slip, or else the two slips, that come to `amount`.
fn matching_slips(shift: Shift, amount: Int) -> Text {
  currency = shift.currency
  if shift.slips.find_where(slip => slip == amount) is some(at) {
    return " Slip {at + 1} is for exactly that."
  }

  for at, first in shift.slips {
    if shift.slips[at + 1..].first_where(second => first + second == amount) is some(second) {
      return " The slips for {currency.show(first)} and {currency.show(second)} come to exactly that."
    }
  }

  ""
}

fn describe(payment: Payment, currency: Currency) -> Text {
  amount = currency.show(payment.amount)
  if payment.label.is_empty() { amount } else { "{amount} for {payment.label}" }
}

fn swapped_digits(kind: Str, typed: Int, meant: Int, currency: Currency) -> Explanation {
  Explanation {
    question: "Did two digits change places?",
    detail: "The {kind} sales were typed as {currency.show(typed)}, and {currency.show(meant)} would balance. Check the register's report.",
    fix: "Change {kind} sales to {currency.show(meant)}",
  }
}

fn miscount(piece: Piece, extra: Int) -> Explanation {
  what = if extra.abs() == 1 {
    piece.title()
  } else {
    "{piece.currency.roll_name} of {piece.plural()}"
  }

  if extra < 0 {
    Explanation {
      question: "Was a {what} missed?",
      detail: "Count them again, and look under the tray.",
    }
  } else {
    Explanation { question: "Was a {what} counted twice?", detail: "Count them again." }
  }
}
