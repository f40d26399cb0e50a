// The mistakes that are made at a till, what each does to the sums, and how it's put right.
import ./cash_up { figures_of }
import ./money { Amount, NetAmount, Piece }
import ./shift { Payment, Shift }

pub type Mistake =
  | card_rung_as_cash(Int)
  | cash_rung_as_card(Int)
  // These two hold the other shift's cash difference.
  | opposite_next(Int)
  | opposite_previous(Int)
  | wrong_opening(typed: Amount, left: Int)
  | parcel_rung_as_sale(Payment)
  | payout_not_taken(Payment)
  | cash_digits_swapped(typed: Int, meant: Int)
  | card_digits_swapped(typed: Int, meant: Int)
  | slip_entered_twice(NetAmount)
  | slip_not_rung(NetAmount)
  | slip_missing(Int)
  // `extra` is how many more were counted than are really there.
  | miscounted(Piece, extra: Int)
  | wrong_pile(bill: Piece, counted_as: Piece)

// The differences that a mistake would cause in a shift that otherwise balanced.
pub data Effect { cash: Int = 0, card: Int = 0 }

pub fn Mistake.effect(self) -> Effect {
  match self {
    :card_rung_as_cash(amount) => Effect { cash: -amount, card: amount }
    :cash_rung_as_card(amount) => Effect { cash: amount, card: -amount }
    :opposite_next(difference) | :opposite_previous(difference) => Effect { cash: -difference }
    :wrong_opening(typed, left) => Effect { cash: left - typed }
    :parcel_rung_as_sale(parcel) => Effect { cash: -parcel.amount }
    :payout_not_taken(payout) => Effect { cash: payout.amount }
    :cash_digits_swapped(typed, meant) => Effect { cash: meant - typed }
    :card_digits_swapped(typed, meant) => Effect { card: meant - typed }
    :slip_entered_twice(amount) | :slip_not_rung(amount) => Effect { card: amount }
    :slip_missing(amount) => Effect { card: -amount }
    :miscounted(piece, extra) => Effect { cash: extra * piece.face }
    :wrong_pile(bill, counted_as) => Effect { cash: counted_as.face - bill.face }
  }
}

// The shift as it should have been typed. Returns none for a mistake that only a recount or a
// search can settle.
pub fn corrected(shift: Shift, mistake: Mistake) -> Shift? {
  // A correction is only paperwork. It never touches the count or the parcel money.
  claim if result is some(after) {
    identical(after.counts, shift.counts) and identical(after.parcels, shift.parcels)
  }

  claim if result is some(after) { removes(mistake.effect(), shift, after) }

  match mistake {
    :wrong_opening(typed, left) if typed == shift.opening => Shift {
      ..shift,
      opening: try Amount.of(left),
    }
    :slip_entered_twice(amount) => {
      var after = shift
      _ = after.slips.remove(try shift.slips.find_last_where(slip => slip == amount))
      after
    }
    :card_rung_as_cash(_)
      | :cash_rung_as_card(_)
      | :parcel_rung_as_sale(_)
      | :cash_digits_swapped(_, _)
      | :card_digits_swapped(_, _)
      | :slip_not_rung(_) => with_register_moved(shift, mistake.effect())
    else => none
  }
}

spec fn removes(effect: Effect, before: Shift, after: Shift) -> Bool {
  figures_of(after).cash_difference == figures_of(before).cash_difference - effect.cash
    and figures_of(after).card_difference == figures_of(before).card_difference - effect.card
}

fn with_register_moved(shift: Shift, effect: Effect) -> Shift? {
  cash = try NetAmount.of((shift.register_cash else 0) + effect.cash)
  card = try NetAmount.of((shift.register_card else 0) + effect.card)
  Shift { ..shift, register_cash: cash, register_card: card }
}
