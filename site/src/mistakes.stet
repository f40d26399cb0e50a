// The mistakes that are made at a till, what each does to the sums, and how it's put right.
import ./cash { total }
import ./cash_up { figures_of, paid }
import ./money { Amount, NetAmount, Piece }
import ./shift { Payment, Shift }

pub type Mistake =
  | card_rung_as_cash(Int)
  | cash_rung_as_card(Int)
  // The cash that came from the courier, or below zero, that went to the courier.
  | settled_with_courier(Int)
  // The change from a trip to the bank never reached the drawer.
  | change_left_out(Int)
  // These two hold the other shift's cash difference.
  | opposite_next(Int)
  | opposite_previous(Int)
  // These two hold its card difference.
  | slip_mixed_with_next(Int)
  | slip_mixed_with_previous(Int)
  | wrong_opening(typed: Amount, left: Int)
  | parcel_rung_as_sale(Payment)
  | payout_not_taken(Payment)
  | cash_digits_swapped(typed: Int, meant: Int)
  | card_digits_swapped(typed: Int, meant: Int)
  | slip_entered_twice(NetAmount)
  | slip_not_rung(NetAmount)
  | slip_missing(Int)
  // `extra` is how many more were counted than are really there.
  | miscounted(Piece, extra: Int)
  | wrong_pile(bill: Piece, counted_as: Piece)

pub fn Mistake.is_mixed_slip(self) -> Bool {
  self is (:slip_mixed_with_next(_) | :slip_mixed_with_previous(_))
}

// The differences that a mistake would cause in a shift that otherwise balanced.
pub data Effect { cash: Int = 0, card: Int = 0 }

pub fn Mistake.effect(self) -> Effect {
  match self {
    :card_rung_as_cash(amount) => Effect { cash: -amount, card: amount }
    :cash_rung_as_card(amount) => Effect { cash: amount, card: -amount }
    :settled_with_courier(amount) => Effect { cash: amount }
    :change_left_out(amount) => Effect { cash: -amount }
    :opposite_next(difference) | :opposite_previous(difference) => Effect { cash: -difference }
    :slip_mixed_with_next(other) | :slip_mixed_with_previous(other) => Effect { card: -other }
    :wrong_opening(typed, left) => Effect { cash: left - typed }
    :parcel_rung_as_sale(parcel) => Effect { cash: -parcel.amount }
    :payout_not_taken(payout) => Effect { cash: payout.amount }
    :cash_digits_swapped(typed, meant) => Effect { cash: meant - typed }
    :card_digits_swapped(typed, meant) => Effect { card: meant - typed }
    :slip_entered_twice(amount) | :slip_not_rung(amount) => Effect { card: amount }
    :slip_missing(amount) => Effect { card: -amount }
    :miscounted(piece, extra) => Effect { cash: extra * piece.face }
    :wrong_pile(bill, counted_as) => Effect { cash: counted_as.face - bill.face }
  }
}

// The shift as it should have been typed. Returns none for a mistake that only a recount or a
// search can settle.
pub fn corrected(shift: Shift, mistake: Mistake) -> Shift? {
  // A correction is only paperwork. It never touches the count or the parcel money.
  claim if result is some(after) {
    identical(after.counts, shift.counts) and identical(after.parcels, shift.parcels)
  }

  claim if result is some(after) { removes(mistake.effect(), shift, after) }
  claim if result is some(after) { mistake.is_all_that_differs(shift, after) }

  // Putting the register right never changes the shop's income.
  claim if result is some(after)
      and mistake is not (:settled_with_courier(_)
        | :wrong_opening(_, _)
        | :slip_entered_twice(_)) {
    figures_of(after).income == figures_of(shift).income
  }

  match mistake {
    :settled_with_courier(amount) if amount > 0 => Shift {
      ..shift,
      from_courier: try Amount.of(shift.from_courier + amount),
    }
    :settled_with_courier(amount) => Shift {
      ..shift,
      to_courier: try Amount.of(shift.to_courier - amount),
    }
    :wrong_opening(typed, left) if typed == shift.opening => Shift {
      ..shift,
      opening: try Amount.of(left),
    }
    :slip_entered_twice(amount) => {
      var after = shift
      _ = after.slips.remove(try shift.slips.find_last_where(slip => slip == amount))
      after
    }
    :card_rung_as_cash(_)
      | :cash_rung_as_card(_)
      | :parcel_rung_as_sale(_)
      | :cash_digits_swapped(_, _)
      | :card_digits_swapped(_, _)
      | :slip_not_rung(_) => with_register_moved(shift, mistake.effect())
    else => none
  }
}

spec fn removes(effect: Effect, before: Shift, after: Shift) -> Bool {
  figures_of(after).cash_difference == figures_of(before).cash_difference - effect.cash
    and figures_of(after).card_difference == figures_of(before).card_difference - effect.card
}

// Only the cells or the list that the mistake is about have changed.
spec fn Mistake.is_all_that_differs(self, before: Shift, after: Shift) -> Bool {
  match self {
    :settled_with_courier(amount) => identical(after, Shift {
      ..before,
      from_courier: if amount > 0 { after.from_courier } else { before.from_courier },
      to_courier: if amount < 0 { after.to_courier } else { before.to_courier },
    })
    :wrong_opening(_, _) => identical(after, Shift { ..before, opening: after.opening })
    :slip_entered_twice(_) => identical(after, Shift { ..before, slips: after.slips })
    else => identical(after, Shift {
      ..before,
      register_cash: if @effect().cash == 0 { before.register_cash } else { after.register_cash },
      register_card: if @effect().card == 0 { before.register_card } else { after.register_card },
    })
  }
}

// A total that doesn't move is left alone, since it may still be blank.
fn with_register_moved(shift: Shift, effect: Effect) -> Shift? {
  var cash = shift.register_cash, card = shift.register_card
  if effect.cash != 0 { cash = try NetAmount.of((cash else 0) + effect.cash) }
  if effect.card != 0 { card = try NetAmount.of((card else 0) + effect.card) }
  Shift { ..shift, register_cash: cash, register_card: card }
}

// The rest of this file checks `effect` against what each mistake really does to a shift.

// A shift's totals, in cents.
spec data Sums {
  counted: Int,
  opening: Int,
  cash: Int,
  card: Int,
  slips: Int,
  parcels: Int,
  payouts: Int,
  // Cash from the courier, less cash to the courier.
  settled: Int,
  change: Int,
}

spec fn sums_of(shift: Shift) -> Sums {
  Sums {
    counted: total(shift.piles()),
    opening: shift.opening,
    cash: shift.register_cash else 0,
    card: shift.register_card else 0,
    slips: shift.slips.sum(),
    parcels: paid(shift.parcels),
    payouts: paid(shift.payouts),
    settled: shift.from_courier - shift.to_courier,
    change: shift.change_put_in,
  }
}

// What would be typed in if this mistake were made.
spec fn Sums.after(self, mistake: Mistake) -> Sums {
  match mistake {
    :card_rung_as_cash(sale) => Sums { ..self, cash: @cash + sale, card: @card - sale }
    :cash_rung_as_card(sale) => Sums { ..self, cash: @cash - sale, card: @card + sale }
    :settled_with_courier(amount) => Sums { ..self, settled: @settled - amount }
    :change_left_out(amount) => Sums { ..self, counted: @counted - amount }
    // The other shift was paid for a sale that's rung up on this one.
    :opposite_next(sale) | :opposite_previous(sale) => Sums { ..self, cash: @cash + sale }
    // A slip of this shift's is in the other's pile, or below zero, the other way round.
    :slip_mixed_with_next(slip) | :slip_mixed_with_previous(slip) => Sums {
      ..self,
      slips: @slips - slip,
    }
    :wrong_opening(typed, left) => Sums { ..self, opening: @opening - left + typed }
    :parcel_rung_as_sale(parcel) => Sums { ..self, cash: @cash + parcel.amount }
    :payout_not_taken(payout) => Sums { ..self, payouts: @payouts + payout.amount }
    :cash_digits_swapped(typed, meant) => Sums { ..self, cash: @cash - meant + typed }
    :card_digits_swapped(typed, meant) => Sums { ..self, card: @card - meant + typed }
    :slip_entered_twice(slip) => Sums { ..self, slips: @slips + slip }
    :slip_not_rung(slip) => Sums { ..self, card: @card - slip }
    :slip_missing(slip) => Sums { ..self, slips: @slips - slip }
    :miscounted(piece, extra) => Sums { ..self, counted: @counted + extra * piece.face }
    :wrong_pile(bill, counted_as) => Sums {
      ..self,
      counted: @counted - bill.face + counted_as.face,
    }
  }
}

pub proof fn mistakes_have_their_effects(right: Shift, wrong: Shift, mistake: Mistake) {
  require sums_of(wrong) == sums_of(right).after(mistake)
  claim removes(mistake.effect(), wrong, right)
}
