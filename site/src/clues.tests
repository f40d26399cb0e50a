import ./cash_up { figures_of }
import ./helpers { balanced_shift }
import ./mistakes { corrected }
import ./money { Piece }
import ./shift { Payment }

fn clues(shift: Shift, neighbors: Neighbors = Neighbors {}) -> List<(Mistake, Int)> {
  clues_for(shift, figures_of(shift), neighbors, 0).map(clue => (clue.mistake, clue.unexplained))
}

// The balanced shift, with this much more rung up as cash and as cards.
fn rung(cash: Int, card: Int = 0) -> Shift {
  Shift { ..balanced_shift(), register_cash: 31_275 + cash, register_card: 6000 + card }
}

test "a shift that balances has no clues, whatever its neighbors did" {
  neighbors = Neighbors { left_before: 15_000, previous_difference: 0, next_difference: -500 }
  expect clues(balanced_shift(), neighbors: neighbors) == []
}

test "a sale on the wrong key is found, either way round" {
  expect clues(rung(1840, card: -1840)) == [(Mistake.card_rung_as_cash(1840), 0)]
  expect clues(rung(-777, card: 777)) == [(Mistake.cash_rung_as_card(777), 0)]
}

test "a sale on the wrong key says how much is still missing" {
  expect clues(rung(1877, card: -1840))[0] == (Mistake.card_rung_as_cash(1840), -37)
}

test "a card sale rung up as cash is found when a refund has left the cash sales below it" {
  // The only sale was $40 on a card, and $15 was refunded from the drawer.
  var shift = Shift { ..balanced_shift(), counts: Map(), slips: [4000] }
  shift.set_count(:usd_5_bill, 37)
  (shift.register_cash, shift.register_card) = (2500, 0)
  expect clues(shift) == [(Mistake.card_rung_as_cash(4000), 0)]
}

test "extra card slips don't explain a drawer that's over" {
  expect clues(rung(-1233, card: -1233)) == []
}

test "an opposite difference on either side is found, if it's within a tenth" {
  expect clues(rung(1300), neighbors: Neighbors { next_difference: 1300 })
    == [(Mistake.opposite_next(1300), 0)]
  expect clues(rung(-1300), neighbors: Neighbors { previous_difference: -1170 })
    == [(Mistake.opposite_previous(-1170), 130)]
  expect clues(rung(1300), neighbors: Neighbors { next_difference: 1169 }) == []
  expect clues(rung(1300), neighbors: Neighbors { next_difference: -1300 }) == []
}

test "an opening amount that isn't what was left is found" {
  expect clues(rung(3), neighbors: Neighbors { left_before: 19_997 })
    == [(Mistake.wrong_opening(20_000, 19_997), 0)]
}

test "a parcel that was rung up as well is found once" {
  parcel = Payment { amount: 1313, label: "Okafor" }
  shift = Shift { ..rung(-1313), parcels: [parcel, Payment { amount: 1313 }] }
  expect clues(shift) == [(Mistake.parcel_rung_as_sale(parcel), 0)]
}

test "a payout that never left the drawer is found" {
  payout = Payment { amount: 1313, label: "Milk" }
  expect clues(Shift { ..balanced_shift(), payouts: [payout] })
    == [(Mistake.payout_not_taken(payout), 0)]
}

test "two swapped digits are found" {
  expect clues(Shift { ..balanced_shift(), register_cash: 13_275 })
    == [(Mistake.cash_digits_swapped(13_275, 31_275), 0)]
  expect with_digits_swapped(1220) == [1202, 2120] and with_digits_swapped(7) == []
}

test "a card difference is traced to a slip" {
  expect clues(Shift { ..balanced_shift(), slips: [1840, 4160, 1840] })
    == [(Mistake.slip_entered_twice(1840), 0)]
  expect clues(rung(0, card: -4160)) == [(Mistake.slip_not_rung(4160), 0)]
  expect clues(rung(0, card: 333)) == [(Mistake.slip_missing(333), 0)]
}

test "a miscount is only suggested when nothing else fits" {
  expect clues(rung(1000))
    == [(Mistake.miscounted(:usd_10_bill, -1), 0), (Mistake.miscounted(:usd_25_cent, -40), 0)]
  expect clues(rung(-1500)) == [(Mistake.wrong_pile(:usd_5_bill, :usd_20_bill), 0)]
  expect clues(rung(1000), neighbors: Neighbors { next_difference: 1000 }).size == 1
}

test "a roll that wasn't counted can't have been counted twice" {
  expect not clues(rung(-1000)).has((Mistake.miscounted(:usd_25_cent, 40), 0))
}

test "a clue is gone once it's been corrected" (cash: i8, card: i8) {
  shift = rung(Int(cash) * 20, card: Int(card) * 20)
  for (mistake, _) in clues(shift) {
    if corrected(shift, mistake) is some(after) {
      expect not clues(after).any(clue => clue.0 == mistake)
    }
  }
}

test "a near match is dropped when there's an exact one" {
  neighbors = Neighbors { previous_difference: -2000, next_difference: -1840 }
  expect clues(rung(-2000), neighbors: neighbors) == [(Mistake.opposite_previous(-2000), 0)]
}

type Cents = Int where 1 <= it <= 30_000

// The balanced shift, with one more card sale, and a payout that came out of a parcel's cash.
fn busy_shift(slip: Cents, parcel: Cents) -> Shift {
  var shift = rung(0, card: slip)
  shift.slips.push(slip)
  shift.parcels.push(Payment { amount: parcel })
  shift.payouts.push(Payment { amount: parcel })
  shift
}

test "a mistake in the paperwork is found, and correcting it restores the shift" (
  slip: Cents,
  amount: Cents,
) {
  right = busy_shift(slip, amount)
  card = 6000 + slip
  planted: List<(Mistake, Shift)> = [
    (
      :card_rung_as_cash(slip),
      Shift { ..right, register_cash: 31_275 + slip, register_card: 6000 },
    ),
    (
      :cash_rung_as_card(amount),
      Shift { ..right, register_cash: 31_275 - amount, register_card: card + amount },
    ),
    (:wrong_opening(20_000 + amount, 20_000), Shift { ..right, opening: 20_000 + amount }),
    (:parcel_rung_as_sale(Payment { amount }), Shift { ..right, register_cash: 31_275 + amount }),
    (:cash_digits_swapped(31_725, 31_275), Shift { ..right, register_cash: 31_725 }),
    (:slip_entered_twice(slip), Shift { ..right, slips: right.slips + [slip] }),
  ]
  for (mistake, wrong) in planted {
    expect clues(wrong, neighbors: Neighbors { left_before: 20_000 }).has((mistake, 0))
    expect corrected(wrong, mistake) == right
  }
}

test "swapped digits in the card sales, and a slip that wasn't rung up, are found and corrected" {
  (mistake, card) = each((Mistake.card_digits_swapped(6000, 600), 6000), (:slip_not_rung(450), 150))
  right = Shift { ..balanced_shift(), slips: [150, 450], register_card: 600 }
  wrong = Shift { ..right, register_card: card }
  expect clues(wrong) == [(mistake, 0)] and corrected(wrong, mistake) == right
}

test "one piece too many or too few is found" {
  piece = each(Piece.usd_100_bill, :usd_20_bill, :usd_5_bill, :usd_1_bill, :usd_25_cent)
  extra = each(-1, 1)
  var shift = balanced_shift()
  shift.set_count(piece, shift.count_of(piece) + extra)

  // The only $100 bill isn't suspected when it's missed, since the shop seldom sees one.
  is_rare = piece == :usd_100_bill and extra == -1
  expect clues(shift).has((Mistake.miscounted(piece, extra), 0)) == not is_rare
}

test "an exact match for the cash doesn't hide a clue that explains the cards" {
  neighbors = Neighbors { previous_difference: 1900, next_difference: 2000 }
  expect clues(rung(2000, card: -1840), neighbors: neighbors) == [
    (Mistake.card_rung_as_cash(1840), -160),
    (Mistake.opposite_next(2000), 0),
    (Mistake.slip_not_rung(1840), 0),
  ]
}

test "change is only suspected when the cash is short by exactly that, and has no correction" {
  short = Shift { ..balanced_shift(), change_put_in: 3517 }
  expect clues(short) == [(Mistake.change_left_out(3517), 0)]
  expect clues(Shift { ..rung(each(3516, 3518, -3517) - 3517), change_put_in: 3517 }) == []
  expect corrected(short, :change_left_out(3517)) is none
}
