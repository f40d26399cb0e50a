import ./helpers { balanced_shift }
import ./money { Count, Piece, max_amount }
import ./shift { Payment }

test "a neighbor that isn't filled in says nothing" {
  short = Shift { ..balanced_shift(), register_cash: 31_375 }
  unfinished = Shift { ..balanced_shift(), register_cash: none }
  shifts = [short, balanced_shift(), unfinished]
  expect neighbors_of(shifts, 0) == Neighbors { next_difference: 0, next_card_difference: 0 }
  expect neighbors_of(shifts, 1)
    == Neighbors { left_before: 20_000, previous_difference: -100, previous_card_difference: 0 }
}

test "what the shift before left isn't cut down to a cell's limit" {
  counts = Map.of([(Piece.usd_100_bill, Count(99_999)), (:usd_50_bill, 2)], it => it)
  last = Shift { ..balanced_shift(), counts, to_leave: max_amount }
  expect neighbors_of([last, balanced_shift()], 1).left_before == max_amount + 1
}

test "the clues about both neighbors are shown, however many others there are" {
  // The cash is $18 short, which a parcel, swapped digits and the opening amount would explain too.
  short = Shift {
    ..balanced_shift(),
    opening: 21_800,
    register_cash: 22_075,
    parcels: [Payment { amount: 1800 }, Payment { amount: 7400 }],
  }

  over = Shift { ..balanced_shift(), register_cash: 29_475 }
  expect clues_to_show([over, short, over], 1, 0).map(clue => clue.mistake) == [
    Mistake.wrong_opening(21_800, 20_000),
    :opposite_next(1800),
    :opposite_previous(1800),
    :parcel_rung_as_sale(Payment { amount: 1800 }),
  ]
  expect clues_for(short, figures_of(short), neighbors_of([over, short, over], 1), 0).size == 5

  // The courier's clue takes the place of the weakest.
  expect clues_to_show([over, short, over], 1, -1800).map(clue => clue.mistake) == [
    Mistake.settled_with_courier(-1800),
    :wrong_opening(21_800, 20_000),
    :opposite_next(1800),
    :opposite_previous(1800),
  ]
}

test "the courier's clue allows for what the shift already records, and adds to it" {
  // Of the $10 that was owed, $3 is recorded, and all of it is in the drawer.
  shift = Shift { ..balanced_shift(), register_cash: 30_275, from_courier: 400, to_courier: 100 }
  mistake = clues_to_show([shift], 0, 1000)[0].mistake
  expect mistake == :settled_with_courier(700)
  expect mistakes.corrected(shift, mistake) == Shift { ..shift, from_courier: 1100 }
  expect not clues_to_show([shift], 0, each(700, 999, -400, 0))
    .any(clue => clue.mistake is :settled_with_courier(_))
}

test "every promised clue is shown, even if there are more than four" {
  // The cash is $18.40 short and the slips are $18.40 over, with the opposite on both sides.
  middle = Shift { ..balanced_shift(), opening: 21_840, register_card: 4160 }
  side = Shift { ..balanced_shift(), register_cash: 29_435, register_card: 7840 }
  expect clues_to_show([side, middle, side], 1, -1840).map(clue => clue.mistake) == [
    Mistake.card_rung_as_cash(1840),
    :settled_with_courier(-1840),
    :opposite_next(1840),
    :opposite_previous(1840),
    :slip_mixed_with_next(-1840),
    :slip_mixed_with_previous(-1840),
  ]
}

test "the clue about the change is shown, however many others there are" {
  short = Shift { ..balanced_shift(), opening: 21_800, register_cash: 29_475, change_put_in: 1800 }
  over = Shift { ..balanced_shift(), register_cash: 29_475 }
  expect clues_to_show([over, short, over], 1, -1800).map(clue => clue.mistake) == [
    Mistake.settled_with_courier(-1800),
    :opposite_next(1800),
    :opposite_previous(1800),
    :change_left_out(1800),
  ]
}

test "a slip isn't traced to a shift that isn't filled in, or isn't next to it" {
  short = Shift { ..balanced_shift(), slips: [4160] }
  over = Shift { ..balanced_shift(), slips: [1840, 4160, 1840] }
  expect clues_to_show([short, over], 0, 0)[0].mistake == :slip_mixed_with_next(1840)
  for shifts in [
    [short, Shift { ..over, register_cash: none }, over],
    [short, balanced_shift(), over],
  ] {
    expect clues_to_show(shifts, 0, 0).map(clue => clue.mistake) == [Mistake.slip_missing(1840)]
  }
}
