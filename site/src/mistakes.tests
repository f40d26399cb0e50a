import ./helpers { balanced_shift }

test "a card sale that was rung up as cash moves between the register's totals" {
  shift = Shift { ..balanced_shift(), register_cash: 33_115, register_card: 4160 }
  expect corrected(shift, :card_rung_as_cash(1840)) == balanced_shift()
}

test "only one of two equal slips is taken off" {
  shift = Shift { ..balanced_shift(), slips: [1840, 4160, 1840] }
  expect corrected(shift, :slip_entered_twice(1840)) == balanced_shift()
  expect corrected(shift, :slip_entered_twice(999)) is none
}

test "an opening amount is only corrected from the one that was typed" {
  shift = Shift { ..balanced_shift(), opening: 15_000 }
  expect corrected(shift, :wrong_opening(15_000, 20_000)) == balanced_shift()
  expect corrected(shift, :wrong_opening(10_000, 20_000)) is none
}

test "the page never corrects a count" {
  expect corrected(balanced_shift(), :miscounted(:usd_20_bill, 1)) is none
  expect corrected(balanced_shift(), :opposite_next(2000)) is none
}

test "correcting the cash sales leaves the card sales blank" {
  right = Shift { ..balanced_shift(), register_card: none, slips: [] }
  wrong = Shift { ..right, register_cash: 13_275 }
  expect corrected(wrong, :cash_digits_swapped(13_275, 31_275)) == right
}
