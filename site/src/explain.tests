import ./helpers { balanced_shift }

fn words(mistake: Mistake) -> Explanation { explain(mistake, balanced_shift(), "Early", "Late") }

test "each correction says what it will do" {
  expect words(:cash_rung_as_card(777)).fix == "Move $7.77 to cash sales"
  expect words(:cash_digits_swapped(13_275, 31_275)).fix == "Change cash sales to $312.75"
  expect words(:card_digits_swapped(6000, 600)).fix == "Change card sales to $6.00"
  expect words(:slip_entered_twice(1840)).fix == "Remove one $18.40 slip"
  expect words(:slip_not_rung(4160)).fix == "Add $41.60 to card sales"
}

test "the details quote the right amounts, the right way round" {
  expect words(:wrong_opening(20_000, 19_997)).detail
    == "This shift says that it opened with $200.00, but the one before left $199.97."
  expect words(:cash_digits_swapped(13_275, 31_275)).detail
    .starts_with("The cash sales were typed as $132.75, and $312.75 would balance.")
  expect words(:payout_not_taken(Payment { amount: 900 })).detail.contains("one payout, $9.00.")
  expect words(:slip_missing(333)).detail.starts_with("The register has $3.33 of card sales")
  expect words(:miscounted(:gbp_1_coin, 20)).question == "Was a bag of £1 coins counted twice?"
}
