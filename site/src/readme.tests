// The cash-up that README.md shows, step by step.
import test_tabs { css }
import ./money { Piece }
import ./page_helpers { fill_in, in_each_place, own_shop }

with test_tabs

test "the README's cash-up runs as shown" {
  set_time_limit(2m)
  tab = own_shop(opening: "200")
  fill_in(tab, 1, [
    ("$50 bills", "1"), ("$20 bills", "7"), ("$10 bills", "5"), ("$5 bills", "13"),
    ("$1 bills", "40+5"), ("25¢ coins", "20"), ("10¢ coins", "1r+20"), ("5¢ coins", "50"),
    ("1¢ coins", "50"), ("Register cash sales", "153.40"), ("Parcel cash", "30"),
    ("Register card sales", "20"), ("Card slips", "20"), ("Card slips", "18.40"),
  ])
  expect tab.texts(css(".counted td, .expected td")) == ["365.00", "383.40"]
  expect tab.is_visible("Cash is $18.40 short")
  expect tab.texts(css(".clues h3")) == ["Was a card sale rung up as cash?"]
  tab.click("Move $18.40 to card sales")
  expect tab.is_visible("It all balances")
  expect tab.texts(css(".verdict dd")) == ["$173.40", "$30.00"]

  expect tab.texts(css(".drawer strong, .bank strong, .envelope strong"))
    == ["$200.00", "$135.00", "$30.00"]
  for (piece, counts) in [
    (Piece.usd_50_bill, [0, 1, 0]), (:usd_20_bill, [2, 4, 1]), (:usd_10_bill, [4, 0, 1]),
    (:usd_5_bill, [12, 1, 0]), (:usd_1_bill, [45, 0, 0]), (:usd_25_cent, [20, 0, 0]),
    (:usd_10_cent, [70, 0, 0]), (:usd_5_cent, [50, 0, 0]), (:usd_1_cent, [50, 0, 0]),
  ] {
    expect in_each_place(tab, piece) == counts
  }

  expect tab.texts(css(".order li span")) == ["1 roll of 25¢ coins"]
  tab.click("New shift")
  expect tab.value("Opened with, Shift 2, Mon, Mar 1") == "200.00"
}
