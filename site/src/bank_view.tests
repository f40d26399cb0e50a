import test_tabs { css, open_tab }
import ./bank_helpers {
  paid_in_and_change, part, shop_with_three_bags, shop_with_two_bags, waiting_and_total,
}
import ./page_helpers { fill_in, own_shop }

with test_tabs

test "the safe adds up the bags without the parcel money, and its loose coins stay" {
  tab = shop_with_two_bags()
  tab.click("Bank")
  expect tab.is_visible("2 bags are waiting.")
  expect part(tab, ".safe") == ["$173.82", "8 × $20 bills", "55 × 25¢ coins", "7 × 1¢ coins"]
  expect tab.texts(css(".safe small")) == ["1 roll and 15 loose"]
  expect tab.texts(css(".safe li > span:last-child")) == ["160.00", "13.75", "0.07"]
  expect tab.is_checked("Get change") and not tab.is_checked("Bank the loose coins too")
  expect part(tab, ".handed") == ["$170.00", "8 × $20 bills", "40 × 25¢ coins"]
  expect paid_in_and_change(tab) == ["$170.00", "$0.00"]
  expect part(tab, ".stays") == ["$3.82", "15 × 25¢ coins", "7 × 1¢ coins"]

  tab.click("Bank the loose coins too")
  expect paid_in_and_change(tab) == ["$173.82", "$0.00"] and part(tab, ".stays") == ["$0.00"]
}

test "the latest shift's order is filled from the safe, and the rest is bought" {
  tab = shop_with_three_bags()
  tab.click("Earlier shift")
  tab.click("Bank")
  expect waiting_and_total(tab) == ["3 bags are waiting.", "$273.82"]
  expect part(tab, ".from-safe") == ["$10.00", "40 × 25¢ coins"]
  expect part(tab, ".handed") == ["$260.00", "1 × $100 bill", "8 × $20 bills"]
  expect part(tab, ".bought") == ["$25.00", "25 × $1 bills"] and part(tab, ".unbought") == []
  expect paid_in_and_change(tab) == ["$235.00", "$35.00"] and part(tab, ".stays")[0] == "$3.82"

  tab.click("Get change")
  expect paid_in_and_change(tab) == ["$270.00", "$0.00"]
}

test "when the money runs out, the plan says what's left unbought" {
  tab = own_shop()
  fill_in(tab, 1, [("$20 bills", "11"), ("Register cash sales", "20")])
  tab.click("Bank")
  expect part(tab, ".handed") == ["$20.00", "1 × $20 bill"]
  expect part(tab, ".bought")
    == ["$19.50", "5 × $1 bills", "100 × 10¢ coins", "80 × 5¢ coins", "50 × 1¢ coins"]
  expect tab.texts(css(".bought small")) == ["2 rolls", "2 rolls", "1 roll"]
  expect paid_in_and_change(tab) == ["$0.50", "$19.50"]
  expect part(tab, ".unbought")
    == ["$150.00", "4 × $10 bills", "10 × $5 bills", "40 × $1 bills", "80 × 25¢ coins"]
}

test "the example's change order points to the Bank screen, which uses the $1 bills it has" {
  tab = open_tab("/")
  tab.click("Go to Bank")
  expect waiting_and_total(tab) == ["8 bags are waiting.", "$2,433.21"]
  expect part(tab, ".from-safe") == ["$21.00", "21 × $1 bills"]
  expect part(tab, ".handed")[0] == "$2,405.50" and part(tab, ".handed").has("50 × 1¢ coins")
  expect part(tab, ".bought") == ["$20.00", "80 × 25¢ coins"]
  expect paid_in_and_change(tab) == ["$2,385.50", "$41.00"] and part(tab, ".stays")[0] == "$6.71"
}

test "a shift that isn't counted has no bag" {
  tab = own_shop()
  tab.click("Bank")
  expect waiting_and_total(tab) == ["No bag is waiting.", "$0.00"]
}
