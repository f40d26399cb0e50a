// A shop that cashes up three shifts on Monday, March 1, and then banks their bags.
import test_tabs { BrowserTab, css }
import ./bank_helpers { waiting_and_total }
import ./page_helpers { count_usual_mix, own_shop }

pub fn shop_with_two_bags() -> BrowserTab {
  tab = own_shop()
  count_usual_mix(tab, 1, [
    ("$20 bills", "2+5"),
    ("25¢ coins", "60+30"),
    ("Register cash sales", "107.50"),
  ])
  tab.click("New shift")
  count_usual_mix(tab, 2, [
    ("$50 bills", "1"), ("$20 bills", "2+3"), ("25¢ coins", "60+25"), ("1¢ coins", "50+7"),
    ("Register cash sales", "66.32"), ("Parcel cash", "50"),
  ])
  tab
}

// The third shift orders twenty-five $1 bills and a roll of 25¢.
pub fn shop_with_three_bags() -> BrowserTab {
  tab = shop_with_two_bags()
  tab.click("New shift")
  count_usual_mix(tab, 3, [
    ("$100 bills", "1"),
    ("$5 bills", "17"),
    ("$1 bills", "20"),
    ("25¢ coins", "20"),
    ("Register cash sales", "100"),
  ])
  tab
}

// The trip pays in $235, and starts Shift 4 with $35 of change. The Bank screen is showing.
pub fn shop_after_trip() -> BrowserTab {
  tab = shop_with_three_bags()
  tab.click("Bank")
  tab.double_click("Record trip")
  tab
}

// Shift 4 has been counted too, with its change, and is open.
pub fn shop_with_change_counted() -> BrowserTab {
  tab = shop_after_trip()
  tab.click("Cash-up")
  count_usual_mix(tab, 4, [("$5 bills", "17"), ("Register cash sales", "0")])
  tab
}

// The trip has closed shifts 1 to 3, and Shift 2's cash sales have since been changed to 60.
pub fn expect_three_closed_shifts(tab: BrowserTab) {
  tab.click("Open Shift 2, Mon, Mar 1")
  expect tab.is_visible("Cash is $6.32 over")
    and tab.has_text(css(".closed"), "This shift is closed")
  expect tab.count(css("td.open input[readonly]")) == 14
  expect tab.attribute("Leave in the drawer, Shift 2, Mon, Mar 1", "readonly") is not none
  tab.click("Parcel cash, Shift 2, Mon, Mar 1")
  expect not tab.is_visible("Amount") and tab.is_disabled("Remove parcel 1")
  for button in ["Done", "Usual mix"] { tab.click(button) }
  expect tab.is_disabled("Save") and tab.count(css("dialog .closed")) == 1
  for button in ["Cancel", "Earlier shift"] { tab.click(button) }
  for number in 1..=4 {
    if number > 1 { tab.click("Later shift") }
    tab.click("Edit shift")
    expect tab.is_disabled("Delete shift")
    expect tab.has_text(
      css(".blocked"),
      if number < 4 { "covered its bag" } else { "put change in" },
    )
    tab.click("Cancel")
  }

  expect tab.is_visible("It all balances") and tab.count(css("td.open input[readonly]")) == 0
  tab.click("Bank")
  expect waiting_and_total(tab) == ["1 bag is waiting.", "$38.82"]
  expect tab.texts(css(".past tbody td")) == ["Mar 1, 2027", "$235.00", "$35.00"]
}
