import test_tabs { BrowserTab, css, open_tab, wait }
import ./bank_helpers { listed_trips, paid_in_and_change, part, waiting_and_total }
import ./helpers { balanced_shift }
import ./page_helpers { count_usual_mix, fill_in, new_tab, own_shop, restore }
import ./small_shop_helpers { small_shop }
import ./three_bag_shop_helpers { shop_after_trip, shop_with_three_bags, shop_with_two_bags }

with test_tabs

test "the safe adds up the bags without the parcel money, and its loose coins stay" {
  set_time_limit(2m)
  tab = shop_with_two_bags()
  tab.click("Bank")
  expect tab.is_visible("2 bags are waiting.")
  expect part(tab, ".safe") == ["$173.82", "8 × $20 bills", "55 × 25¢ coins", "7 × 1¢ coins"]
  expect tab.texts(css(".safe small")) == ["1 roll and 15 loose"]
  expect tab.texts(css(".safe li > span:last-child")) == ["160.00", "13.75", "0.07"]
  expect tab.is_checked("Get change") and not tab.is_checked("Bank the loose coins too")
  expect part(tab, ".handed") == ["$170.00", "8 × $20 bills", "40 × 25¢ coins"]
  expect paid_in_and_change(tab) == ["$170.00", "$0.00"]
  expect part(tab, ".stays") == ["$3.82", "15 × 25¢ coins", "7 × 1¢ coins"]

  tab.click("Bank the loose coins too")
  expect paid_in_and_change(tab) == ["$173.82", "$0.00"] and part(tab, ".stays") == ["$0.00"]
}

test "the latest shift's order is filled from the safe, and the rest is bought" {
  set_time_limit(2m)
  tab = shop_with_three_bags()
  tab.click("Earlier shift")
  tab.click("Bank")
  expect waiting_and_total(tab) == ["3 bags are waiting.", "$273.82"]
  expect part(tab, ".from-safe") == ["$10.00", "40 × 25¢ coins"]
  expect part(tab, ".handed") == ["$260.00", "1 × $100 bill", "8 × $20 bills"]
  expect part(tab, ".bought") == ["$25.00", "25 × $1 bills"] and part(tab, ".unbought") == []
  expect paid_in_and_change(tab) == ["$235.00", "$35.00"] and part(tab, ".stays")[0] == "$3.82"

  tab.click("Get change")
  expect paid_in_and_change(tab) == ["$270.00", "$0.00"]
}

test "when the money runs out, the plan says what's left unbought" {
  tab = own_shop()
  fill_in(tab, 1, [("$20 bills", "11"), ("Register cash sales", "20")])
  tab.click("Bank")
  expect part(tab, ".handed") == ["$20.00", "1 × $20 bill"]
  expect part(tab, ".bought")
    == ["$19.50", "5 × $1 bills", "100 × 10¢ coins", "80 × 5¢ coins", "50 × 1¢ coins"]
  expect tab.texts(css(".bought small")) == ["2 rolls", "2 rolls", "1 roll"]
  expect paid_in_and_change(tab) == ["$0.50", "$19.50"]
  expect part(tab, ".unbought")
    == ["$150.00", "4 × $10 bills", "10 × $5 bills", "40 × $1 bills", "80 × 25¢ coins"]
}

test "the example's change order points to the Bank screen, which uses the $1 bills it has" {
  tab = open_tab("/")
  tab.click("Go to Bank")
  expect waiting_and_total(tab) == ["8 bags are waiting.", "$2,433.21"]
  expect part(tab, ".from-safe") == ["$21.00", "21 × $1 bills"]
  expect part(tab, ".handed")[0] == "$2,405.50" and part(tab, ".handed").has("50 × 1¢ coins")
  expect part(tab, ".bought") == ["$20.00", "80 × 25¢ coins"]
  expect paid_in_and_change(tab) == ["$2,385.50", "$41.00"] and part(tab, ".stays")[0] == "$6.71"
}

test "a shift that isn't counted has no bag" {
  tab = own_shop()
  tab.click("Bank")
  expect waiting_and_total(tab) == ["No bag is waiting.", "$0.00"]
}

test "a recorded trip covers the bags, and its change is expected in a new shift but isn't income" {
  set_time_limit(2m)
  tab = shop_after_trip()
  expect tab.texts(css(".toast"))
      .count(it => it.contains("Put $35.00 of change in the drawer for Shift 4"))
    == 1
  expect tab.is_visible("No bag is waiting.")
  expect part(tab, ".safe") == ["$3.82", "15 × 25¢ coins", "7 × 1¢ coins"]

  tab.click("Cash-up")
  expect tab.texts(css("thead th span")) == ["Shift 2", "Shift 3", "Shift 4"]
  expect tab.value("Opened with, Shift 4, Mon, Mar 1") == "200.00"
  expect tab.texts(css(".change td")) == ["0.00", "0.00", "35.00"]
  count_usual_mix(tab, 4, [("Register cash sales", "0")])
  expect tab.is_visible("Cash is $35.00 short") and tab.texts(css(".expected .open")) == ["235.00"]
  expect tab.texts(css(".clues h3")) == ["Did the change reach the drawer?"]
  expect tab.count(css(".clues button")) == 0

  fill_in(tab, 4, [("$5 bills", "10+7")])
  expect tab.is_visible("It all balances") and tab.texts(css(".verdict dd"))[0] == "$0.00"
  wait(1s)
  tab.reload()
  tab.click("Bank")
  expect waiting_and_total(tab) == ["1 bag is waiting.", "$38.82"]
  tab.click("History")
  expect tab.texts(css(".stats dd"))[0] == "$273.82"
}

test "no shift is started if there's one to count, or if there's no change" {
  tab = open_tab("/")
  has_new_shift = each(true, false)
  if has_new_shift { tab.click("New shift") }
  tab.click("Bank")
  if not has_new_shift { tab.click("Get change") }
  for button in ["Record trip", "Cash-up"] { tab.click(button) }
  expect tab.texts(css(".counted td"))[1] == if has_new_shift { "606.41" } else { "460.34" }
  expect tab.texts(css(".change td.open")) == [if has_new_shift { "41.00" } else { "0.00" }]
}

test "a trip is refused while a shift isn't filled in, and when it would take nothing" {
  tab = own_shop()
  fill_in(tab, 1, [("$20 bills", "11")])
  tab.click("Bank")
  expect tab.is_disabled("Record trip") and tab.has_text(css(".reason"), "is filled in")
  tab.click("Shift 1, Mon, Mar 1")
  fill_in(tab, 1, [("Register cash sales", "20")])
  for button in ["Bank", "Record trip"] { tab.click(button) }
  expect waiting_and_total(tab) == ["No bag is waiting.", "$0.00"]
  expect tab.is_disabled("Record trip") and tab.has_text(css(".reason"), "it would take nothing")
  expect covered(tab) == ""
}

test "a refusal names five of the shifts that aren't filled in, and counts the rest" {
  set_time_limit(2m)
  tab = own_shop()
  for number in 1..=7 {
    if number > 1 { tab.click("New shift") }
    fill_in(tab, number, [("$20 bills", "11")])
  }

  tab.click("Bank")
  expect waiting_and_total(tab) == ["7 bags are waiting.", "$140.00"]
  expect tab.is_disabled("Record trip")
  expect tab.texts(css(".reason li"))
    == List.filled_by(5, at => "Shift {at + 1}, Mon, Mar 1") + ["and 2 more"]
}

test "pounds come in bags, and money that buys none of the order is all paid in" {
  set_time_limit(2m)
  tab = own_shop(currency: "gbp", opening: "150")
  fill_in(tab, 1, [
    ("£10 bills", "3"), ("£5 bills", "14"), ("£2 coins", "5"), ("£1 coins", "20"),
    ("50p coins", "2b+5"), ("20p coins", "30"), ("10p coins", "25"), ("5p coins", "20"),
    ("2p coins", "15"), ("1p coins", "20"), ("Register cash sales", "12.50"),
  ])
  expect tab.is_visible("It all balances")
  expect tab.texts(css(".order strong, .order li span")) == ["£20.00", "1 bag of £1 coins"]
  tab.click("Bank")
  expect part(tab, ".safe") == ["£12.50", "25 × 50p coins"]
  expect tab.texts(css(".safe small")) == ["1 bag and 5 loose"]
  expect paid_in_and_change(tab) == ["£10.00", "£0.00"]
  expect part(tab, ".unbought") == ["£20.00", "20 × £1 coins"]
}

test "the loose coins can go on a trip of their own, with no bag" {
  set_time_limit(2m)
  tab = shop_with_two_bags()
  for button in ["Bank", "Record trip", "Bank the loose coins too"] { tab.click(button) }
  expect paid_in_and_change(tab) == ["$3.82", "$0.00"]
  expect covered(tab).starts_with("This trip covers no bags.")
  tab.click("Record trip")
  expect waiting_and_total(tab) == ["No bag is waiting.", "$0.00"]
}

test "the example's trip is gone after a reload, and doesn't follow into a real till" {
  tab = open_tab("/")
  for button in ["Bank", "Record trip"] { tab.click(button) }
  expect waiting_and_total(tab) == ["No bag is waiting.", "$6.71"]
  wait(1s)
  is_reloaded = each(true, false)
  if is_reloaded {
    tab.reload()
  } else {
    for button in ["Start my own till", "Start counting"] { tab.click(button) }
  }

  tab.click("Bank")
  expect waiting_and_total(tab)[1] == if is_reloaded { "$2,433.21" } else { "$0.00" }
}

test "a saved trip that can't be read is reported, and isn't saved over" {
  set_time_limit(2m)
  tab = shop_with_two_bags()
  tab.store_file("trips/1", "\{".bytes)
  wait(1s)
  for button in ["Bank", "Record trip"] { tab.click(button) }
  wait(1s)
  expect tab.has_text(css(".alert.danger"), "1 saved trip couldn't be read")
  expect waiting_and_total(tab) == ["No bag is waiting.", "$3.82"]
}

test "a printout has only the slip, whether it's the next trip's or a past one's" {
  tab = open_tab("/")
  tab.click("Bank")
  if each(true, false) {
    for button in ["Record trip", "Open the slip of trip 1, Mar 1, 2027"] { tab.click(button) }
  }

  screen_only = css(".safe, .past, button, input")
  expect tab.is_visible(screen_only)
  tab.set_printing(true)
  expect tab.texts(css(".slip dd")) == ["$2,385.50", "$41.00"]
  expect not tab.is_visible(screen_only)
}

test "the two choices are kept until the trip is recorded" {
  tab = open_tab("/")
  for button in ["Bank", "Get change", "Bank the loose coins too", "History", "Bank"] {
    tab.click(button)
  }

  expect paid_in_and_change(tab) == ["$2,433.21", "$0.00"]
  tab.click("Record trip")
  expect tab.is_checked("Get change") and not tab.is_checked("Bank the loose coins too")
}

fn covered(tab: BrowserTab) -> Text { tab.texts(css(".next .covers")).join("") }

test "Get change stays cleared through a reload, and the plan says which bags it covers" {
  set_time_limit(2m)
  tab = small_shop()
  for button in ["Bank", "Get change"] { tab.click(button) }
  wait(1s)
  tab.reload()
  tab.click("Bank")
  expect not tab.is_checked("Get change") and paid_in_and_change(tab) == ["$100.00", "$0.00"]
  expect covered(tab)
    == "This trip covers 1 bag, up to Shift 1, Mon, Mar 1. Record it before you go, or it will also cover any bag that's cashed up in the meantime."

  tab.click("New shift")
  fill_in(tab, 2, [("$20 bills", "13"), ("Register cash sales", "60")])
  tab.click("Bank")
  expect paid_in_and_change(tab) == ["$160.00", "$0.00"]
  expect covered(tab).starts_with("This trip covers 2 bags, up to Shift 2, Mon, Mar 1.")
  tab.click("Record trip")
  expect tab.is_checked("Get change") and listed_trips(tab) == ["Mar 1, 2027", "$160.00", "$0.00"]
  wait(1s)
  tab.reload()
  tab.click("Bank")
  expect tab.is_checked("Get change")
}

fn slip_in(tab: BrowserTab, place: Str) -> List<Text> {
  tab.texts(css("{place} .slip :is(p, dd, strong, li)"))
}

// Each pair of choices gives this shop another slip.
test "the trip that's recorded is the slip that was shown, wherever and however it's chosen" {
  set_time_limit(2m)
  tab = small_shop()
  fill_in(tab, 1, [("1¢ coins", "107")])
  tab.click("Bank")
  for choice in ["Get change", "Bank the loose coins too"] {
    if each(false, true) { tab.click(choice) }
  }

  taken = slip_in(tab, ".next")
  later = if each(false, true) { new_tab() } else { tab }
  wait(1s)
  later.reload()
  for button in ["Bank", "Record trip", "Open the slip of trip 1, Mar 1, 2027"] {
    later.click(button)
  }

  expect slip_in(later, "dialog") == taken
}

test "the choices aren't carried into another shop" {
  tab = small_shop()
  for button in ["Bank", "Get change"] { tab.click(button) }
  match each("restore", "erase", "delete") {
    "restore" => restore(tab, [balanced_shift()])
    "erase" => for button in ["Backup", "Erase everything", "Erase", "Close"] { tab.click(button) }
    else => for button in ["Cash-up", "Edit shift", "Delete shift", "Delete"] { tab.click(button) }
  }

  if tab.is_visible("Start my own till") {
    for button in ["Bank", "Bank the loose coins too", "Start my own till", "Start counting"] {
      tab.click(button)
    }
  }

  other = new_tab()
  other.click("Bank")
  expect other.is_checked("Get change") and not other.is_checked("Bank the loose coins too")
}
