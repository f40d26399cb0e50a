import test_tabs { BrowserTab, css, open_tab, wait }
import ./bank_helpers { go_to_the_bank, income_and_safe, listed_trips, part, waiting_and_total }
import ./page_helpers { file_of_shift, fill_in, new_tab }
import ./small_shop_helpers { count_the_change, small_shop, with_the_change }
import ./three_bag_shop_helpers { shop_after_trip, shop_with_change_counted, shop_with_two_bags }

with test_tabs

test "a double click records one trip, whose slip can be reopened" {
  set_time_limit(2m)
  tab = shop_after_trip()
  expect listed_trips(tab) == ["Mar 1, 2027", "$235.00", "$35.00"]
  tab.click("Open the slip of trip 1, Mar 1, 2027")
  expect tab.texts(css("dialog dd")) == ["$235.00", "$35.00"]
  expect part(tab, "dialog .from-safe") == ["$10.00", "40 × 25¢ coins"]
  expect part(tab, "dialog .bought") == ["$25.00", "25 × $1 bills"]
}

test "trips are listed newest first, and an old slip is as it was" {
  tab = open_tab("/")
  tab.click("Bank")
  expect tab.is_visible("No trip has been recorded yet.") and not tab.is_visible("Undo trip")
  planned = tab.texts(css(".slip :is(p, dd, strong, li)"))
  tab.click("Record trip")
  wait(24h)
  for button in ["Bank the loose coins too", "Record trip"] { tab.click(button) }
  expect listed_trips(tab)
    == ["Mar 2, 2027", "$6.71", "$0.00", "Mar 1, 2027", "$2,385.50", "$41.00"]
  tab.click("Open the slip of trip 1, Mar 1, 2027")
  expect tab.texts(css("dialog .slip :is(p, dd, strong, li)")) == planned

  for button in ["Close", "Undo trip", "Undo"] { tab.click(button) }
  expect listed_trips(tab) == ["Mar 1, 2027", "$2,385.50", "$41.00"]
  expect waiting_and_total(tab) == ["No bag is waiting.", "$6.71"]
}

test "after a yes, a trip's bags wait again, its shifts reopen and its change comes off" {
  set_time_limit(2m)
  tab = shop_with_change_counted()
  fill_in(tab, 4, [("$5 bills", "10")])
  for button in ["Bank", "Undo trip", "Cancel"] { tab.click(button) }
  expect waiting_and_total(tab) == ["1 bag is waiting.", "$3.82"]
  for button in ["Undo trip", "Undo"] { tab.click(button) }
  expect waiting_and_total(tab) == ["4 bags are waiting.", "$273.82"] and listed_trips(tab) == []

  wait(1s)
  tab.reload()
  expect tab.texts(css("thead .open span")) == ["Shift 4"] and tab.is_visible("It all balances")
  expect tab.texts(css(".change td.open")) == ["0.00"]
  fill_in(tab, 2, [("$20 bills", "6")])
  expect tab.texts(css(".counted td.open")) == ["336.32"] and tab.count(css(".closed")) == 0

  // Another trip with the same number starts a shift of its own.
  fill_in(tab, 4, [("$1 bills", "20")])
  for button in ["Bank", "Record trip", "Cash-up"] { tab.click(button) }
  expect tab.texts(css(".counted td")) == ["300.00", "175.00", "0.00"]
}

test "a yes undoes nothing if another tab has since recorded or undone a trip" {
  set_time_limit(2m)
  tab = shop_with_two_bags()
  for button in ["Bank", "Record trip", "Undo trip"] { tab.click(button) }
  wait(1s)
  other = open_tab("/")
  other.click("Bank")
  is_replaced = each(true, false)
  if is_replaced {
    for button in ["Undo trip", "Undo"] { other.click(button) }
  }

  for button in ["Bank the loose coins too", "Record trip"] { other.click(button) }
  wait(1s)
  tab.click("Undo")
  expect tab.has_text(css(".toasts"), "That's no longer the latest trip")
  expect waiting_and_total(tab) == ["No bag is waiting.", "$0.00"]
}

test "an undone trip gives back the bag that it covered, even if another tab saved over it" {
  set_time_limit(2m)
  tab = shop_with_two_bags()
  path = file_of_shift(tab, 2)
  for button in ["Bank", "Record trip"] { tab.click(button) }
  wait(1s)
  tab.store_file(path, "\{".bytes)
  wait(1s)
  for button in ["Undo trip", "Undo"] { tab.click(button) }
  expect waiting_and_total(tab) == ["2 bags are waiting.", "$173.82"]
}

fn expect_refusal(tab: BrowserTab, income: Str) {
  expect income_and_safe(tab).0 == income and tab.is_disabled("Undo trip")
  expect tab.has_text(css(".past .blocked"), "Shift 2, Mon, Mar 1")
  expect listed_trips(tab) == ["Mar 1, 2027", "$0.50", "$99.50"]
}

test "a trip can't be undone once its change has been counted, until that count is cleared" {
  tab = small_shop()
  go_to_the_bank(tab)
  fill_in(tab, 2, with_the_change + [("Register cash sales", each("0", "", "5"))])
  expect_refusal(tab, "$100.00")

  tab.click("Cash-up")
  fill_in(tab, 2, with_the_change.map(((row, _)) => (row, Str(""))))
  for button in ["Bank", "Undo trip", "Undo"] { tab.click(button) }
  expect listed_trips(tab) == [] and tab.count(css(".past .blocked")) == 0
}

test "a yes undoes nothing if another tab has since counted the change" {
  tab = small_shop()
  for button in ["Bank", "Record trip", "Undo trip"] { tab.click(button) }
  count_the_change(new_tab())
  wait(1s)
  tab.click("Undo")
  expect tab.has_text(
    css(".toasts"),
    "can't be undone, since its change went to Shift 2, Mon, Mar 1",
  )
  expect_refusal(tab, "$100.00")
}

test "a trip can be undone if the count is short by just its change" {
  tab = small_shop()
  go_to_the_bank(tab)
  fill_in(tab, 2, [("$20 bills", "10")])

  // Until the cash sales are typed, it isn't short of anything.
  expect_refusal(tab, "$100.00")
  tab.click("Cash-up")
  fill_in(tab, 2, [("Register cash sales", "0")])
  expect tab.is_visible("Cash is $99.50 short")
  for button in ["Bank", "Undo trip", "Undo", "Cash-up"] { tab.click(button) }
  expect tab.texts(css(".cash-difference td")) == ["Balanced", "Balanced"]
  expect income_and_safe(tab) == ("$100.00", "$100.00") and tab.is_visible("2 bags are waiting.")
}

test "a trip without change can be undone after the next shift has been counted" {
  tab = small_shop()
  for button in ["Bank", "Get change", "Record trip", "New shift"] { tab.click(button) }
  fill_in(tab, 2, [("$20 bills", "13"), ("Register cash sales", "60")])
  for button in ["Bank", "Undo trip", "Undo"] { tab.click(button) }
  expect income_and_safe(tab) == ("$160.00", "$160.00")
}
