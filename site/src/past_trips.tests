import test_tabs { css, open_tab, wait }
import ./bank_helpers {
  part, past_trips, shop_after_trip, shop_with_change_counted, shop_with_two_bags,
  waiting_and_total,
}
import ./page_helpers { fill_in }

with test_tabs

test "a double click records one trip, whose slip can be reopened" {
  set_time_limit(2m)
  tab = shop_after_trip()
  expect past_trips(tab) == ["Mar 1, 2027", "$235.00", "$35.00"]
  tab.click("Open the slip of trip 1, Mar 1, 2027")
  expect tab.texts(css("dialog dd")) == ["$235.00", "$35.00"]
  expect part(tab, "dialog .from-safe") == ["$10.00", "40 × 25¢ coins"]
  expect part(tab, "dialog .bought") == ["$25.00", "25 × $1 bills"]
}

test "trips are listed newest first, and an old slip is as it was" {
  tab = open_tab("/")
  tab.click("Bank")
  expect tab.is_visible("No trip has been recorded yet.") and not tab.is_visible("Undo trip")
  planned = tab.texts(css(".slip :is(p, dd, strong, li)"))
  tab.click("Record trip")
  wait(24h)
  for button in ["Bank the loose coins too", "Record trip"] { tab.click(button) }
  expect past_trips(tab) == ["Mar 2, 2027", "$6.71", "$0.00", "Mar 1, 2027", "$2,385.50", "$41.00"]
  tab.click("Open the slip of trip 1, Mar 1, 2027")
  expect tab.texts(css("dialog .slip :is(p, dd, strong, li)")) == planned

  for button in ["Close", "Undo trip", "Undo"] { tab.click(button) }
  expect past_trips(tab) == ["Mar 1, 2027", "$2,385.50", "$41.00"]
  expect waiting_and_total(tab) == ["No bag is waiting.", "$6.71"]
}

test "after a yes, a trip's bags wait again, its shifts reopen and its change comes off" {
  set_time_limit(2m)
  tab = shop_with_change_counted()
  for button in ["Bank", "Undo trip", "Cancel"] { tab.click(button) }
  expect waiting_and_total(tab) == ["1 bag is waiting.", "$38.82"]
  for button in ["Undo trip", "Undo"] { tab.click(button) }
  expect waiting_and_total(tab) == ["4 bags are waiting.", "$308.82"] and past_trips(tab) == []

  wait(1s)
  tab.reload()
  expect tab.texts(css("thead .open span")) == ["Shift 4"] and tab.is_visible("Cash is $35.00 over")
  expect tab.texts(css(".change td.open")) == ["0.00"]
  fill_in(tab, 2, [("$20 bills", "6")])
  expect tab.texts(css(".counted td.open")) == ["336.32"] and tab.count(css(".closed")) == 0

  // Another trip with the same number starts a shift of its own.
  fill_in(tab, 4, [("$1 bills", "20")])
  for button in ["Bank", "Record trip", "Cash-up"] { tab.click(button) }
  expect tab.texts(css(".counted td")) == ["300.00", "210.00", "0.00"]
}

test "a yes undoes nothing if another tab has since recorded or undone a trip" {
  set_time_limit(2m)
  tab = shop_with_two_bags()
  for button in ["Bank", "Record trip", "Undo trip"] { tab.click(button) }
  wait(1s)
  other = open_tab("/")
  other.click("Bank")
  is_replaced = each(true, false)
  if is_replaced {
    for button in ["Undo trip", "Undo"] { other.click(button) }
  }

  for button in ["Bank the loose coins too", "Record trip"] { other.click(button) }
  wait(1s)
  tab.click("Undo")
  expect tab.has_text(css(".toasts"), "That's no longer the latest trip")
  expect waiting_and_total(tab) == ["No bag is waiting.", "$0.00"]
}

test "an undone trip gives back the bag that it covered, even if another tab saved over it" {
  set_time_limit(2m)
  tab = shop_with_two_bags()
  id = (tab.attribute("$100 bills, Shift 2, Mon, Mar 1", "id") else "")[5..41]
  for button in ["Bank", "Record trip"] { tab.click(button) }
  wait(1s)
  tab.store_file("shifts/{id}", "\{".bytes)
  wait(1s)
  for button in ["Undo trip", "Undo"] { tab.click(button) }
  expect waiting_and_total(tab) == ["2 bags are waiting.", "$173.82"]
}
