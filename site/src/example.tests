import test_tabs { css, open_tab, wait }
import ./bank_helpers { waiting_and_total }
import ./page_helpers { fill_in_open_shift }

with test_tabs

test "the example's trip can't be undone while its change is in a count, and is never saved" {
  set_time_limit(2m)
  tab = open_tab("/")
  for button in ["Bank", "Record trip", "Cash-up"] { tab.click(button) }
  expect tab.texts(css("thead .open button")) == ["Mon, Mar 1 Morning"]
  expect tab.texts(css(".change td.open")) == ["41.00"]
  fill_in_open_shift(tab, [("$20 bills", "12"), ("$1 bills", "1"), ("Register cash sales", "0")])
  expect tab.is_visible("It all balances")
  tab.click("Bank")
  expect tab.is_disabled("Undo trip") and tab.has_text(css(".past .blocked"), "Morning, Mon, Mar 1")

  tab.click("Cash-up")
  fill_in_open_shift(tab, [("$20 bills", "10"), ("$1 bills", "")])
  expect tab.is_visible("Cash is $41.00 short")
  for button in ["Bank", "Undo trip", "Undo"] { tab.click(button) }
  expect waiting_and_total(tab) == ["9 bags are waiting.", "$2,433.21"]
  tab.click("Cash-up")
  expect tab.is_visible("It all balances")

  wait(1s)
  tab.reload()
  expect tab.texts(css("thead th button")).last() == "Sun, Feb 28 Evening"
}

test "the example is whole again once its last shift has been deleted" {
  set_time_limit(2m)
  tab = open_tab("/")
  for left in reverse 1..=8 {
    expect tab.count(css("thead th button")) == min(left, 3)
    for button in ["Edit shift", "Delete shift", "Delete"] { tab.click(button) }
  }

  tab.click("History")
  expect tab.texts(css(".stats dd")) == ["$3,042.87", "$159.49", "$27.55 short", "2 of 8"]
}
