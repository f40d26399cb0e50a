import clock { FakeClock }
import test_tabs { BrowserTab, css, open_tab, wait }
import ./bank_helpers { go_to_the_bank, listed_trips, with_the_change }
import ./helpers { day }
import ./page_helpers { own_shop }

const saturday = (day("2027-02-27").start_of_day() + 21h).ms()

with test_tabs, Clock = FakeClock { ms: saturday }

fn type_in_open_shift(tab: BrowserTab, cells: [(Str, Str)]) {
  for (row, text) in cells { tab.type(css("td.open input[aria-label^='{row},']"), text) }
}

fn small_shop_after_trip() -> BrowserTab {
  tab = own_shop()
  type_in_open_shift(tab, [("$20 bills", "15"), ("Register cash sales", "100")])
  go_to_the_bank(tab)
  tab
}

fn edit_shift(tab: BrowserTab, field: Str, text: Str) {
  tab.click("Edit shift")
  tab.type(field, text)
  tab.click("Save")
}

fn headings(tab: BrowserTab) -> List<Text> { tab.texts(css("thead th button")) }

test "Monday's count is dated Monday, in the shift that Saturday's trip started" {
  set_time_limit(2m)
  var tab = small_shop_after_trip()
  wait(1s)
  is_reopened = each(true, false)
  if is_reopened { tab.close() }
  wait(36h)
  if is_reopened { tab = open_tab("/") }
  expect tab.is_visible("Open Shift 1, Mon, Mar 1")
  expect tab.texts(css(".change td")) == ["0.00", "99.50"]

  type_in_open_shift(tab, with_the_change + [("$20 bills", "15"), ("Register cash sales", "20")])
  expect tab.is_visible("It all balances")
  tab.click("History")
  for (month, income) in [("February 2027", "$100.00"), ("March 2027", "$20.00")] {
    tab.type("Period", month)
    expect tab.texts(css(".stats dd"))[0] == income
  }

  tab.click("Bank")
  expect listed_trips(tab) == ["Feb 27, 2027", "$0.50", "$99.50"]
  wait(24h)
  tab.click("Cash-up")
  expect headings(tab) == ["Sat, Feb 27 Shift 1", "Mon, Mar 1 Shift 1"]
}

test "a shift that was renamed keeps its date" {
  tab = small_shop_after_trip()
  edit_shift(tab, "Name", "Late")
  wait(36h)
  expect tab.is_visible("Open Late, Sat, Feb 27")
}
