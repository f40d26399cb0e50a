import clock { FakeClock }
import test_tabs { BrowserTab, css, open_blank_tab, open_tab, wait }
import ./helpers { balanced_shift, day }
import ./page_helpers { edit_shift, own_shop, restore, shop_with_three_shifts }

with test_tabs

fn answer_deletion(tab: BrowserTab, answer: Str) {
  tab.click("Edit shift")
  tab.click("Delete shift")
  tab.click(answer)
}

test "a shift that's renamed and given an earlier date moves, and stays open" {
  tab = open_tab("/")
  tab.click("Edit shift")
  tab.type("Name", " Sam ")
  tab.type("Date", "2027-02-27")
  tab.click("Save")
  expect tab.texts(css("thead th span")) == ["Evening", "Sam", "Morning"]
  expect tab.texts(css(".counted td.open")) == ["606.41"]
}

test "a shift needs a name and a date, and Cancel keeps the old ones" {
  tab = open_tab("/")
  tab.click("Edit shift")
  tab.type(each("Name", "Date"), "")
  expect tab.is_disabled("Save")
  tab.click("Cancel")
  expect tab.is_visible("Open Evening, Sun, Feb 28")
}

test "a shift is only deleted after a yes" {
  tab = open_tab("/")
  tab.click("Open Morning, Sun, Feb 28")
  answer_deletion(tab, "Cancel")
  expect tab.texts(css(".counted td")) == ["557.42", "460.34", "606.41"]
  answer_deletion(tab, "Delete")
  expect tab.texts(css(".counted td")) == ["438.01", "557.42", "606.41"]
}

test "deleting a saved shift leaves the others as they were" {
  tab = shop_with_three_shifts()
  tab.click("Earlier shift")
  answer_deletion(tab, "Delete")
  wait(1s)
  tab.reload()
  expect tab.texts(css(".counted td")) == ["20.00", "60.00"]
  expect tab.value("Opened with, Shift 3, Mon, Mar 1") == "40.00"
}

test "deleting the only shift brings back the example" {
  tab = own_shop()
  answer_deletion(tab, "Delete")
  wait(1s)
  tab.reload()
  expect tab.is_visible("Start my own till")
}

test "each shift has its own note, which also records a correction" {
  tab = open_tab("/")
  tab.type("Note", "Busy night")
  tab.click("Move $18.40 to card sales")
  tab.click("Earlier shift")
  expect tab.value("Note") == ""
  tab.click("Later shift")
  expect tab.value("Note") == "Busy night\nCorrection: Move $18.40 to card sales."
}

fn days(tab: BrowserTab) -> List<Text> { tab.texts(css("thead th small")) }

test "a date after today is refused with the reason, and can then be put right" {
  tab = own_shop()
  edit_shift(tab, "Date", each("2072-03-01", "2027-03-02"))
  expect tab.texts(css("dialog [role=alert]"))
    == ["A shift can't be dated after today, which is March 1, 2027."]
  expect days(tab) == ["Mon, Mar 1"]
  tab.type("Date", "2027-03-01")
  expect tab.count(css("dialog [role=alert]")) == 0
  tab.click("Save")
  expect not tab.is_visible("Date") and days(tab) == ["Mon, Mar 1"]
  edit_shift(tab, "Date", "2026-12-31")
  expect days(tab) == ["Thu, Dec 31, 2026"]
}

test "a restored shift from 2072 opens, shows its year and can be renamed" {
  tab = open_tab("/")
  restore(tab, [Shift { ..balanced_shift(), date: day("2072-03-01") }])
  expect days(tab) == ["Tue, Mar 1, 2072"] and tab.is_visible("It all balances")
  edit_shift(tab, "Name", "Sam")
  wait(1s)
  tab.reload()
  expect tab.is_visible("Open Sam, Tue, Mar 1, 2072")
}

// The tests' clock starts at 09:00 UTC, when it's still the day before in Honolulu.
test "a date is saved only if it has come by the shop's own clock, even in a dialog left open" {
  set_time_limit(2m)
  (zone, time_open, today) = each(
    ("Pacific/Honolulu", 0h, "2027-02-28"),
    ("Pacific/Honolulu", 2h, "2027-03-01"),
    ("Pacific/Auckland", 3h, "2027-03-02"),
  )
  days_ahead = each(-1, 0, 1, 365)
  date = "{day(today).plus_days(days_ahead) else panic("that's in range")}"
  tab = open_blank_tab()
  tab.set_time_zone(zone)
  tab.visit("/")
  tab.click("Edit shift")
  before = tab.value("Date")
  wait(time_open)
  tab.type("Date", date)
  tab.click("Save")
  if days_ahead > 0 { tab.click("Cancel") }
  tab.click("Edit shift")
  expect tab.value("Date") == if days_ahead > 0 { before } else { date }
}

const new_years_eve = (day("2027-12-31").start_of_day() + 23h).ms()

test "the grid shows every year but this one, on a page that's left open over New Year"
    with Clock = FakeClock { ms: new_years_eve } {
  tab = open_tab("/")
  restore(tab, ["2026-12-31", "2027-12-31", "2028-01-01"].map(date => Shift {
    ..balanced_shift(),
    id: date,
    date: day(date),
  }))

  expect days(tab) == ["Thu, Dec 31, 2026", "Fri, Dec 31", "Sat, Jan 1, 2028"]
  wait(61m)
  expect days(tab) == ["Thu, Dec 31, 2026", "Fri, Dec 31, 2027", "Sat, Jan 1"]
}

test "a narrow column doesn't cut off the year" {
  tab = open_tab("/")
  edit_shift(tab, "Date", "2026-09-30")
  tab.resize(each(320, 640, 1120), 800)
  expect days(tab)[0] == "Wed, Sep 30, 2026" and not tab.overflows_horizontally(css("thead small"))
}
