import test_tabs { BrowserTab, css, open_tab, wait }
import ./page_helpers { own_shop, shop_with_three_shifts }

with test_tabs

fn answer_deletion(tab: BrowserTab, answer: Str) {
  tab.click("Edit shift")
  tab.click("Delete shift")
  tab.click(answer)
}

test "a shift that's renamed and given an earlier date moves, and stays open" {
  tab = open_tab("/")
  tab.click("Edit shift")
  tab.type("Name", " Sam ")
  tab.type("Date", "2027-02-27")
  tab.click("Save")
  expect tab.texts(css("thead th span")) == ["Evening", "Sam", "Morning"]
  expect tab.texts(css(".counted td.open")) == ["606.41"]
}

test "a shift needs a name and a date, and Cancel keeps the old ones" {
  tab = open_tab("/")
  tab.click("Edit shift")
  tab.type(each("Name", "Date"), "")
  expect tab.is_disabled("Save")
  tab.click("Cancel")
  expect tab.is_visible("Open Evening, Sun, Feb 28")
}

test "a shift is only deleted after a yes" {
  tab = open_tab("/")
  tab.click("Open Morning, Sun, Feb 28")
  answer_deletion(tab, "Cancel")
  expect tab.texts(css(".counted td")) == ["557.42", "460.34", "606.41"]
  answer_deletion(tab, "Delete")
  expect tab.texts(css(".counted td")) == ["438.01", "557.42", "606.41"]
}

test "deleting a saved shift leaves the others as they were" {
  tab = shop_with_three_shifts()
  tab.click("Earlier shift")
  answer_deletion(tab, "Delete")
  wait(1s)
  tab.reload()
  expect tab.texts(css(".counted td")) == ["20.00", "60.00"]
  expect tab.value("Opened with, Shift 3, Mon, Mar 1") == "40.00"
}

test "deleting the only shift brings back the example" {
  tab = own_shop()
  answer_deletion(tab, "Delete")
  wait(1s)
  tab.reload()
  expect tab.is_visible("Start my own till")
}

test "each shift has its own note, which also records a correction" {
  tab = open_tab("/")
  tab.type("Note", "Busy night")
  tab.click("Move $18.40 to card sales")
  tab.click("Earlier shift")
  expect tab.value("Note") == ""
  tab.click("Later shift")
  expect tab.value("Note") == "Busy night\nCorrection: Move $18.40 to card sales."
}
