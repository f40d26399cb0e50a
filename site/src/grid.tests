import test_tabs { css, open_tab }

with test_tabs

// The tests' clock starts on Monday, March 1, so the example ends the day before.
const twenties = "$20 bills, Evening, Sun, Feb 28"

test "the example's last three shifts are side by side, each with its total" {
  tab = open_tab("/")
  expect tab.texts(css("thead th span")) == ["Evening", "Morning", "Evening"]
  expect tab.texts(css(".counted td")) == ["557.42", "460.34", "606.41"]
}

test "the totals follow each key, and a sum is tidied when the cell is left" {
  tab = open_tab("/")
  tab.type("25¢ coins, Evening, Sun, Feb 28", "2r+5")
  expect tab.texts(css(".counted td.open")) == ["623.41"]
  expect tab.count(css("td.open small", text: "21.25")) == 1
  tab.press("enter")
  expect tab.value("25¢ coins, Evening, Sun, Feb 28") == "85"
  expect tab.is_focused("10¢ coins, Evening, Sun, Feb 28")
}

test "a count that can't be read changes nothing, and says so" {
  tab = open_tab("/")
  tab.type(twenties, "125x")
  expect tab.attribute(twenties, "aria-invalid") == "true"
  expect tab.texts(css(".counted td.open")) == ["606.41"]
  tab.press("enter")
  expect tab.value(twenties) == "14"
  expect tab.has_text(css(".toast"), "“125x” wasn't entered.")
}

test "Escape puts back what a cell held" {
  tab = open_tab("/")
  tab.type(twenties, "3")
  expect tab.texts(css(".counted td.open")) == ["386.41"]
  tab.press("escape")
  expect tab.value(twenties) == "14" and tab.texts(css(".counted td.open")) == ["606.41"]
}

test "the columns stay put until the open shift would leave them" {
  tab = open_tab("/")
  expect tab.is_disabled("Later shift")
  tab.click("Open Evening, Sat, Feb 27")
  expect tab.texts(css(".counted td")) == ["557.42", "460.34", "606.41"]
  tab.click("Earlier shift")
  tab.click("Later shift")
  expect tab.texts(css(".counted td")) == ["438.01", "557.42", "460.34"]
  expect tab.texts(css(".counted td.open")) == ["557.42"]
}

test "each column says what should be there, and how far off it is" {
  tab = open_tab("/")
  expect tab.texts(css(".expected td")) == ["577.42", "440.34", "624.81"]
  expect tab.texts(css(".cash-difference td")) == ["$20.00 short", "$20.00 over", "$18.40 short"]
  expect tab.texts(css(".card-difference td")) == ["Balanced", "Balanced", "$18.40 over"]
}

test "the opening amount and the register's totals move the differences" {
  tab = open_tab("/")
  tab.type("Opened with, Evening, Sun, Feb 28", "190")
  expect tab.texts(css(".cash-difference td.open")) == ["$8.40 short"]
  tab.type("Register cash sales, Evening, Sun, Feb 28", "375,91")
  tab.type("Register card sales, Evening, Sun, Feb 28", "120")
  expect tab.texts(css(".cash-difference td.open")) == ["Balanced"]
  expect tab.texts(css(".card-difference td.open")) == ["$2.61 short"]
}

test "no difference is shown while a register total is blank" {
  tab = open_tab("/")
  tab.type(each("Register cash sales", "Register card sales") + ", Evening, Sun, Feb 28", "")
  expect tab.texts(css(".cash-difference td.open, .card-difference td.open")) == ["–", "–"]
}

test "cash from the courier should be there, and cash to the courier shouldn't" {
  tab = open_tab("/")
  tab.type("From the courier, Evening, Sun, Feb 28", "10")
  expect tab.texts(css(".expected td.open")) == ["634.81"]
  tab.type("To the courier, Evening, Sun, Feb 28", "3")
  expect tab.texts(css(".expected td.open")) == ["631.81"]
  expect tab.texts(css(".envelope strong")) == ["$62.50"]
  tab.type("From the courier, Evening, Sun, Feb 28", "")
  expect tab.texts(css(".expected td.open")) == ["621.81"]
}

test "the courier's cells start blank, and refuse a negative amount" {
  (row, next_row) =
    each(("From the courier", "To the courier"), ("To the courier", "Register card sales"))
  tab = open_tab("/")
  tab.type("{row}, Evening, Sun, Feb 28", "-5")
  tab.press("enter")
  expect tab.has_text(css(".toast"), "“-5” wasn't entered. Type an amount with no minus sign")
  expect tab.value("{row}, Evening, Sun, Feb 28") == ""
  expect tab.texts(css(".expected td.open")) == ["624.81"]
  expect tab.is_focused("{next_row}, Evening, Sun, Feb 28")
}

test "the row for change can't be typed in" {
  tab = open_tab("/")
  expect tab.texts(css(".change td")) == ["0.00", "0.00", "0.00"]
  expect tab.count(css(".change :is(input, button)")) == 0
}
