import test_tabs { css, open_tab }
import ./page_helpers { click_outside_dialog }

with test_tabs

test "a new mix changes this shift's order and the next shift's mix, but not an earlier one's" {
  tab = open_tab("/")
  tab.click("Usual mix")
  expect tab.is_visible("That comes to $200.00, which is just what you leave.")
  tab.type("Usual 25¢ coins", "20")
  tab.type("Usual $1 bills", "")
  expect tab.is_visible(
    "That comes to $145.00. You leave $200.00, so small bills make up the rest."
  )
  tab.click("Save")
  expect tab.is_visible("Nothing is running low, so there's no change to order.")

  tab.click("New shift")
  tab.type("$20 bills, Morning, Mon, Mar 1", "10")
  expect tab.texts(css(".order small")).has("has 0 of 20")
  tab.click("Open Morning, Sun, Feb 28")
  tab.click("Usual mix")
  expect tab.value("Usual 25¢ coins") == "60"
}

test "a mix that can't be read can't be saved, and Reset mends it" {
  tab = open_tab("/")
  tab.click("Usual mix")
  tab.type("Usual $5 bills", "a few")
  expect tab.is_disabled("Save")
  tab.click("Reset")
  expect tab.value("Usual $5 bills") == "10" and not tab.is_disabled("Save")
}

test "a mix with no bills doesn't promise to be made up with bills" {
  tab = open_tab("/")
  tab.click("Usual mix")
  for bill in ["$20", "$10", "$5", "$1"] { tab.type("Usual {bill} bills", "") }
  expect tab.texts(css(".mix-total"))
    == ["That comes to $25.00. You leave $200.00, so small change makes up the rest."]
}

test "a stray click doesn't throw away a mix that's being typed" {
  tab = open_tab("/")
  tab.click("Usual mix")
  tab.type("Usual $1 bills", "30")
  click_outside_dialog(tab)
  expect tab.is_visible("Your usual mix") and tab.value("Usual $1 bills") == "30"
}
