import test_tabs { BrowserTab, css, open_blank_tab, open_tab, wait }
import ./page_helpers { count_usual_mix, open_example_list, own_shop, shop_with_three_shifts }

with test_tabs

const not_undone = "One of the two lists has changed since, so that wasn't undone."

fn open_list(tab: BrowserTab, title: Str, number: Int) {
  tab.click("{title}, Shift {number}, Mon, Mar 1")
}

fn add_named(tab: BrowserTab, title: Str, number: Int, amount: Str, name: Str) {
  open_list(tab, title, number)
  tab.type("Amount", amount)
  tab.type(if title == "Paid out" { "What for" } else { "Name or number" }, name)
  tab.click("Done")
}

// The name and then the amount of each line in the list that's open.
fn lines(tab: BrowserTab) -> List<Text> { tab.texts(css(".lines span, .lines b")) }

// This leaves that shift open.
fn lines_of(tab: BrowserTab, title: Str, number: Int) -> List<Text> {
  open_list(tab, title, number)
  found = lines(tab)
  tab.click("Done")
  found
}

fn cash_differences(tab: BrowserTab) -> List<Text> { tab.texts(css(".cash-difference td")) }

fn expect_balanced(tab: BrowserTab, income: Str) {
  expect tab.is_visible("It all balances") and tab.texts(css(".summary dd"))[0] == income
}

// Shift 1's slip of 8.25 belongs to Shift 2.
fn shop_with_stray_slip() -> BrowserTab {
  tab = own_shop()
  count_usual_mix(tab, 1, [
    ("Register cash sales", "0"), ("Register card sales", "30"),
    ("Card slips", "12.50"), ("Card slips", "8.25"), ("Card slips", "17.50"),
  ])
  tab.click("New shift")
  count_usual_mix(tab, 2, [
    ("Register cash sales", "0"),
    ("Register card sales", "28.25"),
    ("Card slips", "20"),
  ])
  open_list(tab, "Card slips", 1)
  tab
}

test "a double click moves one slip to the shift after, and it's there after a reload" {
  set_time_limit(2m)
  tab = shop_with_stray_slip()
  expect tab.has_text(css(".clues"), "Is a card slip in the wrong shift's pile?")
  tab.double_click("Move slip 2 to the shift after")
  expect tab.texts(css(".lines b")) == ["12.50", "17.50"] and tab.count(css(".clues")) == 0
  expect tab.texts(css(".card-difference td")) == ["Balanced", "Balanced"]
  expect tab.is_visible("Moved the $8.25 slip to Shift 2, Mon, Mar 1.")
  tab.click("Done")
  for _ in 0..2 {
    expect lines_of(tab, "Card slips", 1) == ["No. 1", "12.50", "No. 2", "17.50"]
    expect_balanced(tab, "$30.00")
    expect lines_of(tab, "Card slips", 2) == ["No. 1", "20.00", "No. 2", "8.25"]
    expect_balanced(tab, "$28.25")
    wait(1s)
    tab.reload()
  }
}

test "a move never starts a shift or counts one, and a refund stays a refund" {
  set_time_limit(2m)
  tab = shop_with_stray_slip()
  tab.click("Move slip 2 to the shift after")
  for at in 1..=2 { expect tab.is_disabled("Move slip {at} to the shift before") }
  tab.click("Done")
  open_list(tab, "Card slips", 2)
  for at in 1..=2 { expect tab.is_disabled("Move slip {at} to the shift after") }
  for button in ["Done", "New shift"] { tab.click(button) }
  open_list(tab, "Card slips", 2)
  tab.type("Amount", "5")
  for button in ["Add refund", "Move slip 3 to the shift after", "Done"] { tab.click(button) }
  expect tab.is_visible("Moved the $5.00 refund to Shift 3, Mon, Mar 1.")
  expect_balanced(tab, "$28.25")
  expect lines_of(tab, "Card slips", 3) == ["Refund", "−5.00"]
  expect tab.is_visible("Count the drawer")
}

test "a parcel moves to the shift before with its name, and the bags and envelopes follow" {
  set_time_limit(2m)
  tab = own_shop()
  count_usual_mix(tab, 1, [("$20 bills", "2+5"), ("Register cash sales", "60")])
  tab.click("New shift")
  count_usual_mix(tab, 2, [("$20 bills", "2+3"), ("Register cash sales", "60")])
  add_named(tab, "Parcel cash", 2, "40", "No. 117")
  expect cash_differences(tab) == ["$40.00 over", "$40.00 short"]
  open_list(tab, "Parcel cash", 2)
  for button in ["Move parcel 1 to the shift before", "Done"] { tab.click(button) }
  expect tab.is_visible("Moved the $40.00 parcel “No. 117” to Shift 1, Mon, Mar 1.")
  expect_balanced(tab, "$60.00")
  expect tab.texts(css(".bank strong, .envelope strong")) == ["$60.00", "$0.00"]
  expect lines_of(tab, "Parcel cash", 1) == ["No. 117", "40.00"]
  expect_balanced(tab, "$60.00")
  expect tab.texts(css(".bank strong, .envelope strong")) == ["$60.00", "$40.00"]
}

test "a move in the example leaves the history's totals, and isn't saved" {
  tab = open_example_list("Parcel cash")
  as_it_was: List<Text> = ["$20.00 short", "$20.00 over", "$18.40 short"]
  expect cash_differences(tab) == as_it_was
  for button in ["Move parcel 2 to the shift before", "Done"] { tab.click(button) }
  expect cash_differences(tab) == ["$20.00 short", "$18.00 short", "$19.60 over"]
  tab.click("History")
  expect tab.texts(css(".stats dd"))[..2] == ["$3,042.87", "$159.49"]
  wait(1s)
  tab.reload()
  expect cash_differences(tab) == as_it_was and tab.is_visible("Start my own till")
}

test "what's half typed stays in its boxes, and isn't added" {
  tab = open_example_list("Parcel cash")
  tab.type("Amount", "12.")
  tab.type("Name or number", "It")
  tab.click("Move parcel 1 to the shift before")
  expect tab.value("Amount") == "12." and tab.value("Name or number") == "It"
  expect lines(tab) == ["Lindqvist", "38.00"]
}

test "each tooltip names the neighboring shift, even one that's on another day or out of sight" {
  tab = open_tab("/")
  tab.click("Paid out, Evening, Sat, Feb 27")
  tab.type("Amount", "1")
  tab.click("Add payout")
  for (side, name) in [("before", "Morning, Sat, Feb 27"), ("after", "Morning, Sun, Feb 28")] {
    tab.hover("Move payout 1 to the shift {side}")
    wait(1s)
    expect tab.texts(css("[role=tooltip]")) == ["Move to {name}"]
  }
}

test "no parcel moves out of a closed shift or into one, but a slip does" {
  tab = open_tab("/")
  for button in ["Bank", "Record trip", "Cash-up", "Parcel cash, Morning, Mon, Mar 1"] {
    tab.click(button)
  }

  tab.type("Amount", "5")
  tab.click("Add parcel")
  expect tab.is_disabled("Move parcel 1 to the shift before")
  expect tab.attribute("Move parcel 1 to the shift before", "data-tip")
    == "Evening, Sun, Feb 28 is closed, since a trip to the bank has covered its bag"
  for button in ["Done", "Parcel cash, Evening, Sun, Feb 28"] { tab.click(button) }
  for side in ["before", "after"] { expect tab.is_disabled("Move parcel 1 to the shift {side}") }
  for button in ["Done", "Card slips, Evening, Sun, Feb 28", "Move slip 2 to the shift before"] {
    tab.click(button)
  }

  expect tab.texts(css(".card-difference td")) == ["$18.40 over", "Balanced", "–"]
}

test "Undo puts a payout back in its old place, unless its list has changed since" {
  set_time_limit(2m)
  tab = own_shop()
  count_usual_mix(tab, 1, [("$20 bills", "2+2"), ("Register cash sales", "60")])
  add_named(tab, "Paid out", 1, "15", "Milk")
  add_named(tab, "Paid out", 1, "20", "Windows")
  tab.click("New shift")
  count_usual_mix(tab, 2, [("$5 bills", "10+1"), ("Register cash sales", "20")])
  open_list(tab, "Paid out", 1)
  tab.click("Move payout 1 to the shift after")
  expect cash_differences(tab) == ["Balanced", "Balanced"]
  expect tab.is_visible("Moved the $15.00 payout “Milk” to Shift 2, Mon, Mar 1.")
  tab.click("Undo")
  expect lines(tab) == ["Milk", "15.00", "Windows", "20.00"]
  expect cash_differences(tab) == ["$15.00 over", "$15.00 short"]

  for button in ["Move payout 1 to the shift after", "Remove payout 1", "Undo"] {
    wait(1s)
    tab.click(button)
  }

  expect tab.is_visible(not_undone) and lines(tab) == [] and tab.is_visible("No payouts yet.")
  tab.click("Done")
  expect lines_of(tab, "Paid out", 2) == ["Milk", "15.00"]
}

test "Undo works once the list is closed, and keeps what was typed since in either shift" {
  tab = open_example_list("Parcel cash")
  for button in ["Move parcel 1 to the shift before", "Done"] { tab.click(button) }
  tab.type("Opened with, Morning, Sun, Feb 28", "201")
  tab.type("Opened with, Evening, Sun, Feb 28", "202")
  tab.click("Undo")
  expect cash_differences(tab) == ["$20.00 short", "$19.00 over", "$20.40 short"]
  tab.click("Parcel cash, Evening, Sun, Feb 28")
  expect lines(tab) == ["Okafor", "24.50", "Lindqvist", "38.00"]
}

test "Undo does nothing once the line's new list has changed, or its shift has been deleted" {
  tab = open_example_list("Paid out")
  for button in ["Move payout 1 to the shift before", "Done", "Open Morning, Sun, Feb 28"] {
    tab.click(button)
  }

  if each(true, false) {
    for button in ["Edit shift", "Delete shift", "Delete"] { tab.click(button) }
  } else {
    tab.click("Paid out, Morning, Sun, Feb 28")
    tab.type("Amount", "22")
    tab.click("Done")
  }

  differences = cash_differences(tab)
  tab.click("Undo")
  expect tab.is_visible(not_undone) and cash_differences(tab) == differences
  expect differences.last() == "$40.40 short"
}

test "Undo doesn't take a parcel from a shift that a trip has closed since, or give it one" {
  tab = open_example_list("Parcel cash")
  tab.click("Move parcel 2 to the shift before")
  for button in ["Done", "Bank", "Record trip", "Cash-up", "Undo"] { tab.click(button) }
  expect tab.is_visible(
    "A trip to the bank has closed one of the two shifts since, so that wasn't undone."
  )
  expect cash_differences(tab) == ["$18.00 short", "$19.60 over", "–"]
}

test "Undo hears of a change that another tab has made to a list" {
  set_time_limit(2m)
  tab = shop_with_three_shifts()
  add_named(tab, "Paid out", 2, "15", "Milk")
  open_list(tab, "Paid out", 2)
  tab.click("Move payout 1 to the shift after")
  wait(1s)
  other = open_tab("/")
  open_list(other, "Paid out", 3)
  other.click("Move payout 1 to the shift before")
  wait(1s)
  tab.click("Undo")
  expect tab.is_visible(not_undone) and lines(tab) == ["Milk", "15.00"]
  wait(1s)
  expect lines(other) == []
}

test "only the latest move has a message, and its Undo leaves the move before" {
  tab = open_example_list("Card slips")
  for at in [1, 2] { tab.click("Move slip {at} to the shift before") }
  expect tab.count(css(".toast")) == 1 and tab.has_text(css(".toast"), "the $31.20 slip")
  tab.click("Undo")
  expect tab.texts(css(".lines b")) == ["18.40", "31.20", "8.99", "46.05"]
}

test "a line is moved and put back by keyboard, and a second press doesn't move the next" {
  tab = open_example_list("Parcel cash")
  tab.type("Amount", "7")
  for _ in 0..3 { tab.press("tab") }
  expect tab.is_focused("Move parcel 1 to the shift before")
  key = each("enter", "space")
  for _ in 0..2 { tab.press(key) }
  expect lines(tab) == ["Lindqvist", "38.00"]
  tab.press("tab")
  expect tab.is_focused("Move parcel 1 to the shift before")
  for next_key in ["F8", "enter"] { tab.press(next_key) }
  expect lines(tab) == ["Okafor", "24.50", "Lindqvist", "38.00"] and tab.value("Amount") == "7"
}

test "on a phone the buttons fit beside a long name, and the message covers none of the list" {
  set_time_limit(2m)
  tab = open_blank_tab()
  tab.add_touch_screen()
  tab.resize(each(320, 390), 700)
  tab.visit("/")
  tab.click("Paid out, Evening, Sun, Feb 28")
  tab.type("Amount", "9999999.99")
  tab.type("What for", "W".repeat(60))
  tab.click("Add payout")
  tab.tap("Move payout 1 to the shift before")
  (list, name) = (tab.bounding_box(css(".lines")), tab.bounding_box(css(".lines span")))
  expect name.width >= 100.0 and name.height < list.height
  expect not tab.overflows_horizontally(css(".lines"))
  buttons = tab.bounding_boxes(css(".lines button"))
  expect buttons.size == 3
  for button in buttons {
    expect button.width >= 24.0 and button.x >= name.x + name.width
    expect button.x + button.width <= list.x + list.width
  }

  message = tab.bounding_box(css(".toast"))
  expect not message.overlaps(list) and not message.overlaps(tab.bounding_box("Done"))
  wait(1s)
  tab.tap("Move payout 1 to the shift before")
  expect tab.is_visible("No payouts yet.") and not tab.overflows_horizontally(css(".toast"))
}

test "a move that can't be saved leaves the line in just one shift after a reload" {
  set_time_limit(2m)
  tab = shop_with_three_shifts()
  add_named(tab, "Paid out", 2, "15", "Milk")
  wait(1s)
  tab.set_storage_full(true)
  open_list(tab, "Paid out", 2)
  tab.click("Move payout 1 to the shift after")
  wait(1s)
  tab.reload()
  expect lines_of(tab, "Paid out", 2) == ["Milk", "15.00"] and lines_of(tab, "Paid out", 3) == []
}
