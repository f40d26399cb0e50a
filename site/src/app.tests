import test_tabs { css, open_tab, wait }
import ./page_helpers { click_outside_dialog, own_shop, shop_with_three_shifts }

with test_tabs

test "a shopkeeper cashes up in pounds, and the next day opens with what was left" {
  tab = own_shop(currency: "gbp", opening: "100")
  expect tab.is_focused("£50 bills, Shift 1, Mon, Mar 1")
    and not tab.is_visible("Start my own till")
  tab.type("£20 bills, Shift 1, Mon, Mar 1", "9")
  tab.type("£5 bills, Shift 1, Mon, Mar 1", "3")
  tab.type("Register cash sales, Shift 1, Mon, Mar 1", "95")
  expect tab.is_visible("It all balances")
  expect tab.texts(css(".drawer strong, .bank strong")) == ["£100.00", "£95.00"]
  tab.type("Leave in the drawer, Shift 1, Mon, Mar 1", "112")

  wait(24h)
  tab.click("New shift")
  expect tab.value("Opened with, Shift 1, Tue, Mar 2") == "110.00"
  expect tab.value("Leave in the drawer, Shift 1, Tue, Mar 2") == "112.00"
  expect tab.is_focused("£50 bills, Shift 1, Tue, Mar 2") and tab.is_visible("Count the drawer")
}

test "the next shift opens without the parcel money, even if that leaves it short of change" {
  tab = own_shop()
  tab.type("$20 bills, Shift 1, Mon, Mar 1", "11")
  tab.click("Parcel cash, Shift 1, Mon, Mar 1")
  tab.type("Amount", "60")
  tab.click("Done")
  tab.click("New shift")
  expect tab.value("Opened with, Shift 2, Mon, Mar 1") == "160.00"

  // Nothing is sold, so the same eight bills are there at the end.
  tab.type("$20 bills, Shift 2, Mon, Mar 1", "8")
  tab.type("Register cash sales, Shift 2, Mon, Mar 1", "0")
  expect tab.is_visible("It all balances") and tab.texts(css(".verdict dd")) == ["$0.00", "$0.00"]
}

test "a count is saved even if the page is reloaded in the middle of a cell" {
  tab = own_shop()
  tab.type("$20 bills, Shift 1, Mon, Mar 1", "7+5")
  wait(1s)
  tab.reload()
  expect tab.value("$20 bills, Shift 1, Mon, Mar 1") == "12"
  expect tab.value("Opened with, Shift 1, Mon, Mar 1") == "200.00"
}

test "what's typed over the example isn't saved" {
  tab = open_tab("/")
  tab.type("$20 bills, Evening, Sun, Feb 28", "1")
  tab.reload()
  expect tab.value("$20 bills, Evening, Sun, Feb 28") == "14"
}

test "a shop isn't started with an amount that can't be read" {
  tab = own_shop(opening: "lots")
  expect tab.is_visible("Type an amount, such as 150.00.")
  tab.click("Cancel")
  expect tab.is_visible("Start my own till")
}

test "pressing New shift twice adds one" {
  tab = own_shop()
  tab.type("$20 bills, Shift 1, Mon, Mar 1", "12")
  tab.double_click("New shift")
  expect tab.texts(css("thead th span")) == ["Shift 1", "Shift 2"]
  expect tab.has_text(css(".toasts"), "Count this shift before you start another.")
}

test "New shift goes to the latest shift if that's uncounted, whichever one is open" {
  tab = open_tab("/")
  tab.click("New shift")
  tab.click("Earlier shift")
  tab.click("New shift")
  expect tab.is_focused("$100 bills, Morning, Mon, Mar 1") and tab.is_disabled("Later shift")
  expect tab.has_text(css(".toasts"), "Count this shift before you start another.")
}

test "two tabs that count one drawer keep each other's numbers" {
  bills = own_shop()
  wait(1s)
  coins = open_tab("/")
  bills.type("$20 bills, Shift 1, Mon, Mar 1", "3")
  coins.type("25¢ coins, Shift 1, Mon, Mar 1", "6")
  bills.type("$5 bills, Shift 1, Mon, Mar 1", "1")
  wait(1s)
  expect bills.texts(css(".counted td")) == ["66.50"]
    and coins.texts(css(".counted td")) == ["66.50"]
}

test "a stray click leaves what's typed in a dialog, or else quotes it" {
  (button, field) = each(
    ("Usual mix", "Usual $1 bills"),
    ("Edit shift", "Name"),
    ("Start my own till", "The drawer opens with"),
    ("Parcel cash, Evening, Sun, Feb 28", "Amount"),
    ("Parcel cash, Evening, Sun, Feb 28", "Name or number"),
  )
  tab = open_tab("/")
  tab.click(button)
  tab.type(field, "731")
  click_outside_dialog(tab)
  expect if tab.is_visible(field) {
    tab.value(field) == "731"
  } else {
    tab.screen().contains("“731” wasn't added.")
  }
}

test "a shift that another tab adds doesn't take away what's being typed" {
  set_time_limit(2m)
  (button, field) = each(
    ("Usual mix", "Usual $1 bills"),
    ("Edit shift", "Name"),
    ("Parcel cash, Shift 3, Mon, Mar 1", "Amount"),
    ("Note", "Note"),
  )
  other = shop_with_three_shifts()
  wait(1s)
  tab = open_tab("/")
  tab.click(button)
  tab.type(field, "731")
  other.click("New shift")
  wait(1s)
  expect tab.is_visible(field) and tab.value(field) == "731"
}

test "a saved shift that can't be read is reported, and the others still show" {
  tab = own_shop()
  tab.store_file("shifts/broken", "\{".bytes)
  wait(1s)
  expect tab.is_visible("1 saved shift couldn't be read, and won't be shown.")
  expect tab.texts(css("thead th span")) == ["Shift 1"]
}

test "nothing that's pressed or typed breaks the page" {
  set_time_limit(2m)
  tab = if each(true, false) { own_shop() } else { open_tab("/") }
  tab.run_random_steps(80)
}

test "a phone shows just the open shift, and nothing runs off its screen" {
  tab = open_tab("/")
  tab.resize(360, 740)
  expect tab.texts(css(".counted td")) == ["606.41"] and not tab.overflows_horizontally(css("html"))
  tab.click("Earlier shift")
  expect tab.texts(css(".counted td")) == ["460.34"]
  for button in ["History", "Bank", "Record trip"] {
    tab.click(button)
    expect not tab.overflows_horizontally(css("html"))
  }
}

test "a printout has the open shift and its results, without the buttons" {
  tab = open_tab("/")
  expect tab.is_visible("Copy order")
  tab.set_printing(true)
  expect tab.texts(css(".counted td")) == ["606.41"] and tab.is_visible("Bank bag")
  expect not tab.is_visible("Copy order")
}
