import test_tabs { BrowserTab, css, open_tab, wait }
import ./page_helpers {
  edit_shift, fill_in, own_shop, restore_backup, save_backup, shop_with_rounded_envelope,
}

with test_tabs

fn debt(tab: BrowserTab) -> Text { tab.texts(css(".debt")).join("") }

// What each of the grid's shifts says when it's opened.
fn debts(tab: BrowserTab) -> List<Text> {
  tab.texts(css("thead th span")).map(name => {
    tab.click(css("thead th button", showing: name))
    debt(tab)
  })
}

fn change_parcel(tab: BrowserTab, amount: Str) {
  tab.click("Parcel cash, Shift 1, Mon, Mar 1")
  tab.click("Remove parcel 1")
  tab.type("Amount", amount)
  tab.click("Done")
}

// The courier has paid $5 of the $10, and a third shift has been started.
fn shop_that_was_half_paid() -> BrowserTab {
  tab = shop_with_rounded_envelope()
  tab.click("New shift")
  fill_in(tab, 2, [("$20 bills", "10"), ("$5 bills", "1"), ("Register cash sales", "0")])
  fill_in(tab, 2, [("From the courier", "5")])
  expect tab.is_visible("It all balances")
  tab.click("New shift")
  tab
}

test "the change from a rounded envelope is still owed on the next shift, before any count" {
  tab = shop_with_rounded_envelope()
  expect tab.is_visible("It all balances") and tab.texts(css(".verdict dd"))[0] == "$130.00"
  expect tab.texts(css(".bank strong, .envelope strong")) == ["$120.00", "$80.00"]
  expect debt(tab) == "The courier owes you $10.00."
  tab.click("New shift")
  expect tab.is_visible("Count the drawer") and debt(tab) == "The courier owes you $10.00."
}

test "what's owed follows a change to an earlier shift, and outlasts a reload and a restore" {
  set_time_limit(2m)
  tab = shop_that_was_half_paid()
  expect debts(tab) == ["$10.00", "$5.00", "$5.00"].map(owed => "The courier owes you {owed}.")
  change_parcel(tab, "80")
  fill_in(tab, 1, [("Register cash sales", "120")])
  expected: List<Text> = ["", "You owe the courier $5.00.", "You owe the courier $5.00."]
  expect debts(tab) == expected

  wait(1s)
  tab.reload()
  expect debts(tab) == expected

  phone = open_tab("/", browser: "phone")
  restore_backup(phone, save_backup(tab))
  expect debts(phone) == expected
  expect phone.value("From the courier, Shift 2, Mon, Mar 1") == "5.00"
}

test "what's owed follows a shift that another tab moves or deletes" {
  tab = shop_that_was_half_paid()
  wait(1s)
  other = open_tab("/")
  other.click("Open Shift 2, Mon, Mar 1")
  edit_shift(other, "Date", "2027-02-28")
  wait(1s)
  expect debts(tab)
    == ["You owe the courier $5.00.", "The courier owes you $5.00.", "The courier owes you $5.00."]

  for button in ["Edit shift", "Delete shift", "Delete"] { other.click(button) }
  wait(1s)
  expect debts(tab) == ["The courier owes you $10.00.", "The courier owes you $10.00."]
}

test "an envelope doesn't ask for change that an earlier debt has used up" {
  tab = own_shop()
  fill_in(tab, 1, [("$20 bills", "3"), ("Parcel cash", "70")])
  expect debt(tab) == "You owe the courier $10.00."
  tab.click("New shift")
  fill_in(tab, 2, [("$20 bills", "4"), ("Parcel cash", "70")])
  expect debt(tab) == ""
  expect tab.texts(css(".envelope .alert"))
    == ["$70.00 can't be made exactly, so this has $10.00 extra."]
}
