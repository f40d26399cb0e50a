import json
import test_tabs { BrowserTab, css, open_tab, wait }
import ./bank_helpers { part, waiting_and_total }
import ./page_helpers { edit_shift, file_of_shift, fill_in }
import ./shift { Shift }
import ./three_bag_shop_helpers {
  expect_three_closed_shifts, shop_with_change_counted, shop_with_two_bags,
}

with test_tabs

test "a covered shift's bag is closed, but its register can be put right, even after a reload" {
  set_time_limit(2m)
  tab = shop_with_change_counted()
  fill_in(tab, 2, [("Register cash sales", "60")])
  expect_three_closed_shifts(tab)
  wait(1s)
  tab.reload()
  expect_three_closed_shifts(tab)
}

test "a closed shift can still be corrected, renamed and given payouts and slips" {
  tab = open_tab("/")
  for button in ["Bank", "Record trip", "Cash-up", "Earlier shift", "Move $18.40 to card sales"] {
    tab.click(button)
  }

  expect tab.is_visible("It all balances") and tab.count(css(".closed")) == 1
  for (row, amount) in [("Paid out", "5"), ("Card slips", "7")] {
    tab.click("{row}, Evening, Sun, Feb 28")
    tab.type("Amount", amount)
    tab.click("Done")
  }

  tab.type("Opened with, Evening, Sun, Feb 28", "199")
  tab.type("From the courier, Evening, Sun, Feb 28", "2")
  edit_shift(tab, "Name", "Sam")
  expect tab.is_visible("Cash is $4.00 over") and tab.is_visible("Card slips are $7.00 over.")
  expect tab.texts(css("thead .open span")) == ["Sam"]
}

fn record_in_another_tab() {
  wait(1s)
  other = open_tab("/")
  for button in ["Bank", "Record trip"] { other.click(button) }
  wait(1s)
}

fn expect_second_bag_unchanged(tab: BrowserTab) {
  wait(1s)
  tab.reload()
  expect tab.texts(css(".counted td")) == ["307.50", "316.32"]
  expect tab.texts(css(".bank strong, .envelope strong")) == ["$66.32", "$50.00"]
  tab.click("Bank")
  expect waiting_and_total(tab) == ["No bag is waiting.", "$3.82"]
}

test "a question that was open when another tab recorded the trip doesn't delete the shift" {
  set_time_limit(2m)
  tab = shop_with_two_bags()
  for button in ["Edit shift", "Delete shift"] { tab.click(button) }
  record_in_another_tab()
  tab.click("Delete")
  expect tab.has_text(
    css(".toasts"),
    "can't be deleted, since a trip to the bank has covered its bag.",
  )
  expect_second_bag_unchanged(tab)
}

test "a parcel that was being typed when another tab recorded the trip isn't added" {
  set_time_limit(2m)
  tab = shop_with_two_bags()
  tab.click("Parcel cash, Shift 2, Mon, Mar 1")
  tab.type("Amount", "20")
  record_in_another_tab()
  tab.click("Done")
  expect tab.has_text(css(".toasts"), "“20” wasn't added.")
  expect_second_bag_unchanged(tab)
}

test "a mix that was being typed when another tab recorded the trip can't be saved" {
  set_time_limit(2m)
  tab = shop_with_two_bags()
  tab.click("Usual mix")
  tab.type("Usual 25¢ coins", "85")
  record_in_another_tab()
  expect tab.is_disabled("Save") and tab.count(css("dialog .closed")) == 1
}

test "Escape doesn't put back a count once another tab has recorded the trip" {
  set_time_limit(2m)
  tab = shop_with_two_bags()
  fill_in(tab, 2, [("$20 bills", "9"), ("$10 bills", "4"), ("$20 bills", "5")])
  record_in_another_tab()
  tab.press("escape")
  expect_second_bag_unchanged(tab)
}

test "a save from a tab that hadn't heard of the trip changes its note, but not its bag" {
  set_time_limit(2m)
  tab = shop_with_two_bags()
  path = file_of_shift(tab, 2)
  record_in_another_tab()
  file = tab.stored_file(path) else panic("that shift is saved")
  saved = json.decode<Shift>(file.text().replace(`"stet_version":2,`, ""))
  late = Shift { ..saved, counts: Map(), parcels: [], to_leave: 0, usual: Map(), note: "Late" }
  tab.store_file(path, json.encode(late).bytes)
  wait(1s)
  expect tab.value("Note") == "Late"
  expect_second_bag_unchanged(tab)
}
