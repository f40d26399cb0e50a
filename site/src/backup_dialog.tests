import test_tabs { css, open_tab, wait }
import ./bank_helpers { waiting_and_total }
import ./helpers { balanced_shift }
import ./page_helpers {
  choose_backup, fill_in, own_shop, restore, save_backup, shop_with_three_shifts,
}
import ./shift { Shift }
import ./three_bag_shop_helpers { expect_three_closed_shifts, shop_with_change_counted }

with test_tabs

test "a backup brings back the shifts as they were, in place of those that are there" {
  tab = own_shop(currency: "eur")
  tab.type("€2 coins, Shift 1, Mon, Mar 1", "1r")
  backup = save_backup(tab)
  tab.type("€2 coins, Shift 1, Mon, Mar 1", "3")
  tab.click("New shift")

  choose_backup(tab, backup)
  expect tab.is_visible("This erases the 2 that you have here now.")
  tab.click("Restore")
  wait(1s)
  tab.reload()
  expect tab.texts(css(".counted td")) == ["50.00"]
}

test "a backup takes every shift to another device, but only after a yes" {
  backup = save_backup(shop_with_three_shifts())
  phone = open_tab("/", browser: "phone")
  choose_backup(phone, backup)
  is_wanted = each(true, false)
  phone.click(if is_wanted { "Restore" } else { "Cancel" })
  wait(1s)
  phone.reload()
  expect phone.texts(css(".counted td"))
    == if is_wanted { ["20.00", "40.00", "60.00"] } else { ["557.42", "460.34", "606.41"] }
}

test "a file that isn't a backup changes nothing" {
  tab = own_shop()
  choose_backup(tab, "[]")
  expect tab.has_text(css(".toasts"), "That isn't a backup from this page")
  expect tab.texts(css("thead th span")) == ["Shift 1"]
}

test "everything is erased only after a yes" {
  tab = own_shop()
  tab.click("Backup")
  tab.click("Erase everything")
  tab.click("Cancel")
  expect tab.texts(css("thead th span")) == ["Shift 1"]
  tab.click("Erase everything")
  tab.click("Erase")
  expect tab.texts(css("thead th span")) == ["Evening", "Morning", "Evening"]
}

test "erasing everything takes a shift that can't be read as well" {
  tab = own_shop()
  tab.store_file("shifts/broken", "\{".bytes)
  wait(1s)
  expect tab.count(css(".alert.danger")) == 1
  tab.click("Backup")
  tab.click("Erase everything")
  tab.click("Erase")
  wait(1s)
  tab.reload()
  expect tab.count(css(".alert.danger")) == 0 and tab.is_visible("Start my own till")
}

test "restoring warns that it erases a shift that can't be read" {
  backup = save_backup(shop_with_three_shifts())
  phone = open_tab("/", browser: "phone")
  phone.store_file("shifts/broken", "\{".bytes)
  wait(1s)
  choose_backup(phone, backup)
  expect phone.is_visible("This erases the 1 that you have here now.")
}

test "the Backup dialog counts every saved shift, whether or not it can be read" {
  backup = save_backup(shop_with_three_shifts())
  (readable, unreadable) = (each(0, 3), each(0..=2))
  tab = open_tab("/", browser: if readable == 0 { "phone" } else { "tab" })
  for number in 0..unreadable { tab.store_file("shifts/broken-{number}", "\{".bytes) }
  wait(1s)
  saved = readable + unreadable
  choose_backup(tab, backup)
  expect tab.is_visible("This takes the place of the example.") == (saved == 0)
  expect tab.is_visible("This erases the {saved} that you have here now.") == (saved > 0)
  tab.click("Cancel")
  expect tab.is_enabled("Erase everything") == (saved > 0)
}

test "a shift can be added after a backup whose numbering has run out" {
  tab = open_tab("/")
  restore(tab, [Shift { ..balanced_shift(), number: Int.max_value() }])
  tab.click("New shift")
  expect tab.texts(css(".counted td")) == ["512.75", "0.00"]
}

test "a day's shifts keep their order in a restore, and a new one follows, whatever their numbers" {
  numbers = [Int.min_value(), 0, Int.max_value() - 1, Int.max_value()]
  late = each(1..4)
  early = each(0..late)
  shifts: List<Shift> = [
    Shift { ..balanced_shift(), id: "a", name: "Late", number: numbers[late] },
    Shift { ..balanced_shift(), id: "b", name: "Early", number: numbers[early] },
  ]
  tab = open_tab("/")
  restore(tab, shifts)
  tab.click("New shift")
  expect tab.texts(css("thead th span")) == ["Early", "Late", "Early"]
}

test "a backup takes the trips to another device, with the shifts that they closed" {
  set_time_limit(2m)
  tab = shop_with_change_counted()
  fill_in(tab, 2, [("Register cash sales", "60")])
  backup = save_backup(tab)
  phone = open_tab("/", browser: "phone")
  choose_backup(phone, backup)
  expect phone.is_visible("Restore 4 shifts and 1 trip?")
  for button in ["Restore", "Close"] { phone.click(button) }
  wait(1s)
  phone.reload()
  expect_three_closed_shifts(phone)
}

test "the trips go when everything is erased, or when a backup from before them is restored" {
  tab = own_shop()
  fill_in(tab, 1, [("$20 bills", "11"), ("Register cash sales", "20")])
  for button in ["Bank", "Record trip"] { tab.click(button) }
  is_erased = each(true, false)
  if is_erased {
    for button in ["Backup", "Erase everything"] { tab.click(button) }
  } else {
    choose_backup(tab, write_backup([balanced_shift()]).replace(",\"trips\":[]", ""))
  }

  expect tab.screen().contains("Your 1 trip to the bank will go too.")
  tab.click(if is_erased { "Erase" } else { "Restore" })
  wait(1s)
  tab.reload()
  tab.click("Bank")
  expect tab.is_visible("No trip has been recorded yet.") and tab.count(css(".alert.danger")) == 0
  expect waiting_and_total(tab)[1] == if is_erased { "$2,433.21" } else { "$312.75" }
}
