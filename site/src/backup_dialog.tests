import test_tabs { BrowserTab, css, wait }
import ./page_helpers { own_shop }

with test_tabs

fn choose_file(tab: BrowserTab, bytes: [u8]) {
  tab.add_file("backup.json", "application/json", bytes)
  tab.click("Backup")
  tab.type(css("input[type=file]"), "backup.json")
}

test "a backup brings back the shifts as they were, in place of those that are there" {
  tab = own_shop(currency: "eur")
  tab.type("€2 coins, Shift 1, Mon, Mar 1", "1r")
  tab.click("Backup")
  tab.click("Save a backup")
  tab.click("Close")
  tab.type("€2 coins, Shift 1, Mon, Mar 1", "3")
  tab.click("New shift")

  choose_file(tab, tab.downloads()[0].body)
  expect tab.is_visible("This erases the 2 that you have here now.")
  tab.click("Restore")
  wait(1s)
  tab.reload()
  expect tab.texts(css(".counted td")) == ["50.00"]
}

test "a file that isn't a backup changes nothing" {
  tab = own_shop()
  choose_file(tab, "[]".bytes)
  expect tab.has_text(css(".toasts"), "That isn't a backup from this page")
  expect tab.texts(css("thead th span")) == ["Shift 1"]
}

test "everything is erased only after a yes" {
  tab = own_shop()
  tab.click("Backup")
  tab.click("Erase everything")
  tab.click("Cancel")
  expect tab.texts(css("thead th span")) == ["Shift 1"]
  tab.click("Erase everything")
  tab.click("Erase")
  expect tab.texts(css("thead th span")) == ["Evening", "Morning", "Evening"]
}
