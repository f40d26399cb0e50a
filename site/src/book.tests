import test_tabs { BrowserTab, css, wait }
import ./backup { read_backup }
import ./bank_helpers { count_the_change, income_and_safe, past_trips, go_to_the_bank, small_shop }
import ./helpers { day, trip_after }
import ./page_helpers { new_tab, restore }

with test_tabs

// The text of a backup, which has every shift and trip that the tab shows.
fn shop_in(tab: BrowserTab) -> Text {
  if tab.is_visible("Start my own till") { return "the example" }
  for button in ["Backup", "Save a backup", "Close"] { tab.click(button) }
  (tab.downloads().last() else panic("one was saved")).text()
}

// Its trip pays in €4.00, and starts a shift with €56.00 of change.
fn restore_euro_shop(tab: BrowserTab) {
  var shift = Shift { ..Shift.first("a", day("2027-01-09"), :eur, 20_000), register_cash: 6000 }
  shift.set_count(:eur_20_bill, 13)
  trip = trip_after([shift], Trips.of([]))
  restore(tab, [shift, trip.change_for else panic("it has change")], trips: [trip])
}

fn set_storage_full(tab: BrowserTab, is_full: Bool) {
  wait(1s)
  tab.set_storage_full(is_full)
}

test "a trip that couldn't be saved is stored with the next count" {
  set_time_limit(2m)
  tab = small_shop()
  set_storage_full(tab, true)
  go_to_the_bank(tab)
  set_storage_full(tab, false)
  expect tab.screen().contains("couldn't be saved")
  count_the_change(tab)

  other = new_tab()
  expect other.texts(css(".cash-difference td")) == ["Balanced", "Balanced"]
  expect income_and_safe(other) == ("$100.00", "$99.50")
  expect past_trips(other) == ["Mar 1, 2027", "$0.50", "$99.50"]
}

test "a restore that couldn't be saved leaves the old shop, until a key stores all of the new one" {
  set_time_limit(2m)
  tab = small_shop()
  go_to_the_bank(tab)
  small = shop_in(tab)
  set_storage_full(tab, true)
  restore_euro_shop(tab)
  other = new_tab()
  expect shop_in(other) == small
  other.close()

  set_storage_full(tab, false)
  tab.type(css("td.open input[aria-label^='Register cash sales']"), "1")
  reopened = new_tab()
  expect shop_in(reopened) == shop_in(tab) and read_backup(shop_in(reopened)) is not none
  expect income_and_safe(reopened) == ("€60.00", "€0.00")
  expect past_trips(reopened) == ["Jan 9, 2027", "€4.00", "€56.00"]
}

type Step = count | bank | undo | restore | erase | fill_storage | make_room

// A step that the page doesn't allow just now does nothing. No two turns count the same.
fn take_step(tab: BrowserTab, step: Step, turn: Int) {
  match step {
    :count => {
      tab.click("New shift")
      tab.type(css("td.open input[aria-label*='20 bills']"), "{20 + turn}")
      tab.type(css("td.open input[aria-label^='Register cash sales']"), "0")
    }
    :bank => click_if_allowed(tab, ["Bank", "Record trip"])
    :undo => click_if_allowed(tab, ["Bank", "Undo trip", "Undo"])
    :restore => restore_euro_shop(tab)
    :erase => {
      click_if_allowed(tab, ["Backup", "Erase everything", "Erase"])
      tab.click("Close")
    }
    :fill_storage => set_storage_full(tab, true)
    :make_room => set_storage_full(tab, false)
  }
}

fn click_if_allowed(tab: BrowserTab, buttons: [Str]) {
  for button in buttons {
    if tab.is_visible(button) and tab.is_enabled(button) { tab.click(button) }
  }
}

// `shown` has each shop that the page has shown since its last change while there was room.
test "what's saved is always a whole shop that was shown, and the latest once there's room" (
  steps: [Step; 6],
) {
  set_time_limit(5m)
  tab = small_shop()
  go_to_the_bank(tab)
  var shown: List<Text> = [shop_in(tab)], has_room = false
  set_storage_full(tab, true)
  for turn, step in steps {
    take_step(tab, step, turn)
    if step is (:fill_storage | :make_room) { has_room = step == :make_room }
    shop = shop_in(tab)
    if shop != shown.last() {
      if has_room { shown.clear() }
      shown.push(shop)
    }

    other = new_tab()
    expect shown.has(shop_in(other))
    other.close()
  }
}
