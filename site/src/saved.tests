import random
import test_tabs { BrowserTab, css, role, wait }
import ./backup { read_backup }
import ./bank_helpers { go_to_the_bank, income_and_safe, listed_trips }
import ./helpers { day, trip_after }
import ./old_shop_helpers { old_small_shop, small_shop_from_version_2 }
import ./page_helpers { fill_in_open_shift, new_tab, restore, save_backup }
import ./small_shop_helpers { count_the_change, small_shop }
import ./trips { Trips }

with test_tabs

// The text of a backup, which has every shift and trip that the tab shows.
fn shop_in(tab: BrowserTab) -> Text {
  if tab.is_visible("Start my own till") { "the example" } else { save_backup(tab) }
}

// Its trip pays in €4.00, and starts a shift with €56.00 of change.
fn restore_euro_shop(tab: BrowserTab) {
  var shift = Shift { ..Shift.first("a", day("2027-01-09"), :eur, 20_000), register_cash: 6000 }
  shift.set_count(:eur_20_bill, 13)
  trip = trip_after([shift], Trips.of([]))
  restore(tab, [shift, trip.change_for else panic("it has change")], trips: [trip])
}

// Asking for a box moves the test to Chromium. The simulated browser keeps the removals of a save
// that fails, which a real one doesn't.
fn set_storage_full(tab: BrowserTab, is_full: Bool) {
  _ = tab.bounding_box(css("h1"))
  wait(1s)
  tab.set_storage_full(is_full)
}

test "a trip that couldn't be saved is stored with the next count" {
  set_time_limit(2m)
  tab = small_shop()
  set_storage_full(tab, true)
  go_to_the_bank(tab)
  set_storage_full(tab, false)
  expect tab.screen().contains("couldn't be saved")
  count_the_change(tab)

  other = new_tab()
  expect other.texts(css(".cash-difference td")) == ["Balanced", "Balanced"]
  expect income_and_safe(other) == ("$100.00", "$99.50")
  expect listed_trips(other) == ["Mar 1, 2027", "$0.50", "$99.50"]
}

test "a restore that couldn't be saved leaves the old shop, until a key stores all of the new one" {
  set_time_limit(2m)
  tab = small_shop()
  go_to_the_bank(tab)
  small = shop_in(tab)
  set_storage_full(tab, true)
  restore_euro_shop(tab)
  other = new_tab()
  expect shop_in(other) == small
  other.close()

  set_storage_full(tab, false)
  fill_in_open_shift(tab, [("Register cash sales", "1")])
  reopened = new_tab()
  expect shop_in(reopened) == shop_in(tab) and read_backup(shop_in(reopened)) is not none
  expect income_and_safe(reopened) == ("€60.00", "€0.00")
  expect listed_trips(reopened) == ["Jan 9, 2027", "€4.00", "€56.00"]
}

test "an undo or an erase that follows a failed restore isn't saved without it" {
  set_time_limit(2m)
  tab = small_shop()
  go_to_the_bank(tab)
  small = shop_in(tab)
  set_storage_full(tab, true)
  restore_euro_shop(tab)
  take_step(tab, each(:undo, :erase), 0)
  expect [small, shop_in(tab)].has(shop_in(new_tab()))
}

test "a trip that couldn't be saved leaves its choices, to be recorded again" {
  set_time_limit(2m)
  tab = small_shop()
  for button in ["Bank", "Get change"] { tab.click(button) }
  set_storage_full(tab, true)
  go_to_the_bank(tab)
  other = new_tab()
  expect income_and_safe(other) == ("$100.00", "$100.00") and not other.is_checked("Get change")
}

test "a till that an earlier version saved opens with the same figures, and takes another trip" {
  set_time_limit(2m)
  tab = old_small_shop()
  expect income_and_safe(tab) == ("$100.00", "$0.00") and tab.count(css(".alert.danger")) == 0
  take_step(tab, :count, 0)
  go_to_the_bank(tab)
  other = new_tab()
  expect income_and_safe(other) == ("$200.50", "$0.00")
  expect listed_trips(other)
    == ["Mar 1, 2027", "$30.50", "$169.50", "Feb 27, 2027", "$0.50", "$99.50"]
}

test "a till opens from just what version 2 stored" {
  tab = small_shop_from_version_2()
  expect tab.texts(css("thead th button")) == ["Sat, Feb 27 Shift 1", "Mon, Mar 1 Shift 1"]
  expect tab.texts(css(".change td")) == ["0.00", "99.50"] and tab.count(css(".alert.danger")) == 0
  expect income_and_safe(tab) == ("$100.00", "$0.00") and not tab.is_checked("Get change")
  expect listed_trips(tab) == ["Feb 27, 2027", "$0.50", "$99.50"]
}

test "an earlier version's trip stays undone, even if it was never erased" {
  tab = old_small_shop()
  tab.store_file("shifts/trip:1", `{"kind":"no_trip","stet_version":2}`.bytes)
  tab.reload()
  expect income_and_safe(tab) == ("$100.00", "$100.00") and listed_trips(tab) == []
  expect tab.count(css(".alert.danger")) == 0
}

test "an earlier version's trip is erased from the device, but only once that has been saved" {
  set_time_limit(2m)
  tab = old_small_shop()
  old_shop = shop_in(tab)
  set_storage_full(tab, true)
  take_step(tab, each(:undo, :restore, :erase), 0)
  expect shop_in(tab) != old_shop and shop_in(new_tab()) == old_shop

  set_storage_full(tab, false)
  if tab.is_visible("Start my own till") {
    for button in ["Start my own till", "Start counting"] { tab.click(button) }
  }

  take_step(tab, :count, 0)
  expect shop_in(new_tab()) == shop_in(tab) and tab.stored_file("trips/1") is none
}

test "a trip that can't be read isn't saved over, and goes when everything is erased" {
  key = each("trips/1", "shifts/trip:1")
  tab = small_shop()
  tab.store_file(key, "\{".bytes)
  wait(1s)
  go_to_the_bank(tab)
  wait(1s)
  expect tab.count(css(".alert.danger")) == 1 and tab.stored_file(key)?.body == "\{".bytes
  expect tab.has_text(css(".alert.danger"), "1 saved trip couldn't be read")
  take_step(tab, :erase, 0)
  expect new_tab().count(css(".alert.danger")) == 0 and tab.stored_file(key) is none
}

type Step = count | bank | undo | restore | erase | fill_storage | make_room

// A step that the page doesn't allow just now does nothing. No two turns count the same.
fn take_step(tab: BrowserTab, step: Step, turn: Int) {
  match step {
    :count => {
      tab.click("New shift")
      tab.type(css("td.open input[aria-label*='20 bills']"), "{20 + turn}")
      fill_in_open_shift(tab, [("Register cash sales", "0")])
    }
    :bank => {
      tab.click("Bank")
      click_if_allowed(tab, ["Record trip"])
    }
    :undo => {
      tab.click("Bank")
      click_if_allowed(tab, ["Undo trip", "Undo"])
    }
    :restore => restore_euro_shop(tab)
    :erase => {
      click_if_allowed(tab, ["Backup", "Erase everything", "Erase"])
      tab.click("Close")
    }
    :fill_storage => set_storage_full(tab, true)
    :make_room => set_storage_full(tab, false)
  }
}

fn click_if_allowed(tab: BrowserTab, buttons: [Str]) {
  for button in buttons {
    if not tab.is_visible(role(:button, button)) or tab.is_disabled(button) { return }
    tab.click(button)
  }
}

// `shown` has each shop that the page has shown since its last change while there was room. A run
// takes seconds in Chromium, so the steps are drawn from a few seeds.
test "what's saved is always a whole shop that was shown, and the latest once there's room" {
  set_time_limit(5m)
  seed = each(0..12)
  tab = if seed % 2 == 0 { old_small_shop() } else { small_shop() }
  if seed % 2 == 1 { go_to_the_bank(tab) }

  // In a tall window, no message covers a button.
  tab.resize(1280, 2000)
  var rng = random.new(seed), steps: List<Step> = Step.all
  rng.shuffle(edit steps)
  var shown: List<Text> = [shop_in(tab)], has_room = false
  set_storage_full(tab, true)
  for turn, step in steps + [:make_room, :count] {
    take_step(tab, step, turn)
    if step is (:fill_storage | :make_room) { has_room = step == :make_room }
    shop = shop_in(tab)
    if shop == shown.last() { continue }
    if has_room { shown.clear() }
    shown.push(shop)
    other = new_tab()
    expect shown.has(shop_in(other))
    other.close()
  }
}
