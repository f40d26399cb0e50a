// How the page dates a shift that a trip started. These tests begin on Saturday night.
import clock { FakeClock }
import test_tabs { BrowserTab, css, open_tab, wait }
import ./bank_helpers { go_to_the_bank, listed_trips }
import ./helpers { day }
import ./old_shop_helpers { old_small_shop }
import ./page_helpers { edit_shift, fill_in_open_shift, restore_backup, save_backup }
import ./small_shop_helpers { small_shop, with_the_change }

const saturday = (day("2027-02-27").start_of_day() + 21h).ms()

with test_tabs, Clock = FakeClock { ms: saturday }

fn small_shop_after_trip() -> BrowserTab {
  tab = small_shop()
  go_to_the_bank(tab)
  tab
}

fn headings(tab: BrowserTab) -> List<Text> { tab.texts(css("thead th button")) }

test "Monday's count is dated Monday, in the shift that Saturday's trip started" {
  set_time_limit(2m)
  var tab = small_shop_after_trip()
  wait(1s)
  is_reopened = each(true, false)
  if is_reopened { tab.close() }
  wait(36h)
  if is_reopened { tab = open_tab("/") }
  expect tab.is_visible("Open Shift 1, Mon, Mar 1")
  expect tab.texts(css(".change td")) == ["0.00", "99.50"]

  fill_in_open_shift(tab, with_the_change + [("$20 bills", "15"), ("Register cash sales", "20")])
  expect tab.is_visible("It all balances")
  tab.click("History")
  for (month, income) in [("February 2027", "$100.00"), ("March 2027", "$20.00")] {
    tab.type("Period", month)
    expect tab.texts(css(".stats dd"))[0] == income
  }

  tab.click("Bank")
  expect listed_trips(tab) == ["Feb 27, 2027", "$0.50", "$99.50"]
  wait(24h)
  tab.click("Cash-up")
  expect headings(tab) == ["Sat, Feb 27 Shift 1", "Mon, Mar 1 Shift 1"]
}

test "a shift that was renamed keeps its date" {
  tab = small_shop_after_trip()
  edit_shift(tab, "Name", "Late")
  wait(36h)
  expect tab.is_visible("Open Late, Sat, Feb 27")
}

test "a count that's begun just after midnight has the new date" {
  // The page then looks at the clock on each half minute.
  wait(30s)
  tab = small_shop_after_trip()
  wait(3h - 20s)
  fill_in_open_shift(tab, [("$20 bills", "3")])
  expect headings(tab)[1] == "Sun, Feb 28 Shift 1"
}

test "a dialog that was left open, and is saved as it was, doesn't take the shift back" {
  tab = small_shop_after_trip()
  tab.click("Edit shift")
  wait(36h)
  tab.click("Save")
  expect headings(tab)[1] == "Mon, Mar 1 Shift 1"
}

test "a shift that New shift started stays where it is, even with a trip's change" {
  tab = small_shop()
  tab.click("New shift")
  go_to_the_bank(tab)
  wait(36h)
  expect headings(tab)[1] == "Sat, Feb 27 Shift 2" and tab.texts(css(".change td"))[1] == "99.50"
}

test "a backup's shift goes on moving" {
  tab = small_shop_after_trip()
  phone = open_tab("/", browser: "phone")
  restore_backup(phone, save_backup(tab))
  wait(36h)
  expect headings(phone) == ["Sat, Feb 27 Shift 1", "Mon, Mar 1 Shift 1"]
}

test "a shift that an earlier version's trip started moves too, unless it was edited or counted" {
  (was, now, heading) = each(
    ("", "", "Mon, Mar 1 Shift 1"),
    ("Shift 2", "Late", "Sat, Feb 27 Late"),
    ("02-27", "02-28", "Sun, Feb 28 Shift 2"),
    (`"counts":[]`, `"counts":[["usd_20_bill",3]]`, "Sat, Feb 27 Shift 2"),
  )
  tab = old_small_shop()
  file = tab.stored_file("shifts/after-trip-1") else panic("that shift is saved")
  if was != "" {
    tab.store_file("shifts/after-trip-1", file.text().replace(was, now).bytes)
  }

  wait(36h)
  fill_in_open_shift(tab, [("$20 bills", "")])
  expect headings(tab)[1] == heading
}

type Step = next_day | reload | note | count | clear | rename | redate | save_unchanged | undo

// The model is the heading that the trip's shift should have. The first shift's never changes. The
// page is closed overnight, since a day with it open takes a second to simulate.
test "a trip's shift is today's until it's first counted, renamed or redated" (steps: [Step; 4]) {
  set_time_limit(5m)
  var tab = small_shop_after_trip()
  days = ["Sun, Feb 28", "Mon, Mar 1", "Tue, Mar 2", "Wed, Mar 3", "Thu, Mar 4"]
  var date = "Sat, Feb 27", name = "Shift 2", note = "", change = "99.50"
  var days_passed = 0, is_fixed = false, is_counted = false
  for step in steps[..] + [Step.next_day] {
    match step {
      :next_day => {
        wait(1s)
        tab.close()
        wait(24h)
        tab = open_tab("/")
        if not is_fixed { (date, name) = (days[days_passed], "Shift 1") }
        days_passed += 1
      }
      :reload => {
        wait(1s)
        tab.reload()
      }
      :note => {
        note += "x"
        tab.type("Note", note)
      }
      :count | :clear => {
        is_counted = step == :count
        fill_in_open_shift(tab, [("$20 bills", if is_counted { "3" } else { "" })])
        is_fixed = is_fixed or is_counted
      }
      :rename => {
        (name, is_fixed) = ("Late", true)
        edit_shift(tab, "Name", name)
      }
      :redate => {
        is_fixed = is_fixed or date != "Sat, Feb 27"
        date = "Sat, Feb 27"
        edit_shift(tab, "Date", "2027-02-27")
      }
      :save_unchanged => edit_shift(tab, "Name", name)
      :undo => if not is_counted and change != "0.00" {
        for button in ["Bank", "Undo trip", "Undo", "Cash-up"] { tab.click(button) }
        change = "0.00"
      }
    }

    expect headings(tab) == ["Sat, Feb 27 Shift 1", "{date} {name}"]
    expect tab.value("Note") == note and tab.texts(css(".change td")) == ["0.00", change]
  }
}
