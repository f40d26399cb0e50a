import test_tabs { BrowserTab, css, open_tab, wait }
import ./helpers { balanced_shift, day }
import ./page_helpers { click_outside_dialog, fill_in, new_tab, own_shop, restore }
import ./small_shop_helpers { small_shop }

with test_tabs

test "a new mix changes this shift's order and the next shift's mix, but not an earlier one's" {
  tab = open_tab("/")
  tab.click("Usual mix")
  expect tab.is_visible("That comes to $200.00, which is just what you leave.")
  tab.type("Usual 25¢ coins", "20")
  tab.type("Usual $1 bills", "")
  expect tab.is_visible(
    "That comes to $145.00. You leave $200.00, so small bills make up the rest."
  )
  tab.click("Save")
  expect tab.is_visible("Nothing is running low, so there's no change to order.")

  tab.click("New shift")
  tab.type("$20 bills, Morning, Mon, Mar 1", "10")
  expect tab.texts(css(".order small")).has("has 0 of 20")
  tab.click("Open Morning, Sun, Feb 28")
  tab.click("Usual mix")
  expect tab.value("Usual 25¢ coins") == "60"
}

test "a mix that can't be read can't be saved, and Reset mends it" {
  tab = open_tab("/")
  tab.click("Usual mix")
  tab.type("Usual $5 bills", "a few")
  expect tab.is_disabled("Save")
  tab.click("Reset")
  expect tab.value("Usual $5 bills") == "10" and not tab.is_disabled("Save")
}

test "a mix with no bills doesn't promise to be made up with bills" {
  tab = open_tab("/")
  tab.click("Usual mix")
  for bill in ["$20", "$10", "$5", "$1"] { tab.type("Usual {bill} bills", "") }
  expect tab.texts(css(".mix-total"))
    == ["That comes to $25.00. You leave $200.00, so small change makes up the rest."]
}

test "a mix that's worth more than is left says that the largest are cut back" {
  tab = own_shop()
  tab.click("Usual mix")
  tab.type("Usual $20 bills", "5")
  expect tab.texts(css(".mix-total"))
    == ["That comes to $260.00. You leave $200.00, so the largest are cut back first."]
}

test "a stray click doesn't throw away a mix that's being typed" {
  tab = open_tab("/")
  tab.click("Usual mix")
  tab.type("Usual $1 bills", "30")
  click_outside_dialog(tab)
  expect tab.is_visible("Your usual mix") and tab.value("Usual $1 bills") == "30"
}

fn open_mix(tab: BrowserTab, number: Int) {
  for button in ["Open Shift {number}, Mon, Mar 1", "Usual mix"] { tab.click(button) }
}

fn save_ones(tab: BrowserTab, count: Int) {
  tab.type("Usual $1 bills", "{count}")
  tab.click("Save")
}

// The usual number of $1 bills in one of the shifts.
fn ones_in(tab: BrowserTab, number: Int) -> Text {
  open_mix(tab, number)
  ones = tab.value("Usual $1 bills")
  tab.click("Cancel")
  ones
}

test "an earlier shift's mix goes to the later ones, unless one of them has been counted" {
  set_time_limit(2m)
  tab = small_shop()
  tab.click("New shift")
  open_mix(tab, 1)
  expect tab.has_text(css("dialog"), "New shifts keep this")
  save_ones(tab, 25)
  expect ones_in(tab, 2) == "25"
  fill_in(tab, 2, [("$20 bills", "10")])
  tab.click("New shift")
  expect ones_in(tab, 3) == "25"

  open_mix(tab, 1)
  expect tab.texts(css("dialog p.muted")) == [
    "How many of each do you like to open with? Only this shift changes, since a later one has been counted. New shifts follow the latest one.",
  ]
  save_ones(tab, 30)
  expect [ones_in(tab, 1), ones_in(tab, 2), ones_in(tab, 3)] == ["30", "25", "25"]
}

test "a dialog that's open when another tab counts a later shift changes only its own" {
  tab = small_shop()
  tab.click("New shift")
  open_mix(tab, 1)
  fill_in(new_tab(), 2, [("$20 bills", "10")])
  wait(1s)
  expect tab.has_text(css("dialog"), "Only this shift changes")
  save_ones(tab, 25)
  expect [ones_in(tab, 1), ones_in(tab, 2)] == ["25", "45"]
}

// Each of three shifts is counted or not, and the mix is saved on any of them.
test "a mix goes to just the shifts that its dialog says, and a new shift keeps it if it says so" {
  set_time_limit(2m)
  is_counted = [each(true, false), each(true, false), each(true, false)]
  changed = each(0..3)
  tab = open_tab("/")
  restore(tab, List.filled_by(3, at => Shift {
    ..balanced_shift(),
    id: "s{at}",
    date: day("2027-03-01"),
    number: at,
    name: "Shift {at + 1}",
    counts: if is_counted[at] { balanced_shift().counts } else { Map() },
  }))

  open_mix(tab, changed + 1)
  is_promised = tab.has_text(css("dialog"), "New shifts keep this")
  is_alone = tab.has_text(css("dialog"), "Only this shift changes")
  save_ones(tab, 25)
  for at in 0..3 {
    expect (ones_in(tab, at + 1) == "25") == (at == changed or (at > changed and is_promised))
  }

  fill_in(tab, 3, [("$20 bills", "10")])
  tab.click("New shift")
  expect (ones_in(tab, 4) == "25") == is_promised
  expect is_alone == is_counted[changed + 1..].has(true) and is_promised != is_alone
}
