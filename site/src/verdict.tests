import test_tabs { BrowserTab, css, open_tab }
import ./page_helpers { count_usual_mix, edit_shift, fill_in, own_shop, shop_with_rounded_envelope }

with test_tabs

fn headline(tab: BrowserTab) -> Text { tab.texts(css(".verdict h2")).join("") }
fn questions(tab: BrowserTab) -> List<Text> { tab.texts(css(".clues h3")) }
fn details(tab: BrowserTab) -> List<Text> { tab.texts(css(".clues p")) }
fn income_and_parcels(tab: BrowserTab) -> List<Text> { tab.texts(css(".verdict dd")) }

fn type_in(tab: BrowserTab, row: Str, text: Str) { tab.type("{row}, Evening, Sun, Feb 28", text) }

test "a card sale that was rung up as cash is traced to its slip" {
  tab = open_tab("/")
  expect headline(tab) == "Cash is $18.40 short" and tab.is_visible("Card slips are $18.40 over.")
  expect questions(tab) == ["Was a card sale rung up as cash?"]
  expect tab.has_text(css(".clues"), "Slip 2 is for exactly that.")
}

test "two such sales are traced to both slips" {
  tab = open_tab("/")
  type_in(tab, "Register card sales", "90")
  type_in(tab, "Register cash sales", "400")
  expect tab.has_text(
    css(".clues"),
    "The slips for $18.40 and $8.99 come to exactly that. That would still leave the cash $6.70 short.",
  )
}

test "a correction balances the shift without changing its income, and can be undone" {
  tab = open_tab("/")
  expect income_and_parcels(tab) == ["$483.30", "$62.50"]
  tab.click("Move $18.40 to card sales")
  expect headline(tab) == "It all balances" and questions(tab) == []
  expect tab.value("Register cash sales, Evening, Sun, Feb 28") == "365.91"
  expect income_and_parcels(tab) == ["$483.30", "$62.50"]
  tab.click("Undo")
  expect headline(tab) == "Cash is $18.40 short"
}

test "Undo doesn't wipe out what was typed after a correction" {
  tab = open_tab("/")
  tab.click("Move $18.40 to card sales")
  type_in(tab, "$1 bills", "29")
  tab.click("Undo")
  expect headline(tab) == "Cash is $1.00 over"
  expect tab.has_text(css(".toasts"), "that wasn't undone")
}

test "collecting a parcel's cash leaves the income as it was" {
  tab = open_tab("/")
  type_in(tab, "$100 bills", "2")
  tab.click("Parcel cash, Evening, Sun, Feb 28")
  tab.type("Amount", "100")
  tab.click("Done")
  expect income_and_parcels(tab) == ["$483.30", "$162.50"]
    and headline(tab) == "Cash is $18.40 short"
}

test "opposite differences point to each other, across midnight" {
  tab = open_tab("/")
  tab.click("Open Evening, Sat, Feb 27")
  expect questions(tab) == ["Did it even out on the next shift?"]
  expect tab.has_text(css(".clues"), "The next shift is $20.00 over.")
  tab.click("Open Morning, Sun, Feb 28")
  expect questions(tab) == ["Did it come from the shift before?"]
  expect tab.has_text(css(".clues"), "The shift before was $20.00 short.")
}

test "a parcel that was rung up as a sale is taken off the sales" {
  tab = open_tab("/")
  type_in(tab, "Register card sales", "117.39")
  type_in(tab, "Register cash sales", "365.91 + 38")
  expect tab.has_text(css(".clues"), "$38.00 for Lindqvist")
  tab.click("Take $38.00 off cash sales")
  expect headline(tab) == "It all balances"
}

test "a wrong opening amount is put right from the shift before" {
  tab = open_tab("/")
  tab.click("Move $18.40 to card sales")
  type_in(tab, "Opened with", "250")
  tab.click("Open with $200.00")
  expect headline(tab) == "It all balances"
  expect tab.value("Opened with, Evening, Sun, Feb 28") == "200.00"
}

test "with no paperwork to blame, it suggests miscounts, or admits that nothing matches" {
  tab = open_tab("/")
  tab.click("Move $18.40 to card sales")
  type_in(tab, "$10 bills", "6")
  expect questions(tab) == [
    "Was a $10 bill missed?",
    "Was a roll of 25¢ coins missed?",
    "Is a $20 bill in the $10 pile?",
  ]
  type_in(tab, "1¢ coins", "58")
  expect questions(tab) == ["No single mistake matches"]
}

test "when no mistake matches, the advice depends on the size and side of the difference" {
  set_time_limit(2m)
  tab = own_shop()
  count_usual_mix(tab, 1, [("Register cash sales", "0.37")])
  expect questions(tab) == ["No single mistake matches"]
  expect details(tab) == ["A difference this small is usually wrong change."]
  fill_in(tab, 1, [("Register cash sales", "7.13")])
  expect details(tab)
    == ["Count again, and check for a payout or a refund that wasn't written down."]

  fill_in(tab, 1, [("Register cash sales", "0"), ("Paid out", "7.13")])
  expect questions(tab) == ["Did a payout really leave the drawer?"]
  expect tab.count(css(".clues button")) == 0
  fill_in(tab, 1, [("Paid out", "1")])
  expect headline(tab) == "Cash is $8.13 over"
  expect details(tab)
    == ["Count again, and check for a parcel that isn't on the list or a sale that wasn't rung up."]
}

test "two digits that changed places are put right, and the note says so" {
  tab = own_shop()
  fill_in(tab, 1, [
    ("$20 bills", "10"),
    ("$5 bills", "9"),
    ("Parcel cash", "40"),
    ("Register cash sales", "50"),
  ])
  expect headline(tab) == "Cash is $45.00 short"
  expect questions(tab) == ["Did two digits change places?"]
  tab.click("Change cash sales to $5.00")
  expect headline(tab) == "It all balances"
  expect tab.value("Note") == "Correction: Change cash sales to $5.00."
}

test "an unfinished shift asks for what's missing" {
  tab = open_tab("/")
  type_in(tab, "Register card sales", "")
  expect headline(tab) == "$606.41 counted" and income_and_parcels(tab) == []
  expect tab.is_visible("Type the register's card sales to see whether it balances.")
}

test "a shift that's given another date is compared with its new neighbors" {
  tab = open_tab("/")
  tab.click("Open Evening, Sat, Feb 27")
  edit_shift(tab, "Date", "2027-03-01")
  expect headline(tab) == "Cash is $20.00 short"
  expect questions(tab)[0] == "Was a $20 bill missed?"

  // On the same day as the shift that was $20 over, it comes just before that one again.
  edit_shift(tab, "Date", "2027-02-28")
  expect questions(tab) == ["Did it even out on the next shift?"]
}

test "a double click makes one correction, and not the one that takes its place" {
  tab = open_tab("/")
  type_in(tab, "Register cash sales", "384.31 + 38")
  tab.double_click("Move $18.40 to card sales")
  expect headline(tab) == "Cash is $38.00 short" and tab.is_visible("Take $38.00 off cash sales")
}

test "pressing a correction twice makes only that one, whichever clue comes next" {
  (row, text) = each(
    ("Register cash sales", "384.31 + 24.50"),
    ("Register cash sales", "365.19 + 18.40"),
    ("Opened with", "205"),
  )
  tab = open_tab("/")
  type_in(tab, row, text)
  fix = "Move $18.40 to card sales"
  if each(true, false) {
    tab.double_click(fix)
  } else {
    tab.press_in(fix, "enter")
    tab.press("enter")
  }

  expect tab.value("Note") == "Correction: {fix}." and tab.count(css(".clues button")) == 1
}

test "the courier's change isn't income when it's put in the drawer" {
  tab = shop_with_rounded_envelope()
  tab.click("New shift")
  fill_in(tab, 2, [("$20 bills", "10"), ("$10 bills", "1"), ("Register cash sales", "0")])
  expect headline(tab) == "Cash is $10.00 over"
  fill_in(tab, 2, [("From the courier", "10")])
  expect headline(tab) == "It all balances"
  tab.click("History")
  expect tab.texts(css(".stats dd"))[..2] == ["$130.00", "$70.00"]
}

test "a clue records the courier's change, and Undo takes it back" {
  tab = shop_with_rounded_envelope()
  tab.click("New shift")
  fill_in(tab, 2, [("$20 bills", "10"), ("$10 bills", "1"), ("Register cash sales", "0")])
  expect questions(tab) == ["Did you settle up with the courier?"]
  expect tab.has_text(css(".clues"), "over by exactly the $10.00 that the courier owed you.")
  tab.click("Record $10.00 from the courier")
  expect tab.value("From the courier, Shift 2, Mon, Mar 1") == "10.00"
  expect tab.value("Note") == "Correction: Record $10.00 from the courier."
  expect headline(tab) == "It all balances" and income_and_parcels(tab) == ["$0.00", "$0.00"]
  expect tab.texts(css(".bank strong, .envelope strong, .debt")) == ["$10.00", "$0.00"]
  tab.click("History")
  expect tab.texts(css(".stats dd"))[..2] == ["$130.00", "$70.00"]
  tab.click("Cash-up")
  tab.click("Undo")
  expect headline(tab) == "Cash is $10.00 over" and tab.is_visible("The courier owes you $10.00.")
}

test "making up a short envelope from the drawer doesn't lower the income" {
  tab = own_shop(opening: "20")
  fill_in(tab, 1, [("$10 bills", "5"), ("Register cash sales", "30")])
  fill_in(tab, 1, [("Parcel cash", "70"), ("Paid out", "70")])
  expect headline(tab) == "It all balances"
  expect tab.texts(css(".debt, .envelope strong")) == ["You owe the courier $20.00.", "$50.00"]
  tab.click("New shift")
  expect tab.value("Opened with, Shift 2, Mon, Mar 1") == "0.00"
  fill_in(tab, 2, [("$20 bills", "4"), ("Register cash sales", "100")])
  expect headline(tab) == "Cash is $20.00 short"
  expect questions(tab) == ["Did you settle up with the courier?"]
  expect tab.has_text(css(".clues"), "short by exactly the $20.00 that you owed the courier.")
  tab.click("Record $20.00 to the courier")
  expect tab.value("To the courier, Shift 2, Mon, Mar 1") == "20.00"
  expect headline(tab) == "It all balances" and income_and_parcels(tab) == ["$100.00", "$0.00"]
  expect tab.count(css(".debt")) == 0
  tab.click("History")
  expect tab.texts(css(".stats dd"))[0] == "$130.00"
}

test "the courier's clue leaves out the shift's own envelope" {
  tab = shop_with_rounded_envelope()
  fill_in(tab, 1, [("Register cash sales", "120")])
  expect headline(tab) == "Cash is $10.00 over" and tab.is_visible("The courier owes you $10.00.")
  expect not questions(tab).has("Did you settle up with the courier?")
  tab.click("New shift")
  fill_in(tab, 2, [("$20 bills", "20"), ("Register cash sales", "125"), ("Parcel cash", "65")])
  expect tab.is_visible("The courier owes you $25.00.")
  expect tab.is_visible("Record $10.00 from the courier")
}

test "a slip in the wrong shift's pile is traced from both shifts, with no button" {
  tab = own_shop()
  unsold: List<(Str, Str)> = [("$20 bills", "10"), ("Register cash sales", "0")]
  fill_in(tab, 1, unsold + [("Register card sales", "18.40")])
  tab.click("New shift")
  fill_in(tab, 2, unsold + [("Register card sales", "0"), ("Card slips", "18.40")])
  question = "Is a card slip in the wrong shift's pile?"
  expect questions(tab) == [question, "Was a card payment never rung up?"]
  expect tab.has_text(css(".clues"), "The slips of Shift 1, Mon, Mar 1 are $18.40 short.")
  expect tab.count(css(".clues li:first-child button")) == 0
  tab.click("Earlier shift")
  expect questions(tab) == [question] and tab.count(css(".clues button")) == 0
  expect tab.has_text(css(".clues"), "The slips of Shift 2, Mon, Mar 1 are $18.40 over.")

  tab.click("Card slips, Shift 2, Mon, Mar 1")
  tab.click("Remove slip 1")
  tab.type("Amount", "18.41")
  tab.click("Done")
  expect questions(tab) == ["Was a card payment never rung up?"]
  tab.click("Earlier shift")
  expect questions(tab) == ["Is a card slip missing?"]
}
