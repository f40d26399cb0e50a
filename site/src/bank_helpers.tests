// Using the Bank screen, and reading it back.
import test_tabs { BrowserTab, css }

// The total of the safe, or of a part of a slip, and then what it has of each kind.
pub fn part(tab: BrowserTab, selector: Str) -> List<Text> {
  tab.texts(css("{selector} strong, {selector} li b"))
}

pub fn waiting_and_total(tab: BrowserTab) -> List<Text> {
  tab.texts(css(".safe .waiting")) + tab.texts(css(".safe strong"))
}

pub fn paid_in_and_change(tab: BrowserTab) -> List<Text> { tab.texts(css(".next dd")) }

pub fn go_to_the_bank(tab: BrowserTab) {
  for button in ["Bank", "Record trip", "Cash-up"] { tab.click(button) }
}

// This leaves the Bank screen showing.
pub fn income_and_safe(tab: BrowserTab) -> (Text, Text) {
  tab.click("History")
  income = tab.texts(css(".stats dd"))[0]
  tab.click("Bank")
  (income, tab.texts(css(".safe strong"))[0])
}

pub fn listed_trips(tab: BrowserTab) -> List<Text> { tab.texts(css(".past tbody td")) }
