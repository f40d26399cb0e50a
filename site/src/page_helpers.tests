import test_tabs { BrowserTab, open_tab }

// Starts a shop on Monday, March 1, whose first column is "Shift 1".
pub fn own_shop(currency: Str = "usd", opening: Str = "") -> BrowserTab {
  tab = open_tab("/")
  tab.click("Start my own till")
  tab.type("Currency", currency)
  tab.type("The drawer opens with", opening)
  tab.click("Start counting")
  tab
}
