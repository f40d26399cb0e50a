import test_tabs { BrowserTab, css, open_tab }

// Starts a shop on Monday, March 1, whose first column is "Shift 1".
pub fn own_shop(currency: Str = "usd", opening: Str = "") -> BrowserTab {
  tab = open_tab("/")
  tab.click("Start my own till")
  tab.type("Currency", currency)
  tab.type("The drawer opens with", opening)
  tab.click("Start counting")
  tab
}

// A saved shop whose three shifts counted $20, $40 and $60. The last of them is open.
pub fn shop_with_three_shifts() -> BrowserTab {
  tab = own_shop()
  for number in 1..=3 {
    if number > 1 { tab.click("New shift") }
    tab.type("$20 bills, Shift {number}, Mon, Mar 1", "{number}")
  }

  tab
}

pub fn click_outside_dialog(tab: BrowserTab) {
  tab.point_at(css("dialog"), -20.0, -20.0)
  tab.pointer_down()
  tab.pointer_up()
}
