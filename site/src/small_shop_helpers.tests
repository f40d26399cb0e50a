// A shop with one shift, whose trip starts a second. It opens on whatever day the test's clock has.
import test_tabs { BrowserTab }
import ./page_helpers { fill_in, fill_in_open_shift, own_shop }

// Its bag has five $20 bills. Its trip would pay in $0.50, and start Shift 2 with $99.50 of change.
pub fn small_shop() -> BrowserTab {
  tab = own_shop()
  fill_in_open_shift(tab, [("$20 bills", "15"), ("Register cash sales", "100")])
  tab
}

// The small shop's $200 and its trip's change.
pub const with_the_change: List<(Str, Str)> = [
  ("$20 bills", "14"), ("$10 bills", "1"), ("$5 bills", "1"), ("$1 bills", "4"), ("25¢ coins", "2"),
]

pub fn count_the_change(tab: BrowserTab) {
  fill_in(tab, 2, with_the_change + [("Register cash sales", "0")])
}
