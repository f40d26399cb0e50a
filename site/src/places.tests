import test_tabs { BrowserTab, css, open_tab }
import ./money { Currency, Piece }
import ./page_helpers { in_each_place, own_shop }

with test_tabs

// Opens the example's last shift, which has $62.50 of parcels, with only these pieces counted.
fn counted(counts: [(Piece, Int)], to_leave: Str = "200") -> BrowserTab {
  tab = open_tab("/")
  for piece in Currency.usd.pieces() {
    text = counts.first_where(it => it.0 == piece).map(it => "{it.1}") else ""
    tab.type("{piece.title()}s, Evening, Sun, Feb 28", text)
  }

  tab.type("Leave in the drawer, Evening, Sun, Feb 28", to_leave)
  tab
}

fn amounts(tab: BrowserTab) -> List<Text> {
  tab.texts(css(".drawer strong, .bank strong, .envelope strong"))
}

test "every coin and bill that was counted is shown in one of the three places" {
  tab = open_tab("/")
  expect amounts(tab) == ["$200.00", "$343.91", "$62.50"] and tab.count(css(".alert")) == 0
  expect Currency.usd.pieces().map(piece => in_each_place(tab, piece).sum())
    == [1, 1, 14, 7, 13, 0, 28, 0, 0, 17, 64, 43, 61]
}

test "each place lists its own pieces, and what they come to" {
  tab = counted(
    [(:usd_100_bill, 1), (:usd_20_bill, 7), (:usd_1_bill, 6), (:usd_25_cent, 7)],
    to_leave: "45",
  )
  expect amounts(tab) == ["$45.00", "$140.25", "$62.50"]
  expect in_each_place(tab, :usd_20_bill) == [2, 2, 3]
    and in_each_place(tab, :usd_25_cent) == [4, 1, 2]
  expect tab.texts(css(".bank small")) == ["100.00", "40.00", "0.25"]
  expect tab.count(css(".tray li[aria-label='4 × $1 bill'] .heap > span")) == 4
}

test "an opening amount that can't be made is said to be so, with the nearest" {
  tab = counted([(:usd_20_bill, 9), (:usd_1_bill, 2), (:usd_25_cent, 2)], to_leave: "75")
  expect amounts(tab) == ["$80.00", "$40.00", "$62.50"]
  expect tab.texts(css(".alert")) == [
    "$75.00 can't be made from what's there once the parcel envelope is filled. The nearest is $80.00, which is $5.00 over.",
  ]
}

test "a drawer that's left short says so, and shows a bill that it doesn't usually keep" {
  tab = own_shop()
  tab.type("$50 bills, Shift 1, Mon, Mar 1", "3")
  expect amounts(tab) == ["$150.00", "$0.00", "$0.00"]
    and in_each_place(tab, :usd_50_bill) == [3, 0, 0]
  expect tab.texts(css(".alert"))
    == ["$200.00 can't be made from what's there. The nearest is $150.00, which is $50.00 short."]
}

test "an envelope that can't be exact is rounded up, and says what's owed" {
  tab = counted([(:usd_20_bill, 20)])
  expect amounts(tab) == ["$200.00", "$120.00", "$80.00"]
  expect tab.texts(css(".alert"))
    == ["$62.50 can't be made exactly, so the courier owes you $17.50 in change."]
}

test "with too little for the parcels, the shop keeps nothing" {
  tab = counted([(:usd_20_bill, 3)])
  expect amounts(tab) == ["$0.00", "$0.00", "$60.00"]
    and tab.is_visible("There's nothing left to bank.")
  expect tab.texts(css(".envelope .alert"))
    == ["Even with all the cash, this is $2.50 less than the $62.50 collected for parcels."]
}

test "nothing is shared out until something is counted" {
  tab = counted([])
  expect amounts(tab) == [] and tab.is_visible("Count the drawer")
  expect tab.texts(css(".usual .tray b"))
    == ["× 2", "× 4", "× 10", "× 45", "× 60", "× 70", "× 50", "× 50"]
}
