import test_tabs { css, open_tab }

with test_tabs

test "the order lists what's low, and can be copied" {
  tab = open_tab("/")
  expect tab.texts(css(".order li span")) == ["21 × $1 bills", "2 rolls of 25¢ coins"]
  expect tab.texts(css(".order small")) == ["has 24 of 45", "has 17 of 60"]
  expect tab.texts(css(".order b, .order strong")) == ["$41.00", "21.00", "20.00"]
  tab.click("Copy order")
  expect tab.copied()
    == "Change order for Evening, Sun, Feb 28\n21 × $1 bills: $21.00\n2 rolls of 25¢ coins: $20.00\nTotal: $41.00"
}

test "a well-stocked drawer orders nothing" {
  tab = open_tab("/")
  tab.click("Open Evening, Sat, Feb 27")
  expect tab.is_visible("Nothing is running low, so there's no change to order.")
  expect tab.count(css(".order button")) == 0
}

test "the order follows the amount to leave, and not the one that the shift opened with" {
  tab = open_tab("/")
  tab.type("Leave in the drawer, Evening, Sun, Feb 28", "20")

  // The usual pennies, nickels and dimes come to $10, which leaves room for 40 quarters.
  expect tab.texts(css(".order li span")) == ["1 roll of 25¢ coins"]
  expect tab.texts(css(".order small")) == ["has 17 of 40"]
}
