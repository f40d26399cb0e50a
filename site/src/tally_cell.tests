import test_tabs { css, open_tab }
import ./page_helpers { open_example_list }

with test_tabs

test "parcels are added and removed, and the drawer is expected to hold their cash" {
  tab = open_example_list("Parcel cash")
  tab.type("Amount", "10.25")
  tab.type("Name or number", "Ito")
  tab.click("Add parcel")
  tab.click("Remove parcel 1")
  expect tab.texts(css(".lines span")) == ["Lindqvist", "Ito"]
  expect tab.texts(css(".lines b")) == ["38.00", "10.25"] and tab.is_visible("Total $48.25")
  tab.click("Done")
  expect tab.texts(css(".expected td.open")) == ["610.56"]
}

test "Done adds an amount that's still in the field" {
  tab = open_example_list("Paid out")
  tab.type("Amount", "18.40")
  tab.click("Done")
  expect tab.texts(css(".cash-difference td.open")) == ["Balanced"]
}

test "Escape doesn't add it, and says so" {
  tab = open_example_list("Paid out")
  tab.type("Amount", "18.40")
  tab.press("escape")
  expect tab.texts(css(".cash-difference td.open")) == ["$18.40 short"]
  expect tab.has_text(css(".toast"), "“18.40” wasn't added.")
}

test "a parcel needs an amount above zero" {
  tab = open_example_list("Parcel cash")
  tab.type("Name or number", "Ito")
  tab.type("Amount", each("", "0", "-5", "ten"))
  tab.click("Done")
  expect tab.is_visible("Type an amount above zero, such as 12.50.")
  expect tab.is_visible("Total $62.50")
}

test "slips are typed one after another, and a refund comes off their total" {
  tab = open_example_list("Card slips")
  tab.type("Amount", "1.60")
  tab.press("enter")
  expect tab.is_focused("Amount") and tab.value("Amount") == ""
  tab.type("Amount", "20")
  tab.click("Add refund")
  expect tab.is_visible("Total $98.99")
  tab.click("Done")
  expect tab.texts(css(".card-difference td.open")) == ["Balanced"]
}

test "a double click removes one slip, and not the one that takes its place" {
  tab = open_example_list("Card slips")
  tab.double_click("Remove slip 1")
  expect tab.texts(css(".lines b")) == ["18.40", "31.20", "8.99", "46.05"]
}

test "a list's cell shows how many lines it has, and their total" {
  tab = open_tab("/")
  expect tab.texts(css("td.open .total small")) == ["2", "1", "5"]
  expect tab.texts(css("td.open .total > span")) == ["62.50", "22.00", "117.39"]
}

test "nor does a second Enter remove the next slip" {
  tab = open_example_list("Card slips")
  tab.press_in("Remove slip 1", "enter")
  tab.press("enter")
  expect tab.texts(css(".lines b")) == ["18.40", "31.20", "8.99", "46.05"]
}
