import test_tabs { css, open_tab, wait }
import ./helpers { balanced_shift, day }
import ./shift { Shift }
import ./page_helpers { edit_shift, own_shop, restore, shop_with_three_shifts }

with test_tabs

test "the history totals the example's eight shifts, and lists the latest first" {
  tab = open_tab("/")
  tab.click("History")
  expect tab.texts(css(".stats dd")) == ["$3,042.87", "$159.49", "$27.55 short", "2 of 8"]
  expect tab.texts(css("tbody tr:first-child td"))
    == ["Feb 28, 2027", "Evening", "$483.30", "$62.50", "$18.40 short", "$18.40 over", ""]
}

test "the chart draws each difference to scale, on its side of the line" {
  tab = open_tab("/")
  tab.click("History")
  expect tab.texts(css(".axis small")) == ["$20.00 over", "Balanced", "$20.00 short"]
  expect tab.count(css(".bars .over")) == 2 and tab.count(css(".bars .short")) == 4
  bar = css("[aria-label='Evening, Feb 26: $10.00 short'] .short")
  expect (tab.attribute(bar, "style") else "").contains("height: 25%")
}

test "each of the example's bars has its date under it" {
  tab = open_tab("/")
  tab.click("History")
  expect tab.texts(css(".dates small"))
    == ["Feb 25", "Feb 25", "Feb 26", "Feb 26", "Feb 27", "Feb 27", "Feb 28", "Feb 28"]
}

test "in a full chart, the dates that there's room for are each under their own bar" {
  set_time_limit(2m)
  tab = open_tab("/")
  restore(tab, List.filled_by(70, at => Shift {
    ..balanced_shift(),
    id: "s{at}",
    date: day("2026-11-20").plus_days(at) else panic("that's in range"),
  }))

  tab.click("History")
  width = each(320, 1280)
  tab.resize(width, 800)
  dates = tab.texts(css(".dates small"))
  expect if width == 320 {
    dates == ["Dec 17, 2026", "Jan 3", "Jan 20"]
  } else {
    dates.size == 8 and dates[0] == "Dec 7, 2026" and dates[7] == "Jan 25"
  }

  for date in dates {
    label = tab.bounding_box(
      css(".dates.{if width == 320 { "narrow" } else { "wide" }} small", text: date)
    )
    bar = tab.bounding_box("Shift 1, {date.cut(',').0}: Balanced")
    expect (label.x + label.width / 2.0 - bar.x - bar.width / 2.0).abs() < 1.0
  }

  expect not tab.overflows_horizontally(css("html"))
}

test "a row or a bar opens its shift" {
  tab = open_tab("/")
  tab.click("History")
  tab.click(each("Open Evening, Feb 26, 2027", "Evening, Feb 26: $10.00 short"))
  expect tab.is_visible("Cash is $10.00 short")
}

test "a month's totals and its spreadsheet leave out the other months" {
  tab = open_tab("/")
  tab.click("New shift")
  tab.type("$20 bills, Morning, Mon, Mar 1", "12")
  tab.type("Register cash sales, Morning, Mon, Mar 1", "39")
  tab.click("History")
  tab.type("Period", "March 2027")
  expect tab.texts(css(".stats dd")) == ["$40.00", "$0.00", "$1.00 over", "0 of 1"]
  tab.click("Download as CSV")
  expect tab.downloads()[0].body.utf8_lossy().lines()[1..]
    == ["2027-03-01,Morning,40.00,0.00,0.00,1.00,0.00,"]
}

test "a month's totals leave out the same month of another year" {
  tab = open_tab("/")
  edit_shift(tab, "Date", "2026-02-28")
  tab.click("History")
  tab.type("Period", "February 2026")
  expect tab.texts(css(".stats dd")) == ["$483.30", "$62.50", "$18.40 short", "0 of 1"]
}

test "a new shop's history has its one unfinished shift" {
  tab = own_shop()
  tab.click("History")
  expect tab.is_visible("Unfinished") and tab.count(css(".bars")) == 0
  expect tab.texts(css(".stats dd")) == ["$0.00", "$0.00", "Balanced", "0 of 0"]
}

test "when the chosen month is erased, the history shows all that there is" {
  tab = own_shop()
  tab.click("History")
  tab.type("Period", "March 2027")
  for button in ["Backup", "Erase everything", "Erase", "Close"] { tab.click(button) }
  expect tab.texts(css(".stats dd")) == ["$3,042.87", "$159.49", "$27.55 short", "2 of 8"]
}

test "the history lists the period that it shows, wherever another tab moves a shift" {
  set_time_limit(2m)
  tab = shop_with_three_shifts()
  edit_shift(tab, "Date", "2027-02-10")
  wait(1s)
  other = open_tab("/")
  other.click("History")
  other.type("Period", each("", "February 2027", "March 2027"))
  date = each("2027-01-10", "2027-02-11", "2027-03-01")
  edit_shift(tab, "Date", date)
  wait(1s)

  dates = [date, "2027-03-01", "2027-03-01"]
  prefix = match other.value("Period") {
    "February 2027" => "2027-02"
    "March 2027" => "2027-03"
    else => ""
  }

  expect other.count(css("tbody button.link")) == dates.count(it => it.starts_with(prefix))
}
