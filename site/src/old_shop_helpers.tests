// The small shop and its trip, on Saturday, February 27, just as earlier versions stored them.
import test_tabs { BrowserTab, open_tab }

const habits = """
  "currency":"usd","opening":20000,"to_leave":20000,"usual":[["usd_20_bill",2],["usd_10_bill",4],
  ["usd_5_bill",10],["usd_1_bill",45],["usd_25_cent",60],["usd_10_cent",70],["usd_5_cent",50],
  ["usd_1_cent",50]]
  """

const blanks = `"slips":[],"parcels":[],"payouts":[],"from_courier":0,"to_courier":0,"note":""`

// These three give a record's fields, without its braces. `dating` is any that follow the name.
fn first_shift(dating: Str) -> Text {
  """
    "id":"a","date":"2027-02-27","number":1,"name":"Shift 1",{dating}{habits},
    "counts":[["usd_20_bill",15]],"register_cash":10000,{blanks}
    """
}

fn second_shift(dating: Str) -> Text {
  """
    "id":"after-trip-1","date":"2027-02-27","number":2,"name":"Shift 2",{dating}{habits},
    "counts":[],{blanks}
    """
}

fn trip_between(first: Str, second: Str) -> Text {
  """
    "number":1,"date":"2027-02-27","currency":"usd",
    "bags":[\{"shift":\{{first}},"piles":[\{"piece":"usd_20_bill","count":5}]}],
    "moves":[\{"piece":"usd_100_bill"},\{"piece":"usd_50_bill"},\{"piece":"usd_20_bill","handed":5},
    \{"piece":"usd_10_bill","unbought":4},\{"piece":"usd_5_bill","bought":4,"unbought":6},
    \{"piece":"usd_2_bill"},\{"piece":"usd_1_bill","bought":45},\{"piece":"usd_1_coin"},
    \{"piece":"usd_50_cent"},\{"piece":"usd_25_cent","bought":2},\{"piece":"usd_10_cent","bought":2},
    \{"piece":"usd_5_cent","bought":2},\{"piece":"usd_1_cent","bought":1}],"change_for":\{{second}}
    """
}

fn open_with(records: [(Str, Text)]) -> BrowserTab {
  tab = open_tab("/")
  for (path, fields) in records { tab.store_file(path, "\{{fields}}".bytes) }
  tab.reload()
  tab
}

// In version 1, a shift had no `follows_today`, and the trips were stored apart.
pub fn old_small_shop() -> BrowserTab {
  (first, second) = (first_shift(""), second_shift(""))
  open_with([
    ("shifts/a", first),
    ("shifts/after-trip-1", second),
    ("trips/1", trip_between(first, second)),
  ])
}

// Version 2 stores everything together. Get change was cleared after the trip.
pub fn small_shop_from_version_2() -> BrowserTab {
  (first, second) = (first_shift(`"follows_today":false,`), second_shift(`"follows_today":true,`))
  open_with([
    ("shifts/a", entry("shift", first)),
    ("shifts/after-trip-1", entry("shift", second)),
    ("shifts/trip:1", entry("trip", trip_between(first, second))),
    ("shifts/next:choices", entry("choices", `"gets_change":false,"banks_loose_coins":false`)),
  ])
}

fn entry(kind: Str, fields: Str) -> Text { "\"kind\":\"{kind}\",\"stet_version\":2,{fields}" }
