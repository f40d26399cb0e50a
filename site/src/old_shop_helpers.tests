// The small shop and its trip, on Saturday, February 27, just as an earlier version saved them.
import test_tabs { BrowserTab, open_tab }

const habits = """
  "currency":"usd","opening":20000,"to_leave":20000,"usual":[["usd_20_bill",2],["usd_10_bill",4],
  ["usd_5_bill",10],["usd_1_bill",45],["usd_25_cent",60],["usd_10_cent",70],["usd_5_cent",50],
  ["usd_1_cent",50]],"slips":[],"parcels":[],"payouts":[],"from_courier":0,"to_courier":0,"note":""
  """

const first = """
  \{"id":"a","date":"2027-02-27","number":1,"name":"Shift 1",{habits},
  "counts":[["usd_20_bill",15]],"register_cash":10000}
  """

const second = """
  \{"id":"after-trip-1","date":"2027-02-27","number":2,"name":"Shift 2",{habits},"counts":[]}
  """

const trip = """
  \{"number":1,"date":"2027-02-27","currency":"usd",
  "bags":[\{"shift":{first},"piles":[\{"piece":"usd_20_bill","count":5}]}],
  "moves":[\{"piece":"usd_100_bill"},\{"piece":"usd_50_bill"},\{"piece":"usd_20_bill","handed":5},
  \{"piece":"usd_10_bill","unbought":4},\{"piece":"usd_5_bill","bought":4,"unbought":6},
  \{"piece":"usd_2_bill"},\{"piece":"usd_1_bill","bought":45},\{"piece":"usd_1_coin"},
  \{"piece":"usd_50_cent"},\{"piece":"usd_25_cent","bought":2},\{"piece":"usd_10_cent","bought":2},
  \{"piece":"usd_5_cent","bought":2},\{"piece":"usd_1_cent","bought":1}],"change_for":{second}}
  """

pub fn old_small_shop() -> BrowserTab {
  tab = open_tab("/")
  tab.store_file("shifts/a", first.bytes)
  tab.store_file("shifts/after-trip-1", second.bytes)
  tab.store_file("trips/1", trip.bytes)
  tab.reload()
  tab
}
