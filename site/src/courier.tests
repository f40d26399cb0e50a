import ./helpers { balanced_shift }
import ./shift { Payment }
import ./money

fn with_twenties(count: money.Count, parcel: money.Amount) -> Shift {
  var shift = Shift { ..balanced_shift(), counts: Map(), parcels: [Payment { amount: parcel }] }
  shift.set_count(:usd_20_bill, count)
  shift
}

fn owed(shifts: [Shift]) -> Int { owed_after(shifts, Envelopes()) }

test "a rounded envelope is owed to the shop, and a short one by it" {
  expect owed([]) == 0
  expect owed([with_twenties(20, 7000)]) == 1000
  expect owed([with_twenties(20, 7000), with_twenties(2, 7000)]) == -2000
}

test "a shift that isn't counted has no envelope yet, but its settling up counts" {
  uncounted = Shift { ..with_twenties(0, 7000), counts: Map(), from_courier: 300, to_courier: 100 }
  expect owed([uncounted]) == -200
  expect owed([with_twenties(0, 7000)]) == -7000
}

test "a remembered envelope is used, but not once its shift has changed" {
  before = with_twenties(20, 7000)
  var known = Envelopes()
  known.remember([before])
  expect known.recall(Shift { ..before, note: "Busy" }) == 8000
  expect owed_after([with_twenties(20, 8500)], known) == 1500
  expect owed_after([with_twenties(3, 7000)], known) == -1000
}
