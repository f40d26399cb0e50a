import ./helpers { balanced_shift }
import ./shift { Payment }
import ./money

fn with_twenties(count: money.Count, parcel: money.Amount) -> Shift {
  var shift = Shift { ..balanced_shift(), counts: Map(), parcels: [Payment { amount: parcel }] }
  shift.set_count(:usd_20_bill, count)
  shift
}

test "a rounded envelope is owed to the shop, and a short one by it" {
  expect owed_after([]) == 0
  expect owed_after([with_twenties(20, 7000)]) == 1000
  expect owed_after([with_twenties(20, 7000), with_twenties(2, 7000)]) == -2000
}

test "a shift that isn't counted has no envelope yet, but its settling up counts" {
  uncounted = Shift { ..with_twenties(0, 7000), counts: Map(), from_courier: 300, to_courier: 100 }
  expect owed_after([uncounted]) == -200
  expect owed_after([with_twenties(0, 7000)]) == -7000
}
