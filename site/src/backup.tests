import ./example { example_shifts }
import ./helpers { balanced_shift, day, trip_after }

test "a backup reads back as it was written" {
  shifts = example_shifts(day("2027-01-08"))
  expect read_backup(write_backup(shifts)) == Backup { till_shifts: shifts }
}

test "a file that isn't one shop's shifts is refused" {
  shift = balanced_shift()
  expect read_backup("") is none and read_backup(write_backup([])) is none
  expect read_backup(write_backup([shift, shift])) is none
  expect read_backup(write_backup([shift, Shift { ..shift, id: "b", currency: :eur }])) is none
  expect read_backup(write_backup([shift, Shift.first("b", shift.date, :eur, 0)])) is none
  expect read_backup(write_backup([Shift { ..shift, id: "a b" }])) is none
  expect read_backup(write_backup([shift]).replace("20000", "-1")) is none
}

test "any shift reads back as it was written" (drawn: Shift) {
  var shift = Shift { ..drawn, id: "a", change_put_in: 0 }
  shift.counts.retain((piece, _) => piece.currency == drawn.currency)
  shift.usual.retain((piece, _) => piece.currency == drawn.currency)
  expect read_backup(write_backup([shift])) == Backup { till_shifts: [shift] }
}

test "a file whose currency was changed by hand is refused, since its count would vanish" {
  shift = Shift { ..balanced_shift(), currency: :eur }
  expect read_backup(write_backup([Shift { ..shift, usual: Map() }])) is none
  expect read_backup(write_backup([Shift { ..shift, counts: Map() }])) is none
}

test "a backup from before the courier's cells has zero in both" {
  text = """
    \{"till_shifts":[\{"id":"a","date":"2027-01-08","number":1,"name":"Shift 1","currency":"usd",
    "opening":20000,"to_leave":20000,"usual":[],"counts":[["usd_20_bill",20]],
    "register_cash":13000,"slips":[],"parcels":[\{"amount":7000,"label":""}],"payouts":[],"note":""}]}
    """
  shift = (read_backup(text) else panic("that can be read")).till_shifts[0]
  expect (shift.from_courier, shift.to_courier, shift.register_cash) == (0, 0, 13_000)
}

// The example shop, after a trip whose change went in a new shift.
fn banked_example() -> Backup {
  shifts = example_shifts(day("2027-01-08"))
  trip = trip_after(shifts, Trips.of([]))
  Backup { till_shifts: shifts + [trip.change_for else panic("it has change")], trips: [trip] }
}

fn read_back(backup: Backup) -> Backup? {
  read_backup(write_backup(backup.till_shifts, trips: backup.trips))
}

test "trips read back as they were written" {
  expect read_back(banked_example()) == banked_example()
}

test "a backup is refused if its trips take more of a kind than their bags held" {
  // The bags hold eight 25¢ coins, which are the tenth kind.
  var backup = banked_example()
  handed = each(8, 9)
  backup.trips[0].rows[9].handed = handed
  expect (read_back(backup) is none) == (handed > 8)
}

test "a backup is refused if its trips' bags aren't those of its shifts" {
  var backup = banked_example()
  match each(0..6) {
    0 => backup.till_shifts[0].set_count(:usd_20_bill, 2)
    1 => backup.till_shifts[1].parcels[0].amount += 10_000
    2 => _ = backup.till_shifts.remove(0)
    3 => _ = backup.till_shifts.pop()
    4 => backup.trips[0].bags[0].piles[0].count += 1
    else => backup.trips.push(backup.trips[0])
  }

  expect read_back(backup) is none
}
