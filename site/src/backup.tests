import ./example { example_shifts }
import ./helpers { balanced_shift, day }

test "a backup reads back as it was written" {
  shifts = example_shifts(day("2027-01-08"))
  expect read_backup(write_backup(shifts)) == shifts
}

test "a file that isn't one shop's shifts is refused" {
  shift = balanced_shift()
  expect read_backup("") is none and read_backup(write_backup([])) is none
  expect read_backup(write_backup([shift, shift])) is none
  expect read_backup(write_backup([shift, Shift { ..shift, id: "b", currency: :eur }])) is none
  expect read_backup(write_backup([shift, Shift.first("b", shift.date, :eur, 0)])) is none
  expect read_backup(write_backup([Shift { ..shift, id: "a b" }])) is none
  expect read_backup(write_backup([shift]).replace("20000", "-1")) is none
}

test "any shift reads back as it was written" (drawn: Shift) {
  var shift = Shift { ..drawn, id: "a", change_put_in: 0 }
  shift.counts.retain((piece, _) => piece.currency == drawn.currency)
  shift.usual.retain((piece, _) => piece.currency == drawn.currency)
  expect read_backup(write_backup([shift])) == [shift]
}

test "a file whose currency was changed by hand is refused, since its count would vanish" {
  shift = Shift { ..balanced_shift(), currency: :eur }
  expect read_backup(write_backup([Shift { ..shift, usual: Map() }])) is none
  expect read_backup(write_backup([Shift { ..shift, counts: Map() }])) is none
}

test "a backup from before the courier's cells has zero in both" {
  text = """
    \{"till_shifts":[\{"id":"a","date":"2027-01-08","number":1,"name":"Shift 1","currency":"usd",
    "opening":20000,"to_leave":20000,"usual":[],"counts":[["usd_20_bill",20]],
    "register_cash":13000,"slips":[],"parcels":[\{"amount":7000,"label":""}],"payouts":[],"note":""}]}
    """
  shift = (read_backup(text) else panic("that can be read"))[0]
  expect (shift.from_courier, shift.to_courier, shift.register_cash) == (0, 0, 13_000)
}
