import ./example { example_shifts }
import ./helpers { balanced_shift, day }

test "a backup reads back as it was written" {
  shifts = example_shifts(day("2027-01-08"))
  expect read_backup(write_backup(shifts)) == shifts
}

test "a file that isn't one shop's shifts is refused" {
  shift = balanced_shift()
  expect read_backup("") is none and read_backup(write_backup([])) is none
  expect read_backup(write_backup([shift, shift])) is none
  expect read_backup(write_backup([shift, Shift { ..shift, id: "b", currency: :eur }])) is none
  expect read_backup(write_backup([Shift { ..shift, id: "a b" }])) is none
  expect read_backup(write_backup([shift]).replace("20000", "-1")) is none
}
