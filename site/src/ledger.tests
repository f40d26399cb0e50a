import ./helpers { balanced_shift, day, named }
import ./shift { Payment }

test "shifts go by date, and then in the order that they were started" {
  shifts = [named("a", "2027-02-01", 1), named("b", "2027-01-31", 3), named("c", "2027-01-31", 2)]
  expect in_order(shifts).map(shift => shift.name) == ["c", "b", "a"]
}

test "the next shift opens with what was really left, and aims for the usual amount again" {
  last = Shift { ..balanced_shift(), to_leave: 20_010 }
  next = next_shift([last], "b", day("2027-01-09"))
  expect (next.opening, next.to_leave, next.is_counted()) == (20_000, 20_010, false)
}

test "parcel money isn't used to make up the next shift's opening amount" {
  last = Shift { ..balanced_shift(), parcels: [Payment { amount: 40_000 }] }
  next = next_shift([last], "b", day("2027-01-09"))
  expect (next.opening, next.to_leave, next.parcels.size) == (11_275, 20_000, 0)
}

test "a drawer that's rounded up past a cell's limit opens at the amount that was meant" {
  counts = Map.of([(money.Piece.usd_100_bill, money.Count(99_999)), (:usd_50_bill, 2)], it => it)
  last = Shift { ..balanced_shift(), counts, to_leave: max_amount }
  next = next_shift([last], "b", day("2027-01-09"))
  expect next.opening == max_amount
}

test "after a shift that wasn't counted, the next opens with the amount that was meant" {
  last = Shift { ..balanced_shift(), counts: Map(), to_leave: 15_000 }
  expect next_shift([last], "b", day("2027-01-09")).opening == 15_000
}

test "the next shift comes last, even if the clock has gone back" {
  shifts = [named("a", "2027-01-07", 5), named("b", "2027-01-08", 2)]
  next = next_shift(shifts, "0", day("2027-01-01"))
  expect in_order(shifts + [next])[2].id == "0"
}

test "a shift takes the name of the one that last had its place in the day" {
  shifts = [
    named("Early", "2027-01-07", 1), named("Late", "2027-01-07", 2), named("Ana", "2027-01-08", 3),
  ]
  expect next_shift(shifts, "x", day("2027-01-08")).name == "Late"
  expect next_shift(shifts, "x", day("2027-01-09")).name == "Ana"
  expect next_shift(shifts[..2], "x", day("2027-01-07")).name == "Shift 3"
}
