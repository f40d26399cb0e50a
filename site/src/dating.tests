import ./helpers { day, named }
import ./ledger { next_shift }

fn started(date: Str) -> Shift {
  Shift { ..named("Started", date, 9), counts: Map(), follows_today: true }
}

test "a shift that moves gets the name that a new one would, in whatever order they were saved" {
  others = [
    named("Early", "2027-01-07", 1), named("Late", "2027-01-07", 2), named("Ana", "2027-01-08", 3),
  ]
  (today, name) = each(("2027-01-08", "Late"), ("2027-01-09", "Ana"))
  moved = as_of(others.reversed() + [started("2027-01-07")], Trips.of([]), day(today))[3]
  expect (moved.date, moved.name) == (day(today), name)
  expect moved.name == next_shift(others, "new", day(today)).name
}

test "a shift doesn't move back when the clock does" {
  shift = started("2027-01-08")
  expect as_of([shift], Trips.of([]), day("2027-01-01")) == [shift]
}

test "a shop's only shift moves as its day's first" {
  expect as_of([started("2027-01-08")], Trips.of([]), day("2027-01-09"))[0].name == "Shift 1"
}
