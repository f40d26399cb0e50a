// Moving a line of a list to the same list in another shift.
import ./cash_up { takings }
import ./closing { has_same_bag, is_list_locked }
import ./shift { Shift }
import ./tally { Line, Tally }
import ./trips { Trips }

pub table Side | step: Int {
  before       | -1
  after        | 1
}

// The shift in the next column on this side, whatever its date.
pub fn Side.neighbor(self, shifts: [Shift], id: Str) -> Shift? {
  claim every at, shift in shifts {
    if shift.id == id and (every earlier in shifts[..at] { earlier.id != id }) {
      result == shifts.get(if self == :before { at - 1 } else { at + 1 })
    }
  }

  shifts.get((try shifts.find_where(shift => shift.id == id)) + @step)
}

// A place in one shift's list, and all the lines that the list should have.
data Spot { shift_id: Text, lines: List<Line>, at: Size }

pub type LineMove { pub readonly tally: Tally, from: Spot, to: Spot }
  claim @from.shift_id != @to.shift_id
  claim @from.at < @from.lines.size and @to.at <= @to.lines.size

pub type Refusal = changed | closed

// Takes the line at `at` to the end of the other shift's list.
pub fn LineMove.new(tally: Tally, from: Shift, at: Size, to: Shift) -> LineMove {
  require from.id != to.id and at < tally.lines(from).size
  claim result.tally == tally and result.line() == tally.lines(from)[at]
  claim result.from == Spot { shift_id: from.id, lines: tally.lines(from), at }
  claim result.to.shift_id == to.id and result.to.lines == tally.lines(to)
  claim result.to.at == tally.lines(to).size

  lines_there = tally.lines(to)
  LineMove {
    tally,
    from: Spot { shift_id: from.id, lines: tally.lines(from), at },
    to: Spot { shift_id: to.id, lines: lines_there, at: lines_there.size },
  }
}

pub fn LineMove.line(self) -> Line { @from.lines[@from.at] }

// Puts the line back in its old place, so long as both lists are as this move leaves them.
pub fn LineMove.reversed(self) -> LineMove {
  claim result.tally == @tally and result.line() == @line()
  claim result.from.shift_id == @to.shift_id and result.to.shift_id == @from.shift_id

  // It expects the lists that this move leaves, and leaves the ones that this move expects.
  claim result.from.lines == @list_joined() and result.to.lines == @list_left()
  claim result.list_left() == @to.lines and result.list_joined() == @from.lines

  var from = @to, to = @from
  from.lines.insert(from.at, to.lines.remove(to.at))
  LineMove { tally: @tally, from, to }
}

// The shift that gives the line and the one that gets it, once it has moved. It fails as a whole,
// so that neither is saved without the other.
pub fn LineMove.made_in(self, shifts: [Shift], trips: Trips) -> (Shift, Shift) {
  claim if succeeds {
    result.0.id == @from.shift_id and result.1.id == @to.shift_id
  }

  // It goes ahead just when both lists are as it expects, and neither is a closed shift's parcels.
  claim succeeds == (@from.is_ready(shifts, @tally, trips) and @to.is_ready(shifts, @tally, trips))

  // That line leaves one list and arrives in the other, and the rest keep their order.
  claim if succeeds {
    @tally.lines(result.0) == @list_left() and @tally.lines(result.1) == @list_joined()
  }

  claim if succeeds and @from.find(shifts) is some(giver) and @to.find(shifts) is some(getter) {
    does_no_harm(@tally, giver, getter, result.0, result.1, trips)
  }

  var from = @from.shift_in(shifts, @tally) else fail Refusal.changed
  var to = @to.shift_in(shifts, @tally) else fail Refusal.changed
  if is_list_locked(@tally, from, trips) or is_list_locked(@tally, to, trips) {
    fail Refusal.closed
  }

  @tally.transfer(edit from, @from.at, edit to, @to.at)
  (from, to)
}

// It's none if the shift has gone, or its list has changed.
fn Spot.shift_in(self, shifts: [Shift], tally: Tally) -> Shift? {
  shift = try shifts.first_where(it => it.id == @shift_id)
  if tally.lines(shift) == @lines { shift } else { none }
}

// The rest of this file is the vocabulary of the claims.

// The list that the line leaves, and the one that it joins, once it has moved.
spec fn LineMove.list_left(self) -> [Line] { @from.lines.without(@from.at) }

spec fn LineMove.list_joined(self) -> [Line] {
  @to.lines[..@to.at] + [@line()] + @to.lines[@to.at..]
}

spec fn Spot.find(self, shifts: [Shift]) -> Shift? {
  shifts.first_where(shift => shift.id == @shift_id)
}

spec fn Spot.is_ready(self, shifts: [Shift], tally: Tally, trips: Trips) -> Bool {
  @find(shifts) is some(shift)
    and tally.lines(shift) == @lines
    and not (tally == :parcels and trips.is_closed(@shift_id))
}

// No line is lost or doubled, nothing else changes, the two shifts earn as much between them, and a
// covered bag stays as it was.
spec fn does_no_harm(
  tally: Tally,
  one: Shift,
  other: Shift,
  new_one: Shift,
  new_other: Shift,
  trips: Trips,
) -> Bool {
  is_permutation(new_one.parcels + new_other.parcels, one.parcels + other.parcels)
    and is_permutation(new_one.payouts + new_other.payouts, one.payouts + other.payouts)
    and is_permutation(new_one.slips + new_other.slips, one.slips + other.slips)
    and identical(tally.cleared(new_one), tally.cleared(one))
    and identical(tally.cleared(new_other), tally.cleared(other))
    and takings(new_one) + takings(new_other) == takings(one) + takings(other)
    and (not trips.is_closed(one.id) or has_same_bag(new_one, one))
    and (not trips.is_closed(other.id) or has_same_bag(new_other, other))
}
