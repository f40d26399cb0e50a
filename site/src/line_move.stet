// Moving a line of a list to the same list in another shift.
import ./shift { Shift }
import ./tally { Line, Tally }
import ./trips { Trips }

pub table Side | step: Int {
  before       | -1
  after        | 1
}

// The shift in the next column on this side, whatever its date.
pub fn Side.neighbor(self, shifts: [Shift], id: Str) -> Shift? {
  shifts.get((try shifts.find_where(shift => shift.id == id)) + @step)
}

// A place in one shift's list, and all the lines that the list should have.
data Spot { shift_id: Text, lines: List<Line>, at: Size }

pub type LineMove { pub readonly tally: Tally, from: Spot, to: Spot }
  claim @from.shift_id != @to.shift_id
  claim @from.at < @from.lines.size and @to.at <= @to.lines.size

pub type Refusal = changed | closed

// Takes the line at `at` to the end of the other shift's list.
pub fn LineMove.new(tally: Tally, from: Shift, at: Size, to: Shift) -> LineMove {
  require from.id != to.id and at < tally.lines(from).size

  lines_there = tally.lines(to)
  LineMove {
    tally,
    from: Spot { shift_id: from.id, lines: tally.lines(from), at },
    to: Spot { shift_id: to.id, lines: lines_there, at: lines_there.size },
  }
}

pub fn LineMove.line(self) -> Line { @from.lines[@from.at] }

// Puts the line back in its old place, so long as both lists are as this move leaves them.
pub fn LineMove.reversed(self) -> LineMove {
  var from = @to, to = @from
  from.lines.insert(from.at, to.lines.remove(to.at))
  LineMove { tally: @tally, from, to }
}

// The shift that gives the line and the one that gets it, once it has moved. It fails as a whole,
// so that neither is saved without the other.
pub fn LineMove.made_in(self, shifts: [Shift], trips: Trips) -> (Shift, Shift) {
  var from = @from.shift_in(shifts, @tally) else fail Refusal.changed
  var to = @to.shift_in(shifts, @tally) else fail Refusal.changed
  if @tally.is_locked_in(from, trips) or @tally.is_locked_in(to, trips) { fail Refusal.closed }

  @tally.transfer(edit from, @from.at, edit to, @to.at)
  (from, to)
}

// It's none if the shift has gone, or its list has changed.
fn Spot.shift_in(self, shifts: [Shift], tally: Tally) -> Shift? {
  shift = try shifts.first_where(it => it.id == @shift_id)
  if tally.lines(shift) == @lines { shift } else { none }
}
