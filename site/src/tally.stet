// The lists that a shift keeps, seen in one way so that one dialog can edit them all.
import ./cash_up { paid, takings }
import ./money { NetAmount }
import ./shift { Payment, Shift }

pub table Tally | title: Str    | noun: Str | label_name: Str? | help: Str {
  parcels       | "Parcel cash" | "parcel"  | "Name or number" | "Cash that you collected for a courier. It goes in the envelope, and is never shop income."
  payouts       | "Paid out"    | "payout"  | "What for"       | "Cash that left the drawer during the shift, such as for a supplier."
  slips         | "Card slips"  | "slip"    | none             | "Add the slips one by one, and a difference can be traced to one. The terminal's total will do too."
}

pub data Line { amount: NetAmount, label: Text }

pub fn Tally.lines(self, shift: Shift) -> List<Line> {
  match self {
    :parcels => shift.parcels.map(line_of)
    :payouts => shift.payouts.map(line_of)
    :slips =>
      shift.slips.map(amount => Line { amount, label: if amount < 0 { "Refund" } else { "" } })
  }
}

fn line_of(payment: Payment) -> Line { Line { amount: payment.amount, label: payment.label } }

pub fn Tally.total(self, shift: Shift) -> Int {
  // The grid and the envelope's warnings show the same totals that the cash-up uses.
  claim result == match self {
    :parcels => paid(shift.parcels)
    :payouts => paid(shift.payouts)
    :slips => shift.slips.sum()
  }

  @lines(shift).sum(line => line.amount)
}

// Only a card slip can be a refund.
pub fn Tally.accepts(self, amount: NetAmount) -> Bool {
  amount > 0 or (amount < 0 and self == :slips)
}

pub fn Tally.add(self, edit shift: Shift, line: Line) {
  require @accepts(line.amount)
  claim @total(shift) == @total(old shift) + line.amount
  claim identical(@cleared(shift), @cleared(old shift))

  match self {
    :parcels => shift.parcels.push(Payment { amount: line.amount, label: line.label })
    :payouts => shift.payouts.push(Payment { amount: line.amount, label: line.label })
    :slips => shift.slips.push(line.amount)
  }
}

// Does nothing unless `line` is still at that place, since another tab may have changed the list.
pub fn Tally.remove(self, edit shift: Shift, at: Size, line: Line) {
  spec before = @lines(old shift)
  claim @lines(shift) == if before.get(at) == line { before.without(at) } else { before }
  claim identical(@cleared(shift), @cleared(old shift))

  if @lines(shift).get(at) != line { return }
  match self {
    :parcels => _ = shift.parcels.remove(at)
    :payouts => _ = shift.payouts.remove(at)
    :slips => _ = shift.slips.remove(at)
  }
}

// Takes the line at `at` out of one shift, and puts it at `place` in the other.
pub fn Tally.transfer(self, edit from: Shift, at: Size, edit to: Shift, place: Size) {
  require at < @lines(from).size and place <= @lines(to).size
  claim identical(@cleared(from), @cleared(old from))
  claim identical(@cleared(to), @cleared(old to))
  claim takings(from) + takings(to) == takings(old from) + takings(old to)

  match self {
    :parcels => to.parcels.insert(place, from.parcels.remove(at))
    :payouts => to.payouts.insert(place, from.payouts.remove(at))
    :slips => to.slips.insert(place, from.slips.remove(at))
  }
}

// All of a shift apart from this list, so that a claim can say that nothing else changes.
pub spec fn Tally.cleared(self, shift: Shift) -> Shift {
  match self {
    :parcels => Shift { ..shift, parcels: [] }
    :payouts => Shift { ..shift, payouts: [] }
    :slips => Shift { ..shift, slips: [] }
  }
}
