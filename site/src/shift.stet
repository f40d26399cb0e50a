// Everything that's typed in for one shift.
import json { Json }
import time
import ./cash { Pile }
import ./mix { Mix, usual_mix }
import ./money { Amount, Count, Currency, NetAmount, Piece }

// A payment that didn't go through the register.
pub data Payment { amount: Amount, label: Text = "" }

// A shift has its own copy of the shop's habits, so changing them never rewrites an earlier one.
pub data Shift {
  id: Text,
  date: time.Date,
  // Puts the shifts of one day in order.
  number: Int,
  name: Text,
  // Whether its date moves forward to today, which only dating.stet reads or sets.
  // - true: a trip started it, and it has never been counted, renamed or redated.
  // - false: it has been counted, renamed or redated.
  // - none: neither has been recorded. It stays put, unless an older till's trip started it.
  follows_today: Bool? = none,
  currency: Currency,
  opening: Amount,
  to_leave: Amount,
  usual: Mix,
  counts: Map<Piece, Count> = Map(),
  register_cash: NetAmount? = none,
  register_card: NetAmount? = none,
  slips: List<NetAmount> = [],
  parcels: List<Payment> = [],
  payouts: List<Payment> = [],
  // Cash that was put in the drawer, or taken from it, to settle up with the courier.
  from_courier: Amount = 0,
  to_courier: Amount = 0,
  // The change that trips to the bank put in the drawer. It's saved with them, and not here.
  change_put_in: Size = 0,
  note: Text = "",
}

pub Payment is Json
pub Shift is Json { skip change_put_in }

pub fn Shift.first(id: Str, date: time.Date, currency: Currency, opening: Amount) -> Shift {
  Shift {
    id,
    date,
    number: 1,
    name: "Shift 1",
    currency,
    opening,
    to_leave: opening,
    usual: usual_mix(currency),
  }
}

pub fn Shift.as_saved(self) -> Shift { Shift { ..self, change_put_in: 0 } }

pub fn Shift.count_of(self, piece: Piece) -> Count { @counts.get(piece) else 0 }

// A count of none makes the cell blank again, which isn't the same as having counted zero.
pub fn Shift.set_count(edit self, piece: Piece, count: Count?) {
  if count is some(number) { @counts[piece] = number } else { _ = @counts.swap_remove(piece) }
}

pub fn Shift.piles(self) -> List<Pile> {
  claim every pile in result { pile.count == (@counts.get(pile.piece) else 0) }
  claim result.map(pile => pile.piece) == @currency.pieces()

  @currency.pieces().map(piece => Pile { piece, count: @count_of(piece) })
}

pub fn Shift.is_counted(self) -> Bool { not @counts.is_empty() }

// Until then, any difference would only be what hasn't been typed yet.
pub fn Shift.can_be_checked(self) -> Bool {
  @is_counted() and @register_cash is not none and (@register_card is not none or @slips.is_empty())
}
