// What's in the safe, and its next trip to the bank.
import time
import ./bag { Bag, bag_of, bagged, with_bags }
import ./cash { piles_in }
import ./cash_up { share_out }
import ./change_order { OrderLine, change_order }
import ./dating
import ./ledger { next_shift }
import ./money { Currency, Piece }
import ./plan { Choices, PlanRow, Stock, change_of, count_in, left_after, plan, taken }
import ./shift { Shift }
import ./trips { Trip, Trips }

pub data Safe { waiting: List<Bag>, stock: Stock }

pub fn safe_of(shifts: [Shift], trips: Trips) -> Safe {
  claim result.waiting
    == shifts.filter(shift => shift.is_counted() and not trips.is_closed(shift.id)).map(bag_of)

  // All the bags equal the safe plus what the trips took out.
  claim every piece: Piece {
    bagged(result.waiting, piece) + trips.all.sum(trip => bagged(trip.bags, piece))
      == count_in(result.stock, piece) + trips.all.sum(trip => taken(trip.rows, piece))
  }

  waiting = shifts.filter(shift => shift.is_counted() and not trips.is_closed(shift.id)).map(bag_of)
  stock = with_bags(trips.left, waiting)
  Safe { waiting, stock }
}

pub fn Safe.next_plan(self, currency: Currency, choices: Choices) -> List<PlanRow> {
  order = if @waiting.last() is some(bag) { order_of(bag.shift) } else { [] }
  plan(currency.pieces(), @stock, order, choices)
}

fn order_of(shift: Shift) -> List<OrderLine> {
  change_order(piles_in(share_out(shift), :drawer), shift.usual, shift.to_leave)
}

pub fn Safe.after(self, rows: [PlanRow]) -> Stock {
  left_after(@stock, rows) else panic("a plan only takes what's there")
}

pub type Refusal = not_filled_in(List<Shift>) | takes_nothing

pub fn Safe.refusal(self, rows: [PlanRow]) -> Refusal? {
  claim (result is none)
    == ((every bag in @waiting { bag.shift.can_be_checked() })
      and any row in rows { row.taken() > 0 })

  unfinished = @waiting.filter(bag => not bag.shift.can_be_checked())
  if not unfinished.is_empty() { return :not_filled_in(unfinished.map(bag => bag.shift)) }
  if rows.any(row => row.taken() > 0) { none } else { :takes_nothing }
}

// Returns none if it's refused. `shifts` are in order, and `new_id` is for one that it may start.
pub fn Safe.next_trip(
  self,
  shifts: [Shift],
  choices: Choices,
  number: Int,
  today: time.Date,
  new_id: Str,
) -> Trip? {
  require not shifts.is_empty()
  spec last = shifts[shifts.size - 1]
  spec planned = @next_plan(last.currency, choices)
  claim (result is none) == (@refusal(planned) is not none)
  claim if result is some(trip) {
    trip.bags == @waiting and trip.rows == planned and trip.date == today
  }

  // Change never goes in a drawer that has been counted without it.
  claim if result is some(trip) {
    if trip.change_for is some(shift) {
      not shift.is_counted() and shift.id == if last.is_counted() { new_id } else { last.id[..] }
    } else {
      change_of(trip.rows) == 0
    }
  }

  latest = shifts[shifts.size - 1]
  rows = @next_plan(latest.currency, choices)
  if @refusal(rows) is not none { return none }

  var change_for: Shift? = none
  if change_of(rows) != 0 {
    change_for = if latest.is_counted() {
      dating.started_by_trip(next_shift(shifts, new_id, today))
    } else {
      latest
    }
  }

  Trip { number, date: today, currency: latest.currency, bags: @waiting, rows, change_for }
}
