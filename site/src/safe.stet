// What's in the safe, and its next trip to the bank.
import time
import ./bag { Bag, bag_of, bagged, with_bags }
import ./cash { piles_in }
import ./cash_up { share_out }
import ./change_order { OrderLine, change_order }
import ./dating
import ./ledger { next_shift }
import ./money { Currency, Piece }
import ./plan { Choices, Move, Stock, change_of, count_in, left_after, plan, taken }
import ./shift { Shift }
import ./trips { Trip, Trips }

pub data Safe { waiting: List<Bag>, stock: Stock }

pub fn safe_of(shifts: [Shift], trips: Trips) -> Safe {
  claim result.waiting
    == shifts.filter(shift => shift.is_counted() and not trips.is_closed(shift.id)).map(bag_of)

  // All the bags equal the safe plus what the trips took out.
  claim every piece: Piece {
    bagged(result.waiting, piece) + trips.all.sum(trip => bagged(trip.bags, piece))
      == count_in(result.stock, piece) + trips.all.sum(trip => taken(trip.moves, piece))
  }

  waiting = shifts.filter(shift => shift.is_counted() and not trips.is_closed(shift.id)).map(bag_of)
  stock = with_bags(trips.left, waiting)
  Safe { waiting, stock }
}

pub fn Safe.next_moves(self, currency: Currency, choices: Choices) -> List<Move> {
  order = if @waiting.last() is some(bag) { order_of(bag.shift) } else { [] }
  plan(currency.pieces(), @stock, order, choices)
}

fn order_of(shift: Shift) -> List<OrderLine> {
  change_order(piles_in(share_out(shift), :drawer), shift.usual, shift.to_leave)
}

pub fn Safe.after(self, moves: [Move]) -> Stock {
  left_after(@stock, moves) else panic("a plan only takes what's there")
}

pub type Refusal = not_filled_in(List<Shift>) | takes_nothing

pub fn Safe.refusal(self, moves: [Move]) -> Refusal? {
  claim (result is none)
    == ((every bag in @waiting { bag.shift.can_be_checked() })
      and any move in moves { move.taken() > 0 })

  unfinished = @waiting.filter(bag => not bag.shift.can_be_checked())
  if not unfinished.is_empty() { return :not_filled_in(unfinished.map(bag => bag.shift)) }
  if moves.any(move => move.taken() > 0) { none } else { :takes_nothing }
}

// Returns none if it's refused. `shifts` are in order, and `new_id` is for one that it may start.
pub fn Safe.next_trip(
  self,
  shifts: [Shift],
  choices: Choices,
  number: Int,
  today: time.Date,
  new_id: Str,
) -> Trip? {
  require not shifts.is_empty()
  spec last = shifts[shifts.size - 1]
  spec planned = @next_moves(last.currency, choices)
  claim (result is none) == (@refusal(planned) is not none)
  claim if result is some(trip) {
    trip.bags == @waiting and trip.moves == planned and trip.date == today
  }

  // Change never goes in a drawer that has been counted without it.
  claim if result is some(trip) {
    if trip.change_for is some(shift) {
      not shift.is_counted() and shift.id == if last.is_counted() { new_id } else { last.id[..] }
    } else {
      change_of(trip.moves) == 0
    }
  }

  latest = shifts[shifts.size - 1]
  moves = @next_moves(latest.currency, choices)
  if @refusal(moves) is not none { return none }

  var change_for: Shift? = none
  if change_of(moves) != 0 {
    change_for = if latest.is_counted() {
      dating.started_by_trip(next_shift(shifts, new_id, today))
    } else {
      latest
    }
  }

  Trip { number, date: today, currency: latest.currency, bags: @waiting, moves, change_for }
}
