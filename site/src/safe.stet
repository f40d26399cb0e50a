// What's in the safe, and the plan for its next trip to the bank.
import ./bag { Bag, bag_of, with_bags }
import ./cash { piles_in }
import ./cash_up { share_out }
import ./change_order { OrderLine, change_order }
import ./money { Currency }
import ./plan { Choices, Move, Stock, count_in, plan }
import ./shift { Shift }

pub data Safe { waiting: List<Bag>, stock: Stock }

pub fn safe_of(shifts: [Shift]) -> Safe {
  waiting = shifts.filter(shift => shift.is_counted()).map(bag_of)
  stock = with_bags(Stock(), waiting)
  Safe { waiting, stock }
}

pub fn Safe.next_moves(self, currency: Currency, choices: Choices) -> List<Move> {
  order = @waiting.last().map(bag => order_of(bag.shift)) else []
  plan(currency.pieces(), @stock, order, choices)
}

fn order_of(shift: Shift) -> List<OrderLine> {
  change_order(piles_in(share_out(shift), :drawer), shift.usual, shift.to_leave)
}

pub fn left_after(take stock: Stock, moves: [Move]) -> Stock {
  for move in moves {
    stock[move.piece] = count_in(stock, move.piece) - move.taken()
  }

  stock
}
