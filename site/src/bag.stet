// A shift's bank bag, which goes in the safe.
import json { Json }
import ./cash { Pile, piles_in, total }
import ./cash_up { paid, share_out }
import ./money { Piece }
import ./plan { Stock, count_in }
import ./shift { Shift }

// `piles` leaves out the kinds that it has none of.
pub data Bag { shift: Shift, piles: List<Pile> }

pub Bag is Json

pub fn bag_of(shift: Shift) -> Bag {
  claim identical(result.shift, shift)
  claim result.piles == piles_in(share_out(shift), :bank).filter(pile => pile.count > 0)

  // Parcel money never enters the safe.
  claim total(result.piles) <= max(0, total(shift.piles()) - paid(shift.parcels))

  Bag { shift, piles: piles_in(share_out(shift), :bank).filter(pile => pile.count > 0) }
}

pub fn with_bags(take stock: Stock, bags: [Bag]) -> Stock {
  claim every piece: Piece {
    count_in(result, piece) == count_in(old stock, piece) + bagged(bags, piece)
  }

  for bag in bags {
    for pile in bag.piles { stock[pile.piece] = count_in(stock, pile.piece) + pile.count }
  }

  stock
}

// How many of one kind these bags hold.
pub spec fn bagged(bags: [Bag], piece: Piece) -> Int {
  bags.sum(bag => bag.piles.sum(pile => if pile.piece == piece { pile.count } else { 0 }))
}
