import time
import ./cash { Pile, Share }
import ./money { Count, Currency, Piece }
import ./plan { Choices }
import ./safe { safe_of }
import ./shift { Shift }
import ./trips { Trip, Trips }

// Small enough that a test can try every way of sharing out a drawer.
pub type Few = Int where 0 <= it <= 4

pub fn piles_of(counts: [(Piece, Count)]) -> List<Pile> {
  counts.map(((piece, count)) => Pile { piece, count })
}

// Six neighboring kinds of piece, such as the euro's from €2 down to 5c.
pub fn small_drawer(currency: Currency, first: Few, counts: [Few; 6]) -> List<Pile> {
  pieces = currency.pieces()
  from = min(first * 2, pieces.size - 6)
  List.filled_by(6, i => Pile { piece: pieces[from + i], count: counts[i] })
}

// The slow model: every pair of amounts that the envelope and the drawer could be given.
pub fn all_pairs(piles: [Pile]) -> Set<(Int, Int)> {
  var pairs = Set.of([(0, 0)])
  for pile in piles {
    for _ in 0..pile.count {
      for (envelope, drawer) in copy pairs {
        pairs.add((envelope + pile.piece.face, drawer))
        pairs.add((envelope, drawer + pile.piece.face))
      }
    }
  }

  pairs
}

pub fn amounts_of(shares: [Share]) -> (Int, Int) {
  (shares.sum(it => it.envelope * it.piece.face), shares.sum(it => it.drawer * it.piece.face))
}

pub fn day(text: Str) -> time.Date { time.Date.parse(text) else panic("that's not a date") }

// It opened with $200 and sold $312.75 for cash and $60 on cards, and it balances.
pub fn balanced_shift() -> Shift {
  counts: List<(Piece, Count)> = [
    (:usd_100_bill, 1), (:usd_20_bill, 15), (:usd_5_bill, 16), (:usd_1_bill, 30),
    (:usd_25_cent, 11),
  ]
  Shift {
    ..Shift.first("a", day("2027-01-08"), :usd, 20_000),
    counts: Map.of(counts, count => count),
    register_cash: 31_275,
    register_card: 6000,
    slips: [1840, 4160],
  }
}

// A balanced shift whose id is its name.
pub fn named(name: Str, date: Str, number: Int) -> Shift {
  Shift { ..balanced_shift(), id: name, name, date: day(date), number }
}

// The trip that follows the others, with change. If it's the first, it may start shift "after-1".
pub fn trip_after(shifts: [Shift], trips: Trips) -> Trip {
  number = trips.all.size + 1
  safe_of(shifts, trips).next_trip(shifts, Choices {}, number, day("2027-01-09"), "after-{number}")
    else panic("that trip was refused")
}

// The balanced shift's trip. Its bag has a $100 bill, ten $20 bills, two $5, two $1 and three 25¢.
pub fn first_trip() -> Trip { trip_after([balanced_shift()], Trips.of([])) }
