import ./helpers { amounts_of, piles_of }
import ./split { split }

fn dollars(counts: [(Piece, Count)], parcels: Int, to_leave: Amount) -> List<Share> {
  piles = piles_of(counts)
  with_useful_drawer(split(piles, parcels, to_leave), piles, usual_mix(:usd))
}

fn drawer_of(shares: [Share]) -> List<Int> { shares.map(share => share.drawer) }

test "a drawer with plenty of everything is left with the usual mix" (currency: Currency) {
  piles = currency.pieces().map(piece => Pile { piece, count: 90 })
  shares = split(piles, 4321, currency.usual_opening())
  kept = drawer_of(with_useful_drawer(shares, piles, usual_mix(currency)))
  expect kept == currency.pieces().map(piece => Int(piece.usual))
}

test "what's missing is made up with the smallest bills, and large ones go to the bank" {
  shares = dollars(
    [
      (:usd_100_bill, 2), (:usd_50_bill, 1), (:usd_20_bill, 9), (:usd_10_bill, 9),
      (:usd_5_bill, 14), (:usd_1_bill, 52),
    ],
    0,
    20_000,
  )

  // There are no coins, so $25 is missing. Five more $1s and four more $5s make it up.
  expect drawer_of(shares) == [0, 0, 2, 4, 14, 50]
}

test "a small opening amount goes on small change first" {
  shares =
    dollars([(:usd_20_bill, 5), (:usd_5_bill, 9), (:usd_1_bill, 12), (:usd_25_cent, 13)], 0, 4000)
  expect drawer_of(shares) == [0, 5, 12, 12]
}

test "the envelope gives up its small bills if a large one will do" {
  shares = dollars([(:usd_50_bill, 1), (:usd_10_bill, 5)], 5000, 5000)
  expect drawer_of(shares) == [0, 5]
}

type Plenty = Int where 0 <= it <= 300

test "any till keeps its amounts" (
  currency: Currency,
  counts: [Plenty; 14],
  parcels: u16,
  to_leave: u16,
) {
  pieces = currency.pieces()
  piles = List.filled_by(pieces.size, i => Pile { piece: pieces[i], count: counts[i] })
  shares = split(piles, parcels, to_leave)
  expect amounts_of(with_useful_drawer(shares, piles, usual_mix(currency))) == amounts_of(shares)
}

test "scarce quarters aren't banked to make room for dimes that are to spare" {
  counts: List<(Piece, Count)> = [(:usd_5_bill, 9), (:usd_25_cent, 16), (:usd_10_cent, 70)]
  expect drawer_of(dollars(counts, 0, 2000)) == [2, 16, 60]
}
