import sim
import ./helpers { Few, amounts_of, piles_of, small_drawer }
import ./split { split }

fn dollars(counts: [(Piece, Count)], parcels: Int, to_leave: Amount) -> List<Share> {
  piles = piles_of(counts)
  with_useful_drawer(split(piles, parcels, to_leave), piles, usual_mix(:usd))
}

fn drawer_of(shares: [Share]) -> List<Int> { shares.map(share => share.drawer) }

test "a drawer with plenty of everything is left with the usual mix" (currency: Currency) {
  piles = currency.pieces().map(piece => Pile { piece, count: 90 })
  shares = split(piles, 4321, currency.usual_opening())
  kept = drawer_of(with_useful_drawer(shares, piles, usual_mix(currency)))
  expect kept == currency.pieces().map(piece => Int(piece.usual))
}

test "what's missing is made up with the smallest bills, and large ones go to the bank" {
  shares = dollars(
    [
      (:usd_100_bill, 2), (:usd_50_bill, 1), (:usd_20_bill, 9), (:usd_10_bill, 9),
      (:usd_5_bill, 14), (:usd_1_bill, 52),
    ],
    0,
    20_000,
  )

  // There are no coins, so $25 is missing. Five more $1s and four more $5s make it up.
  expect drawer_of(shares) == [0, 0, 2, 4, 14, 50]
}

test "a small opening amount goes on small change first" {
  shares =
    dollars([(:usd_20_bill, 5), (:usd_5_bill, 9), (:usd_1_bill, 12), (:usd_25_cent, 13)], 0, 4000)
  expect drawer_of(shares) == [0, 5, 12, 12]
}

test "the envelope gives up its small bills if a large one will do" {
  shares = dollars([(:usd_50_bill, 1), (:usd_10_bill, 5)], 5000, 5000)
  expect drawer_of(shares) == [0, 5]
}

type Plenty = Int where 0 <= it <= 300

test "any till keeps its amounts" (
  currency: Currency,
  counts: [Plenty; 14],
  parcels: u16,
  to_leave: u16,
) {
  pieces = currency.pieces()
  piles = List.filled_by(pieces.size, i => Pile { piece: pieces[i], count: counts[i] })
  shares = split(piles, parcels, to_leave)
  expect amounts_of(with_useful_drawer(shares, piles, usual_mix(currency))) == amounts_of(shares)
}

test "scarce quarters aren't banked to make room for dimes that are to spare" {
  counts: List<(Piece, Count)> = [(:usd_5_bill, 9), (:usd_25_cent, 16), (:usd_10_cent, 70)]
  expect drawer_of(dollars(counts, 0, 2000)) == [2, 16, 60]
}

test "with no more bills to spare, the rest is made up with the largest coins" {
  counts: List<(Piece, Count)> = [(:usd_25_cent, 99), (:usd_10_cent, 99), (:usd_5_cent, 99)]
  expect drawer_of(dollars(counts, 0, 2550)) == [64, 70, 50]
}

test "£20 bills are kept before £50s, though neither is in the usual mix" {
  piles = piles_of([
    (:gbp_50_bill, 2), (:gbp_20_bill, 12), (:gbp_10_bill, 3), (:gbp_5_bill, 6), (:gbp_1_coin, 40),
  ])
  shares = with_useful_drawer(split(piles, 0, 20_000), piles, usual_mix(:gbp))
  expect drawer_of(shares) == [0, 5, 3, 6, 40]
}

test "a shop with no usual mix still opens with change, and not with two $100 bills" {
  piles = piles_of([(:usd_100_bill, 2), (:usd_5_bill, 30), (:usd_1_bill, 60)])
  expect drawer_of(with_useful_drawer(split(piles, 0, 20_000), piles, Mix())) == [0, 28, 60]
}

// The slow model's score for a drawer. Of two lists, the greater is the more useful.
fn usefulness(shares: [Share], usual: Mix) -> List<Int> {
  var enough_of = List<Int>(), usual_of = List<Int>(), bills = List<Int>(), coins = List<Int>()
  var others = List<Int>()
  for share in shares.sorted_by(share => (share.piece.face, share.piece.is_bill())) {
    wanted = usual.get(share.piece) else 0
    if wanted == 0 {
      others.push(share.drawer)
      continue
    }

    enough_of.push(min(share.drawer, wanted - wanted / 3))
    usual_of.push(min(share.drawer, wanted))
    if share.piece.is_bill() { bills.push(share.drawer) } else { coins.insert(0, share.drawer) }
  }

  enough_of + usual_of + bills + coins + others
}

// Every way to share out the piles that puts just these amounts in the envelope and the drawer.
fn all_splits(piles: [Pile], envelope: Int, drawer: Int) -> List<List<Share>> {
  if envelope < 0 or drawer < 0 or envelope + drawer > cash.worth(piles) { return [] }
  Pile { piece, count } = piles.first() else return [[]]
  var splits = List<List<Share>>()
  for sealed in 0..=count {
    for kept in 0..=count - sealed {
      share = Share { piece, envelope: sealed, drawer: kept, bank: count - sealed - kept }
      rests = all_splits(piles[1..], envelope - sealed * piece.face, drawer - kept * piece.face)
      splits += rests.map(rest => [share] + rest)
    }
  }

  splits
}

test "no split of a small till has a more useful drawer" (
  currency: Currency,
  first: Few,
  counts: [Few; 6],
  wanted: [Few; 6],
) {
  piles = small_drawer(currency, first, counts)
  var usual = Mix()
  for at, pile in piles { usual[pile.piece] = wanted[at] }

  half = cash.worth(piles) / 2 + 1
  shares = split(piles, Sim.below(half), Sim.below(half))
  (envelope, drawer) = amounts_of(shares)
  best = all_splits(piles, envelope, drawer).map(other => usefulness(other, usual)).max()
  expect best == usefulness(with_useful_drawer(shares, piles, usual), usual)
}

test "a full till that lacks something gets the same mix, however it was first shared out" (
  currency: Currency,
) {
  usual = usual_mix(currency)
  piles = currency.pieces().map(piece => Pile { piece, count: Sim.below(piece.usual * 3 / 2 + 4) })
  by_hand = piles.map(pile => {
    envelope = Sim.below(pile.count / 4 + 1)
    drawer = Sim.below(pile.count - envelope + 1)
    Share { piece: pile.piece, envelope, drawer, bank: pile.count - envelope - drawer }
  })

  (envelope, drawer) = amounts_of(by_hand)
  chosen = usefulness(with_useful_drawer(split(piles, envelope, drawer), piles, usual), usual)
  expect chosen >= usefulness(by_hand, usual)
  expect chosen == usefulness(with_useful_drawer(by_hand, piles, usual), usual)
}
