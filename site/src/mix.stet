// Chooses which coins and bills make up the drawer, once its amount has been settled.
import ./cash { Pile, Share, in_drawer, in_envelope, is_split_of }
import ./money { Amount, Count, Currency, Piece, max_count }
import ./search { make_exactly, makes }

// How many of each piece the shop likes to open with.
pub type Mix = Map<Piece, Count>

pub fn usual_mix(currency: Currency) -> Mix {
  Map.of(currency.pieces().filter(piece => piece.usual > 0), piece => (piece, piece.usual))
}

// Moves pieces between the three places without changing what any of them holds in all. The drawer
// gets as much of the usual mix as it can, smallest pieces first, since those run out first. It
// makes up the rest with small bills, and then with large coins.
pub fn with_useful_drawer(take shares: List<Share>, piles: [Pile], usual: Mix) -> List<Share> {
  proved require is_split_of(shares, piles)
  claim makes(result, piles, in_envelope(old shares), in_drawer(old shares))

  spec start = shares
  var floors = List<Count>.filled(piles.size, 0)
  for (at, wish) in wishes(piles, usual) {
    invariant makes(shares, piles, in_envelope(start), in_drawer(start))

    floors[at] = keep_more(edit shares, piles, floors, at, wish)
  }

  shares
}

// Which pile to keep how many of, with the most pressing wish first.
fn wishes(piles: [Pile], usual: Mix) -> List<(Size, Count)> {
  var for_mix = List<(Size, Count)>(), bills = List<(Size, Count)>(), coins = List<(Size, Count)>()
  for at, pile in reverse piles {
    wanted = usual.get(pile.piece) else continue
    if wanted == 0 { continue }
    for_mix.push((at, wanted))
    if pile.piece.is_bill() { bills.push((at, max_count)) } else { coins.push((at, max_count)) }
  }

  for_mix + bills + coins.reversed()
}

// Gets as many as it can of one pile into the drawer, up to `wish`, and returns how many. No other
// pile falls below its floor.
fn keep_more(
  edit shares: List<Share>,
  piles: [Pile],
  floors: [Count],
  at: Size,
  wish: Count,
) -> Count {
  proved require is_split_of(shares, piles)
  claim makes(shares, piles, in_envelope(old shares), in_drawer(old shares))

  (envelope, drawer) = (cash.worth_in(shares, :envelope), cash.worth_in(shares, :drawer))
  var possible = min(shares[at].drawer, wish), most = min(piles[at].count, wish)
  var raised: List<Count> = floors
  while possible < most {
    invariant makes(shares, piles, envelope, drawer)

    middle = (possible + most + 1) / 2
    raised[at] = middle
    if make_with_floors(piles, raised, envelope, drawer) is some(found) {
      shares = found
      possible = middle
    } else {
      most = middle - 1
    }
  }

  possible
}

// Sets each pile's floor aside for the drawer, and makes the two amounts with what remains.
fn make_with_floors(piles: [Pile], floors: [Count], envelope: Int, drawer: Int) -> List<Share>? {
  require floors.size == piles.size
  claim if result is some(shares) { makes(shares, piles, envelope, drawer) }

  var remaining = List<Pile>(), set_aside = 0
  for at, pile in piles {
    invariant remaining.size == at and set_aside == floors_worth(piles, floors, at)
    invariant every i, rest in remaining {
      rest.piece == piles[i].piece and rest.count + floors[i] == piles[i].count
    }

    remaining.push(Pile { ..pile, count: pile.count - floors[at] })
    set_aside += floors[at] * pile.piece.face
  }

  found = try make_exactly(remaining, envelope, drawer - set_aside)
  var shares = List<Share>()
  for at, share in found {
    invariant is_split_of(shares, piles[..at]) and in_envelope(shares) == in_envelope(found[..at])
    invariant in_drawer(shares) == in_drawer(found[..at]) + floors_worth(piles, floors, at)

    shares.push(Share { ..share, drawer: share.drawer + floors[at] })
  }

  shares
}

// What the floors of the first `size` piles come to.
spec fn floors_worth(piles: [Pile], floors: [Count], size: Int) -> Int {
  if size <= 0 or size > min(piles.size, floors.size) { return 0 }
  floors_worth(piles, floors, size - 1) + floors[size - 1] * piles[size - 1].piece.face
}
