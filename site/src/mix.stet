// Chooses which coins and bills make up the drawer, once its amount has been settled.
import ./cash { Pile, Share, in_drawer, in_envelope, is_split_of, total }
import ./money { Amount, Count, Currency, Piece, max_count }
import ./search { can_make, make_exactly, makes }

part proofs/mix

// How many of each piece the shop likes to open with.
pub type Mix = Map<Piece, Count>

pub fn usual_mix(currency: Currency) -> Mix {
  Map.of(currency.pieces().filter(piece => piece.usual > 0), piece => (piece, piece.usual))
}

// With two thirds of its usual number, a pile isn't running low.
pub fn enough(usual: Count) -> Count { (usual * 2).ceil_div(3) }

// What's asked of the drawer, from the most pressing to the least.
type Need = enough | usual | spare_bills | spare_coins | other_kinds

// To keep `count` of the pile at this place.
data Wish { need: Need, at: Size, count: Count }

// Moves pieces between the three places without changing what any of them holds in all. The drawer
// first gets enough of each kind, and then the rest of the usual mix, each time starting with the
// smallest. It makes up what's missing with small bills, and then with large coins. Kinds outside
// the usual mix come last, from the smallest.
pub fn with_useful_drawer(take shares: List<Share>, piles: [Pile], usual: Mix) -> List<Share> {
  proved require is_split_of(shares, piles) and total(piles) <= Int.max_value()
  claim makes(result, piles, in_envelope(old shares), in_drawer(old shares))
  claim has_most_useful_drawer(result, piles, usual)
  claim keeps_needed_change(result, piles, usual)
  claim keeps_no_needless_large_piece(result, piles, usual)

  spec envelope = in_envelope(shares)
  spec drawer = in_drawer(shares)
  var floors = List<Count>.filled(piles.size, 0)
  all_wishes = wishes(piles, usual)
  for done, wish in all_wishes {
    invariant makes(shares, piles, envelope, drawer) and keeps(shares, floors)

    // Keeping the floors is just what it takes to do best on the wishes so far.
    invariant floors_lead(floors, all_wishes[..done], piles, envelope, drawer)

    kept = keep_more(edit shares, piles, floors, wish)

    // No split does better on this wish, so its floor can be raised without losing the best.
    proof raised_floors_lead(floors, all_wishes[..done + 1], kept, piles, envelope, drawer)
    floors[wish.at] = kept
  }

  proof leader_is_most_useful(shares, piles, usual, all_wishes)
  proof useful_drawer_has_its_change(shares, piles, usual)
  shares
}

// Which pile to keep how many of, with the most pressing wish first.
fn wishes(piles: [Pile], usual: Mix) -> List<Wish> {
  claim are_sound(result, piles, usual)
  claim are_in_order(result)
  claim are_complete(result, piles, usual)

  wishes_for_usual_kinds(piles, usual) + wishes_for_other_kinds(piles, usual)
}

fn wishes_for_usual_kinds(piles: [Pile], usual: Mix) -> List<Wish> {
  claim are_sound(result, piles, usual)
  claim are_in_order(result)
  claim every need: Need {
    need == :other_kinds or lists_every(result, need, piles, usual)
  }

  claim every wish in result { wish.need != :other_kinds }

  var as_usual = List<Wish>()
  for at, pile in reverse piles {
    invariant are_in_order(as_usual)
    invariant every wish in as_usual { wish.need == :usual and at <= wish.at < piles.size }
    invariant every place in at..piles.size {
      if (usual.get(piles[place].piece) else 0) > 0 {
        any wish in as_usual { wish.at == place }
      }
    }

    if usual.get(pile.piece) is some(count) and count > 0 {
      as_usual.push(Wish { need: :usual, at, count })
    }
  }

  at_least = as_usual.map(wish => Wish { ..wish, need: :enough, count: enough(wish.count) })
  bills = as_usual
    .filter(wish => piles[wish.at].piece.is_bill())
    .map(wish => Wish { ..wish, need: :spare_bills, count: max_count })
  coins = as_usual
    .filter(wish => not piles[wish.at].piece.is_bill())
    .map(wish => Wish { ..wish, need: :spare_coins, count: max_count })
  prove are_in_order(at_least) and are_in_order(bills) and are_in_order(coins.reversed())
  prove lists_every(at_least, :enough, piles, usual)
  prove lists_every(as_usual, :usual, piles, usual)
  prove lists_every(bills, :spare_bills, piles, usual)
  prove lists_every(coins.reversed(), :spare_coins, piles, usual)
  at_least + as_usual + bills + coins.reversed()
}

fn wishes_for_other_kinds(piles: [Pile], usual: Mix) -> List<Wish> {
  claim are_sound(result, piles, usual) and are_in_order(result)
  claim lists_every(result, :other_kinds, piles, usual)
  claim every wish in result { wish.need == :other_kinds }

  var others = List<Wish>()
  for at, pile in reverse piles {
    invariant every wish in others { wish.need == :other_kinds and at <= wish.at < piles.size }

    if (usual.get(pile.piece) else 0) == 0 {
      others.push(Wish { need: :other_kinds, at, count: max_count })
    }
  }

  others
}

// Gets as many as it can of one pile into the drawer, up to the wish, and returns how many. No
// other pile falls below its floor.
fn keep_more(edit shares: List<Share>, piles: [Pile], floors: [Count], wish: Wish) -> Count {
  proved require is_split_of(shares, piles) and keeps(shares, floors) and wish.at < piles.size
  proved require total(piles) <= Int.max_value()
  claim makes(shares, piles, in_envelope(old shares), in_drawer(old shares))
  claim keeps(shares, floors) and floors[wish.at] <= result <= shares[wish.at].drawer
  claim result <= max(floors[wish.at], wish.count)
  claim every other: List<Share> {
    if makes(other, piles, in_envelope(shares), in_drawer(shares)) and keeps(other, floors) {
      min(other[wish.at].drawer, wish.count) <= result
    }
  }

  (envelope, drawer) = (cash.worth_in(shares, :envelope), cash.worth_in(shares, :drawer))
  var possible = max(floors[wish.at], min(shares[wish.at].drawer, wish.count))
  var most = min(piles[wish.at].count, wish.count)
  var raised: List<Count> = floors
  while possible < most {
    invariant makes(shares, piles, envelope, drawer) and keeps(shares, floors)
    invariant floors[wish.at] <= possible <= shares[wish.at].drawer
    invariant raised.size == floors.size
      and every i, floor in floors { i == wish.at or raised[i] == floor }

    // Every number above `most` has been ruled out.
    invariant every other: List<Share> {
      if makes(other, piles, envelope, drawer) and keeps(other, floors) {
        min(other[wish.at].drawer, wish.count) <= most
      }
    }

    middle = (possible + most + 1) / 2
    raised[wish.at] = middle
    if make_with_floors(piles, raised, envelope, drawer) is some(found) {
      shares = found
      possible = middle
    } else {
      most = middle - 1
    }
  }

  possible
}

// Sets each pile's floor aside for the drawer, and makes the two amounts with what remains.
fn make_with_floors(piles: [Pile], floors: [Count], envelope: Int, drawer: Int) -> List<Share>? {
  require floors.size == piles.size
  proved require total(piles) <= Int.max_value() and drawer >= 0
  proved require every i, floor in floors { floor <= piles[i].count }
  claim if result is some(shares) {
    makes(shares, piles, envelope, drawer) and keeps(shares, floors)
  }

  claim if result is none {
    every other: List<Share> {
      not (makes(other, piles, envelope, drawer) and keeps(other, floors))
    }
  }

  var remaining = List<Pile>(), set_aside = 0
  for at, pile in piles {
    invariant remaining.size == at and set_aside == floors_worth(piles, floors, at)
    invariant 0 <= set_aside <= total(piles[..at])
    invariant every i, rest in remaining {
      rest.piece == piles[i].piece and rest.count + floors[i] == piles[i].count
    }

    remaining.push(Pile { ..pile, count: pile.count - floors[at] })
    set_aside += floors[at] * pile.piece.face
  }

  proof floors_lose_no_split(piles, floors, remaining)
  found = try make_exactly(remaining, envelope, drawer - set_aside)
  var shares = List<Share>()
  for at, share in found {
    invariant is_split_of(shares, piles[..at]) and in_envelope(shares) == in_envelope(found[..at])
    invariant in_drawer(shares) == in_drawer(found[..at]) + floors_worth(piles, floors, at)
    invariant keeps(shares, floors[..at])

    shares.push(Share { ..share, drawer: share.drawer + floors[at] })
  }

  shares
}

// The rest of this file is the vocabulary of the claims.

// Any other split of the same amounts that does better for one need does worse for a more pressing
// one.
pub spec fn has_most_useful_drawer(shares: [Share], piles: [Pile], usual: Mix) -> Bool {
  every other: List<Share> {
    if makes(other, piles, in_envelope(shares), in_drawer(shares)) {
      every need: Need {
        every at, share in shares {
          if met(other[at], need, usual) > met(share, need, usual) {
            falls_short_before(other, shares, usual, need, at)
          }
        }
      }
    }
  }
}

spec fn falls_short_before(
  other: [Share],
  shares: [Share],
  usual: Mix,
  need: Need,
  at: Int,
) -> Bool {
  other.size == shares.size and any earlier: Need {
    any place, share in shares {
      is_more_pressing(earlier, place, need, at)
        and met(other[place], earlier, usual) < met(share, earlier, usual)
    }
  }
}

// How many of a share's pieces in the drawer count toward a need.
spec fn met(share: Share, need: Need, usual: Mix) -> Int {
  count = usual.get(share.piece) else 0
  match need {
    :enough => min(share.drawer, (count * 2 + 2) / 3)
    :usual => min(share.drawer, count)
    :spare_bills => if count > 0 and share.piece.form is :bill { share.drawer } else { 0 }
    :spare_coins => if count > 0 and share.piece.form is :coin(_) { share.drawer } else { 0 }
    :other_kinds => if count == 0 { share.drawer } else { 0 }
  }
}

// The piles run from large to small. Spare coins start with the largest, and the rest with the
// smallest.
spec fn is_more_pressing(need: Need, at: Int, other_need: Need, other_at: Int) -> Bool {
  if need != other_need { return Int(need) < Int(other_need) }
  if need == :spare_coins { at < other_at } else { at > other_at }
}

// Whatever the order of the needs, the shop never opens low on a kind if it could have had enough
// of every kind, and never opens without its usual mix if it could have had that.
pub spec fn keeps_needed_change(shares: [Share], piles: [Pile], usual: Mix) -> Bool {
  every other: List<Share> {
    if makes(other, piles, in_envelope(shares), in_drawer(shares)) {
      (has_thirds(shares, usual, 2) or not has_thirds(other, usual, 2))
        and (has_thirds(shares, usual, 3) or not has_thirds(other, usual, 3))
    }
  }
}

// The drawer has at least this many thirds of its usual number of every kind.
spec fn has_thirds(shares: [Share], usual: Mix, thirds: Int) -> Bool {
  every share in shares { share.drawer * 3 >= (usual.get(share.piece) else 0) * thirds }
}

// No change is given up just to keep a larger piece that the shop didn't ask for. To keep more of
// any kind, the drawer would have to do with fewer of a smaller kind, or of one in the usual mix.
pub spec fn keeps_no_needless_large_piece(shares: [Share], piles: [Pile], usual: Mix) -> Bool {
  every other: List<Share> {
    if makes(other, piles, in_envelope(shares), in_drawer(shares)) {
      every at, gained in shares {
        if other[at].drawer > gained.drawer {
          any place, lost in shares {
            other[place].drawer < lost.drawer and (place > at or (usual.get(lost.piece) else 0) > 0)
          }
        }
      }
    }
  }
}
