part of mix

// Why raising one floor at a time finds the most useful drawer.

// The drawer has at least its floor of every pile.
spec fn keeps(shares: [Share], floors: [Count]) -> Bool {
  shares.size == floors.size and every i, floor in floors { shares[i].drawer >= floor }
}

// What the floors of the first `size` piles come to.
spec fn floors_worth(piles: [Pile], floors: [Count], size: Int) -> Int {
  if size <= 0 or size > min(piles.size, floors.size) { return 0 }
  floors_worth(piles, floors, size - 1) + floors[size - 1] * piles[size - 1].piece.face
}

// The first `size` shares, with their floors taken out of the drawer.
spec fn above_floors(shares: [Share], floors: [Count], size: Int) -> [Share] {
  require keeps(shares, floors) and 0 <= size <= shares.size
  claim result.size == size
  claim every i, share in result {
    share == Share { ..shares[i], drawer: shares[i].drawer - floors[i] }
  }

  claim in_envelope(result) == in_envelope(shares[..size])

  if size == 0 { return [] }
  last = shares[size - 1]
  above_floors(shares, floors, size - 1)
    + [Share { ..last, drawer: last.drawer - floors[size - 1] }]
}

proof fn floors_come_off_the_drawer(shares: [Share], piles: [Pile], floors: [Count], size: Int) {
  require is_split_of(shares, piles) and keeps(shares, floors) and 0 <= size <= shares.size
  claim in_drawer(above_floors(shares, floors, size))
    == in_drawer(shares[..size]) - floors_worth(piles, floors, size)

  if size > 0 { floors_come_off_the_drawer(shares, piles, floors, size - 1) }
}

// Any split that keeps the floors can be found among what remains once they're set aside.
proof fn floors_lose_no_split(piles: [Pile], floors: [Count], remaining: [Pile]) {
  require floors.size == piles.size and remaining.size == piles.size
  require every i, rest in remaining {
    rest.piece == piles[i].piece and rest.count + floors[i] == piles[i].count
  }

  claim every shares: List<Share> {
    if is_split_of(shares, piles) and keeps(shares, floors) {
      can_make(
        remaining,
        0,
        in_envelope(shares),
        in_drawer(shares) - floors_worth(piles, floors, piles.size),
      )
    }
  } by {
    floors_come_off_the_drawer(shares, piles, floors, piles.size)
    search.every_split_is_found(remaining)
  }
}

// The most of a piece that counts toward a need.
spec fn limit_of(piece: Piece, need: Need, usual: Mix) -> Int {
  met(Share { piece, envelope: 0, drawer: max_count, bank: 0 }, need, usual)
}

spec fn are_sound(wishes: [Wish], piles: [Pile], usual: Mix) -> Bool {
  every wish in wishes {
    wish.at < piles.size and wish.count == limit_of(piles[wish.at].piece, wish.need, usual)
  }
}

spec fn are_in_order(wishes: [Wish]) -> Bool {
  every i, later in wishes {
    every j in 0..i {
      is_more_pressing(wishes[j].need, wishes[j].at, later.need, later.at)
    }
  }
}

spec fn are_complete(wishes: [Wish], piles: [Pile], usual: Mix) -> Bool {
  every need: Need { lists_every(wishes, need, piles, usual) }
}

spec fn lists_every(wishes: [Wish], need: Need, piles: [Pile], usual: Mix) -> Bool {
  every at, pile in piles {
    if limit_of(pile.piece, need, usual) > 0 {
      any wish in wishes { wish.need == need and wish.at == at }
    }
  }
}

spec fn granted(shares: [Share], wish: Wish) -> Int {
  if wish.at < shares.size { min(shares[wish.at].drawer, wish.count) } else { 0 }
}

// How far `shares` is ahead of `other`, on the first wish where they differ.
spec fn lead(shares: [Share], other: [Share], wishes: [Wish]) -> Int {
  last = wishes.last() else return 0
  earlier = lead(shares, other, wishes[..wishes.size - 1])
  if earlier != 0 { earlier } else { granted(shares, last) - granted(other, last) }
}

// A split that keeps the floors is never behind on these wishes, and is ahead of any that doesn't.
spec fn floors_lead(
  floors: [Count],
  wishes: [Wish],
  piles: [Pile],
  envelope: Int,
  drawer: Int,
) -> Bool {
  every shares: List<Share> {
    every other: List<Share> {
      if makes(shares, piles, envelope, drawer)
          and makes(other, piles, envelope, drawer)
          and keeps(shares, floors) {
        lead(shares, other, wishes) > 0
          or (lead(shares, other, wishes) == 0 and keeps(other, floors))
      }
    }
  }
}

// Raising a floor as far as the last wish can go settles that wish too.
proof fn raised_floors_lead(
  floors: [Count],
  wishes: [Wish],
  kept: Count,
  piles: [Pile],
  envelope: Int,
  drawer: Int,
) {
  require wishes.size > 0 and floors.size == piles.size

  spec wish = wishes[wishes.size - 1]

  require floors_lead(floors, wishes[..wishes.size - 1], piles, envelope, drawer)
  require wish.at < floors.size and floors[wish.at] <= kept <= max(floors[wish.at], wish.count)
  require every other: List<Share> {
    if makes(other, piles, envelope, drawer) and keeps(other, floors) {
      granted(other, wish) <= kept
    }
  }

  claim floors_lead(floors.with_item_at(wish.at, kept), wishes, piles, envelope, drawer)
}

proof fn a_loss_follows_a_win(shares: [Share], other: [Share], wishes: [Wish]) {
  claim if lead(shares, other, wishes) == 0 {
    every wish in wishes { granted(shares, wish) == granted(other, wish) }
  }

  claim if lead(shares, other, wishes) > 0 {
    any i, won in wishes {
      granted(shares, won) > granted(other, won)
        and every j in 0..i { granted(shares, wishes[j]) == granted(other, wishes[j]) }
    }
  }

  if wishes.size > 0 {
    a_loss_follows_a_win(shares, other, wishes[..wishes.size - 1])
  }
}

proof fn leader_is_most_useful(shares: [Share], piles: [Pile], usual: Mix, wishes: [Wish]) {
  require is_split_of(shares, piles)
  require are_sound(wishes, piles, usual)
    and are_in_order(wishes)
    and are_complete(wishes, piles, usual)
  require every other: List<Share> {
    if makes(other, piles, in_envelope(shares), in_drawer(shares)) {
      lead(shares, other, wishes) >= 0
    }
  }

  claim has_most_useful_drawer(shares, piles, usual)

  prove every other: List<Share> {
    if makes(other, piles, in_envelope(shares), in_drawer(shares)) {
      every need: Need {
        every at, share in shares {
          if met(other[at], need, usual) > met(share, need, usual) {
            falls_short_before(other, shares, usual, need, at)
          }
        }
      }
    }
  } by {
    a_loss_follows_a_win(shares, other, wishes)
    prove every wish in wishes {
      granted(shares, wish) == met(shares[wish.at], wish.need, usual)
        and granted(other, wish) == met(other[wish.at], wish.need, usual)
    }
  }
}

proof fn useful_drawer_has_its_change(shares: [Share], piles: [Pile], usual: Mix) {
  require is_split_of(shares, piles) and has_most_useful_drawer(shares, piles, usual)
  claim keeps_needed_change(shares, piles, usual)

  prove every other: List<Share> {
    if makes(other, piles, in_envelope(shares), in_drawer(shares)) and has_thirds(other, usual, 2) {
      every at, share in shares { met(other[at], :enough, usual) <= met(share, :enough, usual) }
    }
  }

  prove every other: List<Share> {
    if makes(other, piles, in_envelope(shares), in_drawer(shares)) and has_thirds(other, usual, 3) {
      every at, share in shares { met(other[at], :usual, usual) <= met(share, :usual, usual) }
    }
  }
}
