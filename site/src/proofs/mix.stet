part of mix

// Why raising one floor at a time finds the most useful drawer.

// The drawer has at least its floor of every pile.
spec fn keeps(shares: [Share], floors: [Count]) -> Bool {
  shares.size == floors.size and every i, floor in floors { shares[i].drawer >= floor }
}

// What the floors of the first `size` piles come to.
spec fn floors_worth(piles: [Pile], floors: [Count], size: Int) -> Int {
  if size <= 0 or size > min(piles.size, floors.size) { return 0 }
  floors_worth(piles, floors, size - 1) + floors[size - 1] * piles[size - 1].piece.face
}

// The first `size` shares, with their floors taken out of the drawer.
spec fn above_floors(shares: [Share], floors: [Count], size: Int) -> [Share] {
  require keeps(shares, floors) and 0 <= size <= shares.size
  claim result.size == size
  claim every i, share in result {
    share == Share { ..shares[i], drawer: shares[i].drawer - floors[i] }
  }

  claim in_envelope(result) == in_envelope(shares[..size])

  if size == 0 { return [] }
  last = shares[size - 1]
  above_floors(shares, floors, size - 1)
    + [Share { ..last, drawer: last.drawer - floors[size - 1] }]
}

proof fn floors_come_off_the_drawer(shares: [Share], piles: [Pile], floors: [Count], size: Int) {
  require is_split_of(shares, piles) and keeps(shares, floors) and 0 <= size <= shares.size
  claim in_drawer(above_floors(shares, floors, size))
    == in_drawer(shares[..size]) - floors_worth(piles, floors, size)

  if size > 0 { floors_come_off_the_drawer(shares, piles, floors, size - 1) }
}

// Any split that keeps the floors can be found among what remains once they're set aside.
proof fn floors_lose_no_split(piles: [Pile], floors: [Count], remaining: [Pile]) {
  require floors.size == piles.size and remaining.size == piles.size
  require every i, rest in remaining {
    rest.piece == piles[i].piece and rest.count + floors[i] == piles[i].count
  }

  claim every shares: List<Share> {
    if is_split_of(shares, piles) and keeps(shares, floors) {
      can_make(
        remaining,
        0,
        in_envelope(shares),
        in_drawer(shares) - floors_worth(piles, floors, piles.size),
      )
    }
  } by {
    floors_come_off_the_drawer(shares, piles, floors, piles.size)
    prove is_split_of(above_floors(shares, floors, piles.size), remaining)
    search.every_split_is_found(remaining)
  }
}
