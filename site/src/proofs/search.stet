part of search

// Why the search's short cuts never lose an answer.

spec fn are_dead_ends(goals: Set<Goal>, piles: [Pile]) -> Bool {
  every goal in goals { not can_make(piles, goal.from, goal.envelope, goal.drawer) }
}

// The goal can still be reached after this many of its first pile are sealed and kept.
spec fn leads_on(piles: [Pile], goal: Goal, sealed: Int, kept: Int) -> Bool {
  goal.from < piles.size
    and sealed >= 0
    and kept >= 0
    and sealed + kept <= piles[goal.from].count
    and can_make(
      piles,
      goal.from + 1,
      goal.envelope - sealed * piles[goal.from].piece.face,
      goal.drawer - kept * piles[goal.from].piece.face,
    )
}

proof fn amounts_are_in_reach(piles: [Pile], from: Int, envelope: Int, drawer: Int) {
  require 0 <= from <= piles.size
  claim if can_make(piles, from, envelope, drawer) {
    envelope >= 0 and drawer >= 0 and envelope + drawer <= total(piles[from..])
  }

  decreases piles.size - from

  if from == piles.size { return }
  face = piles[from].piece.face
  prove every sealed in 0..=piles[from].count {
    every kept in 0..=piles[from].count - sealed {
      if can_make(piles, from + 1, envelope - sealed * face, drawer - kept * face) {
        envelope >= 0 and drawer >= 0 and envelope + drawer <= total(piles[from..])
      }
    }
  } by {
    amounts_are_in_reach(piles, from + 1, envelope - sealed * face, drawer - kept * face)
  }
}

spec fn odd_change(step: Face, piles: [Pile]) -> Int { piles.sum(pile => odd_worth(step, pile)) }

// Whatever an amount has beyond a whole number of steps has to come from the odd change.
proof fn remainder_is_odd_change(piles: [Pile], from: Int, amount: Int, step: Face) {
  require 0 <= from <= piles.size
  claim if can_make(piles, from, amount, 0) { amount % step <= odd_change(step, piles[from..]) }
  decreases piles.size - from

  if from == piles.size { return }
  face = piles[from].piece.face
  prove every sealed in 0..=piles[from].count {
    every kept in 0..=piles[from].count - sealed {
      if can_make(piles, from + 1, amount - sealed * face, 0 - kept * face) {
        amount % step <= odd_change(step, piles[from..])
      }
    }
  } by {
    amounts_are_in_reach(piles, from + 1, amount - sealed * face, 0 - kept * face)
    remainder_is_odd_change(piles, from + 1, amount - sealed * face, step)
    if amount >= sealed * face {
      remainder_after_adding(amount - sealed * face, sealed, face, step)
    }
  }
}

proof fn remainder_after_adding(rest: Int, count: Int, face: Face, step: Face) {
  require rest >= 0 and count >= 0
  claim (rest + count * face) % step <= rest % step + count * face
  claim if face % step == 0 { (rest + count * face) % step == rest % step }
}

spec fn loose_change(bundle: Int, piles: [Pile]) -> Int {
  piles.sum(pile => pile_without(bundle, pile))
}

// Names the choice that shows that two amounts can be made.
proof fn choose(piles: [Pile], from: Int, envelope: Int, drawer: Int, sealed: Int, kept: Int) {
  require 0 <= from < piles.size
    and sealed >= 0
    and kept >= 0
    and sealed + kept <= piles[from].count
  require can_make(
    piles,
    from + 1,
    envelope - sealed * piles[from].piece.face,
    drawer - kept * piles[from].piece.face,
  )
  claim can_make(piles, from, envelope, drawer)
}

// An envelope that holds more than loose change has a bundle of one kind in it, which could go to
// the bank or to the drawer.
proof fn envelope_has_bundle(piles: [Pile], from: Int, envelope: Int, drawer: Int, bundle: Int) {
  require 0 <= from <= piles.size and 0 < bundle <= 100_000
  require can_make(piles, from, envelope, drawer) and envelope > loose_change(bundle, piles[from..])
  claim can_make(piles, from, envelope - bundle, drawer)
  claim can_make(piles, from, envelope - bundle, drawer + bundle)
  decreases piles.size - from

  if from == piles.size { return }
  face = piles[from].piece.face
  prove loose_change(bundle, piles[from..])
    == pile_without(bundle, piles[from]) + loose_change(bundle, piles[from + 1..])
  prove every sealed in 0..=piles[from].count {
    every kept in 0..=piles[from].count - sealed {
      if can_make(piles, from + 1, envelope - sealed * face, drawer - kept * face) {
        can_make(piles, from, envelope - bundle, drawer)
          and can_make(piles, from, envelope - bundle, drawer + bundle)
      }
    }
  } by {
    if bundle % face == 0 and sealed >= bundle / face {
      choose(
        piles,
        from,
        envelope - bundle,
        drawer + bundle,
        sealed - bundle / face,
        kept + bundle / face,
      )
    } else {
      envelope_has_bundle(piles, from + 1, envelope - sealed * face, drawer - kept * face, bundle)
    }
  }
}

proof fn amounts_can_trade_places(piles: [Pile], from: Int, envelope: Int, drawer: Int) {
  require 0 <= from <= piles.size and can_make(piles, from, envelope, drawer)
  claim can_make(piles, from, drawer, envelope)
  decreases piles.size - from

  if from == piles.size { return }
  face = piles[from].piece.face
  prove every sealed in 0..=piles[from].count {
    every kept in 0..=piles[from].count - sealed {
      if can_make(piles, from + 1, envelope - sealed * face, drawer - kept * face) {
        can_make(piles, from, drawer, envelope)
      }
    }
  } by {
    amounts_can_trade_places(piles, from + 1, envelope - sealed * face, drawer - kept * face)
  }
}

// In a tidy choice, each amount either leaves only loose change to the smaller piles, or can't get
// enough of this pile for another swap.
spec fn is_tidy(piles: [Pile], goal: Goal, swap: Int, sealed: Int, kept: Int) -> Bool {
  if goal.from >= piles.size { return false }
  Pile { piece, count } = piles[goal.from]
  loose = loose_change(swap * piece.face, piles[goal.from + 1..])
  (goal.envelope - sealed * piece.face <= loose or sealed >= count - 2 * (swap - 1))
    and (goal.drawer - kept * piece.face <= loose or kept >= count - sealed - (swap - 1))
    and sealed * piece.face <= goal.envelope
    and kept * piece.face <= goal.drawer
}

spec fn has_tidy_choice(piles: [Pile], goal: Goal, swap: Int) -> Bool {
  any sealed in 0..=max_count {
    any kept in 0..=max_count {
      leads_on(piles, goal, sealed, kept) and is_tidy(piles, goal, swap, sealed, kept)
    }
  }
}

// Any choice that works can be made tidy, by swapping bundles of small pieces for larger ones.
proof fn tidy_up(piles: [Pile], goal: Goal, swap: Int, sealed: Int, kept: Int) {
  require 1 <= swap <= 2 and leads_on(piles, goal, sealed, kept)
  claim has_tidy_choice(piles, goal, swap)
  decreases (max_count - sealed, max_count - kept)

  Pile { piece, count } = piles[goal.from]
  (next, bundle) = (goal.from + 1, swap * piece.face)
  (envelope, drawer) = (goal.envelope - sealed * piece.face, goal.drawer - kept * piece.face)
  loose = loose_change(bundle, piles[next..])
  amounts_are_in_reach(piles, next, envelope, drawer)
  if envelope > loose and sealed < count - 2 * (swap - 1) {
    envelope_has_bundle(piles, next, envelope, drawer, bundle)
    if kept >= swap {
      tidy_up(piles, goal, swap, sealed + swap, kept - swap)
    } else {
      tidy_up(piles, goal, swap, sealed + swap, kept)
    }
  } else if drawer > loose and kept < count - sealed - (swap - 1) {
    amounts_can_trade_places(piles, next, envelope, drawer)
    envelope_has_bundle(piles, next, drawer, envelope, bundle)
    tidy_up(piles, goal, swap, sealed, kept + swap)
  } else {
    // There's nothing more to swap.
    prove is_tidy(piles, goal, swap, sealed, kept)
  }
}

proof fn a_tidy_choice_leads_on(piles: [Pile], goal: Goal, swap: Int) {
  require goal.from < piles.size and 1 <= swap <= 2
  claim if can_make(piles, goal.from, goal.envelope, goal.drawer) {
    has_tidy_choice(piles, goal, swap)
  }

  prove every sealed in 0..=max_count {
    every kept in 0..=max_count {
      if leads_on(piles, goal, sealed, kept) { has_tidy_choice(piles, goal, swap) }
    }
  } by {
    tidy_up(piles, goal, swap, sealed, kept)
  }
}

// If a tidy choice that takes at least this many works, then so does one of `choices`.
spec fn lists_tidy_choices(
  choices: [Share],
  piles: [Pile],
  goal: Goal,
  swap: Int,
  sealed: Int,
  kept: Int,
) -> Bool {
  (any share in choices { leads_on(piles, goal, share.envelope, share.drawer) })
    or every a in 0..=max_count {
      every b in 0..=max_count {
        not ((a > sealed or (a == sealed and b >= kept))
          and leads_on(piles, goal, a, b)
          and is_tidy(piles, goal, swap, a, b))
      }
    }
}

proof fn split_can_be_made(piles: [Pile], shares: [Share], from: Int) {
  require 0 <= from <= piles.size and is_split_of(shares, piles)
  claim can_make(piles, from, in_envelope(shares[from..]), in_drawer(shares[from..]))
  claim can_make(piles, from, in_envelope(shares[from..]), 0)
  decreases piles.size - from

  if from == piles.size { return }
  split_can_be_made(piles, shares, from + 1)
  (envelope, drawer) = (in_envelope(shares[from..]), in_drawer(shares[from..]))
  choose(piles, from, envelope, drawer, shares[from].envelope, shares[from].drawer)
  choose(piles, from, envelope, 0, shares[from].envelope, 0)
}
