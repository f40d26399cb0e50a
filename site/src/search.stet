// Finds coins and bills that make two amounts at once, one for the envelope and one for the drawer.
//
// Taking the largest piece that fits isn't enough: 30¢ from a quarter and three dimes has to skip
// the quarter. Nor can the envelope be filled first, since it may take a coin that only the drawer
// needs. So this searches, and has two ways to stay quick. It remembers its dead ends, and it never
// pays with a heap of small pieces that a larger piece could replace.
import ./cash { Pile, Share, in_drawer, in_envelope, is_share_of, is_split_of, total, worth }

import ./money { Face, max_count }

part proofs/search

// What's still to be made, from the piles at `from` and after it.
data Goal { from: Size, envelope: Int, drawer: Int }

pub spec fn makes(shares: [Share], piles: [Pile], envelope: Int, drawer: Int) -> Bool {
  is_split_of(shares, piles) and in_envelope(shares) == envelope and in_drawer(shares) == drawer
}

// Whether there's any way at all to make both amounts from the piles at `from` and after it.
pub spec fn can_make(piles: [Pile], from: Int, envelope: Int, drawer: Int) -> Bool {
  decreases max(piles.size - from, 0)

  if from < 0 or from >= piles.size { return envelope == 0 and drawer == 0 }
  face = piles[from].piece.face
  any sealed in 0..=piles[from].count {
    any kept in 0..=piles[from].count - sealed {
      can_make(piles, from + 1, envelope - sealed * face, drawer - kept * face)
    }
  }
}

// So a search that finds nothing has ruled out every split.
pub proof fn every_split_is_found(piles: [Pile]) {
  claim every shares: List<Share> {
    if is_split_of(shares, piles) {
      can_make(piles, 0, in_envelope(shares), in_drawer(shares))
        and can_make(piles, 0, in_envelope(shares), 0)
    }
  } by {
    split_can_be_made(piles, shares, 0)
  }
}

pub proof fn nothing_is_made_from_too_little(piles: [Pile], envelope: Int) {
  claim every drawer: Int {
    if can_make(piles, 0, envelope, drawer) { drawer >= 0 and envelope + drawer <= total(piles) }
  } by {
    amounts_are_in_reach(piles, 0, envelope, drawer)
  }
}

// How many amounts in a row, from `amount` up, there's plainly too little small change for. With
// only $20 bills and a dime, there's no need to search from $60.11 to $79.99.
pub fn hopeless_amounts(piles: [Pile], amount: Int) -> Int {
  require amount >= 0
  claim result >= 0
  claim every tried in amount..amount + result { not can_make(piles, 0, tried, 0) }

  for pile in piles {
    step = pile.piece.face
    if amount % step > piles.sum(other => odd_worth(step, other)) {
      prove every tried in amount..amount + step - amount % step {
        not can_make(piles, 0, tried, 0)
      } by {
        remainder_is_odd_change(piles, 0, tried, step)
      }

      return step - amount % step
    }
  }

  0
}

// What a pile can pay apart from whole steps.
fn odd_worth(step: Face, pile: Pile) -> Int {
  if pile.piece.face % step == 0 { 0 } else { pile.worth() }
}

// It's quickest, and favors large pieces, when the piles run from large to small.
pub fn make_exactly(piles: [Pile], envelope: Int, drawer: Int) -> List<Share>? {
  claim if result is some(shares) { makes(shares, piles, envelope, drawer) }
  claim if result is none { not can_make(piles, 0, envelope, drawer) }

  var dead_ends = Set<Goal>()
  reach(piles, Goal { from: 0, envelope, drawer }, edit dead_ends)
}

fn reach(piles: [Pile], goal: Goal, edit dead_ends: Set<Goal>) -> List<Share>? {
  require goal.from <= piles.size
  proved require are_dead_ends(dead_ends, piles)
  claim are_dead_ends(dead_ends, piles)
  claim if result is some(shares) {
    makes(shares, piles[goal.from..], goal.envelope, goal.drawer)
  }

  claim if result is none { not can_make(piles, goal.from, goal.envelope, goal.drawer) }
  decreases piles.size - goal.from

  proof amounts_are_in_reach(piles, goal.from, goal.envelope, goal.drawer)
  if goal.envelope < 0 or goal.drawer < 0 { return none }
  if goal.drawer > worth(piles[goal.from..]) - goal.envelope { return none }
  if goal.from == piles.size { return some([]) }
  if dead_ends.has(goal) { return none }

  choices = shares_to_try(piles, goal)
  for at, share in choices {
    invariant are_dead_ends(dead_ends, piles)
    invariant every tried in choices[..at] {
      not leads_on(piles, goal, tried.envelope, tried.drawer)
    }

    if reach(piles, goal.after(share), edit dead_ends) is some(rest) { return [share] + rest }
  }

  dead_ends.add(goal)
  none
}

fn Goal.after(self, share: Share) -> Goal {
  Goal {
    from: @from + 1,
    envelope: @envelope - share.envelope * share.piece.face,
    drawer: @drawer - share.drawer * share.piece.face,
  }
}

// The few ways to share the goal's first pile that are worth trying, with the fullest first.
fn shares_to_try(piles: [Pile], goal: Goal) -> List<Share> {
  require goal.from < piles.size and goal.envelope >= 0 and goal.drawer >= 0
  claim every share in result { is_share_of(share, piles[goal.from]) }

  claim if can_make(piles, goal.from, goal.envelope, goal.drawer) {
    any share in result { leads_on(piles, goal, share.envelope, share.drawer) }
  }

  Pile { piece, count } = piles[goal.from]
  smaller = piles[goal.from + 1..]
  swap = swap_size(piece.face, smaller)
  loose = most_without(swap * piece.face, smaller)
  least_sealed = fewest(goal.envelope - loose, piece.face, count - 2 * (swap - 1))
  most_sealed = min(count, goal.envelope / piece.face)
  proof a_tidy_choice_leads_on(piles, goal, swap)

  var choices = List<Share>()
  for sealed in reverse least_sealed..most_sealed + 1 {
    invariant lists_tidy_choices(choices, piles, goal, swap, sealed, 0)

    left = count - sealed
    least_kept = fewest(goal.drawer - loose, piece.face, left - (swap - 1))
    most_kept = min(left, goal.drawer / piece.face)
    for kept in reverse least_kept..most_kept + 1 {
      invariant lists_tidy_choices(choices, piles, goal, swap, sealed, kept)

      choices.push(Share { piece, envelope: sealed, drawer: kept, bank: left - kept })
    }
  }

  choices
}

// How many of a piece it takes to replace smaller ones evenly. One $10 replaces two $5s, but it
// takes two $50s to replace $20s.
fn swap_size(face: Int, smaller: [Pile]) -> Int {
  if smaller.all(pile => face % pile.piece.face == 0) { 1 } else { 2 }
}

// The most that these piles can pay before some pieces of one kind add up to exactly `bundle`.
fn most_without(bundle: Int, piles: [Pile]) -> Int {
  claim result == loose_change(bundle, piles)

  piles.sum(pile => pile_without(bundle, pile))
}

fn pile_without(bundle: Int, pile: Pile) -> Int {
  face = pile.piece.face
  if bundle > 0 and bundle % face == 0 { min(pile.worth(), bundle - face) } else { pile.worth() }
}

// The fewest pieces that are worth trying: enough to cover `amount`, or else all that are `spare`.
fn fewest(amount: Int, face: Int, spare: Int) -> Int { max(0, min(amount.ceil_div(face), spare)) }
