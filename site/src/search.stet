// Finds coins and bills that make two amounts at once, one for the envelope and one for the drawer.
//
// Taking the largest piece that fits isn't enough: 30¢ from a quarter and three dimes has to skip
// the quarter. Nor can the envelope be filled first, since it may take a coin that only the drawer
// needs. So this searches, and has two ways to stay quick. It remembers its dead ends, and it never
// pays with a heap of small pieces that a larger piece could replace.
import ./cash { Pile, Share, in_drawer, in_envelope, is_split_of, worth }

// What's still to be made, from the piles at `from` and after it.
data Goal { from: Size, envelope: Int, drawer: Int }

// Returns none only if there's no way to make both amounts. It's quickest, and uses the fewest
// pieces, when the piles run from large to small.
pub fn make_exactly(piles: [Pile], envelope: Int, drawer: Int) -> List<Share>? {
  var dead_ends = Set<Goal>()
  reach(piles, Goal { from: 0, envelope, drawer }, edit dead_ends)
}

fn reach(piles: [Pile], goal: Goal, edit dead_ends: Set<Goal>) -> List<Share>? {
  require goal.from <= piles.size

  if goal.envelope < 0 or goal.drawer < 0 { return none }
  if goal.envelope + goal.drawer > worth(piles[goal.from..]) { return none }
  if goal.from == piles.size { return some([]) }
  if dead_ends.has(goal) { return none }

  Pile { piece, count } = piles[goal.from]
  smaller = piles[goal.from + 1..]
  swap = swap_size(piece.face, smaller)
  loose = most_without(swap * piece.face, smaller)

  for envelope in reverse fewest(goal.envelope - loose, piece.face, count - 2 * (swap - 1))..=min(
    count,
    goal.envelope / piece.face,
  ) {
    left = count - envelope
    for drawer in reverse fewest(goal.drawer - loose, piece.face, left - (swap - 1))..=min(
      left,
      goal.drawer / piece.face,
    ) {
      rest = Goal {
        from: goal.from + 1,
        envelope: goal.envelope - envelope * piece.face,
        drawer: goal.drawer - drawer * piece.face,
      }

      if reach(piles, rest, edit dead_ends) is some(shares) {
        return [Share { piece, envelope, drawer, bank: left - drawer }] + shares
      }
    }
  }

  dead_ends.add(goal)
  none
}

// How many of a piece it takes to replace smaller ones evenly. One $10 replaces two $5s, but it
// takes two $50s to replace $20s.
fn swap_size(face: Int, smaller: [Pile]) -> Int {
  if smaller.all(pile => face % pile.piece.face == 0) { 1 } else { 2 }
}

// The most that these piles can pay before some of one kind add up to exactly `bundle`.
fn most_without(bundle: Int, piles: [Pile]) -> Int {
  piles.sum(pile => {
    face = pile.piece.face
    if bundle % face == 0 { min(pile.worth(), bundle - face) } else { pile.worth() }
  })
}

// The fewest pieces that are worth trying: enough to cover `amount`, or else all that are `spare`.
fn fewest(amount: Int, face: Int, spare: Int) -> Int { max(0, min(amount.ceil_div(face), spare)) }
