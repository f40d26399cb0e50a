// What to ask the bank for, to bring the drawer back up to the usual mix.
import ./cash { Pile }
import ./mix { Mix, enough }
import ./money { Amount, Count, Piece }

// `packs` counts rolls of a coin, or single bills.
pub data OrderLine { piece: Piece, packs: Int, held: Count, wanted: Count }

pub fn OrderLine.cost(self) -> Int { @packs * @piece.pack_size() * @piece.face }

// Lists what's running low in a drawer whose piles run from large to small.
pub fn change_order(drawer: [Pile], usual: Mix, to_leave: Amount) -> List<OrderLine> {
  // There's one line for each pile that's low, in the drawer's order, and there are no others.
  spec low = low_piles(drawer, usual, to_leave, 0)
  claim result.size == low.size
  claim every i, line in result {
    line.piece == drawer[low[i]].piece
      and line.held == drawer[low[i]].count
      and line.wanted == full_count(drawer, usual, to_leave, low[i])
  }

  // Each line is enough to refill its pile, and one pack fewer wouldn't be.
  claim every line in result {
    size = line.piece.pack_size()
    line.packs >= 1
      and line.held + (line.packs - 1) * size < line.wanted <= line.held + line.packs * size
  }

  // The shop never pays for change that it doesn't keep, or has no room for in its drawer.
  claim every line in result { line.wanted <= (usual.get(line.piece) else 0) }
  claim result.sum(line => line.wanted * line.piece.face) <= to_leave

  // If the usual mix fits in what's left, then nothing in it runs low without being ordered.
  claim if usual_worth(drawer, usual) <= to_leave { restocks(result, drawer, usual) }

  var lines = List<OrderLine>(), room = to_leave
  for at, pile in reverse drawer {
    invariant room == room_left(drawer, usual, to_leave, at)
    invariant lines.sum(line => line.wanted * line.piece.face) + room <= to_leave
    invariant to_leave - room <= usual_worth(drawer[at..], usual)
    invariant if usual_worth(drawer, usual) <= to_leave { restocks(lines, drawer[at..], usual) }
    invariant lines.size == low_piles(drawer, usual, to_leave, at).size
    invariant every i, line in lines {
      place = low_piles(drawer, usual, to_leave, at)[i]
      line.piece == drawer[place].piece
        and line.held == drawer[place].count
        and line.wanted == full_count(drawer, usual, to_leave, place)
    }

    prove usual_worth(drawer[at..], usual) <= usual_worth(drawer, usual)

    // If the usual mix is worth more than is being left, it's the large pieces that are left out.
    wanted = min(usual.get(pile.piece) else 0, room / pile.piece.face)
    room -= wanted * pile.piece.face

    // A few coins under the usual number aren't worth a whole roll.
    if pile.count < enough(wanted) {
      packs = (wanted - pile.count).ceil_div(pile.piece.pack_size())
      lines.insert(0, OrderLine { piece: pile.piece, packs, held: pile.count, wanted })
    }
  }

  lines
}

// The rest of this file is the vocabulary of the claims.

spec fn usual_worth(piles: [Pile], usual: Mix) -> Int {
  piles.sum(pile => (usual.get(pile.piece) else 0) * pile.piece.face)
}

spec fn restocks(lines: [OrderLine], piles: [Pile], usual: Mix) -> Bool {
  every pile in piles {
    count = usual.get(pile.piece) else 0
    if pile.count * 3 < count * 2 {
      any line in lines { line.piece == pile.piece and line.wanted == count }
    }
  }
}

// The places of the piles, from `from` on, that are under two thirds full.
spec fn low_piles(drawer: [Pile], usual: Mix, to_leave: Amount, from: Int) -> [Int] {
  claim every at in result { 0 <= at < drawer.size }
  decreases max(drawer.size - from, 0)

  if from < 0 or from >= drawer.size { return [] }
  rest = low_piles(drawer, usual, to_leave, from + 1)
  is_low = drawer[from].count * 3 < full_count(drawer, usual, to_leave, from) * 2
  if is_low { [from] + rest } else { rest }
}

// A pile is full with its usual number, or with as many as there's room for beside the smaller
// piles.
spec fn full_count(drawer: [Pile], usual: Mix, to_leave: Amount, at: Int) -> Int {
  if at < 0 or at >= drawer.size { return 0 }
  piece = drawer[at].piece
  min(usual.get(piece) else 0, room_left(drawer, usual, to_leave, at + 1) / piece.face)
}

// What remains of `to_leave` once the piles from `from` on are full.
spec fn room_left(drawer: [Pile], usual: Mix, to_leave: Amount, from: Int) -> Int {
  decreases max(drawer.size - from, 0)

  if from < 0 or from >= drawer.size { return to_leave }
  piece = drawer[from].piece
  room = room_left(drawer, usual, to_leave, from + 1)
  room - min(usual.get(piece) else 0, room / piece.face) * piece.face
}
