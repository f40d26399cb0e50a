// What to ask the bank for, to bring the drawer back up to the usual mix.
import ./cash { Pile }
import ./mix { Mix, enough }
import ./money { Amount, Count, Piece }

// `packs` counts rolls of a coin, or single bills.
pub data OrderLine { piece: Piece, packs: Int, held: Count, wanted: Count }

pub fn OrderLine.cost(self) -> Int { @packs * @piece.pack_size() * @piece.face }

// Lists what's running low in a drawer whose piles run from large to small.
pub fn change_order(drawer: [Pile], usual: Mix, to_leave: Amount) -> List<OrderLine> {
  // Each line is enough to refill its pile, and one pack fewer wouldn't be.
  claim every line in result {
    size = line.piece.pack_size()
    line.packs >= 1
      and line.held + (line.packs - 1) * size < line.wanted <= line.held + line.packs * size
  }

  var lines = List<OrderLine>(), room = to_leave
  for pile in reverse drawer {
    // If the usual mix is worth more than is being left, it's the large pieces that are left out.
    wanted = min(usual.get(pile.piece) else 0, room / pile.piece.face)
    room -= wanted * pile.piece.face

    // A few coins under the usual number aren't worth a whole roll.
    if pile.count < enough(wanted) {
      packs = (wanted - pile.count).ceil_div(pile.piece.pack_size())
      lines.insert(0, OrderLine { piece: pile.piece, packs, held: pile.count, wanted })
    }
  }

  lines
}
