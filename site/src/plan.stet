// What a trip to the bank does with each kind of coin and bill in the safe.
import json { Json }
import ./change_order { OrderLine }
import ./money { Count, Piece }

// How many there are of each kind. Unlike a drawer's pile, it has no limit.
pub type Stock = Map<Piece, Size>

pub fn count_in(stock: Stock, piece: Piece) -> Size { stock.get(piece) else 0 }

pub fn worth_of(stock: Stock) -> Int { stock.map((piece, count) => count * piece.face).sum() }

pub data Choices { gets_change: Bool = true, banks_loose_coins: Bool = false }

pub Choices is Json

// `handed` counts single pieces. The others are the parts of the change order, and count rolls of a
// coin, or single bills.
pub data Move {
  piece: Piece,
  from_safe: Count = 0,
  handed: Size = 0,
  bought: Count = 0,
  unbought: Count = 0,
}

pub Move is Json { omits_defaults = true }

// The pieces that leave the safe, whether for the drawer or for the bank.
pub fn Move.taken(self) -> Int { @from_safe * @piece.pack_size() + @handed }

pub fn paid_in(moves: [Move]) -> Int {
  handed_over(moves) - moves.sum(move => move.bought * pack_worth(move.piece))
}

fn handed_over(moves: [Move]) -> Int { moves.sum(move => move.handed * move.piece.face) }

pub fn change_of(moves: [Move]) -> Int {
  moves.sum(move => (move.from_safe + move.bought) * pack_worth(move.piece))
}

fn pack_worth(piece: Piece) -> Int { piece.pack_size() * piece.face }

// Returns none if the moves take more of a kind than there is.
pub fn left_after(take stock: Stock, moves: [Move]) -> Stock? {
  claim if result is some(left) {
    every piece: Piece {
      count_in(left, piece) + taken(moves, piece) == count_in(old stock, piece)
    }
  }

  for move in moves {
    stock[move.piece] = try Size.of(count_in(stock, move.piece) - move.taken())
  }

  stock
}

// What leaves the safe is worth exactly what's paid in plus the change.
pub proof fn moves_add_up(moves: [Move]) {
  claim moves.sum(move => move.taken() * move.piece.face) == paid_in(moves) + change_of(moves)

  if moves.size > 0 { moves_add_up(moves[..moves.size - 1]) }
}

// Has a move for each of the pieces, which run from large to small.
pub fn plan(pieces: [Piece], safe: Stock, order: [OrderLine], choices: Choices) -> List<Move> {
  claim result.map(move => move.piece) == pieces
  claim every move in result { is_sorted_out(move, safe, order, choices) }
  claim every at in 0..result.size { buys_all_it_can(result, at) }

  // A trip never takes what isn't there, or buys what it can't pay for.
  claim every move in result { move.taken() <= count_in(safe, move.piece) }
  claim paid_in(result) >= 0

  var moves = pieces.map(piece => sort_out(piece, count_in(safe, piece), order, choices))
  var money = handed_over(moves)
  for at in reverse 0..moves.size {
    invariant money >= 0 and money == money_left(moves, at)
    invariant every later in at..moves.size { buys_all_it_can(moves, later) }
    invariant every move in moves[..at] { move.bought == 0 }

    edit move = moves[at]
    move.bought = min(move.unbought, money / pack_worth(move.piece))
    move.unbought -= move.bought
    money -= move.bought * pack_worth(move.piece)
  }

  moves
}

// What's done with one kind before anything is bought.
fn sort_out(piece: Piece, held: Size, order: [OrderLine], choices: Choices) -> Move {
  wanted = if choices.gets_change { packs_ordered(order, piece) } else { 0 }
  from_safe = min(wanted, held / piece.pack_size())
  rest = held - from_safe * piece.pack_size()
  loose = if choices.banks_loose_coins { 0 } else { rest % piece.pack_size() }
  Move { piece, from_safe, handed: rest - loose, unbought: wanted - from_safe }
}

fn packs_ordered(order: [OrderLine], piece: Piece) -> Count {
  order.first_where(line => line.piece == piece)?.packs else 0
}

// The rest of this file is the vocabulary of the claims.

pub spec fn taken(moves: [Move], piece: Piece) -> Int {
  moves.sum(move => if move.piece == piece { move.taken() } else { 0 })
}

spec fn is_sorted_out(move: Move, safe: Stock, order: [OrderLine], choices: Choices) -> Bool {
  size = move.piece.pack_size()
  held = count_in(safe, move.piece)
  stays = held - move.from_safe * size - move.handed
  wanted = if choices.gets_change { packs_ordered(order, move.piece) } else { 0 }
  move.from_safe + move.bought + move.unbought == wanted
    and (move.from_safe == wanted or held < (move.from_safe + 1) * size)
    and stays == if choices.banks_loose_coins { 0 } else { held % size }
}

// Nothing of this kind is left unbought that the money would cover once the smaller kinds are
// bought.
spec fn buys_all_it_can(moves: [Move], at: Int) -> Bool {
  moves[at].unbought == 0 or money_left(moves, at) < pack_worth(moves[at].piece)
}

spec fn money_left(moves: [Move], from: Int) -> Int {
  moves.sum(move => move.handed * move.piece.face)
    - moves[from..].sum(move => move.bought * pack_worth(move.piece))
}
