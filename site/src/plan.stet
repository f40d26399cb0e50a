// What a trip to the bank does with each kind of coin and bill in the safe.
import json { Json }
import ./change_order { OrderLine }
import ./money { Count, Piece }

// How many there are of each kind. Unlike a drawer's pile, it has no limit.
pub type Stock = Map<Piece, Size>

pub fn count_in(stock: Stock, piece: Piece) -> Size { stock.get(piece) else 0 }

pub fn worth_of(stock: Stock) -> Int { stock.map((piece, count) => count * piece.face).sum() }

pub data Choices { gets_change: Bool = true, banks_loose_coins: Bool = false }

pub Choices is Json

// What a trip does with one kind. `handed` counts single pieces. The others are the parts of the
// change order, and count rolls of a coin, or single bills.
pub data PlanRow {
  piece: Piece,
  from_safe: Count = 0,
  handed: Size = 0,
  bought: Count = 0,
  unbought: Count = 0,
}

pub PlanRow is Json { omits_defaults = true }

// The pieces that leave the safe, whether for the drawer or for the bank.
pub fn PlanRow.taken(self) -> Int { @from_safe * @piece.pack_size() + @handed }

pub fn paid_in(rows: [PlanRow]) -> Int {
  handed_over(rows) - rows.sum(row => row.bought * pack_worth(row.piece))
}

fn handed_over(rows: [PlanRow]) -> Int { rows.sum(row => row.handed * row.piece.face) }

pub fn change_of(rows: [PlanRow]) -> Int {
  rows.sum(row => (row.from_safe + row.bought) * pack_worth(row.piece))
}

fn pack_worth(piece: Piece) -> Int { piece.pack_size() * piece.face }

// Returns none if the rows take more of a kind than there is.
pub fn left_after(take stock: Stock, rows: [PlanRow]) -> Stock? {
  claim if result is some(left) {
    every piece: Piece {
      count_in(left, piece) + taken(rows, piece) == count_in(old stock, piece)
    }
  }

  for row in rows {
    stock[row.piece] = try Size.of(count_in(stock, row.piece) - row.taken())
  }

  stock
}

// What leaves the safe is worth exactly what's paid in plus the change.
pub proof fn rows_add_up(rows: [PlanRow]) {
  claim rows.sum(row => row.taken() * row.piece.face) == paid_in(rows) + change_of(rows)

  if rows.size > 0 { rows_add_up(rows[..rows.size - 1]) }
}

// Has a row for each of the pieces, which run from large to small.
pub fn plan(pieces: [Piece], safe: Stock, order: [OrderLine], choices: Choices) -> List<PlanRow> {
  claim result.map(row => row.piece) == pieces
  claim every row in result { is_sorted_out(row, safe, order, choices) }
  claim every at in 0..result.size { buys_all_it_can(result, at) }

  // A trip never takes what isn't there, or buys what it can't pay for.
  claim every row in result { row.taken() <= count_in(safe, row.piece) }
  claim paid_in(result) >= 0

  var rows = pieces.map(piece => sort_out(piece, count_in(safe, piece), order, choices))
  var money = handed_over(rows)
  for at in reverse 0..rows.size {
    invariant money >= 0 and money == money_left(rows, at)
    invariant every later in at..rows.size { buys_all_it_can(rows, later) }
    invariant every row in rows[..at] { row.bought == 0 }

    edit row = rows[at]
    row.bought = min(row.unbought, money / pack_worth(row.piece))
    row.unbought -= row.bought
    money -= row.bought * pack_worth(row.piece)
  }

  rows
}

// What's done with one kind before anything is bought.
fn sort_out(piece: Piece, held: Size, order: [OrderLine], choices: Choices) -> PlanRow {
  wanted = if choices.gets_change { packs_ordered(order, piece) } else { 0 }
  from_safe = min(wanted, held / piece.pack_size())
  rest = held - from_safe * piece.pack_size()
  loose = if choices.banks_loose_coins { 0 } else { rest % piece.pack_size() }
  PlanRow { piece, from_safe, handed: rest - loose, unbought: wanted - from_safe }
}

fn packs_ordered(order: [OrderLine], piece: Piece) -> Count {
  order.first_where(line => line.piece == piece)?.packs else 0
}

// The rest of this file is the vocabulary of the claims.

pub spec fn taken(rows: [PlanRow], piece: Piece) -> Int {
  rows.sum(row => if row.piece == piece { row.taken() } else { 0 })
}

spec fn is_sorted_out(row: PlanRow, safe: Stock, order: [OrderLine], choices: Choices) -> Bool {
  size = row.piece.pack_size()
  held = count_in(safe, row.piece)
  stays = held - row.from_safe * size - row.handed
  wanted = if choices.gets_change { packs_ordered(order, row.piece) } else { 0 }
  row.from_safe + row.bought + row.unbought == wanted
    and (row.from_safe == wanted or held < (row.from_safe + 1) * size)
    and stays == if choices.banks_loose_coins { 0 } else { held % size }
}

// Nothing of this kind is left unbought that the money would cover once the smaller kinds are
// bought.
spec fn buys_all_it_can(rows: [PlanRow], at: Int) -> Bool {
  rows[at].unbought == 0 or money_left(rows, at) < pack_worth(rows[at].piece)
}

spec fn money_left(rows: [PlanRow], from: Int) -> Int {
  rows.sum(row => row.handed * row.piece.face)
    - rows[from..].sum(row => row.bought * pack_worth(row.piece))
}
