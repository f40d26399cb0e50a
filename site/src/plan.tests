import ./money { Currency }

fn stock_of(counts: [(Piece, Size)]) -> Stock { Map.of(counts, count => count) }

fn order_of(packs: [(Piece, Count)]) -> List<OrderLine> {
  packs.map(((piece, count)) => OrderLine { piece, packs: count, held: 0, wanted: 0 })
}

// The kinds that have any, each as (from the safe, handed over, bought, unbought).
fn parts(rows: [PlanRow]) -> List<(Piece, (Int, Int, Int, Int))> {
  rows
    .map(it => (it.piece, (Int(it.from_safe), Int(it.handed), Int(it.bought), Int(it.unbought))))
    .filter(part => part.1 != (0, 0, 0, 0))
}

const dollars = Currency.usd.pieces()

test "bills and whole rolls are paid in, and loose coins only if that's asked for" {
  safe = stock_of([(:usd_20_bill, 8), (:usd_25_cent, 55), (:usd_1_cent, 7)])
  rows = plan(dollars, safe, [], Choices {})
  expect parts(rows) == [(Piece.usd_20_bill, (0, 8, 0, 0)), (:usd_25_cent, (0, 40, 0, 0))]
  expect (paid_in(rows), change_of(rows)) == (17_000, 0)
  expect paid_in(plan(dollars, safe, [], Choices { banks_loose_coins: true })) == 17_382
}

test "the order is filled from the safe before the rest is bought" {
  safe = stock_of([(:usd_100_bill, 1), (:usd_20_bill, 8), (:usd_25_cent, 55), (:usd_1_cent, 7)])
  order = order_of([(:usd_1_bill, 25), (:usd_25_cent, 1)])
  rows = plan(dollars, safe, order, Choices {})
  expect parts(rows)[2..] == [(Piece.usd_1_bill, (0, 0, 25, 0)), (:usd_25_cent, (1, 0, 0, 0))]
  expect (paid_in(rows), change_of(rows)) == (23_500, 3500)

  without = plan(dollars, safe, order, Choices { gets_change: false })
  expect (paid_in(without), change_of(without)) == (27_000, 0)
}

test "a roll that's too dear is passed over for the bills that the money still covers" {
  order = order_of([(:usd_5_bill, 10), (:usd_1_bill, 45), (:usd_25_cent, 2), (:usd_10_cent, 2)])
  rows = plan(dollars, stock_of([(:usd_5_bill, 0), (:usd_2_bill, 8)]), order, Choices {})
  expect parts(rows) == [
    (Piece.usd_5_bill, (0, 0, 0, 10)),
    (:usd_2_bill, (0, 8, 0, 0)),
    (:usd_1_bill, (0, 0, 6, 39)),
    (:usd_25_cent, (0, 0, 0, 2)),
    (:usd_10_cent, (0, 0, 2, 0)),
  ]
}

// The slow model: a roll or a bill at a time, it fills the order from the safe, hands over the
// rest, and buys what it can from the smallest piece up.
fn by_hand(pieces: [Piece], safe: Stock, order: [OrderLine], choices: Choices) -> List<PlanRow> {
  var rows = List<PlanRow>(), money = 0
  for piece in pieces {
    var row = PlanRow { piece }
    var left = count_in(safe, piece)
    for line in order {
      if choices.gets_change and line.piece == piece { row.unbought = line.packs }
    }

    while left >= piece.pack_size() {
      left -= piece.pack_size()
      if row.unbought > 0 {
        (row.from_safe, row.unbought) = (row.from_safe + 1, row.unbought - 1)
      } else {
        row.handed += piece.pack_size()
      }
    }

    if choices.banks_loose_coins { row.handed += left }
    money += row.handed * piece.face
    rows.push(row)
  }

  for at in reverse 0..rows.size {
    edit row = rows[at]
    price = row.piece.pack_size() * row.piece.face
    while row.unbought > 0 and money >= price {
      (row.bought, row.unbought, money) = (row.bought + 1, row.unbought - 1, money - price)
    }
  }

  rows
}

test "the plan is the one that's worked out by hand" (
  currency: Currency,
  held: List<(u8, u8)>,
  ordered: [u8; 14],
  choices: Choices,
) {
  pieces = currency.pieces()
  safe = Map.of(held, ((at, count)) => (pieces[at % pieces.size], Size(count)))
  order = order_of(List.filled_by(pieces.size, at => (pieces[at], Count(ordered[at] % 8))))
  expect plan(pieces, safe, order, choices) == by_hand(pieces, safe, order, choices)
}
