import ./helpers { piles_of }
import ./mix { usual_mix }

fn order_for(counts: [(Piece, Count)], to_leave: Amount = 20_000) -> List<(Piece, Int, Int)> {
  lines = change_order(piles_of(counts), usual_mix(:usd), to_leave)
  lines.map(line => (line.piece, line.packs, line.cost()))
}

test "coins come in whole rolls, and bills one at a time" {
  expect order_for([(:usd_1_bill, 12), (:usd_25_cent, 19), (:usd_10_cent, 20)])
    == [(Piece.usd_1_bill, 33, 3300), (Piece.usd_25_cent, 2, 2000), (Piece.usd_10_cent, 1, 500)]
}

test "each coin comes in its own size of bag" {
  lines = change_order(piles_of([(:gbp_2_coin, 0), (:gbp_5_pence, 0)]), usual_mix(:gbp), 15_000)
  expect lines.map(line => (line.packs, line.cost())) == [(1, 2000), (1, 500)]
}

test "nothing is ordered until a pile is under two thirds of its usual number" {
  expect order_for([(:usd_25_cent, 40)]) == []
  expect order_for([(:usd_25_cent, 39)]) == [(Piece.usd_25_cent, 1, 1000)]
}

test "a piece that isn't in the usual mix is never ordered" {
  expect order_for([(:usd_100_bill, 0), (:usd_50_cent, 0)]) == []
}

test "a small opening amount doesn't order bills that it has no room for" {
  expect order_for([(:usd_20_bill, 0), (:usd_5_bill, 0), (:usd_1_bill, 45)], to_leave: 6000)
    == [(Piece.usd_5_bill, 3, 1500)]
}
