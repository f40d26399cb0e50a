import sim
import ./helpers { Few, all_pairs, amounts_of, piles_of, small_drawer }
import ./money { Currency }

test "the largest piece is skipped when it leads nowhere" {
  piles = piles_of([(:usd_25_cent, 1), (:usd_10_cent, 3)])
  shares = make_exactly(piles, 0, 30) else panic("three dimes make it")
  expect shares.map(share => (share.drawer, share.bank)) == [(0, 1), (3, 0)]
}

test "the envelope leaves the drawer a bill that only it can use" {
  piles = piles_of([(:usd_50_bill, 1), (:usd_20_bill, 3), (:usd_10_bill, 1)])
  shares = make_exactly(piles, 6000, 1000) else panic("three twenties and a ten make it")
  expect shares.map(share => (share.envelope, share.drawer)) == [(0, 0), (3, 0), (0, 1)]
}

test "two amounts can't share one coin" {
  piles = piles_of([(:usd_10_cent, 9), (:usd_1_cent, 4)])
  expect make_exactly(piles, 13, 0) is not none
  expect make_exactly(piles, 13, 23) is none
}

test "an empty till makes only nothing" {
  expect make_exactly([], 0, 0) is not none and make_exactly([], 0, 1) is none
}

test "it finds a way whenever the slow model does" (
  currency: Currency,
  first: Few,
  counts: [Few; 6],
) {
  piles = small_drawer(currency, first, counts)
  pairs = all_pairs(piles)
  step = piles[5].piece.face
  for _ in 0..20 {
    envelope = Sim.below(worth(piles) / step / 2 + 1) * step
    drawer = Sim.below(worth(piles) / step / 2 + 1) * step
    made = make_exactly(piles, envelope, drawer)
    expect (made is not none) == pairs.has((envelope, drawer))
    if made is some(shares) { expect amounts_of(shares) == (envelope, drawer) }
  }
}

test "amounts that there's too little small change for are skipped" {
  piles = piles_of([(:usd_20_bill, 9), (:usd_10_cent, 1)])
  expect [6000, 6010, 6011, 7999].map(amount => hopeless_amounts(piles, amount)) == [0, 0, 1989, 1]
}
