import sim
import ./helpers { Few, all_pairs, amounts_of, piles_of, small_drawer }
import ./money { Currency }

test "the envelope and the drawer are exact when they can be" {
  piles = piles_of([(:usd_20_bill, 4), (:usd_5_bill, 3), (:usd_25_cent, 6)])
  expect amounts_of(split(piles, 2550, 5075)) == (2550, 5075)
}

test "an envelope that can't be exact is rounded up, though down is nearer" {
  piles = piles_of([(:usd_20_bill, 3), (:usd_5_bill, 1)])
  expect amounts_of(split(piles, 501, 4000)) == (2000, 4000)
}

test "the envelope takes everything when there's too little for the parcels" {
  piles = piles_of([(:usd_20_bill, 1), (:usd_1_cent, 3)])
  expect amounts_of(split(piles, 5000, 1000)) == (2003, 0)
}

test "a drawer that can't be made gets the nearest amount, and the higher of two" {
  piles = piles_of([(:usd_20_bill, 5)])
  expect amounts_of(split(piles, 0, 4999)) == (0, 4000)
  expect amounts_of(split(piles, 0, 5000)) == (0, 6000)
  expect amounts_of(split(piles, 0, 1000)) == (0, 2000)
  expect amounts_of(split(piles, 0, 999)) == (0, 0)
  expect amounts_of(split(piles, 2000, 999_999_999)) == (2000, 8000)
}

test "nothing counted leaves nothing" { expect split([], 100, 100) == [] }

test "it agrees with trying everything" (currency: Currency, first: Few, counts: [Few; 6]) {
  piles = small_drawer(currency, first, counts)
  parcels = Sim.below(worth(piles) / 2 + 2)
  to_leave = Sim.below(worth(piles) + 2)

  var pairs = List<(Int, Int)>()
  for pair in all_pairs(piles) {
    if pair.0 >= min(parcels, worth(piles)) { pairs.push(pair) }
  }

  best = pairs.min_by(((envelope, drawer)) => (envelope, (drawer - to_leave).abs(), -drawer))
  expect best == amounts_of(split(piles, parcels, to_leave))
}
