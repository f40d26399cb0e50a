// Decides how much of the counted cash goes in the parcel envelope, and how much stays in the
// drawer. The bank gets the rest.
import ./cash { Pile, Share, in_drawer, in_envelope, is_split_of, total, worth }
import ./money { Amount }
import ./search { can_make, every_split_is_found, hopeless_amounts, make_exactly, makes }

// The envelope comes first, since that money isn't the shop's. If it can't be made exactly, it's
// rounded up, so that no parcel money is left for the drawer or the bank.
pub fn split(piles: [Pile], parcels: Int, to_leave: Amount) -> List<Share> {
  require parcels >= 0
  claim is_split_of(result, piles)
  claim in_envelope(result) >= min(parcels, total(piles))
  claim has_least_envelope(result, piles, parcels)
  claim in_envelope(result) == envelope_for(piles, parcels)
  claim has_nearest_drawer(result, piles, to_leave)

  (envelope, sealed_only) = fill_envelope(piles, parcels)
  shares = fill_drawer(piles, envelope, to_leave) else sealed_only
  proof every_split_is_found(piles)
  shares
}

// The envelope's amount alone, which is much less work than a whole split.
pub fn envelope_for(piles: [Pile], parcels: Int) -> Int {
  require parcels >= 0

  fill_envelope(piles, parcels).0
}

// No other split covers the parcels with less.
pub spec fn has_least_envelope(shares: [Share], piles: [Pile], parcels: Int) -> Bool {
  every other: List<Share> {
    if is_split_of(other, piles) and in_envelope(other) >= parcels {
      in_envelope(shares) <= in_envelope(other)
    }
  }
}

// No other split that puts as much in the envelope, whatever coins it uses for that, leaves a
// drawer that's nearer to `to_leave`, or one that's as near and higher.
pub spec fn has_nearest_drawer(shares: [Share], piles: [Pile], to_leave: Int) -> Bool {
  every other: List<Share> {
    if is_split_of(other, piles) and in_envelope(other) == in_envelope(shares) {
      not is_better(in_drawer(other), in_drawer(shares), to_leave)
    }
  }
}

spec fn is_better(amount: Int, chosen: Int, to_leave: Int) -> Bool {
  (gap, chosen_gap) = ((amount - to_leave).abs(), (chosen - to_leave).abs())
  gap < chosen_gap or (gap == chosen_gap and amount > chosen)
}

// Returns the least amount that covers the parcels, or else all that there is, and one way to make
// it.
fn fill_envelope(piles: [Pile], parcels: Int) -> (Int, List<Share>) {
  require parcels >= 0
  claim makes(result.1, piles, result.0, 0)
    and min(parcels, total(piles)) <= result.0 <= total(piles)
  claim every less in parcels..result.0 { not can_make(piles, 0, less, 0) }

  counted = worth(piles)
  var amount = parcels
  while amount < counted {
    decreases counted - amount

    hopeless = hopeless_amounts(piles, amount)
    if hopeless == 0 and make_exactly(piles, amount, 0) is some(shares) { return (amount, shares) }
    amount += hopeless.clamp(1, counted - amount)
  }

  (
    counted,
    piles.map(pile => Share { piece: pile.piece, envelope: pile.count, drawer: 0, bank: 0 }),
  )
}

// Tries amounts further and further from `to_leave`, the higher one first, since a shop would
// rather have too much change. Returns none if nothing is nearer than an empty drawer.
fn fill_drawer(piles: [Pile], envelope: Int, to_leave: Amount) -> List<Share>? {
  require 0 <= envelope <= worth(piles)
  claim if result is some(shares) {
    is_split_of(shares, piles) and in_envelope(shares) == envelope
  }

  claim every amount: Int {
    if can_make(piles, 0, envelope, amount) {
      not is_better(amount, if result is some(shares) { in_drawer(shares) } else { 0 }, to_leave)
    }
  }

  proof search.nothing_is_made_from_too_little(piles, envelope)
  least_gap = max(0, to_leave - (worth(piles) - envelope))
  for gap in least_gap..to_leave + 1 {
    // Every nearer amount has been ruled out, so the first that can be made is the nearest.
    invariant every amount: Int {
      if (amount - to_leave).abs() < gap { not can_make(piles, 0, envelope, amount) }
    }

    if make_exactly(piles, envelope, to_leave + gap) is some(shares) { return shares }
    if make_exactly(piles, envelope, to_leave - gap) is some(shares) { return shares }
  }

  none
}
