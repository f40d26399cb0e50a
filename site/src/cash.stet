// Piles of counted cash, and the ways of sharing them out.
import json { Json }
import ./money { Count, Piece }

pub data Pile { piece: Piece, count: Count }

pub Pile is Json

// Where the coins or bills of one pile go.
pub data Share { piece: Piece, envelope: Count, drawer: Count, bank: Count }

pub type Place = envelope | drawer | bank

pub fn Pile.worth(self) -> Int { @count * @piece.face }

pub fn worth(piles: [Pile]) -> Int {
  claim result == total(piles)

  piles.sum(pile => pile.count * pile.piece.face)
}

// The piles that go to one place, with one for each share, even if it's empty.
pub fn piles_in(shares: [Share], place: Place) -> List<Pile> {
  claim result.size == shares.size
  claim every i, share in shares {
    result[i] == Pile { piece: share.piece, count: share.count_in(place) }
  }

  shares.map(share => Pile { piece: share.piece, count: share.count_in(place) })
}

pub fn worth_in(shares: [Share], place: Place) -> Int {
  claim result == match place {
    :envelope => in_envelope(shares)
    :drawer => in_drawer(shares)
    :bank => in_bank(shares)
  }

  shares.sum(share => share.count_in(place) * share.piece.face)
}

fn Share.count_in(self, place: Place) -> Count {
  match place {
    :envelope => @envelope
    :drawer => @drawer
    :bank => @bank
  }
}

// The rest of this file is the vocabulary of the claims.

pub spec fn total(piles: [Pile]) -> Int { piles.sum(pile => pile.count * pile.piece.face) }

pub spec fn in_envelope(shares: [Share]) -> Int {
  shares.sum(share => share.envelope * share.piece.face)
}

pub spec fn in_drawer(shares: [Share]) -> Int {
  shares.sum(share => share.drawer * share.piece.face)
}

pub spec fn in_bank(shares: [Share]) -> Int { shares.sum(share => share.bank * share.piece.face) }

pub spec fn is_share_of(share: Share, pile: Pile) -> Bool {
  share.piece == pile.piece and share.envelope + share.drawer + share.bank == pile.count
}

// The envelope, the drawer and the bank bag together hold exactly the pieces that were counted.
pub spec fn is_split_of(shares: [Share], piles: [Pile]) -> Bool {
  shares.size == piles.size and every i, share in shares { is_share_of(share, piles[i]) }
}

pub proof fn places_add_up(shares: [Share], piles: [Pile]) {
  require is_split_of(shares, piles)
  claim in_envelope(shares) + in_drawer(shares) + in_bank(shares) == total(piles)

  if shares.size > 0 {
    places_add_up(shares[..shares.size - 1], piles[..piles.size - 1])
  }
}
