// Piles of counted cash, and the ways of sharing them out.
import ./money { Count, Piece }

pub data Pile { piece: Piece, count: Count }

// Where the coins or bills of one pile go.
pub data Share { piece: Piece, envelope: Count, drawer: Count, bank: Count }

pub fn Pile.worth(self) -> Int { @count * @piece.face }

pub fn worth(piles: [Pile]) -> Int { piles.sum(pile => pile.worth()) }

pub fn in_envelope(shares: [Share]) -> Int {
  shares.sum(share => share.envelope * share.piece.face)
}

pub fn in_drawer(shares: [Share]) -> Int { shares.sum(share => share.drawer * share.piece.face) }
pub fn in_bank(shares: [Share]) -> Int { shares.sum(share => share.bank * share.piece.face) }

// The envelope, the drawer and the bank bag together hold exactly the pieces that were counted.
pub spec fn is_split_of(shares: [Share], piles: [Pile]) -> Bool {
  shares.size == piles.size and every i, share in shares {
    share.piece == piles[i].piece and share.envelope + share.drawer + share.bank == piles[i].count
  }
}
