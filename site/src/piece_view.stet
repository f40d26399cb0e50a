import ./money { Piece }

// A small picture of a coin or a bill. It's only decoration, so say its name nearby.
pub view PieceView(piece: Piece) {
  <span
    class={if piece.is_bill() { "bill" } else { "coin" }}
    style.background-color={piece.color}
    aria-hidden="true"
  >
    {piece.label}
  </span>
}
