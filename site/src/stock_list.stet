// Lists the coins and bills in the safe, or in one part of a slip.
import ./money { Currency, Piece, digits }
import ./piece_view { PieceView }
import ./plan { Stock, count_in }

pub view StockList(stock: Stock, currency: Currency) {
  live pieces = currency.pieces().filter(piece => count_in(stock, piece) > 0)

  if @pieces.is_empty() {
    <p class="muted">"Nothing."</p>
  } else {
    <ul>
      for piece in @pieces key piece.name {
        count = count_in(stock, piece)
        <li>
          <span><PieceView piece={piece}/></span>
          <div>
            <b>"{count.with_commas()} × {piece.title_for(count)}"</b>
            if in_rolls(piece, count) is some(words) { <small>{words}</small> }
          </div>
          <span>{digits(count * piece.face)}</span>
        </li>
      }
    </ul>
  }
}

// Such as "2 rolls" or "1 roll and 15 loose".
fn in_rolls(piece: Piece, count: Size) -> Text? {
  if piece.is_bill() or count < piece.pack_size() { return none }
  rolls = piece.currency.show_rolls(count / piece.pack_size())
  loose = count % piece.pack_size()
  if loose == 0 { rolls } else { "{rolls} and {loose} loose" }
}
