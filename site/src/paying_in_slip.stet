// A trip to the bank, part by part. Printed, it's the paying-in slip.
import locale
import time
import ./money { Currency, Piece, digits }
import ./piece_view { PieceView }
import ./plan { PlanRow, Stock, change_of, count_in, paid_in, worth_of }

// `left` is what stays in the safe.
pub view PayingInSlip(date: time.Date, currency: Currency, rows: List<PlanRow>, left: Stock) {
  live handed = Map.of(rows, row => (row.piece, row.handed))
  live from_safe = Map.of(rows, row => in_pieces(row.piece, row.from_safe))
  live bought = Map.of(rows, row => in_pieces(row.piece, row.bought))
  live unbought = Map.of(rows, row => in_pieces(row.piece, row.unbought))

  <div class="slip">
    <header>
      <hgroup><h2>"Paying-in slip"</h2><p>{locale.date(date, :long)}</p></hgroup>
      <dl>
        <div><dt>"Paid in"</dt><dd>{currency.show(paid_in(rows))}</dd></div>
        <div><dt>"Change"</dt><dd>{currency.show(change_of(rows))}</dd></div>
      </dl>
    </header>
    <div class="parts">
      <Part class="from-safe" title="Change from the safe" stock={@from_safe} currency={currency}/>
      <Part class="handed" title="Handed to the bank" stock={@handed} currency={currency}/>
      <Part class="bought" title="Change bought" stock={@bought} currency={currency}/>
      if worth_of(@unbought) > 0 {
        <Part class="unbought" title="Left unbought" stock={@unbought} currency={currency}/>
      }
      <Part class="stays" title="Stays in the safe" stock={left} currency={currency}/>
    </div>
  </div>
}

fn in_pieces(piece: Piece, packs: Size) -> (Piece, Size) { (piece, packs * piece.pack_size()) }

view Part(title: Str, stock: Stock, currency: Currency, ...section) {
  <section aria-label={title} ...>
    <header><h3>{title}</h3><strong>{currency.show(worth_of(stock))}</strong></header>
    <Kinds stock={stock} currency={currency}/>
  </section>
}

pub view Kinds(stock: Stock, currency: Currency) {
  live pieces = currency.pieces().filter(piece => count_in(stock, piece) > 0)

  if @pieces.is_empty() {
    <p class="muted">"Nothing."</p>
  } else {
    <ul>
      for piece in @pieces key piece.name {
        count = count_in(stock, piece)
        <li>
          <span><PieceView piece={piece}/></span>
          <div>
            <b>"{count.with_commas()} × {piece.title()}{if count == 1 { "" } else { "s" }}"</b>
            if in_rolls(piece, count) is some(words) { <small>{words}</small> }
          </div>
          <span>{digits(count * piece.face)}</span>
        </li>
      }
    </ul>
  }
}

// Such as "2 rolls" or "1 roll and 15 loose".
fn in_rolls(piece: Piece, count: Size) -> Text? {
  if piece.is_bill() or count < piece.pack_size() { return none }
  (roll, loose) = (piece.currency.roll_name, count % piece.pack_size())
  rolls = (count / piece.pack_size()).with_noun(roll, "{roll}s")
  if loose == 0 { rolls } else { "{rolls} and {loose} loose" }
}
