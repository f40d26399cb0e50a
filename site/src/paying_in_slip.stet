// A trip to the bank, part by part. Printed, it's the paying-in slip.
import locale
import time
import ./money { Currency, Piece }
import ./plan { PlanRow, Stock, change_of, paid_in, worth_of }
import ./stock_list { StockList }

// `left` is what stays in the safe.
pub view PayingInSlip(date: time.Date, currency: Currency, rows: List<PlanRow>, left: Stock) {
  live handed = Map.of(rows, row => (row.piece, row.handed))
  live from_safe = Map.of(rows, row => in_pieces(row.piece, row.from_safe))
  live bought = Map.of(rows, row => in_pieces(row.piece, row.bought))
  live unbought = Map.of(rows, row => in_pieces(row.piece, row.unbought))

  <div class="slip">
    <header>
      <hgroup><h2>"Paying-in slip"</h2><p>{locale.date(date, :long)}</p></hgroup>
      <dl>
        <div><dt>"Paid in"</dt><dd>{currency.show(paid_in(rows))}</dd></div>
        <div><dt>"Change"</dt><dd>{currency.show(change_of(rows))}</dd></div>
      </dl>
    </header>
    <div class="parts">
      <Part class="from-safe" title="Change from the safe" stock={@from_safe} currency={currency}/>
      <Part class="handed" title="Handed to the bank" stock={@handed} currency={currency}/>
      <Part class="bought" title="Change bought" stock={@bought} currency={currency}/>
      if worth_of(@unbought) > 0 {
        <Part class="unbought" title="Left unbought" stock={@unbought} currency={currency}/>
      }
      <Part class="stays" title="Stays in the safe" stock={left} currency={currency}/>
    </div>
  </div>
}

fn in_pieces(piece: Piece, packs: Size) -> (Piece, Size) { (piece, packs * piece.pack_size()) }

view Part(title: Str, stock: Stock, currency: Currency, ...section) {
  <section aria-label={title} ...>
    <header><h3>{title}</h3><strong>{currency.show(worth_of(stock))}</strong></header>
    <StockList stock={stock} currency={currency}/>
  </section>
}
