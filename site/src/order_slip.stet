// The change order, drawn as a slip of paper to hand to the bank.
import icons { Icon }
import widgets/toasts
import ./cash { Share, piles_in }
import ./change_order { OrderLine, change_order }
import ./money { digits }
import ./shift { Shift }
import ./wording { title_of }

pub view OrderSlip(shift: Shift, shares: List<Share>, on.bank) {
  live lines = change_order(piles_in(shares, :drawer), shift.usual, shift.to_leave)

  <section class="panel order" aria-label="Change order">
    <header>
      <h2><Icon name={icons.receipt_text}/>"Change order"</h2>
      <strong>{shift.currency.show(cost_of(@lines))}</strong>
    </header>
    if @lines.is_empty() {
      <p class="muted">"Nothing is running low, so there's no change to order."</p>
    } else {
      <ul>
        for line in @lines key line.piece.name {
          <li>
            <span>{request(line)}</span>
            <small>"has {line.held} of {line.wanted}"</small>
            <b>{digits(line.cost())}</b>
          </li>
        }
      </ul>
      <footer>
        <p class="muted">
          "The Bank screen fills the latest waiting shift's order from the safe, and buys the rest."
        </p>
        <button class="small" on.click={on.bank()}>
          <Icon name={icons.landmark}/>"Go to Bank"
        </button>
        <button class="small" on.click={copy_order(as_text(shift, @lines))}>
          <Icon name={icons.clipboard_copy}/>"Copy order"
        </button>
      </footer>
    }
  </section>
}

fn cost_of(lines: [OrderLine]) -> Int { lines.sum(line => line.cost()) }

// Such as "2 rolls of 25¢ coins" or "1 × $5 bill".
fn request(line: OrderLine) -> Text {
  piece = line.piece
  if piece.is_bill() {
    "{line.packs} × {piece.title_for(line.packs)}"
  } else {
    "{piece.currency.show_rolls(line.packs)} of {piece.plural()}"
  }
}

fn as_text(shift: Shift, lines: [OrderLine]) -> Text {
  currency = shift.currency
  requests = lines.map(line => "{request(line)}: {currency.show(line.cost())}\n").join("")
  "Change order for {title_of(shift)}\n{requests}Total: {currency.show(cost_of(lines))}"
}

action copy_order(text: Text) {
  skip if running

  if await Clipboard.write(text) {
    toasts.show("The order is copied.", kind: :success)
  } else {
    toasts.show("This browser wouldn't copy it.", kind: :error)
  }
}
