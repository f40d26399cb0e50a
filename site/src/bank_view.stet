// The Bank screen, which has the safe and the plan for the next trip.
import icons { Icon }
import ./book
import ./money { Currency }
import ./paying_in_slip { Kinds, PayingInSlip }
import ./plan { Choices, worth_of }

pub view Bank() {
  live currency = book.open_shift.currency

  <div class="banking">
    <InTheSafe currency={@currency}/>
    <NextTrip currency={@currency}/>
  </div>
}

view InTheSafe(currency: Currency) {
  live waiting = book.safe.waiting.size

  <section class="panel safe" aria-label="Safe">
    <header>
      <h2><Icon name={icons.vault}/>"In the safe"</h2>
      <strong>{currency.show(worth_of(book.safe.stock))}</strong>
    </header>
    <p class="waiting">
      if @waiting == 0 {
        "No bag is waiting."
      } else {
        "{@waiting.with_noun("bag is", "bags are")} waiting."
      }
    </p>
    <Kinds stock={book.safe.stock} currency={currency}/>
  </section>
}

view NextTrip(currency: Currency) {
  var choices = Choices {}

  live moves = book.safe.next_moves(currency, @choices)

  <section class="panel next" aria-label="Next trip">
    <header>
      <h2><Icon name={icons.landmark}/>"Next trip"</h2>
      <div class="row">
        <label><input type="checkbox" checked={edit @choices.gets_change}/>"Get change"</label>
        <label>
          <input type="checkbox" checked={edit @choices.banks_loose_coins}/>
          "Bank the loose coins too"
        </label>
      </div>
    </header>
    <PayingInSlip
      date={book.current_day}
      currency={currency}
      moves={@moves}
      left={book.safe.after(@moves)}
    />
  </section>
}
