// The Bank screen, which has the safe, the plan for the next trip and the past ones.
import icons { Icon }
import widgets/toasts
import ./book
import ./calendar
import ./money { Currency }
import ./past_trips { PastTrips }
import ./paying_in_slip { PayingInSlip }
import ./plan { Choices, change_of, worth_of }
import ./safe { Refusal }
import ./shop
import ./stock_list { StockList }
import ./wording { title_of }

// The rest of the shifts that aren't filled in are only counted.
const most_named = 5

// `on.open` has the id of a shift that was picked.
pub view Bank(on.open: Text) {
  live currency = book.open_shift.currency

  <div class="banking">
    <InTheSafe currency={@currency}/>
    <NextTrip currency={@currency} on.open={on.open(value)}/>
    <PastTrips currency={@currency}/>
  </div>
}

view InTheSafe(currency: Currency) {
  live waiting = book.safe.waiting.size

  <section class="panel safe" aria-label="Safe">
    <header>
      <h2><Icon name={icons.vault}/>"In the safe"</h2>
      <strong>{currency.show(worth_of(book.safe.stock))}</strong>
    </header>
    <p class="waiting">
      if @waiting == 0 {
        "No bag is waiting."
      } else {
        "{@waiting.with_noun("bag is", "bags are")} waiting."
      }
    </p>
    <StockList stock={book.safe.stock} currency={currency}/>
  </section>
}

view NextTrip(currency: Currency, on.open: Text) {
  live planned = book.safe.next_plan(currency, shop.choices)
  live refusal = book.safe.refusal(@planned)

  fn record() {
    trip = book.record_trip() else return
    reminder = trip.change_for.map(
      shift => " Put {currency.show(change_of(trip.rows))} of change in the drawer for {title_of(shift)}."
    )
    toasts.show("The trip is recorded.{reminder else ""}", kind: :success)
  }

  <section class="panel next" aria-label="Next trip">
    <header>
      <h2><Icon name={icons.landmark}/>"Next trip"</h2>
      <div class="row">
        <label>
          <input
            type="checkbox"
            checked={shop.choices.gets_change}
            on.change={book.choose(Choices { ..shop.choices, gets_change: checked })}
          />
          "Get change"
        </label>
        <label>
          <input
            type="checkbox"
            checked={shop.choices.banks_loose_coins}
            on.change={book.choose(Choices { ..shop.choices, banks_loose_coins: checked })}
          />
          "Bank the loose coins too"
        </label>
      </div>
    </header>
    <PayingInSlip
      date={calendar.current_day}
      currency={currency}
      rows={@planned}
      left={book.safe.after(@planned)}
    />
    <footer>
      if @refusal is some(reason) { <Reason reason={reason} on.open={on.open(value)}/> }
      if @refusal is not some(:takes_nothing) { <Covers/> }
      <button
        class.primary={not shop.is_example}
        disabled={@refusal is not none}
        on.click={record()}
      >
        "Record trip"
      </button>
    </footer>
  </section>
}

// The page can't know which bags went to the bank, so a trip covers all that wait when it's
// recorded.
view Covers() {
  live bags = book.safe.waiting.last().map(
    latest => "{book.safe.waiting.size.with_noun("bag", "bags")}, up to {title_of(latest.shift)}"
  )

  <p class="covers">
    <strong>"This trip covers {@bags else "no bags"}. "</strong>
    "Record it before you go, or it will also cover any bag that's cashed up in the meantime."
  </p>
}

view Reason(reason: Refusal, on.open: Text) {
  match reason {
    :takes_nothing => <p class="reason muted">
      "There's no trip to record, since it would take nothing from the safe."
    </p>
    :not_filled_in(shifts) => <div class="reason alert warning">
      <p>
        "A trip can't be recorded until every waiting shift is filled in. Type the register's totals for:"
      </p>
      <ul>
        for shift in shifts[..min(shifts.size, most_named)] key shift.id {
          <li><button class="link" on.click={on.open(shift.id)}>{title_of(shift)}</button></li>
        }
        if shifts.size > most_named { <li>"and {shifts.size - most_named} more"</li> }
      </ul>
    </div>
  }
}
