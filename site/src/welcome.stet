// The way from the example to a shop of one's own.
import widgets/dialog
import ./book
import ./money { Currency, digits }
import ./typed { read_amount }

pub view Welcome(on.start) {
  var is_asking = false

  <aside class="welcome">
    <p>
      <strong>"This is an example shop. "</strong>
      "Type over any number to see the till checked and shared out again. Nothing is saved until you start your own."
    </p>
    <button class="primary" on.click={@is_asking = true}>"Start my own till"</button>
    if @is_asking {
      <Setup on.start={on.start()} on.close={@is_asking = false}/>
    }
  </aside>
}

view Setup(on.start, on.close) {
  var currency = Currency.usd
  var opening = ""
  var has_problem = false

  fn start() {
    amount = if @opening.is_blank() {
      @currency.usual_opening()
    } else {
      read_amount(@opening) else {
        @has_problem = true
        return
      }
    }

    book.start_shop(@currency, amount)
    on.start()
  }

  <dialog.AlertDialog aria-label="Start my own till" on.close={on.close()}>
    <h2>"Start my own till"</h2>
    <form on.submit={start()}>
      <label>
        "Currency"
        <select value={edit @currency}>
          for choice in Currency.all {
            <option value={choice.name}>"{choice.label} ({choice.symbol})"</option>
          }
        </select>
      </label>
      <label>
        "The drawer opens with"
        <input
          inputmode="decimal"
          autocomplete="off"
          placeholder={digits(@currency.usual_opening())}
          aria-invalid={@has_problem}
          value={edit @opening}
          on.input={@has_problem = false}
        />
      </label>
      if @has_problem {
        <p class="danger" role="alert">"Type an amount, such as 150.00."</p>
      }
      <p class="muted">"Your counts are saved in this browser, and are never sent anywhere."</p>
      <footer>
        <button type="button" on.click={on.close()}>"Cancel"</button>
        <button class="primary">"Start counting"</button>
      </footer>
    </form>
  </dialog.AlertDialog>
}
