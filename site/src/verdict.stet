// Says whether the open shift balances, and what might explain it if it doesn't.
import icons { Icon }
import widgets/toasts
import ./book
import ./cash_up { Figures, figures_of }
import ./clues { Clue }
import ./debt_view { Debt }
import ./explain { explain }
import ./mistakes { Mistake, corrected }
import ./shift { Shift }
import ./shortlist { clues_to_show }
import ./wording { title_of, tone_of }

pub view Verdict(shift: Shift) {
  live figures = figures_of(shift)

  <section class="panel verdict" aria-label="Result">
    if shift.can_be_checked() {
      <div class="summary">
        <Headline shift={shift} figures={@figures}/>
        <dl>
          <div><dt>"Shop income"</dt><dd>{shift.currency.show(@figures.income)}</dd></div>
          <div class="parcels">
            <dt>"Parcels, not income"</dt><dd>{shift.currency.show(@figures.parcels)}</dd>
          </div>
        </dl>
      </div>
      if @figures.cash_difference != 0 or @figures.card_difference != 0 {
        <Clues shift={shift} figures={@figures}/>
      }
    } else {
      <Waiting shift={shift}/>
    }
    <Debt owed={book.owed} currency={shift.currency}/>
  </section>
}

view Waiting(shift: Shift) {
  <hgroup>
    if not shift.is_counted() {
      <h2>"Count the drawer"</h2>
      <p>
        "Type how many there are of each bill and coin, and press Enter to go down. You can type sums, such as 40+13, or 2r+5 for two rolls and five loose."
      </p>
    } else {
      <h2>"{shift.currency.show(figures_of(shift).counted)} counted"</h2>
      <p>
        "Type the register's {if shift.register_cash is none { "cash" } else { "card" }} sales to see whether it balances."
      </p>
    }
  </hgroup>
}

view Headline(shift: Shift, figures: Figures) {
  (cash, card) = (figures.cash_difference, figures.card_difference)
  currency = shift.currency

  <hgroup>
    if cash != 0 {
      <h2 class={tone_of(cash)}>"Cash is {currency.show_difference(cash)}"</h2>
      <p>
        if card == 0 {
          "The cards balance."
        } else {
          "Card slips are {currency.show_difference(card)}."
        }
      </p>
    } else if card != 0 {
      <h2 class={tone_of(card)}>"Card slips are {currency.show_difference(card)}"</h2>
      <p>"The cash balances."</p>
    } else {
      <h2 class="success"><Icon name={icons.circle_check}/>"It all balances"</h2>
      <p>"The cash and the cards match the register to the cent."</p>
    }
  </hgroup>
}

view Clues(shift: Shift, figures: Figures) {
  live clues = clues_to_show(book.shifts, book.open_at, book.owed_earlier)

  <ul class="clues" tabindex="-1">
    for at, clue in @clues key at {
      <ClueView shift={shift} clue={clue}/>
    }
    if @clues.is_empty() {
      <li class="nothing">
        <Icon name={icons.search_x}/>
        <div>
          <h3>"No single mistake matches"</h3>
          <p>{general_advice(figures)}</p>
        </div>
      </li>
    }
  </ul>
}

fn general_advice(figures: Figures) -> Str {
  if figures.cash_difference == 0 {
    return "Check the slips against the register's list of card sales."
  }

  if figures.cash_difference.abs() < 100 {
    return "A difference this small is usually wrong change."
  }

  if figures.cash_difference < 0 {
    return "Count again, and check for a payout or a refund that wasn't written down."
  }

  "Count again, and check for a parcel that isn't on the list or a sale that wasn't rung up."
}

view ClueView(shift: Shift, clue: Clue) {
  live words = explain(clue.mistake, shift, title_at(book.open_at - 1), title_at(book.open_at + 1))

  <li>
    <Icon name={icons.search}/>
    <div>
      <h3>{@words.question}</h3>
      <p>
        {@words.detail}
        if clue.unexplained != 0 {
          " That would still leave the cash {shift.currency.show_difference(clue.unexplained)}."
        }
      </p>
      if corrected(shift, clue.mistake) is not none {
        // Each correction has its own button, so a second press can't make the next one unread.
        <button key={@words.fix} class="small" on.click={correct(shift, clue.mistake, @words.fix)}>
          {@words.fix}
        </button>
      }
    </div>
  </li>
}

fn title_at(at: Int) -> Text { book.shifts.get(at).map(shift => title_of(shift)) else "" }

// The correction goes in the shift's note, since its totals no longer match the register's report.
action correct(before: Shift, mistake: Mistake, fix: Text) {
  overlap if running

  var after = corrected(before, mistake) else return
  after.note = "{before.note}\nCorrection: {fix}.".trim()
  if not book.replace(before, after) { return }
  if await toasts.show_with_button("Corrected, and added to the shift's note.", "Undo") {
    if not book.replace(after, before) {
      toasts.show("The shift has changed since, so that wasn't undone.", kind: :warning)
    }
  }
}
