import icons { Icon }
import widgets/dialog
import widgets/toasts
import ./book
import ./cell { cell_id }
import ./closed_note { ClosedNote }
import ./closing { is_list_locked }
import ./line_move { Side }
import ./money { digits }
import ./move_button { MoveButton }
import ./shift { Shift }
import ./shop
import ./tally { Line, Tally }
import ./typed { read_net_amount }
import ./wording { title_of }

// A cell of the grid that shows a list's total, and opens the list.
pub view TallyCell(shift: Shift, tally: Tally, row: Int, is_open: Bool) {
  var is_editing = false

  live size = tally.lines(shift).size

  <button
    class="plain total"
    id={cell_id(shift.id, row)}
    aria-label="{tally.title}, {title_of(shift)}"
    aria-description={digits(tally.total(shift))}
    aria-haspopup="dialog"
    tabindex={if is_open { 0 } else { -1 }}
    on.click={
      book.open(shift.id)
      @is_editing = true
    }
    on.keydown.down.prevent={Window.focus(cell_id(shift.id, row + 1))}
    on.keydown.up.prevent={Window.focus(cell_id(shift.id, row - 1))}
  >
    if @size == 0 {
      if is_list_locked(tally, shift, shop.trips) {
        <small>"None"</small>
      } else {
        <small><Icon name={icons.plus}/>"Add"</small>
      }
    } else {
      <small><Icon name={icons.list}/>"{@size}"</small>
      <span>{digits(tally.total(shift))}</span>
    }
  </button>
  if @is_editing {
    <TallyDialog shift={shift} tally={tally} on.close={@is_editing = false}/>
  }
}

view TallyDialog(shift: Shift, tally: Tally, on.close) {
  var amount = ""
  var label = ""
  var has_problem = false

  live is_locked = is_list_locked(tally, shift, shop.trips)

  // Returns false if what's typed isn't an amount that this list takes.
  fn add(is_refund: Bool = false) -> Bool {
    typed = read_net_amount(@amount) else 0
    line = Line { amount: if is_refund { -typed.abs() } else { typed }, label: @label.trim() }
    @has_problem = not tally.accepts(line.amount)
    if @has_problem { return false }

    book.change(shift.id, it => tally.add(edit it, line))
    (@amount, @label) = ("", "")
    true
  }

  fn add_and_go_on(is_refund: Bool = false) {
    _ = add(is_refund: is_refund)
    Window.focus("tally-amount")
  }

  // Someone who types the last amount and presses Done means it to be added.
  fn finish() {
    if @is_locked {
      dismiss()
    } else if (@amount.is_blank() and @label.is_blank()) or add() {
      on.close()
    }
  }

  fn dismiss() {
    typed = "{@amount} {@label}"
    if not typed.is_blank() {
      toasts.show("“{typed.trim()}” wasn't added.", kind: :warning)
    }

    on.close()
  }

  <dialog.Dialog class="tally" aria-label={tally.title} on.close={dismiss()}>
    <h2>{tally.title}</h2>
    <p class="muted">{tally.help}</p>
    if @is_locked {
      <ClosedNote what="parcels"/>
    } else {
      <form on.submit={add_and_go_on()}>
        <label>
          "Amount"
          <input
            id="tally-amount"
            inputmode="decimal"
            autocomplete="off"
            autofocus
            aria-invalid={@has_problem}
            value={edit @amount}
            on.input={@has_problem = false}
          />
        </label>
        if tally.label_name is some(name) {
          <label>{name} <input autocomplete="off" maxlength="60" value={edit @label}/></label>
        }
        <button>"Add {tally.noun}"</button>
        if tally == :slips {
          <button type="button" on.click={add_and_go_on(is_refund: true)}>"Add refund"</button>
        }
      </form>
      if @has_problem {
        <p class="danger" role="alert">"Type an amount above zero, such as 12.50."</p>
      }
    }
    <Lines shift={shift} tally={tally}/>
    <footer>
      <strong>"Total {shift.currency.show(tally.total(shift))}"</strong>
      <button class="primary" on.click={finish()}>"Done"</button>
    </footer>
  </dialog.Dialog>
}

view Lines(shift: Shift, tally: Tally) {
  live lines = tally.lines(shift)
  live before = Side.before.neighbor(book.shifts, shift.id)
  live after = Side.after.neighbor(book.shifts, shift.id)

  <ol class="lines" tabindex="-1" follow={@lines.size}>
    for at, line in @lines key at {
      <li>
        <div class="words">
          <span>
            if line.label.is_empty() { "No. {at + 1}" } else { {line.label} }
          </span>
          <b>{digits(line.amount)}</b>
        </div>
        // The buttons are new after each change, so a second press can't take the next line.
        <div key={@lines.size} class="buttons">
          <MoveButton shift={shift} tally={tally} at={at} side={:before} neighbor={@before}/>
          <MoveButton shift={shift} tally={tally} at={at} side={:after} neighbor={@after}/>
          <button
            class="icon ghost small"
            aria-label="Remove {tally.noun} {at + 1}"
            disabled={is_list_locked(tally, shift, shop.trips)}
            on.click={book.change(shift.id, it => tally.remove(edit it, at, line))}
          >
            <Icon name={icons.x}/>
          </button>
        </div>
      </li>
    }
    if @lines.is_empty() { <li class="muted">"No {tally.noun}s yet."</li> }
  </ol>
}
