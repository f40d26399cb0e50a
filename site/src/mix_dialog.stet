// Sets how many of each coin and bill the shop likes to open with.
import icons { Icon }
import widgets/dialog
import ./book
import ./closed_note { ClosedNote }
import ./mix { Mix, usual_mix }
import ./money { Count, Piece }
import ./piece_view { PieceView }
import ./shift { Shift }
import ./typed { read_count }

data Wanted { key piece: Piece, text: Text }

pub view UsualMixButton(shift: Shift) {
  var is_editing = false

  fn start_editing() {
    book.open(shift.id)
    @is_editing = true
  }

  <button class="ghost small" on.click={start_editing()}>
    <Icon name={icons.sliders_horizontal}/>"Usual mix"
  </button>
  if @is_editing {
    <MixDialog key={shift.id} shift={shift} on.close={@is_editing = false}/>
  }
}

view MixDialog(shift: Shift, on.close) {
  var rows = rows_for(shift, shift.usual)

  live mix = read_mix(@rows)
  live is_closed = book.is_closed(shift)

  fn save() {
    chosen = @mix else return
    book.set_mix(shift.id, chosen)
    on.close()
  }

  <dialog.AlertDialog aria-label="Your usual mix" on.close={on.close()}>
    <h2>"Your usual mix"</h2>
    if @is_closed {
      <ClosedNote what="usual mix"/>
    } else {
      <p class="muted">
        "How many of each do you like to open with? "
        if book.passes_mix_on(shift.id) {
          "New shifts keep this, and earlier ones don't change."
        } else {
          "Only this shift changes, since a later one has been counted. New shifts follow the latest one."
        }
      </p>
    }
    <form on.submit={save()}>
      <div class="wanted">
        for at, row in @rows {
          <div>
            <span><PieceView piece={row.piece}/></span>
            <input
              inputmode="numeric"
              autocomplete="off"
              aria-label="Usual {row.piece.plural()}"
              aria-invalid={row.count() is none}
              readonly={@is_closed}
              value={edit @rows[at].text}
            />
          </div>
        }
      </div>
      <p class="mix-total" role="status">{summary(shift, @mix)}</p>
      <footer>
        <button
          type="button"
          class="ghost"
          style.margin-inline-end="auto"
          disabled={@is_closed}
          on.click={@rows = rows_for(shift, usual_mix(shift.currency))}
        >
          "Reset"
        </button>
        <button type="button" on.click={on.close()}>"Cancel"</button>
        <button class="primary" disabled={@mix is none or @is_closed}>"Save"</button>
      </footer>
    </form>
  </dialog.AlertDialog>
}

fn rows_for(shift: Shift, mix: Mix) -> List<Wanted> {
  shift.currency.pieces()
    .map(piece => Wanted { piece, text: mix.get(piece).map(count => "{count}") else "" })
}

fn Wanted.count(self) -> Count? {
  if @text.is_blank() { 0 } else { read_count(@text, @piece) }
}

fn read_mix(rows: [Wanted]) -> Mix? {
  var mix = Mix()
  for row in rows {
    count = try row.count()
    if count > 0 { mix[row.piece] = count }
  }

  mix
}

fn summary(shift: Shift, mix: Mix?) -> Text {
  counts = mix else return "Each box needs a whole number, or nothing."
  total = counts.map((piece, count) => piece.face * count).sum()
  comes_to = "That comes to {shift.currency.show(total)}"
  if total == shift.to_leave { return "{comes_to}, which is just what you leave." }
  outcome = if total > shift.to_leave {
    "the largest are cut back first"
  } else if counts.any((piece, _) => piece.is_bill()) {
    "small bills make up the rest"
  } else {
    "small change makes up the rest"
  }

  "{comes_to}. You leave {shift.currency.show(shift.to_leave)}, so {outcome}."
}
