import browser
import widgets/toasts
import ./book
import ./closing { is_cell_locked }
import ./field { Field }
import ./shift { Shift }
import ./shop
import ./wording { bag_is_covered, title_of }

// One field of the grid. It's saved at each key, so the sums follow the typing. Text that can't be
// read puts back what the cell held before, so that "125x" doesn't quietly count as 125.
pub view Cell(shift: Shift, field: Field, row: Int, is_open: Bool) {
  var draft: Text? = none
  var before = ""

  live is_locked = is_cell_locked(field, shift, shop.trips)
  live is_wrong = @draft is some(text) and field.entered(shift, text) is none

  fn enter(text: Str) {
    if @draft is none { @before = field.text_in(shift) }
    @draft = text
    save(shift.id, field, if @is_wrong { @before } else { text })
  }

  fn leave() {
    if @is_wrong {
      toasts.show("“{@draft else ""}” wasn't entered. {field.advice()}", kind: :warning)
    }

    @draft = none
  }

  fn cancel() {
    if @draft is not none { save(shift.id, field, @before) }
    @draft = none
  }

  <input
    id={cell_id(shift.id, row)}
    aria-label="{field.title()}, {title_of(shift)}"
    aria-invalid={@is_wrong}
    inputmode={if field is :count(_) { "numeric" } else { "decimal" }}
    enterkeyhint="next"
    autocomplete="off"
    tabindex={if is_open { 0 } else { -1 }}
    readonly={@is_locked}
    data-tip={if @is_locked { "Closed, since {bag_is_covered}" } else { none }}
    value={if @is_locked { field.text_in(shift) } else { @draft else field.text_in(shift) }}
    on.input={enter(value)}
    on.focus={
      book.open(shift.id)
      browser.event_of(event.handle)?.target?.as<HTMLInputElement>()?.select()
    }
    on.blur={leave()}
    on.keydown.escape={cancel()}
    on.keydown.enter.prevent={Window.focus(cell_id(shift.id, row + 1))}
    on.keydown.down.prevent={Window.focus(cell_id(shift.id, row + 1))}
    on.keydown.up.prevent={Window.focus(cell_id(shift.id, row - 1))}
  />
}

pub fn cell_id(shift_id: Str, row: Int) -> HtmlName { "cell-{shift_id}-{row}" }

pub fn focus_first_cell() { Window.focus(cell_id(book.open_shift.id, 0)) }

fn save(id: Str, field: Field, text: Str) {
  book.change(id, shift => if field.entered(shift, text) is some(entered) { shift = entered })
}
