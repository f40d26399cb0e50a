// A shift's name, date and note, and deleting it.
import icons { Icon }
import locale
import time
import widgets/dialog
import widgets/toasts
import ./book
import ./calendar
import ./shift { Shift }
import ./shop
import ./wording { bag_is_covered, title_of }

pub view EditShiftButton(shift: Shift) {
  var is_editing = false

  fn start_editing() {
    book.open(shift.id)
    @is_editing = true
  }

  <button class="ghost small" aria-label="Edit shift" on.click={start_editing()}>
    <Icon name={icons.pencil}/>"Edit"
  </button>
  if @is_editing {
    <ShiftDialog key={shift.id} shift={shift} on.close={@is_editing = false}/>
  }
}

view ShiftDialog(shift: Shift, on.close) {
  var name = shift.name
  var date: time.Date? = shift.date
  var problem = ""
  var opened_with = (shift.name, shift.date)

  fn save() {
    (new_name, new_date) = (@name.trim(), @date else return)

    // A shift that already has a later date can still be renamed.
    today = calendar.today()
    if new_date > today and new_date != shift.date {
      @problem = "A shift can't be dated after today, which is {locale.date(today, :long)}."
      return
    }

    // A trip's shift may have moved on to today since the dialog opened.
    if new_name != @opened_with.0 or new_date != @opened_with.1 {
      book.change(shift.id, it => (it.name, it.date) = (new_name, new_date))
    }

    on.close()
  }

  <dialog.AlertDialog aria-label="Shift details" on.close={on.close()}>
    <h2>"Shift details"</h2>
    <form on.submit={save()}>
      <label>
        "Name"
        <input
          maxlength="30"
          autocomplete="off"
          placeholder="Morning, or who was on"
          value={edit @name}
        />
      </label>
      <label>
        "Date"
        <input
          type="date"
          min="2000-01-01"
          aria-invalid={@problem != ""}
          value={edit @date}
          on.input={@problem = ""}
        />
      </label>
      if @problem != "" { <p class="danger" role="alert">{@problem}</p> }
      if shop.trips.needs(shift.id) { <p class="muted blocked">{why_not_deleted(shift)}</p> }
      <footer>
        <button
          type="button"
          class="ghost danger"
          style.margin-inline-end="auto"
          disabled={shop.trips.needs(shift.id)}
          on.click={
            ask_to_delete(shift)
            on.close()
          }
        >
          "Delete shift"
        </button>
        <button type="button" on.click={on.close()}>"Cancel"</button>
        <button class="primary" disabled={@name.is_blank() or @date is none}>"Save"</button>
      </footer>
    </form>
  </dialog.AlertDialog>
}

fn why_not_deleted(shift: Shift) -> Text {
  reason = if book.is_closed(shift) {
    bag_is_covered
  } else {
    "a trip to the bank has put change in its drawer"
  }

  "This shift can't be deleted, since {reason}."
}

action ask_to_delete(shift: Shift) {
  skip if running

  if await dialog.confirm(
    "Delete {title_of(shift)}?",
    detail: "Its count can't be brought back. The other shifts stay as they are.",
    accept: "Delete",
    is_destructive: true,
  ) {
    // Another tab may have recorded a trip while the question was open.
    if not book.remove(shift.id) { toasts.show(why_not_deleted(shift), kind: :warning) }
  }
}

pub view Note(shift: Shift) {
  <label class="panel note">
    "Note"
    <textarea
      key={shift.id}
      placeholder="Anything that tomorrow should know"
      value={shift.note}
      on.focus={book.open(shift.id)}
      on.input={book.change(shift.id, it => it.note = copy value)}
    ></textarea>
  </label>
}
