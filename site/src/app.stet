// A page for cashing up a shop's till.
import icons { Icon }
import widgets/dialog
import widgets/tabs
import widgets/toasts
import widgets/tooltips
import ./backup_dialog { BackupDialog }
import ./bank_view { Bank }
import ./book
import ./cell { focus_first_cell }
import ./grid { Grid }
import ./history_view { History }
import ./results { Results }
import ./saved
import ./shift_details { Note }
import ./shop
import ./undoing
import ./welcome { Welcome }

// No shift is deleted, and no trip is undone, without a yes.
claim before book.remove(_) { dialog.confirm returned true }
claim before book.replace_all(_, _) { dialog.confirm returned true }
claim before book.undo_trip(_) { dialog.confirm returned true }

// Nor is a trip undone if that would turn its change into income.
claim before saved.remove_trip(trip, _) { undoing.undo_blocker(trip, _) returned none }

table Screen | label: Str {
  cash_up    | "Cash-up"
  bank       | "Bank"
  history    | "History"
}

var screen = Screen.cash_up

view Page() {
  <header class="top" id="top">
    <h1><Icon name={icons.coins}/>"Till Cash-Up"</h1>
    <tabs.Tabs
      id="screens"
      aria-label="Screens"
      items={Screen.all}
      selected={@screen}
      on.select={@screen = value}
    >
      view label(screen) { {screen.label} }
    </tabs.Tabs>
    if not saved.is_loading { <Actions/> }
  </header>
  if not saved.is_loading {
    <StorageProblems/>
    if shop.is_example { <Welcome on.start={show_count()}/> }
    <main>
      <tabs.Panel id="screens">
        match @screen {
          :cash_up => <div class="desk">
            <Grid/>
            <Results shift={book.open_shift} on.bank={show_bank()}/>
            <Note shift={book.open_shift}/>
          </div>
          :bank => <Bank on.open={show_shift(value)}/>
          :history => <History on.open={show_shift(value)}/>
        }
      </tabs.Panel>
    </main>
  }
  <dialog.ConfirmDialog/>
  <toasts.ToastList/>
  <tooltips.Tooltips/>
}

view Actions() {
  var is_backing_up = false

  <div class="actions">
    <button class="ghost icon" aria-label="Print" data-tip="Print" on.click={Window.print()}>
      <Icon name={icons.printer}/>
    </button>
    <button
      class="ghost icon"
      aria-label="Backup"
      data-tip="Backup"
      on.click={@is_backing_up = true}
    >
      <Icon name={icons.archive}/>
    </button>
    <button class.primary={not shop.is_example} on.click={start_cash_up()}>
      <Icon name={icons.plus}/>"New shift"
    </button>
  </div>
  if @is_backing_up { <BackupDialog on.close={@is_backing_up = false}/> }
}

fn start_cash_up() {
  if not book.add_shift() { toasts.show("Count this shift before you start another.") }
  show_count()
}

fn show_count() {
  @screen = :cash_up
  focus_first_cell()
}

fn show_shift(id: Str) {
  book.open(id)
  @screen = :cash_up
  Window.scroll_to("top")
}

fn show_bank() {
  @screen = :bank
  Window.scroll_to("top")
}

view StorageProblems() {
  if saved.is_unavailable {
    <p class="alert danger" role="alert">
      "This browser won't save anything, so your counts will go when the page is closed."
    </p>
  }
  if saved.unreadable_shift_count > 0 {
    <p class="alert danger" role="alert">
      "{saved.unreadable_shift_count.with_noun("saved shift", "saved shifts")} couldn't be read, and won't be shown."
    </p>
  }
  if saved.unreadable_trip_count > 0 {
    <p class="alert danger" role="alert">
      "{saved.unreadable_trip_count.with_noun("saved trip", "saved trips")} couldn't be read, so the safe may show cash that has been banked."
    </p>
  }
}
