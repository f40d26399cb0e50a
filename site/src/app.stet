// A page for cashing up a shop's till.
import icons { Icon }
import widgets/dialog
import widgets/toasts
import ./book
import ./cell { focus_first_cell }
import ./grid { Grid }
import ./results { Results }
import ./welcome { Welcome }

// No shift is deleted without a yes.
claim before book.remove(_) { dialog.confirm returned true }

view Page() {
  <header class="top">
    <h1><Icon name={icons.coins}/>"Till Cash-Up"</h1>
    <div class="actions">
      <button
        class.primary={not book.is_example}
        disabled={book.is_loading}
        on.click={start_cash_up()}
      >
        <Icon name={icons.plus}/>"New shift"
      </button>
    </div>
  </header>
  if not book.is_loading {
    <StorageProblems/>
    if book.is_example { <Welcome/> }
    <main class="desk">
      <Grid/>
      <Results shift={book.open_shift}/>
    </main>
  }
  <dialog.ConfirmDialog/>
  <toasts.ToastList/>
}

fn start_cash_up() {
  if not book.add_shift() { toasts.show("Count this shift before you start another.") }
  focus_first_cell()
}

view StorageProblems() {
  if book.is_unavailable {
    <p class="alert danger" role="alert">
      "This browser won't save anything, so your counts will go when the page is closed."
    </p>
  }
  if book.unreadable > 0 {
    <p class="alert danger" role="alert">
      "{book.unreadable.with_noun("saved shift", "saved shifts")} couldn't be read, and won't be shown."
    </p>
  }
}
