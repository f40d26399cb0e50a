// A page for cashing up a shop's till.
import icons { Icon }
import widgets/toasts
import ./book
import ./grid { Grid }
import ./results { Results }

view Page() {
  <header class="top">
    <h1><Icon name={icons.coins}/>"Till Cash-Up"</h1>
  </header>
  if not book.is_loading {
    <main class="desk">
      <Grid/>
      <Results shift={book.open_shift}/>
    </main>
  }
  <toasts.ToastList/>
}
