// Saves a backup, restores one, or erases everything.
import browser
import icons { Icon }
import uploads
import widgets/dialog
import widgets/toasts
import ./backup { read_backup, write_backup }
import ./book
import ./calendar
import ./saved
import ./shop

pub view BackupDialog(on.close) {
  <dialog.Dialog aria-label="Backup" on.close={on.close()}>
    <h2>"Backup"</h2>
    <p>
      "Your shifts and trips are kept only in this browser, so clearing its data would erase them. A backup file keeps them safe, and moves them to another device."
    </p>
    <div class="row">
      <button disabled={shop.is_example} on.click={download()}>
        <Icon name={icons.download}/>"Save a backup"
      </button>
      <uploads.FileButton
        accept=".json"
        multiple={false}
        on.files={for file in value { restore(file) }}
      >
        <Icon name={icons.upload}/>"Restore a backup"
      </uploads.FileButton>
    </div>
    <footer>
      <button
        class="ghost danger"
        style.margin-inline-end="auto"
        disabled={saved.shift_count + saved.trip_count == 0}
        on.click={ask_to_erase()}
      >
        "Erase everything"
      </button>
      <button on.click={on.close()}>"Close"</button>
    </footer>
  </dialog.Dialog>
}

fn download() {
  Files.download(
    File([write_backup(book.shifts, trips: shop.trips.all)], "till-backup-{calendar.today()}.json")
  )
}

action restore(file: File) {
  skip if running

  backup = read_backup((await Files.read_text(file)) else "") else {
    toasts.show("That isn't a backup from this page, so nothing has changed.", kind: :error)
    return
  }

  var how_many = backup.till_shifts.size.with_noun("shift", "shifts")
  if not backup.trips.is_empty() {
    how_many += " and {backup.trips.size.with_noun("trip", "trips")}"
  }

  detail = if saved.shift_count == 0 {
    "This takes the place of the example."
  } else {
    "This erases the {saved.shift_count} that you have here now."
  }

  if await dialog.confirm(
    "Restore {how_many}?",
    detail: detail + trips_warning(),
    accept: "Restore",
    is_destructive: saved.shift_count + saved.trip_count > 0,
  ) {
    book.replace_all(backup.till_shifts, backup.trips)
    toasts.show("Restored {how_many}.", kind: :success)
  }
}

fn trips_warning() -> Text {
  if saved.trip_count == 0 { return "" }
  " Your {saved.trip_count.with_noun("trip", "trips")} to the bank will go too."
}

action ask_to_erase() {
  skip if running

  if await dialog.confirm(
    "Erase every shift?",
    detail: "Only a backup could bring them back.{trips_warning()}",
    accept: "Erase",
    is_destructive: true,
  ) {
    book.replace_all([], [])
  }
}
