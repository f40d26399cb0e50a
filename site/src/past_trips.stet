// The trips that have been recorded, with their slips, and undoing the latest.
import fields
import icons { Icon }
import locale
import time
import extra/data_table
import widgets/dialog
import widgets/toasts
import ./book
import ./money { Currency }
import ./paying_in_slip { PayingInSlip }
import ./plan { change_of, paid_in }
import ./shift { Shift }
import ./shop
import ./trips { Trip, Trips }
import ./undoing { undo_blocker }
import ./wording { title_of }

// `order` is the trip's place in the list, which sorts the trips of one day as well.
data Row { order: Int, date: time.Date, paid_in: Int, change: Int }

Row is fields.Fields

pub view PastTrips(currency: Currency) {
  var opened: Trip? = none

  live rows = List.filled_by(shop.trips.all.size, order => row_of(shop.trips.all[order], order))
  live columns = [
    data_table.column("order", "Date", searchable: false, also_shows: ["date"]),
    data_table.column("paid_in", "Paid in", numeric: true),
    data_table.column("change", "Change", numeric: true),
  ]
  live table = data_table.table(@rows, row => "{row.order}", @columns, default_sort: "-order")
  live blocker = if shop.trips.all.last() is some(latest) {
    undo_blocker(latest, book.shifts)
  } else {
    none
  }

  <section class="panel past" aria-label="Past trips">
    <header>
      <h2><Icon name={icons.history}/>"Past trips"</h2>
      if shop.trips.all.last() is some(latest) {
        <button class="ghost small" disabled={@blocker is not none} on.click={ask_to_undo(latest)}>
          <Icon name={icons.undo_2}/>"Undo trip"
        </button>
      }
    </header>
    if @blocker is some(shift) { <p class="muted blocked">{why_not_undone(shift)}</p> }
    if @rows.is_empty() {
      <p class="muted">"No trip has been recorded yet."</p>
    } else {
      <data_table.Table table={@table} label="Trips" cards={false}>
        view cell(row, field) {
          match field {
            "order" => <button
              class="link"
              aria-label="Open the slip of trip {row.order + 1}, {locale.date(row.date)}"
              on.click={@opened = shop.trips.all.get(row.order)}
            >
              {locale.date(row.date)}
            </button>
            "paid_in" => "{currency.show(row.paid_in)}"
            else => "{currency.show(row.change)}"
          }
        }
      </data_table.Table>
      <data_table.Footer table={@table}/>
    }
  </section>

  // The slip goes if another tab undoes its trip.
  if @opened is some(trip) and shop.trips.all.find(trip) is some(at) {
    <SlipDialog trip={trip} at={at} on.close={@opened = none}/>
  }
}

fn row_of(trip: Trip, order: Int) -> Row {
  Row { order, date: trip.date, paid_in: paid_in(trip.rows), change: change_of(trip.rows) }
}

view SlipDialog(trip: Trip, at: Size, on.close) {
  live left = Trips.of(shop.trips.all[..at + 1]).left

  <dialog.Dialog class="old-slip" aria-label="Paying-in slip" on.close={on.close()}>
    <PayingInSlip date={trip.date} currency={trip.currency} rows={trip.rows} left={@left}/>
    <footer>
      <button on.click={Window.print()}><Icon name={icons.printer}/>"Print slip"</button>
      <button on.click={on.close()}>"Close"</button>
    </footer>
  </dialog.Dialog>
}

fn why_not_undone(shift: Shift) -> Text {
  "The latest trip can't be undone, since its change went to {title_of(shift)}, which has been counted. That change would become income."
}

action ask_to_undo(trip: Trip) {
  skip if running

  if await dialog.confirm(
    "Undo the trip of {locale.date(trip.date)}?",
    detail: "It paid in {trip.currency.show(paid_in(trip.rows))}. Its bags will wait again, their shifts will reopen, and any change will come off the drawer.",
    accept: "Undo",
    is_destructive: true,
  ) {
    // Another tab may have recorded a trip, or counted its change, while the question was open.
    book.undo_trip(trip) catch refusal {
      reason = match refusal {
        :not_latest => "That's no longer the latest trip, so nothing was undone."
        :blocked_by(shift) => why_not_undone(shift)
      }

      toasts.show(reason, kind: :warning)
    }
  }
}
