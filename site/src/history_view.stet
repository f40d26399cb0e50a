// Every shift's figures, with their totals and a chart of the cash differences.
import browser
import icons { Icon }
import locale
import time
import extra/data_table
import ./book
import ./difference_chart { DifferenceChart }
import ./history { Money, Summary, summaries, to_csv, totals_of }
import ./money { Currency }
import ./wording { tone_of }

// `on.open` has the id of a shift that was picked.
pub view History(on.open: Text) {
  var chosen_month = ""

  live currency = book.open_shift.currency
  live all_rows = summaries(book.shifts)
  live months = Set.of(@all_rows.reversed().map(row => month_of(row.date)))

  // A restore, or another tab, may take away the month that was chosen.
  live month = if @months.has(@chosen_month) { @chosen_month } else { "" }
  live rows = @all_rows.filter(row => @month == "" or month_of(row.date) == @month)

  <div class="history">
    <div class="row">
      <select aria-label="Period" value={@month} on.change={@chosen_month = value}>
        <option value="">"All shifts"</option>
        for choice in @months { <option value={choice}>{choice}</option> }
      </select>
      <button class="end" on.click={Files.download(File([to_csv(@rows)], "till-shifts.csv"))}>
        <Icon name={icons.sheet}/>"Download as CSV"
      </button>
    </div>
    <Stats rows={@rows} currency={@currency}/>
    <DifferenceChart rows={@rows} currency={@currency} on.open={on.open(value)}/>
    <ShiftTable rows={@rows} currency={@currency} on.open={on.open(value)}/>
  </div>
}

fn month_of(date: time.Date) -> Text { "{locale.month_name(date.month)} {date.year}" }

view Stats(rows: List<Summary>, currency: Currency) {
  live totals = totals_of(rows)

  <dl class="stats panel">
    <div><dt>"Shop income"</dt><dd>{currency.show(@totals.income)}</dd></div>
    <div>
      <dt>"Parcels, not income"</dt><dd class="parcels">{currency.show(@totals.parcels)}</dd>
    </div>
    <div>
      <dt>"Net cash difference"</dt>
      <dd class={tone_of(@totals.cash_difference)}>
        {currency.show_difference(@totals.cash_difference)}
      </dd>
    </div>
    <div><dt>"Shifts that balanced"</dt><dd>"{@totals.balanced} of {@totals.checked}"</dd></div>
  </dl>
}

view ShiftTable(rows: List<Summary>, currency: Currency, on.open: Text) {
  live columns = [
    data_table.column("order", "Date", searchable: false, also_shows: ["date"]),
    data_table.column("name", "Shift"),
    data_table.column("income", "Shop income", numeric: true),
    data_table.column("parcels", "Parcels", numeric: true),
    data_table.column("cash_difference", "Cash", numeric: true),
    data_table.column("card_difference", "Cards", numeric: true),
    data_table.column("note", "Note", sortable: false),
  ]
  live table = data_table.table(rows, row => row.id, @columns, default_sort: "-order")

  <section class="panel">
    <data_table.Table table={@table} label="Shifts">
      view cell(row, field) {
        match field {
          "order" => <button
            class="link"
            aria-label="Open {row.name}, {locale.date(row.date)}"
            on.click={on.open(row.id)}
          >
            {locale.date(row.date)}
          </button>
          "income" => if row.income is some(income) {
            {currency.show(income.units)}
          } else {
            "Unfinished"
          }
          "parcels" => "{currency.show(row.parcels.units)}"
          "cash_difference" => <Difference amount={row.cash_difference} currency={currency}/>
          "card_difference" => <Difference amount={row.card_difference} currency={currency}/>
          else => "{@table.cell_text(row, field)}"
        }
      }
    </data_table.Table>
    <data_table.Footer table={@table}/>
  </section>
}

view Difference(amount: Money?, currency: Currency) {
  if amount is some(known) {
    <span class={tone_of(known.units)}>{currency.show_difference(known.units)}</span>
  }
}
