// The shifts as rows of figures, for the history table and for a spreadsheet.
import csv
import fields
import time
import ./cash_up { differ_only_in_parcels, figures_of, paid, takings }
import ./shift { Shift }

pub type Money = Decimal(2)

// The income and the differences are none until a shift is filled in. `order` is the shift's place
// in time, which sorts the shifts of one day as well.
pub data Summary {
  key id: Text,
  order: Int,
  date: time.Date,
  name: Text,
  income: Money?,
  parcels: Money,
  payouts: Money,
  cash_difference: Money?,
  card_difference: Money?,
  note: Text,
}

pub Summary is fields.Fields

pub fn summaries(shifts: [Shift]) -> List<Summary> {
  claim are_rows_of(result, shifts)
  claim every at, row in result { row.order == at }

  List.filled_by(shifts.size, order => summary_of(shifts[order], order))
}

fn summary_of(shift: Shift, order: Int) -> Summary {
  claim is_row_of(result, shift) and result.order == order

  figures = figures_of(shift)
  Summary {
    id: shift.id,
    order,
    date: shift.date,
    name: shift.name,
    income: once_checked(shift, figures.income),
    parcels: Money.units(figures.parcels),
    payouts: Money.units(figures.payouts),
    cash_difference: once_checked(shift, figures.cash_difference),
    card_difference: once_checked(shift, figures.card_difference),
    note: shift.note,
  }
}

fn once_checked(shift: Shift, cents: Int) -> Money? {
  if shift.can_be_checked() { Money.units(cents) } else { none }
}

// In cents, apart from the last two, which count shifts.
pub data Totals { income: Int, parcels: Int, cash_difference: Int, balanced: Int, checked: Int }

pub fn totals_of(rows: [Summary]) -> Totals {
  // This holds for the rows of any shifts, so it covers one month's as well.
  claim every shifts: List<Shift> {
    if are_rows_of(rows, shifts) {
      result.income == shifts.sum(shift => if shift.can_be_checked() { takings(shift) } else { 0 })
        and result.parcels == shifts.sum(shift => paid(shift.parcels))
    }
  }

  Totals {
    income: rows.sum(row => row.income?.units else 0),
    parcels: rows.sum(row => row.parcels.units),
    cash_difference: rows.sum(row => row.cash_difference?.units else 0),
    balanced: rows.count(
      row => row.cash_difference?.units == 0 and row.card_difference?.units == 0
    ),
    checked: rows.count(row => row.income is not none),
  }
}

// However many parcels there are, on whichever shifts, the total income stays the same.
pub proof fn parcels_are_not_in_the_total(shifts: [Shift], others: [Shift]) {
  require others.size == shifts.size
  require every at, shift in shifts {
    differ_only_in_parcels(shift, others[at]) and others[at].is_counted() == shift.is_counted()
  }

  claim totals_of(summaries(others)).income == totals_of(summaries(shifts)).income

  (rows, other_rows) = (summaries(shifts), summaries(others))
  prove every at, row in rows { row.income?.units == other_rows[at].income?.units }
}

const headings: List<Text> = [
  "Date", "Shift", "Shop income", "Parcel cash", "Paid out", "Cash difference", "Card difference",
  "Note",
]

pub fn to_csv(rows: [Summary]) -> Text {
  // Apart from the quotes that the writer adds, the file is the headings and a line for each row.
  claim csv.appends_ignoring_quotes(result, "\u{feff}", plain_sheet(rows))

  var sheet = csv.Writer.for_people(',')
  sheet.write_row(headings)
  for at, row in rows {
    invariant sheet.separator_byte() == ',' and sheet.row_ending() == :crlf
    invariant csv.appends_ignoring_quotes(sheet.pending_text(), "", plain_sheet(rows[..at]))

    sheet.write_row(cells_of(row))
  }

  // Excel needs this mark to read the file as UTF-8.
  "\u{feff}{sheet.take_text()}"
}

fn cells_of(row: Summary) -> List<Text> {
  claim result.size == headings.size
  claim every column, heading in headings { result[column].bytes == cell_under(heading, row) }

  amounts = [row.income, row.parcels, row.payouts, row.cash_difference, row.card_difference]
  ["{row.date}", row.name] + amounts.map(amount => amount?.text() else "") + [row.note]
}

// The rest of this file is the vocabulary of the claims.

spec fn are_rows_of(rows: [Summary], shifts: [Shift]) -> Bool {
  rows.size == shifts.size and every at, row in rows { is_row_of(row, shifts[at]) }
}

spec fn is_row_of(row: Summary, shift: Shift) -> Bool {
  row.id == shift.id
    and row.date == shift.date
    and row.name == shift.name
    and row.note == shift.note
    and row.parcels.units == paid(shift.parcels)
    and row.payouts.units == paid(shift.payouts)
    and if shift.can_be_checked() {
      row.income?.units == takings(shift)
        and row.cash_difference?.units == figures_of(shift).cash_difference
        and row.card_difference?.units == figures_of(shift).card_difference
    } else {
      row.income is none and row.cash_difference is none and row.card_difference is none
    }
}

spec fn plain_sheet(rows: [Summary]) -> [u8] {
  last = rows.last() else return line_of(headings)
  plain_sheet(rows[..rows.size - 1]) + line_of(cells_of(last))
}

spec fn line_of(cells: [Text]) -> [u8] { csv.join_cells(cells, cells.size, ',') + "\r\n" }

spec fn cell_under(heading: Str, row: Summary) -> [u8] {
  match heading {
    "Date" => "{row.date}".bytes
    "Shift" => row.name.bytes
    "Shop income" => amount_cell(row.income)
    "Parcel cash" => amount_cell(row.parcels)
    "Paid out" => amount_cell(row.payouts)
    "Cash difference" => amount_cell(row.cash_difference)
    "Card difference" => amount_cell(row.card_difference)
    else => row.note.bytes
  }
}

spec fn amount_cell(amount: Money?) -> [u8] {
  if amount is some(known) { fixed_point_text(known.units, 2) } else { [] }
}
