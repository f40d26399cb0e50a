// The shifts as rows of figures, for the history table and for a spreadsheet.
import csv
import fields
import time
import ./cash_up { figures_of }
import ./shift { Shift }

pub type Money = Decimal(2)

// The income and the differences are none until a shift is filled in. `order` is the shift's place
// in time, which sorts the shifts of one day as well.
pub data Summary {
  key id: Text,
  order: Int,
  date: time.Date,
  name: Text,
  income: Money?,
  parcels: Money,
  payouts: Money,
  cash_difference: Money?,
  card_difference: Money?,
  note: Text,
}

pub Summary is fields.Fields

pub fn summaries(shifts: [Shift]) -> List<Summary> {
  List.filled_by(shifts.size, order => summary_of(shifts[order], order))
}

fn summary_of(shift: Shift, order: Int) -> Summary {
  figures = figures_of(shift)
  Summary {
    id: shift.id,
    order,
    date: shift.date,
    name: shift.name,
    income: once_checked(shift, figures.income),
    parcels: Money.units(figures.parcels),
    payouts: Money.units(figures.payouts),
    cash_difference: once_checked(shift, figures.cash_difference),
    card_difference: once_checked(shift, figures.card_difference),
    note: shift.note,
  }
}

fn once_checked(shift: Shift, cents: Int) -> Money? {
  if shift.can_be_checked() { Money.units(cents) } else { none }
}

// In cents, apart from the last two, which count shifts.
pub data Totals { income: Int, parcels: Int, cash_difference: Int, balanced: Int, checked: Int }

pub fn totals_of(rows: [Summary]) -> Totals {
  Totals {
    income: rows.sum(row => row.income?.units else 0),
    parcels: rows.sum(row => row.parcels.units),
    cash_difference: rows.sum(row => row.cash_difference?.units else 0),
    balanced: rows.count(
      row => row.cash_difference?.units == 0 and row.card_difference?.units == 0
    ),
    checked: rows.count(row => row.income is not none),
  }
}

pub fn to_csv(rows: [Summary]) -> Text {
  var sheet = csv.Writer.for_people(',')
  sheet.write_row([
    "Date", "Shift", "Shop income", "Parcel cash", "Paid out", "Cash difference", "Card difference",
    "Note",
  ])
  for row in rows {
    amounts = [row.income, row.parcels, row.payouts, row.cash_difference, row.card_difference]
    sheet.write_row(
      ["{row.date}", row.name] + amounts.map(amount => amount?.text() else "") + [row.note]
    )
  }

  // Excel needs this mark to read the file as UTF-8.
  "\u{feff}{sheet.take_text()}"
}
