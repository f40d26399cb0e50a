import ./helpers { balanced_shift }
import ./shift { Payment }

fn three_shifts() -> List<Summary> {
  short = Shift { ..balanced_shift(), parcels: [Payment { amount: 250 }], note: "=1+1" }
  unfinished = Shift { ..short, register_cash: none, note: "" }
  summaries([balanced_shift(), short, unfinished])
}

test "an unfinished shift adds its parcels to the totals, and nothing else" {
  expect totals_of(three_shifts())
    == Totals { income: 74_300, parcels: 500, cash_difference: -250, balanced: 1, checked: 2 }
}

test "a shift has only balanced if its cards have too" {
  shift = Shift { ..balanced_shift(), slips: [1840] }
  expect totals_of(summaries([shift]))
    == Totals { income: 33_115, parcels: 0, cash_difference: 0, balanced: 0, checked: 1 }
}

test "the spreadsheet has a row for each shift, and no formulas" {
  lines = to_csv(three_shifts()).replace("\"", "").lines()
  expect lines[1..] == [
    "2027-01-08,Shift 1,372.75,0.00,0.00,0.00,0.00,",
    "2027-01-08,Shift 1,370.25,2.50,0.00,-2.50,0.00,'=1+1",
    "2027-01-08,Shift 1,,2.50,0.00,,,",
  ]
}

test "nothing in a name or a note moves an amount to another column" (name: Text, note: Text) {
  shift = Shift {
    ..balanced_shift(),
    name: "Ana, \"early\"{name}",
    note: "{note}\n9.99,9.99",
    parcels: [Payment { amount: 2500 }],
    payouts: [Payment { amount: 1200 }],
    register_card: 5900,
  }

  var sheet = csv.named_reader(to_csv(summaries([shift])), ',')
  expect sheet.next()
  expect headings[2..7].map(heading => Text(sheet.get(heading) else "missing"))
    == ["359.75", "25.00", "12.00", "-13.00", "1.00"]
  expect not sheet.next()
}
