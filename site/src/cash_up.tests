import ./helpers { amounts_of, balanced_shift, day }
import ./money { Currency, max_count }

test "a balanced shift's income is its sales" {
  expect figures_of(balanced_shift()) == Figures {
    counted: 51_275,
    slips: 6000,
    parcels: 0,
    payouts: 0,
    expected: 51_275,
    cash_difference: 0,
    card_difference: 0,
    income: 37_275,
  }
}

test "parcel cash is expected in the drawer, and goes in the envelope, but isn't income" {
  var shift = balanced_shift()
  shift.parcels = [Payment { amount: 2500 }, Payment { amount: 1500 }]
  shift.set_count(:usd_20_bill, 17)

  figures = figures_of(shift)
  expect (figures.expected, figures.cash_difference, figures.income) == (55_275, 0, 37_275)
  expect amounts_of(share_out(shift)) == (4000, 20_000)
}

test "cash that was paid out was still income" {
  var shift = balanced_shift()
  shift.payouts = [Payment { amount: 2000, label: "Milk" }]
  shift.set_count(:usd_20_bill, 14)

  figures = figures_of(shift)
  expect (figures.expected, figures.cash_difference, figures.income) == (49_275, 0, 37_275)
}

test "missing cash and a refund slip both lower the income" {
  var shift = balanced_shift()
  shift.set_count(:usd_100_bill, none)
  shift.slips.push(-500)

  figures = figures_of(shift)
  expect (figures.cash_difference, figures.card_difference, figures.income)
    == (-10_000, -500, 26_775)
}

test "a till at the cells' limits is shared out, whatever small change it lacks" {
  currency = each(Currency.all)
  smallest = each(1, 10, 200, 2000, 5000)
  round_amount = each(20_000, 250_000_000)
  var shift = Shift.first("a", day("2027-01-08"), currency, round_amount + 1)
  shift.parcels = [Payment { amount: 199_999_999 }]
  for piece in currency.pieces() {
    if piece.face >= smallest { shift.set_count(piece, max_count) }
  }

  has_pennies = smallest == 1 and currency != :cad
  expect amounts_of(share_out(shift))
    == if has_pennies { (199_999_999, round_amount + 1) } else { (200_000_000, round_amount) }
}

test "change that's put in should be there, but isn't income" {
  var shift = Shift { ..balanced_shift(), change_put_in: 3500 }
  shift.set_count(:usd_5_bill, 23)

  figures = figures_of(shift)
  expect (figures.expected, figures.cash_difference, figures.income) == (54_775, 0, 37_275)
}
