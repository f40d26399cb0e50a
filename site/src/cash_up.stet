// The sums of a shift's cash-up, and where its cash goes.
import ./cash { Share, in_bank, in_drawer, in_envelope, is_split_of, total, worth }
import ./mix {
  has_most_useful_drawer, keeps_needed_change, keeps_no_needless_large_piece, with_useful_drawer,
}
import ./shift { Payment, Shift }
import ./split { envelope_for, has_least_envelope, has_nearest_drawer, split }

// A difference is negative when money is short, and positive when it's over.
pub data Figures {
  counted: Int,
  slips: Int,
  parcels: Int,
  payouts: Int,
  expected: Int,
  cash_difference: Int,
  card_difference: Int,
  income: Int,
}

pub spec fn paid(payments: [Payment]) -> Int { payments.sum(payment => payment.amount) }

// The shop's own money that came in during a shift, whatever the register says.
pub spec fn takings(shift: Shift) -> Int {
  total(shift.piles())
    - shift.opening
    - paid(shift.parcels)
    + paid(shift.payouts)
    - shift.from_courier
    + shift.to_courier
    - shift.change_put_in
    + shift.slips.sum()
}

// The register's totals are what was rung up, and the shop's income is what really came in.
pub fn figures_of(shift: Shift) -> Figures {
  claim result.counted == total(shift.piles()) and result.slips == shift.slips.sum()
  claim result.parcels == paid(shift.parcels) and result.payouts == paid(shift.payouts)
  claim result.expected
    == shift.opening
      + (shift.register_cash else 0)
      + result.parcels
      - result.payouts
      + shift.from_courier
      - shift.to_courier
      + shift.change_put_in
  claim result.cash_difference == result.counted - result.expected
  claim result.card_difference == result.slips - (shift.register_card else 0)
  claim result.income
    == (shift.register_cash else 0)
      + result.cash_difference
      + (shift.register_card else 0)
      + result.card_difference
  claim result.income == takings(shift)

  counted = worth(shift.piles())
  slips = shift.slips.sum()
  parcels = shift.parcels.sum(payment => payment.amount)
  payouts = shift.payouts.sum(payment => payment.amount)
  settled = shift.from_courier - shift.to_courier
  cash_taken = counted - shift.opening - parcels + payouts - settled - shift.change_put_in
  cash_sales = shift.register_cash else 0
  Figures {
    counted,
    slips,
    parcels,
    payouts,
    expected: shift.opening + cash_sales + parcels - payouts + settled + shift.change_put_in,
    cash_difference: cash_taken - cash_sales,
    card_difference: slips - (shift.register_card else 0),
    income: cash_taken + slips,
  }
}

// Two shifts that differ only in their parcels, and in the cash that was taken for them, have the
// same income.
pub proof fn parcels_are_not_income(one: Shift, other: Shift) {
  require differ_only_in_parcels(one, other)
  claim figures_of(other).income == figures_of(one).income
  claim figures_of(other).cash_difference == figures_of(one).cash_difference
}

pub spec fn differ_only_in_parcels(one: Shift, other: Shift) -> Bool {
  identical(other, Shift { ..one, counts: other.counts, parcels: other.parcels })
    and total(other.piles()) - total(one.piles()) == paid(other.parcels) - paid(one.parcels)
}

// Cash from or to the courier, once it's recorded, changes neither the income nor the differences.
pub proof fn settling_up_is_not_income(one: Shift, other: Shift) {
  require identical(other, Shift {
    ..one,
    counts: other.counts,
    from_courier: other.from_courier,
    to_courier: other.to_courier,
  })

  require total(other.piles()) - total(one.piles())
    == (other.from_courier - one.from_courier) - (other.to_courier - one.to_courier)
  claim figures_of(other).income == figures_of(one).income
  claim figures_of(other).cash_difference == figures_of(one).cash_difference
  claim figures_of(other).card_difference == figures_of(one).card_difference
}

// Change that's put in the drawer changes neither the income nor the differences.
pub proof fn change_is_not_income(one: Shift, other: Shift) {
  require identical(other, Shift {
    ..one,
    counts: other.counts,
    change_put_in: other.change_put_in,
  })

  require total(other.piles()) - total(one.piles()) == other.change_put_in - one.change_put_in
  claim figures_of(other).income == figures_of(one).income
  claim figures_of(other).cash_difference == figures_of(one).cash_difference
  claim figures_of(other).card_difference == figures_of(one).card_difference
}

// Shares out each pile between the parcel envelope, tomorrow's drawer and the bank bag.
pub fn share_out(shift: Shift) -> List<Share> {
  claim is_split_of(result, shift.piles())
  claim in_envelope(result) >= min(paid(shift.parcels), total(shift.piles()))
  claim has_least_envelope(result, shift.piles(), paid(shift.parcels))
  claim in_envelope(result) == envelope_of(shift)
  claim has_nearest_drawer(result, shift.piles(), shift.to_leave)
  claim has_most_useful_drawer(result, shift.piles(), shift.usual)
  claim keeps_needed_change(result, shift.piles(), shift.usual)
  claim keeps_no_needless_large_piece(result, shift.piles(), shift.usual)

  // The shop never keeps or banks a cent of the parcel money.
  claim in_drawer(result) + in_bank(result) <= max(0, total(shift.piles()) - paid(shift.parcels))

  // No count can hang it or stop it. The search goes one call deep for each kind of piece, and a
  // sum would need billions of parcels to overflow.
  claim terminates
  claim never panics except ["deep recursion", prelude.Slice.sum]

  piles = shift.piles()
  amounts = split(piles, shift.parcels.sum(payment => payment.amount), shift.to_leave)
  shares = with_useful_drawer(amounts, piles, shift.usual)
  proof cash.places_add_up(shares, piles)
  shares
}

pub fn envelope_of(shift: Shift) -> Int {
  envelope_for(shift.piles(), shift.parcels.sum(payment => payment.amount))
}
