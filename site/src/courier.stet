// What the courier owes the shop, from envelopes that weren't exact and from settling up. Below
// zero, the shop owes the courier.
import ./cash_up { envelope_of, paid }
import ./shift { Shift }

// What's owed once all of these shifts are over.
pub fn owed_after(shifts: [Shift]) -> Int {
  claim is_owed_after(result, shifts)

  var owed = 0
  for shift in shifts {
    owed += shift.to_courier - shift.from_courier
    if shift.is_counted() {
      owed += envelope_of(shift) - shift.parcels.sum(it => it.amount)
    }
  }

  owed
}

// So a long history can be added up in parts.
pub proof fn debts_add_up(shifts: [Shift], cut: Size) {
  require cut <= shifts.size
  claim owed_after(shifts) == owed_after(shifts[..cut]) + owed_after(shifts[cut..])
}

// All that the courier has been handed is either parcel money or owed back. A shift has no envelope
// until it's counted.
spec fn is_owed_after(owed: Int, shifts: [Shift]) -> Bool {
  envelopes = shifts.sum(shift => if shift.is_counted() { envelope_of(shift) } else { 0 })
  parcels = shifts.sum(shift => if shift.is_counted() { paid(shift.parcels) } else { 0 })
  envelopes + shifts.sum(shift => shift.to_courier - shift.from_courier) == parcels + owed
}
