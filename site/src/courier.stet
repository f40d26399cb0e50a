// What the courier owes the shop, from envelopes that weren't exact and from settling up. Below
// zero, the shop owes the courier.
import ./cash_up { envelope_of, paid }
import ./shift { Shift }

// The envelopes that have been found so far, by shift. Each takes a search, which is too slow to
// repeat for thousands of shifts at each key.
pub type Envelopes { found: Map<Text, Found> = Map() }

type Found { shift: Shift, envelope: Int }
  claim @envelope == envelope_of(@shift)

pub fn Envelopes.new() -> Envelopes { Envelopes {} }

pub fn Envelopes.remember(edit self, shifts: [Shift]) {
  for shift in shifts {
    if @recall(shift) is none {
      @found[shift.id] = Found { shift, envelope: envelope_of(shift) }
    }
  }
}

fn Envelopes.recall(self, shift: Shift) -> Int? {
  claim if result is some(envelope) { envelope == envelope_of(shift) }

  found = try @found.get(shift.id)
  is_alike = found.shift.currency == shift.currency
    and found.shift.counts == shift.counts
    and found.shift.parcels == shift.parcels
  if is_alike { found.envelope } else { none }
}

// What's owed once all of these shifts are over. `known` only saves work.
pub fn owed_after(shifts: [Shift], known: Envelopes) -> Int {
  claim is_owed_after(result, shifts)

  var owed = 0
  for at, shift in shifts {
    invariant is_owed_after(owed, shifts[..at])

    owed += shift.to_courier - shift.from_courier
    if shift.is_counted() {
      envelope = known.recall(shift) else envelope_of(shift)
      prove envelope == envelope_of(shift)
      owed += envelope - shift.parcels.sum(it => it.amount)
    }
  }

  owed
}

// All that the courier has been handed is either parcel money or owed back. A shift has no envelope
// until it's counted.
spec fn is_owed_after(owed: Int, shifts: [Shift]) -> Bool {
  envelopes = shifts.sum(shift => if shift.is_counted() { envelope_of(shift) } else { 0 })
  parcels = shifts.sum(shift => if shift.is_counted() { paid(shift.parcels) } else { 0 })
  envelopes + shifts.sum(shift => shift.to_courier - shift.from_courier) == parcels + owed
}
