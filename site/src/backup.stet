// A file that holds every shift, for safekeeping or for moving to another device.
import json { Json }
import ./money { Currency }
import ./shift { Shift }

data Backup { till_shifts: List<Shift> }

Backup is Json { is_saved = true }

pub fn write_backup(shifts: List<Shift>) -> Text { json.encode(Backup { till_shifts: shifts }) }

// Returns none unless the text has one shop's shifts, each with an id of its own.
pub fn read_backup(text: Str) -> List<Shift>? {
  // No shift would be saved over another, and no counted piece would be left off the page.
  claim if result is some(shifts) {
    every i, shift in shifts {
      shift.currency == shifts[0].currency
        and (every piece, _ in shift.counts { piece.currency == shift.currency })
        and every j in 0..i { shifts[j].id != shift.id }
    }
  }

  shifts = (try json.try_decode<Backup>(text)).till_shifts
  currency = (try shifts.first()).currency
  ids = Set.of(shifts.map(shift => shift.id))
  if ids.size != shifts.size
      or not shifts.all(shift => is_all_in(shift, currency) and is_plain(shift.id)) {
    return none
  }

  shifts
}

fn is_all_in(shift: Shift, currency: Currency) -> Bool {
  shift.currency == currency
    and shift.counts.all((piece, _) => piece.currency == currency)
    and shift.usual.all((piece, _) => piece.currency == currency)
}

// An id goes in storage keys and in the page's own ids.
fn is_plain(id: Str) -> Bool {
  not id.is_empty() and id.bytes.all(c => c is 'a'..='z' | '0'..='9' | '-')
}
