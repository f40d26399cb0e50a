// A file that holds every shift, for safekeeping or for moving to another device.
import json { Json }
import ./shift { Shift }

data Backup { till_shifts: List<Shift> }

Backup is Json { is_saved = true }

pub fn write_backup(shifts: List<Shift>) -> Text { json.encode(Backup { till_shifts: shifts }) }

// Returns none unless the text has one shop's shifts, each with an id of its own.
pub fn read_backup(text: Str) -> List<Shift>? {
  shifts = (try json.try_decode<Backup>(text)).till_shifts
  currency = (try shifts.first()).currency
  ids = Set.of(shifts.map(shift => shift.id))
  if ids.size != shifts.size
      or not shifts.all(shift => shift.currency == currency and is_plain(shift.id)) {
    return none
  }

  shifts
}

// An id goes in storage keys and in the page's own ids.
fn is_plain(id: Str) -> Bool {
  not id.is_empty() and id.bytes.all(c => c is 'a'..='z' | '0'..='9' | '-')
}
