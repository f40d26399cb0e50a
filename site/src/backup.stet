// A file that holds every shift and trip, for safekeeping or for moving to another device.
import json { Json }
import ./bag { bag_of, bagged }
import ./closing { shifts_under }
import ./money { Currency, Piece }
import ./plan { taken }
import ./shift { Shift }
import ./trips { Trip, Trips }

pub data Backup { till_shifts: List<Shift>, trips: List<Trip> = [] }

pub Backup is Json { is_saved = true }

pub fn write_backup(shifts: List<Shift>, trips: List<Trip> = []) -> Text {
  json.encode(Backup { till_shifts: shifts, trips })
}

// Returns none unless the text has one shop's shifts, each with an id of its own, and trips that
// could have been made with their bags.
pub fn read_backup(text: Str) -> Backup? {
  // No shift would be saved over another, and no counted piece would be left off the page.
  claim if result is some(backup) {
    shifts = backup.till_shifts
    every i, shift in shifts {
      shift.currency == shifts[0].currency
        and (every piece, _ in shift.counts { piece.currency == shift.currency })
        and every j in 0..i { shifts[j].id != shift.id }
    }
  }

  // Its trips take no more of a kind than their bags held.
  claim if result is some(backup) {
    every piece: Piece {
      backup.trips.sum(trip => taken(trip.rows, piece))
        <= backup.trips.sum(trip => bagged(trip.bags, piece))
    }
  }

  backup = try json.try_decode<Backup>(text)
  shifts = backup.till_shifts
  currency = (try shifts.first()).currency
  ids = Set.of(shifts.map(shift => shift.id))
  if ids.size != shifts.size
      or not shifts.all(shift => is_all_in(shift, currency) and is_plain(shift.id)) {
    return none
  }

  trips = Trips.of(backup.trips)
  if trips.all.size != backup.trips.size or not are_trips_of(trips, shifts, currency) {
    return none
  }

  Backup { till_shifts: shifts, trips: trips.all }
}

// The trips' copies of the shifts and their bags agree with the shifts themselves.
fn are_trips_of(trips: Trips, shifts: [Shift], currency: Currency) -> Bool {
  settled = shifts_under(trips, Map.of(shifts, shift => (shift.id, shift)))
  settled.map(shift => shift.as_saved()) == shifts
    and trips.all.all(
      trip => trip.currency == currency
        and trip.bags.all(bag => bag == bag_of(bag.shift))
        and (trip.change_for.map(shift => is_all_in(shift, currency)) else true)
    )
}

fn is_all_in(shift: Shift, currency: Currency) -> Bool {
  shift.currency == currency
    and shift.counts.all((piece, _) => piece.currency == currency)
    and shift.usual.all((piece, _) => piece.currency == currency)
}

// An id goes in storage keys and in the page's own ids.
fn is_plain(id: Str) -> Bool {
  not id.is_empty() and id.bytes.all(c => c is 'a'..='z' | '0'..='9' | '-')
}
