// Only for older tills, which stored their trips by number in records of their own. Those can't be
// changed in the same save as the entries. So an old trip stands until there's an entry with its
// number, and is only erased after that.
import storage
import ./entries { Key }
import ./trips { Trip }

live records = storage.records<Trip>("trips")
live numbers = Set.of(@records.all.keys() + @records.unreadable)
live replaced = @numbers.filter(number => entries.has(:trip(number)))

pub live is_loading = @records.is_loading
pub live is_unavailable = @records.is_unavailable

// These two leave out the trips that an entry has replaced.
pub fn standing() -> List<Trip> {
  @records.all.filter((number, _) => not @replaced.has(number)).values()
}

pub live unreadable =
  @records.unreadable.filter(number => not @replaced.has(number)).map(number => Key.trip(number))

pub fn all_keys() -> List<Key> { @numbers.map(number => Key.trip(number)) }

// Once an entry has been removed, this stops an old trip from showing in its place, even one that's
// being erased and may still be on the disk.
pub fn remove(key: Key) {
  if key is :trip(number) and (@numbers.has(number) or not @records.is_saved) {
    entries.set(key, :old_trip_removed)
  }
}

// It waits until the entries that replace them are on the disk.
task erase_replaced {
  run while entries.is_saved
  restart on @replaced

  for number in @replaced { @records.remove(number) }
}
