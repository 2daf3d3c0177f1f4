// One disk's failed flushes, which rest until their time is up or their file is saved. Their blocks
// stay marked as flushing meanwhile, so nothing else chooses them.
import sorted { SortedMap, SortedSet }
import ./backlog { Flush }

// A flush's file, and the id of its request.
type Key = (Int, Int)
type Resting { flush: Flush, until: Duration }

pub type Retries {
  by_file: SortedMap<Key, Resting> = SortedMap.new(),
  by_time: SortedSet<(Duration, Key)> = SortedSet.new(),
}
  claim @by_file.is_valid()
  claim every key: Key {
    if @by_file.get(key) is some(resting) { resting.flush.run.file == key.0 }
  }

pub fn Retries.new() -> Retries { Retries {} }

pub fn Retries.add(edit self, request: Int, take flush: Flush, until: Duration) {
  key = (flush.run.file, request)
  _ = @by_time.add((until, key))
  _ = @by_file.put(key, Resting { flush, until })
}

pub fn Retries.next_time(self) -> Duration? { @by_time.first()?.0 }

pub fn Retries.take_rested(edit self, now: Duration) -> Flush? {
  (until, key) = try @by_time.first()
  if until <= now { @remove(key) } else { none }
}

pub fn Retries.take_from_file(edit self, file: Int) -> Flush? {
  claim if result is some(flush) { flush.run.file == file }

  key = (try @by_file.iter().at_least((file, Int.min_value())).next()).key
  if key.0 == file { @remove(key) } else { none }
}

fn Retries.remove(edit self, key: Key) -> Flush {
  Resting { flush, until } = @by_file.remove(key) else panic("the flush is resting")
  _ = @by_time.remove((until, key))
  flush
}
