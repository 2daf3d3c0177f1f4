// The writers who are waiting for room on one disk, in the order in which their waits began.
//
// A writer has a place from its first refusal, but it has a turn only once it's found waiting a
// second after that. Until then it's paced like any other. A crowd's credit can add up to many
// seconds of the disk's time, and after a brief wait each would spend theirs while the rest stood
// still.
import sorted { SortedSet }
import ./allowance { Blocks }
import ./sums { Sums }

// How long a writer waits for its turn to count, and how late it may be in coming back.
const patience = 1s
const max_lateness = 1s

type Place {
  ticket: sums.Key,
  began: Duration,
  // When the writer was told to come back, and whether that was after a refusal.
  due: Duration,
  is_refused: Bool = true,
  has_turn: Bool = false,
  // What's left of a small write that was refused, and how much of it is in.
  owed: Blocks = 0,
  taken: Blocks = 0,
}

// Any other writer wants one block, and none while it has to wait for held-back files.
fn Place.wants(self, is_catching_up: Bool) -> Blocks {
  if not @has_turn { 0 } else if is_catching_up { @owed } else { max(@owed, 1) }
}

fn Place.awaits_turn(self) -> Bool { @is_refused and not @has_turn }

// When it will get its turn, or else be lost.
fn Place.next_change(self) -> Duration {
  if @awaits_turn() { @began + patience } else { @due + max_lateness + 1us }
}

pub type Line {
  // Both know a writer by its id.
  places: Map<Int, Place> = Map(),
  changes: SortedSet<(Duration, Int)> = SortedSet.new(),
  last_ticket: Size = 0,
  // What each ticket wants, usually and while the disk is catching up with held-back files.
  usual_wants: Sums = Sums.new(),
  catching_up_wants: Sums = Sums.new(),
}
  claim @usual_wants.total == @places.values().sum(place => place.wants(false))
  claim @catching_up_wants.total == @places.values().sum(place => place.wants(true))

pub fn Line.new() -> Line { Line {} }

// The other methods answer as of the last call of this one.
pub fn Line.advance(edit self, now: Duration) {
  while @changes.first() is some((time, writer)) and time <= now {
    place = @remove(writer) else panic("a change is for a place")
    if place.awaits_turn() { @insert(writer, Place { ..place, has_turn: true }) }
  }
}

fn Line.wants(self, is_catching_up: Bool) -> read Sums {
  if is_catching_up { @catching_up_wants } else { @usual_wants }
}

// How much room the writers with turns are waiting for.
pub fn Line.wanted(self, is_catching_up: Bool) -> Int { @wants(is_catching_up).total }

// The same for all but one writer, and for a disk that isn't catching up.
pub spec fn Line.wanted_by_others(self, writer: Int) -> Int {
  @places.values().sum(place => place.wants(false)) - (@places.get(writer)?.wants(false) else 0)
}

// How many blocks a writer may add on its turn, as if they were on credit.
pub fn Line.owed_to(self, writer: Int) -> Blocks { @places.get(writer)?.wants(true) else 0 }

pub fn Line.is_any_owed(self) -> Bool { @catching_up_wants.total > 0 }

// How much of the room that's free a writer has to leave for others. It gets what it wants once
// those ahead of it are covered, and more only if everyone is, so it can't hold up those behind.
pub fn Line.kept_from(self, writer: Int, room: Size, is_catching_up: Bool) -> Size {
  claim result <= room and result <= @wanted_by_others(writer)

  wanted = @wanted(is_catching_up)
  place = @places.get(writer) else return min(wanted, room)
  own = place.wants(is_catching_up)
  after_those_ahead = max(room - @wants(is_catching_up).total_before(place.ticket), 0)
  min(wanted - own, room - min(own, after_those_ahead))
}

// `on_credit` is the size of the write if it could have used the reserve, and otherwise 0.
//
// A writer who comes back late has earned some credit again. One place is good for no more than
// `small_save` blocks, or such a writer could stay at the front forever.
pub fn Line.note_refused(
  edit self,
  writer: Int,
  on_credit: Blocks,
  small_save: Blocks,
  now: Duration,
  pause: Duration,
) {
  claim @wanted_by_others(writer) == (old self).wanted_by_others(writer)

  if not @places.has(writer) { @last_ticket += 1 }
  place = @remove(writer) else Place { ticket: @last_ticket, began: now, due: now }
  owed = max(place.owed, min(on_credit, small_save - place.taken))
  @insert(writer, Place { ..place, due: now + pause, is_refused: true, owed })
}

// The writer keeps its place only if it's still owed more.
pub fn Line.note_taken(edit self, writer: Int, blocks: Size, due: Duration) {
  claim @wanted_by_others(writer) == (old self).wanted_by_others(writer)

  place = @remove(writer) else return
  if blocks >= place.owed { return }
  (owed, taken) = (place.owed - blocks, place.taken + blocks)
  @insert(writer, Place { ..place, due, is_refused: false, owed, taken })
}

pub fn Line.leave(edit self, writer: Int) { _ = @remove(writer) }

fn Line.insert(edit self, writer: Int, place: Place) {
  proved require not @places.has(writer)

  @places[writer] = place
  _ = @changes.add((place.next_change(), writer))
  @usual_wants.add(place.ticket, place.wants(false))
  @catching_up_wants.add(place.ticket, place.wants(true))
}

fn Line.remove(edit self, writer: Int) -> Place? {
  place = try @places.swap_remove(writer)
  _ = @changes.remove((place.next_change(), writer))
  @usual_wants.add(place.ticket, -place.wants(false))
  @catching_up_wants.add(place.ticket, -place.wants(true))
  place
}
