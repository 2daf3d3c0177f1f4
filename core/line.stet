// The writers who are waiting for room on one disk, in the order in which their waits began.
//
// A writer has a place from its first refusal, but it has a turn only once it's found waiting a
// second after that. Until then it's paced like any other. A crowd's credit can add up to many
// seconds of the disk's time, and after a brief wait each would spend theirs while the rest stood
// still.
//
// A refusal costs a writer its credit. So if the write was small, the writer is owed that credit
// here, for that write and its next ones, since many programs write a scene in pieces.
import sorted { SortedSet }
import ./allowance { Blocks }
import ./offer { Offer }
import ./runs { Run }
import ./sums { Sums }

// How long a writer waits for its turn to count, and how late it may be in coming back.
const patience = 1s
const max_lateness = 1s

// A place ends as soon as its writer has started this many runs. Each can cost the disk a seek, so
// a writer who scatters its blocks would otherwise keep everyone behind it waiting.
const runs_per_place = 4

type RunCount = Int where 0 <= it < runs_per_place

type Place {
  ticket: sums.Key,
  began: Duration,
  // When the writer was told to come back, and whether that was after a refusal.
  due: Duration,
  is_refused: Bool = true,
  has_turn: Bool = false,
  // What the writer is still owed, and how much of that is for a small write that was refused.
  owed: Blocks = 0,
  refused: Blocks = 0,
  // What's left of its latest write.
  offered: Size = 0,
  // How many more blocks this place is good for. A writer who comes back late has earned some
  // credit again, so with no limit it could stay at the front forever.
  good_for: Blocks,
  // How many runs the writer has started on this place, and the last piece that it got in.
  runs: RunCount = 0,
  last_piece: Run? = none,
}

fn Place.owed_now(self) -> Blocks {
  if @has_turn { min(@owed, @good_for) } else { 0 }
}

// No room is kept for a piece that hasn't been offered, since it may never be. A writer that's owed
// nothing wants one block, and none while it has to wait for held-back files.
fn Place.wants(self, is_catching_up: Bool) -> Blocks {
  if @has_turn and @owed == 0 and not is_catching_up { return 1 }
  min(@owed_now(), max(@refused, @offered))
}

fn Place.awaits_turn(self) -> Bool { @is_refused and not @has_turn }

// When it will get its turn, or else be lost.
fn Place.next_change(self) -> Duration {
  if @awaits_turn() { @began + patience } else { @due + max_lateness + 1us }
}

pub type Line {
  small_save: Blocks,
  // Both know a writer by its id.
  places: Map<Int, Place> = Map(),
  changes: SortedSet<(Duration, Int)> = SortedSet.new(),
  // The file of each place's last piece, and its writer.
  last_files: SortedSet<(Int, Int)> = SortedSet.new(),
  last_ticket: Size = 0,
  // What each ticket wants, usually and while the disk is catching up with held-back files.
  usual_wants: Sums = Sums.new(),
  catching_up_wants: Sums = Sums.new(),
}
  claim @usual_wants.total == @places.values().sum(place => place.wants(false))
  claim @catching_up_wants.total == @places.values().sum(place => place.wants(true))

pub fn Line.new(small_save: Blocks) -> Line { Line { small_save } }

// The other methods answer as of the last call of this one.
pub fn Line.advance(edit self, now: Duration) {
  while @changes.first() is some((time, writer)) and time <= now {
    place = @remove(writer) else panic("a change is for a place")
    if place.awaits_turn() { @insert(writer, Place { ..place, has_turn: true }) }
  }
}

fn Line.wants(self, is_catching_up: Bool) -> read Sums {
  if is_catching_up { @catching_up_wants } else { @usual_wants }
}

// How much room the writers with turns are waiting for.
pub fn Line.wanted(self, is_catching_up: Bool) -> Int { @wants(is_catching_up).total }

// The same for all but one writer, and for a disk that isn't catching up.
pub spec fn Line.wanted_by_others(self, writer: Int) -> Int {
  @places.values().sum(place => place.wants(false)) - (@places.get(writer)?.wants(false) else 0)
}

// How many blocks a writer may add on its turn, as if they were on credit.
pub fn Line.owed_to(self, writer: Int) -> Blocks { @places.get(writer)?.owed_now() else 0 }

// The same on this place and its later ones, whether or not it has a turn.
pub spec fn Line.owed_in_all(self, writer: Int) -> Int { @places.get(writer)?.owed else 0 }

pub fn Line.is_any_owed(self) -> Bool { @catching_up_wants.total > 0 }

// How much of the room that's free a writer has to leave for others. It gets what it wants or is
// owed once those ahead of it are covered, and more only if everyone is, so it can't hold up those
// behind.
pub fn Line.kept_from(self, writer: Int, room: Size, is_catching_up: Bool) -> Size {
  claim result <= room and result <= @wanted_by_others(writer)

  wanted = @wanted(is_catching_up)
  place = @places.get(writer) else return min(wanted, room)
  own = place.wants(is_catching_up)
  after_those_ahead = max(room - @wants(is_catching_up).total_before(place.ticket), 0)
  min(wanted - own, room - min(max(own, place.owed_now()), after_those_ahead))
}

// The first `taken` blocks of the write got in, and its writer was told to pause.
pub fn Line.note_write(
  edit self,
  writer: Int,
  offer: Offer,
  taken: Size,
  now: Duration,
  pause: Duration,
) {
  claim @wanted_by_others(writer) == (old self).wanted_by_others(writer)

  if taken > 0 {
    @note_taken(writer, offer.run.count, offer.first_blocks(taken), now, pause)
  } else {
    @note_refused(writer, offer.run.count, offer.owed_if_refused(), now, pause)
  }
}

// `credit` is what the writer had if the write could have used the reserve, and otherwise 0.
fn Line.note_refused(
  edit self,
  writer: Int,
  offered: Size,
  credit: Size,
  now: Duration,
  pause: Duration,
) {
  claim @wanted_by_others(writer) == (old self).wanted_by_others(writer)

  place = @remove(writer) else @place_at_the_back(now)
  owed = max(place.owed, min(credit, @small_save))
  refused = max(place.refused, min(credit, offered))
  @insert(writer, Place { ..place, due: now + pause, is_refused: true, owed, refused, offered })
}

// `piece` is the part of the write that was taken. The writer stays in line only if it's still owed
// more.
fn Line.note_taken(
  edit self,
  writer: Int,
  offered: Size,
  piece: Run,
  now: Duration,
  pause: Duration,
) {
  claim @wanted_by_others(writer) == (old self).wanted_by_others(writer)

  // Going to the back of the line costs a writer none of what it's owed.
  claim @owed_in_all(writer) == max((old self).owed_in_all(writer) - piece.count, 0)

  place = @remove(writer) else return
  blocks = piece.count
  if blocks >= place.owed { return }
  is_same_run = place.last_piece is some(last) and last.touches(piece)
  runs = if is_same_run { place.runs } else { place.runs + 1 }
  next = if blocks < place.good_for and runs < runs_per_place {
    Place { ..place, good_for: place.good_for - blocks, runs, last_piece: piece }
  } else {
    @place_at_the_back(now)
  }

  @insert(writer, Place {
    ..next,
    due: now + pause,
    is_refused: false,
    owed: place.owed - blocks,
    refused: max(place.refused - blocks, 0),
    offered: offered - blocks,
  })
}

// A save ends what a writer is owed for its next writes, but not for a small one that was refused.
pub fn Line.note_save_begun(edit self, writer: Int) {
  place = @remove(writer) else return
  if place.owed == 0 or place.refused > 0 {
    @insert(writer, Place { ..place, owed: place.refused })
  }
}

// A new file may have the same id, but no run goes on into it.
pub fn Line.note_discarded(edit self, file: Int) {
  while @last_files.iter().at_least((file, Int.min_value())).first() is some((found, writer))
      and found == file {
    place = @remove(writer) else panic("a last piece is a place's")
    @insert(writer, Place { ..place, last_piece: none })
  }
}

pub fn Line.leave(edit self, writer: Int) { _ = @remove(writer) }

fn Line.place_at_the_back(edit self, now: Duration) -> Place {
  @last_ticket += 1
  Place { ticket: @last_ticket, began: now, due: now, good_for: @small_save }
}

fn Line.insert(edit self, writer: Int, place: Place) {
  proved require not @places.has(writer)

  @places[writer] = place
  _ = @changes.add((place.next_change(), writer))
  if place.last_piece is some(piece) { _ = @last_files.add((piece.file, writer)) }
  @usual_wants.add(place.ticket, place.wants(false))
  @catching_up_wants.add(place.ticket, place.wants(true))
}

fn Line.remove(edit self, writer: Int) -> Place? {
  place = try @places.swap_remove(writer)
  _ = @changes.remove((place.next_change(), writer))
  if place.last_piece is some(piece) { _ = @last_files.remove((piece.file, writer)) }
  @usual_wants.add(place.ticket, -place.wants(false))
  @catching_up_wants.add(place.ticket, -place.wants(true))
  place
}
