// The writers who are waiting for room on one disk, in the order in which their waits began.
//
// A writer has a place from its first refusal, but it has a turn only once it's found waiting a
// second after that. Until then it's paced like any other. A crowd's credit can add up to many
// seconds of the disk's time, and after a brief wait each would spend theirs while the rest stood
// still.
//
// A refusal costs a writer its credit. So if the write was small, the writer is owed that credit
// here, for that write and its next ones, since many programs write a scene in pieces.
import sorted { SortedSet }
import ./allowance { Blocks }
import ./offer { Offer }
import ./runs { Run }
import ./sums { Sums }

// How long a writer waits for its turn to count, and how late it may be in coming back.
const patience = 1s
const max_lateness = 1s

// A place ends as soon as its writer has started this many runs. Each can cost the disk a seek, so
// a writer who scatters its blocks would otherwise keep everyone behind it waiting.
const runs_per_place = 4

type RunCount = Int where 0 <= it < runs_per_place

// What a writer is owed. It keeps this when it goes to the back of the line.
type Owed {
  blocks: Blocks = 0,
  // How many of those are for a small write that was refused, and not for its next ones.
  for_refused_write: Blocks = 0,
}

// `credit` is what a refusal has cost the writer, and `offered` is the size of that write.
fn Owed.after_refusal(self, credit: Size, offered: Size, small_save: Blocks) -> Owed {
  Owed {
    blocks: max(@blocks, min(credit, small_save)),
    for_refused_write: max(@for_refused_write, min(credit, offered)),
  }
}

fn Owed.less(self, taken: Size) -> Owed {
  Owed { blocks: max(@blocks - taken, 0), for_refused_write: max(@for_refused_write - taken, 0) }
}

// One place in line, and what it's still good for. A writer that goes to the back gets a new one.
type Place {
  ticket: sums.Key,
  began: Duration,
  has_turn: Bool = false,
  // A writer who comes back late has earned some credit again, so with no limit on its blocks it
  // could stay at the front forever.
  blocks_left: Blocks,
  // How many runs the writer has started here, and the blocks that were taken of its last write.
  runs: RunCount = 0,
  last_taken: Run? = none,
}

// The place once these blocks have been taken on it, or none if that uses it up.
fn Place.after_taking(self, taken: Run) -> Place? {
  is_same_run = @last_taken is some(last) and last.touches(taken)
  runs = if is_same_run { @runs } else { @runs + 1 }
  if taken.count >= @blocks_left or runs == runs_per_place { return none }
  Place { ..self, blocks_left: @blocks_left - taken.count, runs, last_taken: taken }
}

// How a writer's latest write went: how many of its blocks weren't taken, whether that was all of
// them, and when the writer was told to come back.
type LastWrite { untaken: Size, was_refused: Bool, due: Duration }

type Waiter { place: Place, owed: Owed, last_write: LastWrite }

fn Waiter.owed_now(self) -> Blocks {
  if @place.has_turn { min(@owed.blocks, @place.blocks_left) } else { 0 }
}

// No room is kept for a write that hasn't been offered, since it may never be. A writer that's owed
// nothing wants one block, and none while it has to wait for held-back files.
fn Waiter.wants(self, is_catching_up: Bool) -> Blocks {
  if @place.has_turn and @owed.blocks == 0 and not is_catching_up { return 1 }
  min(@owed_now(), max(@owed.for_refused_write, @last_write.untaken))
}

fn Waiter.awaits_turn(self) -> Bool { @last_write.was_refused and not @place.has_turn }

// When it will get its turn, or else lose its place.
fn Waiter.next_change(self) -> Duration {
  if @awaits_turn() { @place.began + patience } else { @last_write.due + max_lateness + 1us }
}

pub type Line {
  small_save: Blocks,
  // These three know a writer by its id.
  waiters: Map<Int, Waiter> = Map(),
  changes: SortedSet<(Duration, Int)> = SortedSet.new(),
  // The file of each place's `last_taken`, and its writer. A discard has to end the runs in its
  // file, and this finds them without a search of the whole line.
  by_last_file: SortedSet<(Int, Int)> = SortedSet.new(),
  last_ticket: Size = 0,
  // What each ticket wants, usually and while the disk is catching up with held-back files.
  usual_wants: Sums = Sums.new(),
  catching_up_wants: Sums = Sums.new(),
}
  claim @usual_wants.total == @waiters.values().sum(waiter => waiter.wants(false))
  claim @catching_up_wants.total == @waiters.values().sum(waiter => waiter.wants(true))

pub fn Line.new(small_save: Blocks) -> Line { Line { small_save } }

// The other methods answer as of the last call of this one.
pub fn Line.advance(edit self, now: Duration) {
  while @changes.first() is some((time, writer)) and time <= now {
    var waiter = @remove(writer) else panic("a change is for a waiter")
    if waiter.awaits_turn() {
      waiter.place.has_turn = true
      @insert(writer, waiter)
    }
  }
}

fn Line.wants(self, is_catching_up: Bool) -> read Sums {
  if is_catching_up { @catching_up_wants } else { @usual_wants }
}

// How much room the writers with turns are waiting for.
pub fn Line.wanted(self, is_catching_up: Bool) -> Int { @wants(is_catching_up).total }

// The same for all but one writer, and for a disk that isn't catching up.
pub spec fn Line.wanted_by_others(self, writer: Int) -> Int {
  @waiters.values().sum(waiter => waiter.wants(false)) - (@waiters.get(writer)?.wants(false) else 0)
}

// How many blocks a writer may add on its turn, as if they were on credit.
pub fn Line.owed_to(self, writer: Int) -> Blocks { @waiters.get(writer)?.owed_now() else 0 }

// The same on this place and its later ones, whether or not it has a turn.
pub spec fn Line.owed_in_all(self, writer: Int) -> Int { @waiters.get(writer)?.owed.blocks else 0 }

pub fn Line.is_any_owed(self) -> Bool { @catching_up_wants.total > 0 }

// How much of the room that's free a writer has to leave for others. It gets what it wants or is
// owed once those ahead of it are covered, and more only if everyone is, so it can't hold up those
// behind.
pub fn Line.kept_from(self, writer: Int, room: Size, is_catching_up: Bool) -> Size {
  claim result <= room and result <= @wanted_by_others(writer)

  wanted = @wanted(is_catching_up)
  waiter = @waiters.get(writer) else return min(wanted, room)
  own = waiter.wants(is_catching_up)
  after_those_ahead = max(room - @wants(is_catching_up).total_before(waiter.place.ticket), 0)
  min(wanted - own, room - min(max(own, waiter.owed_now()), after_those_ahead))
}

// The first `taken` blocks of the write got in, and its writer was told to pause.
pub fn Line.note_write(
  edit self,
  writer: Int,
  offer: Offer,
  taken: Size,
  now: Duration,
  pause: Duration,
) {
  claim @wanted_by_others(writer) == (old self).wanted_by_others(writer)

  // Most writes get in with no wait.
  if taken > 0 and not @waiters.has(writer) { return }

  last_write = LastWrite {
    untaken: offer.run.count - taken,
    was_refused: taken == 0,
    due: now + pause,
  }

  if last_write.was_refused {
    @note_refused(writer, offer, last_write, now)
  } else {
    @note_taken(writer, offer.first_blocks(taken), last_write, now)
  }
}

fn Line.note_refused(edit self, writer: Int, offer: Offer, last_write: LastWrite, now: Duration) {
  claim @wanted_by_others(writer) == (old self).wanted_by_others(writer)

  waiter = @remove(writer) else Waiter { place: @place_at_the_back(now), owed: Owed {}, last_write }
  owed = waiter.owed.after_refusal(offer.owed_if_refused(), offer.run.count, @small_save)
  @insert(writer, Waiter { place: waiter.place, owed, last_write })
}

// The writer stays in line only if it's still owed more.
fn Line.note_taken(edit self, writer: Int, taken: Run, last_write: LastWrite, now: Duration) {
  claim @wanted_by_others(writer) == (old self).wanted_by_others(writer)

  // Going to the back of the line costs a writer none of what it's owed.
  claim @owed_in_all(writer) == max((old self).owed_in_all(writer) - taken.count, 0)

  waiter = @remove(writer) else return
  owed = waiter.owed.less(taken.count)
  if owed.blocks == 0 { return }
  place = waiter.place.after_taking(taken) else @place_at_the_back(now)
  @insert(writer, Waiter { place, owed, last_write })
}

// A save ends what a writer is owed for its next writes, but not for a small one that was refused.
pub fn Line.note_save_begun(edit self, writer: Int) {
  var waiter = @remove(writer) else return
  if waiter.owed.blocks == 0 or waiter.owed.for_refused_write > 0 {
    waiter.owed.blocks = waiter.owed.for_refused_write
    @insert(writer, waiter)
  }
}

// A new file may have the same id, but no run goes on into it.
pub fn Line.note_discarded(edit self, file: Int) {
  while @by_last_file.iter().at_least((file, Int.min_value())).first() is some((found, writer))
      and found == file {
    var waiter = @remove(writer) else panic("a last file is a waiter's")
    waiter.place.last_taken = none
    @insert(writer, waiter)
  }
}

pub fn Line.leave(edit self, writer: Int) { _ = @remove(writer) }

fn Line.place_at_the_back(edit self, now: Duration) -> Place {
  @last_ticket += 1
  Place { ticket: @last_ticket, began: now, blocks_left: @small_save }
}

fn Line.insert(edit self, writer: Int, waiter: Waiter) {
  proved require not @waiters.has(writer)

  @waiters[writer] = waiter
  _ = @changes.add((waiter.next_change(), writer))
  if waiter.place.last_taken is some(run) { _ = @by_last_file.add((run.file, writer)) }
  @usual_wants.add(waiter.place.ticket, waiter.wants(false))
  @catching_up_wants.add(waiter.place.ticket, waiter.wants(true))
}

fn Line.remove(edit self, writer: Int) -> Waiter? {
  waiter = try @waiters.swap_remove(writer)
  _ = @changes.remove((waiter.next_change(), writer))
  if waiter.place.last_taken is some(run) { _ = @by_last_file.remove((run.file, writer)) }
  @usual_wants.add(waiter.place.ticket, -waiter.wants(false))
  @catching_up_wants.add(waiter.place.ticket, -waiter.wants(true))
  waiter
}
