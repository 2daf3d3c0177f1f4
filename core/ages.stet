// How long one disk's ready blocks have waited, which are overdue, and which its saves hold back.
//
// Blocks age in batches, and a segment has up to two. Blocks that become ready join its open batch.
// That's sealed when it's chosen for its age, and later blocks then start a new one. So a segment
// that's constantly rewritten can't stay at the front, and no block's age starts again when others
// are flushed.
//
// A segment is known by its slot in the Backlog. `is_small` always says whether a file is small.
import ./batch_queues { Batch, BatchQueues, Queue }
import ./config { Config }
import ./marks { Offset }

// Working off many scattered blocks can take minutes, so heavy writers wait for only about this
// many runs of large files at a time.
pub const max_held_back_runs = 64

type Contents { blocks: u64 = 0, ready_since: Duration = 0s }
type Batches { file: Int = 0, sealed: Contents = Contents {}, open: Contents = Contents {} }

pub type Ages {
  by_slot: List<Batches> = [],
  // Each batch that has any blocks is in one of these.
  queues: BatchQueues = BatchQueues.new(),
  is_bulk_turn: Bool = false,
}

pub fn Ages.new() -> Ages { Ages {} }

// Records which of a segment's blocks are ready. A batch keeps its age and its place while it has
// any.
pub fn Ages.update(edit self, slot: Size, file: Int, ready: u64, now: Duration) {
  if slot >= @by_slot.size { @by_slot.grow_to(slot + 1, Batches {}) }
  edit batches = @by_slot[slot]
  batches.file = file

  sealed = batches.sealed.blocks & ready
  if sealed == 0 and batches.sealed.blocks != 0 { @queues.remove(Batch { slot, stage: :sealed }) }
  batches.sealed.blocks = sealed

  open = ready & ~sealed
  if open == 0 and batches.open.blocks != 0 {
    @queues.remove(Batch { slot, stage: :open })
  } else if open != 0 and batches.open.blocks == 0 {
    batches.open.ready_since = now
    @queues.push(:young, Batch { slot, stage: :open })
  }

  batches.open.blocks = open
}

// Chooses a segment for its age, if any is overdue. Returns its slot, and the block to start from.
pub fn Ages.choose(
  edit self,
  now: Duration,
  config: Config,
  is_small: fn(Int) -> Bool,
) -> (Size, Offset)? {
  @move_on(now, config, is_small)
  batch = try (@queues.first(:held_back) else @take_turn(now, config))
  edit batches = @by_slot[batch.slot]
  if batches.sealed.blocks == 0 {
    batches.sealed = replace(edit batches.open, Contents {})
    @queues.replace(batch, Batch { ..batch, stage: :sealed })
  }

  (batch.slot, batches.sealed.blocks.trailing_zeros())
}

// Moves the batches that are due to leave their queues.
//
// Batches leave `young` from its front. But any file in `bulk` may have become small, and finding
// those takes a search. So that's done only as the heavy writers are about to be let back in.
fn Ages.move_on(edit self, now: Duration, config: Config, is_small: fn(Int) -> Bool) {
  while @first_aged(:young, small_age(config), now) is some(batch) {
    @queues.push(@next_queue(batch, now, config, is_small) else break, batch)
  }

  if not @queues.has_just_one(:held_back) { return }
  var next = @queues.first(:bulk)
  while next is some(batch) and @has_aged(batch, config.max_age, now) {
    next = @queues.after(batch)
    if @next_queue(batch, now, config, is_small) == :held_back { @queues.push(:held_back, batch) }
  }
}

// Where a batch belongs once it has reached a small file's age, or none if it can stay where it is.
// A small file that has used up its time behind held-back ones can't wait for more saves.
fn Ages.next_queue(
  self,
  batch: Batch,
  now: Duration,
  config: Config,
  is_small: fn(Int) -> Bool,
) -> Queue? {
  if not is_small(@file_of(batch)) { return :bulk }
  if @is_catching_up() and @has_aged(batch, config.max_age, now) { :held_back } else { none }
}

// When small files and bulk are both overdue they take turns, so neither can starve the other.
fn Ages.take_turn(edit self, now: Duration, config: Config) -> Batch? {
  small = @first_aged(:young, small_age(config), now)
  large = @first_aged(:bulk, config.max_age, now)
  batch = if @is_bulk_turn { large else small } else { small else large }
  @is_bulk_turn = batch is not none and batch == small
  batch
}

// Finds the batches that were already overdue at `as_of`, and that are waiting for other files'
// saves. They go first once the saves have ended.
//
// A small file's own save is no excuse if saves are taking turns, since smaller ones can keep
// passing it. A large file's is, or every frame that's slow to save would stop the heavy writers.
pub fn Ages.find_held_back(
  edit self,
  as_of: Duration,
  config: Config,
  saves_take_turns: Bool,
  is_being_saved: fn(Int) -> Bool,
  is_small: fn(Int) -> Bool,
) {
  var large_runs = 0
  for queue in [Queue.bulk, :young] {
    var next = @queues.first(queue)
    while next is some(batch) and @has_aged(batch, small_age(config), as_of) {
      next = @queues.after(batch)
      file = @file_of(batch)
      is_large = not is_small(file)
      if is_being_saved(file) and (is_large or not saves_take_turns) { continue }
      if is_large {
        if large_runs >= max_held_back_runs or not @has_aged(batch, config.max_age, as_of) {
          continue
        }

        large_runs += marks.run_count(@contents(batch).blocks)
      }

      @queues.push(:held_back, batch)
    }
  }
}

// Whether any of the batches that saves held back have yet to be issued.
pub fn Ages.is_catching_up(self) -> Bool { @queues.first(:held_back) is not none }

pub fn Ages.holds_back_other_than(self, file: Int) -> Bool {
  var next = @queues.first(:held_back)
  while next is some(batch) and @file_of(batch) == file { next = @queues.after(batch) }
  next is not none
}

// Every batch comes of age in `young` first, so a longer age there would delay large files too.
fn small_age(config: Config) -> Duration { min(config.small_file_age, config.max_age) }

fn Ages.first_aged(self, queue: Queue, age: Duration, now: Duration) -> Batch? {
  batch = try @queues.first(queue)
  if @has_aged(batch, age, now) { batch } else { none }
}

fn Ages.has_aged(self, batch: Batch, age: Duration, now: Duration) -> Bool {
  now - @contents(batch).ready_since >= age
}

fn Ages.file_of(self, batch: Batch) -> Int { @by_slot[batch.slot].file }

fn Ages.contents(self, batch: Batch) -> Contents {
  match batch.stage {
    :open => @by_slot[batch.slot].open
    :sealed => @by_slot[batch.slot].sealed
  }
}
