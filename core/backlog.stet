// The unsaved blocks of one disk, by file. It tells Ages and Ranks which of them are ready to
// flush.
//
// A file's blocks are kept in aligned segments of 64, so a long write or flush costs one lookup for
// each segment and not for each block. Only the files and segments with unsaved blocks are kept,
// and those that a discarded file's request is still writing to.
part backlog_terms

import ./ages { Ages }
import ./config { Config }
import ./marks { Marks, Offset, width }
import ./pages { Page, Pages }
import ./ranks { Ranks }
import ./runs { Piece, Run }

type Segment {
  file: Int,
  index: Int,
  marks: Marks = Marks.new(),
  // The page with each unsaved block's newest contents.
  pages: [Page; width] = [Page(0); width],
}

// `slots` finds a segment's place in Backlog.segments by its index.
type FileState { slots: Map<Int, Size> = Map(), pages: Size = 0, is_streaming: Bool = false }

fn FileState.is_small(self, config: Config) -> Bool {
  @pages <= config.small_save and not @is_streaming
}

pub type Backlog {
  files: Map<Int, FileState> = Map(),
  segments: List<Segment> = [],
  vacant: List<Size> = [],
  ranks: Ranks = Ranks.new(),
  pub readonly ages: Ages = Ages.new(),
}
  // No two places share a segment, and none has one that's vacant.
  claim every file, state in @files {
    every index, slot in state.slots {
      slot < @segments.size and @segments[slot].file == file and @segments[slot].index == index
    }
  }
  claim every slot in @vacant {
    slot < @segments.size and @slot(@segments[slot].file, @segments[slot].index) != slot
  }
  claim every j in 0..@vacant.size {
    every i in 0..j { @vacant[i] != @vacant[j] }
  }

// A run that's being flushed, with the pages that it had then. Those don't change until it ends.
pub data Flush { run: Run, pages: List<Page> }

// How many blocks a write stored, and how many of them needed a new page.
pub data Stored { blocks: Size, new_pages: Size }

pub fn Backlog.new() -> Backlog { Backlog {} }

pub fn Backlog.newest_page(self, file: Int, block: Int) -> Page? {
  claim if Size.of(block) is some(at) { (result is not none) == @is_unsaved(file, at) }

  segment = @segments[try @slot(file, block / width)]
  if segment.marks.unsaved() & marks.bit(block % width) == 0 { return none }
  segment.pages[block % width]
}

// Whether the blocks on both sides of a run are saved, so that it has nothing to be flushed with.
pub fn Backlog.is_isolated(self, run: Run) -> Bool {
  (run.first == 0 or @newest_page(run.file, run.first - 1) is none)
    and @newest_page(run.file, run.first + run.count) is none
}

// Stores blocks in order, and stops at the first that would need more than `room` new pages. A
// dirty block is overwritten in place, but one that's only flushing needs a second page.
// `note_dirtied` gets each segment's index, and the blocks there that weren't dirty before.
pub fn Backlog.store(
  edit self,
  run: Run,
  bytes: [u8],
  room: Size,
  now: Duration,
  edit pages: Pages,
  note_dirtied: fn(Int, u64),
) -> Stored {
  require bytes.size == run.count * pages.block_size

  proved require room <= pages.free_count()
  claim result.new_pages <= room
    and pages.free_count() == (old pages).free_count() - result.new_pages
  claim result.new_pages <= result.blocks <= run.count
  claim result.blocks == run.count or result.new_pages == room
  claim is_written(old self, self, run, result.blocks)

  var blocks = 0, new_pages = 0
  for whole in run.pieces() {
    invariant _rest.at == run.first + blocks and _rest.end == run.first + run.count

    // Just the blocks so far have been written, and they had room.
    invariant is_written(old self, self, run, blocks)
    invariant new_pages <= blocks <= run.count and new_pages <= room

    // Each page that's counted has been taken from memory.
    invariant pages.free_count() == (old pages).free_count() - new_pages

    dirty = @marks_of(run.file, whole.index).dirty
    if new_pages == room and dirty & marks.bit(whole.offset) == 0 { break }

    slot = @slot(run.file, whole.index) else @add_segment(run.file, whole.index)
    spec before = self
    prove is_written(old self, before, run, blocks)
    rest = bytes[blocks * pages.block_size..]
    stored = @segments[slot].store(whole, rest, room - new_pages, edit pages)
    prove only_changed(before, self, run.file, whole.index)
    blocks += stored.blocks
    new_pages += stored.new_pages
    prove is_written(old self, self, run, blocks)
    note_dirtied(whole.index, @segments[slot].marks.dirty & ~dirty)
    @requeue(slot, now)
    if stored.blocks < whole.count { break }
  }

  if new_pages > 0 { @files[run.file].pages += new_pages }
  Stored { blocks, new_pages }
}

// The same for one piece, whose first block has to fit.
fn Segment.store(edit self, piece: Piece, bytes: [u8], room: Size, edit pages: Pages) -> Stored {
  proved require room <= pages.free_count()
  claim result.new_pages <= room
    and pages.free_count() == (old pages).free_count() - result.new_pages
  claim result.new_pages <= result.blocks <= piece.count
  claim result.blocks == piece.count or result.new_pages == room
  claim @file == old @file and @index == old @index and @marks.flushing == old @marks.flushing
  claim every at: Offset {
    marks.has(@marks.dirty, at)
      == (marks.has(old @marks.dirty, at) or piece.offset <= at < piece.offset + result.blocks)
  }

  var blocks = 0, new_pages = 0
  size = pages.block_size
  for offset in piece.offset..piece.offset + piece.count {
    if @marks.dirty & marks.bit(offset) == 0 {
      if new_pages == room { break }
      @pages[offset] = pages.allocate()
      new_pages += 1
    }

    pages.contents(@pages[offset]).copy_from(bytes[blocks * size..(blocks + 1) * size])
    blocks += 1
  }

  @marks.change(marks.span(piece.offset, blocks))
  Stored { blocks, new_pages }
}

// A large file that a heavy writer is filling slowly may have few unsaved blocks. If it aged as a
// small one does, it would be flushed before its runs had grown.
pub fn Backlog.set_streaming(edit self, file: Int, is_streaming: Bool) {
  claim same_marks(old self, self)

  if edit @files.get(file) is some(state) { state.is_streaming = is_streaming }
}

// A run of at most `limit` ready blocks, from the segment that Ages chooses.
pub fn Backlog.overdue_run(edit self, limit: Size, now: Duration, config: Config) -> Run? {
  claim same_marks(old self, self)

  (slot, offset) = try @ages.choose(now, config, file => @files[file].is_small(config))
  @ready_in(slot, offset, limit)
}

// The same from the segment with the best rank.
pub fn Backlog.longest_run(self, limit: Size) -> Run? {
  slot = try @ranks.best()
  (_, offset) = marks.best_run(@segments[slot].marks.ready())
  @ready_in(slot, offset, limit)
}

fn Backlog.ready_in(self, slot: Size, seed: Offset, limit: Size) -> Run {
  @ready_around(@segments[slot].file, @segments[slot].index * width + seed, limit)
}

pub fn Backlog.ready_around(self, file: Int, seed: Int, limit: Size) -> Run {
  runs.around(file, seed, limit, index => @marks_of(file, index).ready())
}

// As Ages.find_held_back.
pub fn Backlog.find_held_back(
  edit self,
  as_of: Duration,
  config: Config,
  saves_take_turns: Bool,
  is_being_saved: fn(Int) -> Bool,
) {
  claim same_marks(old self, self)

  @ages.find_held_back(
    as_of,
    config,
    saves_take_turns,
    is_being_saved,
    file => @files[file].is_small(config),
  )
}

pub fn Backlog.is_catching_up(self) -> Bool { @ages.is_catching_up() }

// Every block of the run has to be ready.
pub fn Backlog.start_flush(edit self, run: Run, now: Duration) -> Flush {
  claim result.run == run and is_started(old self, self, run, run.count)

  var pages = List<Page>()
  pages.reserve(run.count)
  for piece in run.pieces() {
    invariant run.first <= _rest.at <= _rest.end and _rest.end == run.first + run.count
    invariant is_started(old self, self, run, _rest.at - run.first)

    slot = @slot(run.file, piece.index) else panic("a ready block has a segment")
    edit segment = @segments[slot]
    segment.marks.start_flush(piece.mask())
    pages.extend(segment.pages[piece.offset..piece.offset + piece.count])
    @requeue(slot, now)
  }

  Flush { run, pages }
}

// Returns how many pages it freed. If the flush failed, its blocks become dirty again, and it frees
// only the pages of those that have newer contents.
pub fn Backlog.end_flush(
  edit self,
  flush: Flush,
  is_saved: Bool,
  now: Duration,
  edit pages: Pages,
) -> Size {
  claim pages.free_count() == (old pages).free_count() + result
  claim is_ended(old self, self, flush.run, flush.run.count, is_saved)

  var done = 0, freed = 0
  for piece in flush.run.pieces() {
    invariant _rest.at == flush.run.first + done
      and _rest.end == flush.run.first + flush.run.count
      and done <= flush.run.count

    slot = @slot(flush.run.file, piece.index) else panic("a flushing block has a segment")
    spec before = self
    edit segment = @segments[slot]
    for at in 0..piece.count {
      if is_saved or segment.marks.dirty & marks.bit(piece.offset + at) != 0 {
        pages.release(flush.pages[done + at])
        freed += 1
      }
    }

    done += piece.count
    segment.marks.end_flush(piece.mask(), is_saved)
    prove only_changed(before, self, flush.run.file, piece.index)
    spec part = Run { ..flush.run, first: piece.index * width + piece.offset }
    proof ended_further(
      old self,
      before,
      self,
      flush.run,
      done - piece.count,
      part,
      piece.count,
      is_saved,
    )
    if segment.marks.is_empty() { @remove_segment(slot) } else { @requeue(slot, now) }
  }

  if edit @files.get(flush.run.file) is some(state) { state.pages -= freed }
  freed
}

// Drops a file's blocks, and returns how many pages that freed. A flush that hasn't ended keeps its
// pages, and has to be ended by `end_discarded`.
pub fn Backlog.discard(edit self, file: Int, now: Duration, edit pages: Pages) -> Size {
  claim pages.free_count() == (old pages).free_count() + result
  claim every block: Size { not @is_unsaved(file, block) }
  claim same_blocks(old self, self, file)

  indexes = (@files.get(file) else return 0).slots.keys()
  @files[file].pages = 0

  var freed = 0
  for at, index in indexes {
    invariant same_blocks(old self, self, file)
    invariant every other: Int {
      @marks_at(file, other).unsaved() == 0 or indexes[at..].has(other)
    }

    freed += @discard_segment(file, index, now, edit pages)
  }

  freed
}

fn Backlog.discard_segment(
  edit self,
  file: Int,
  index: Int,
  now: Duration,
  edit pages: Pages,
) -> Size {
  claim pages.free_count() == (old pages).free_count() + result
  claim @marks_at(file, index).unsaved() == 0 and only_changed(old self, self, file, index)

  slot = @slot(file, index) else panic("the file has that segment")
  edit segment = @segments[slot]
  var dirty = segment.marks.dirty, freed = 0
  while dirty != 0 {
    pages.release(segment.pages[dirty.trailing_zeros()])
    freed += 1
    dirty &= dirty - 1
  }

  segment.marks.discard()
  @requeue(slot, now)
  if @segments[slot].marks.is_empty() { @remove_segment(slot) }
  freed
}

// Whether the file of a flush that hasn't ended has been discarded since it began. One block is
// enough to tell, since no block is in two flushes.
pub fn Backlog.is_discarded(self, run: Run) -> Bool {
  @marks_of(run.file, run.first / width).discarded & marks.bit(run.first % width) != 0
}

// Frees all the pages of such a flush, whether or not it was saved. A new file with the same id can
// then flush those blocks.
pub fn Backlog.end_discarded(edit self, flush: Flush, now: Duration, edit pages: Pages) -> Size {
  claim pages.free_count() == (old pages).free_count() + result
  claim same_blocks(old self, self, none)

  for piece in flush.run.pieces() {
    slot = @slot(flush.run.file, piece.index) else panic("a discarded block has a segment")
    @segments[slot].marks.end_discarded(piece.mask())
    if @segments[slot].marks.is_empty() { @remove_segment(slot) } else { @requeue(slot, now) }
  }

  for page in flush.pages { pages.release(page) }
  flush.pages.size
}

// Puts a segment in the right queues after its marks have changed.
fn Backlog.requeue(edit self, slot: Size, now: Duration) {
  claim same_marks(old self, self)

  ready = @segments[slot].marks.ready()
  @ages.update(slot, @segments[slot].file, ready, now)
  @ranks.update(slot, ready)
}

// The index and the mask of each of a file's segments that has dirty blocks, in order.
pub fn Backlog.dirty_segments(self, file: Int) -> List<(Int, u64)> {
  state = @files.get(file) else return []
  var found = state.slots.map((index, slot) => (index, @segments[slot].marks.dirty))
  found.retain(((_, dirty)) => dirty != 0)
  found.sort_by_int(((index, _)) => index)
  found
}

pub fn Backlog.marks_of(self, file: Int, index: Int) -> Marks {
  @segments[@slot(file, index) else return Marks.new()].marks
}

fn Backlog.slot(self, file: Int, index: Int) -> Size? {
  try (try @files.get(file)).slots.get(index)
}

fn Backlog.add_segment(edit self, file: Int, index: Int) -> Size {
  proved require @slot(file, index) is none
  claim @slot(file, index) == result and same_marks(old self, self)

  slot = @vacant.pop() else @segments.size
  segment = Segment { file, index }
  if slot == @segments.size { @segments.push(segment) } else { @segments[slot] = segment }
  @files.get_or_insert_by(file, () => FileState {}).slots[index] = slot
  slot
}

// A segment with no marks has nothing ready, so `requeue` has already taken it out of the queues.
fn Backlog.remove_segment(edit self, slot: Size) {
  proved require slot < @segments.size
    and @slot(@segments[slot].file, @segments[slot].index) == slot
  proved require @segments[slot].marks.is_empty()
  claim same_marks(old self, self)

  file = @segments[slot].file
  edit slots = @files[file].slots
  slots.swap_remove(@segments[slot].index)
  if slots.is_empty() { @files.swap_remove(file) }
  @vacant.push(slot)
}
