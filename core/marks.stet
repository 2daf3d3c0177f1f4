// The state of 64 neighboring blocks of one file, with a bit for each in every mask.

pub const width = 64

pub type Offset = Int where 0 <= it < width

// A block is `dirty` if its newest contents are in no request, and `flushing` if some version of it
// is in one. It's both if it was changed during its flush.
pub type Marks {
  pub readonly dirty: u64 = 0,
  pub readonly flushing: u64 = 0,
  // The blocks in requests that were out when their file was discarded. They aren't `flushing`,
  // since they no longer belong to any file.
  pub readonly discarded: u64 = 0,
}

pub fn Marks.new() -> Marks { Marks {} }

pub fn Marks.unsaved(self) -> u64 {
  claim every at: Offset { has(result, at) == (has(@dirty, at) or has(@flushing, at)) }

  @dirty | @flushing
}

pub fn Marks.is_empty(self) -> Bool { @unsaved() == 0 and @discarded == 0 }

// The blocks that can go into a request. One that's still in another can't, since a disk may
// reorder two requests, and the older contents would then win.
pub fn Marks.ready(self) -> u64 { @dirty & ~@flushing & ~@discarded }

pub spec fn has(mask: u64, at: Offset) -> Bool {
  opaque

  mask & bit(at) != 0
}

pub fn Marks.change(edit self, blocks: u64) {
  claim @dirty == old @dirty | blocks and @flushing == old @flushing
  claim every at: Offset { has(@dirty, at) == (has(old @dirty, at) or has(blocks, at)) }

  @dirty |= blocks
}

pub fn Marks.start_flush(edit self, blocks: u64) {
  require blocks & ~@ready() == 0

  // What's required, block by block, for callers' proofs.
  claim every at: Offset { has(old @dirty, at) or not has(blocks, at) }

  claim @unsaved() == (old self).unsaved() by bits
  claim @ready() == (old self).ready() & ~blocks by bits
  claim every at: Offset {
    has(@dirty, at) == (has(old @dirty, at) and not has(blocks, at))
      and has(@flushing, at) == (has(old @flushing, at) or has(blocks, at))
  }

  @dirty &= ~blocks
  @flushing |= blocks
}

pub fn Marks.end_flush(edit self, blocks: u64, is_saved: Bool) {
  require blocks & ~@flushing == 0, blocks & @discarded == 0

  // What's required, block by block, for callers' proofs.
  claim every at: Offset { has(old @flushing, at) or not has(blocks, at) }

  // The only marks that go are those of blocks that were saved, and haven't changed since.
  claim @unsaved()
    == if is_saved {
      (old self).unsaved() & ~(blocks & ~old @dirty)
    } else {
      (old self).unsaved() | blocks
    } by bits

  // Whatever stays marked can be flushed again.
  claim @ready() & blocks == @unsaved() & blocks by bits
  claim every at: Offset {
    has(@dirty, at) == (has(old @dirty, at) or (not is_saved and has(blocks, at)))
      and has(@flushing, at) == (has(old @flushing, at) and not has(blocks, at))
  }

  @flushing &= ~blocks
  if not is_saved { @dirty |= blocks }
}

pub fn Marks.discard(edit self) { self = Marks { discarded: @discarded | @flushing } }

pub fn Marks.end_discarded(edit self, blocks: u64) {
  require blocks & ~@discarded == 0

  @discarded &= ~blocks
}

pub fn bit(at: Offset) -> u64 { u64(1) << at }

// The mask of `count` blocks in a row.
pub fn span(from: Offset, count: Int) -> u64 {
  require 1 <= count <= width - from

  claim every at: Offset { has(result, at) == (from <= at < from + count) }

  (u64.max_value() >> (width - count)) << from
}

// How many bits are set in a row, from `at` upward.
pub fn run_up(mask: u64, at: Offset) -> Int { (~(mask >> at)).trailing_zeros() }

// How many bits are set in a row, from `at` downward.
pub fn run_down(mask: u64, at: Offset) -> Int { (~(mask <<% (width - 1 - at))).leading_zeros() }

pub fn run_count(mask: u64) -> Int { (mask & ~(mask <<% 1)).count_ones() }

// Runs are ranked by the power of two that their length reaches, from 0 for a single block.
pub const rank_count = 7
pub const top_rank = rank_count - 1

// Returns the best rank of any run in the mask, and where the first run of that rank starts.
pub fn best_run(mask: u64) -> (Int, Offset) {
  require mask != 0

  var starts = mask, rank = 0
  while rank < top_rank {
    longer = starts & (starts >> (1 << rank))
    if longer == 0 { break }
    starts = longer
    rank += 1
  }

  (rank, starts.trailing_zeros())
}
