// Runs of neighboring blocks, and how they lie across a file's segments of 64.
import ./marks { Offset, width }

pub data Run { file: Int, first: Int, count: Size }

// Whether a block is among the run's first `count`.
pub spec fn Run.has(self, count: Int, file: Int, block: Int) -> Bool {
  file == @file and @first <= block < @first + count
}

// Whether two runs are in the same file, and overlap or have no block between them.
pub fn Run.touches(self, other: Run) -> Bool {
  @file == other.file and @first <= other.first + other.count and other.first <= @first + @count
}

// The part of a run that's in one segment.
pub data Piece { index: Int, offset: Offset, count: Size }

pub fn Piece.mask(self) -> u64 { marks.span(@offset, @count) }

pub type Pieces { pub readonly at: Int, pub readonly end: Int }

pub Pieces is Iterator {
  fn next(edit self) -> Piece? {
    if @at == @end { return none }
    offset = @at % width
    piece = Piece { index: @at / width, offset, count: min(width - offset, @end - @at) }
    @at += piece.count
    piece
  }
}

pub fn Run.pieces(self) -> Pieces { Pieces { at: @first, end: @first + @count } }

// Returns a run of at most `limit` usable blocks that includes `seed`, or an empty one if that
// isn't usable. `usable` gives the mask for a segment's index.
//
// The run grows backward first, so that it picks up what an earlier request's limit cut off.
pub fn around(file: Int, seed: Int, limit: Size, usable: fn(Int) -> u64) -> Run {
  claim result.file == file

  count = min(marks.run_up(usable(seed / width), seed % width), limit)
  run = Run { file, first: seed, count }
  if count == 0 { run } else { run.grown(limit, usable) }
}

// The run with the usable blocks on both sides of it, up to `limit` in all.
pub fn Run.grown(self, limit: Size, usable: fn(Int) -> u64) -> Run {
  claim result.file == @file

  var first = @first, count = @count
  while count < limit and first > 0 {
    before = first - 1
    more = min(marks.run_down(usable(before / width), before % width), limit - count)
    if more == 0 { break }
    first -= more
    count += more
  }

  while count < limit {
    after = first + count
    more = min(marks.run_up(usable(after / width), after % width), limit - count)
    if more == 0 { break }
    count += more
  }

  Run { file: @file, first, count }
}
