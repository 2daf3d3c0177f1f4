// The blocks that one disk has failed and hasn't saved since, and whether that's the disk's fault.
//
// If it has saved something lately, or since it last failed any new blocks, the disk works, and
// those blocks are bad. Otherwise it may be failing everything.
import ./block_set { BlockSet }
import ./config { Config }
import ./runs { Run }

// New bad blocks may keep coming between the good ones. So a disk that has saved something counts
// as working until a paused writer has had time to come back, and for this much longer.
const grace = 1s

// A file is suspect from when new blocks of its own fail until it next saves something.
type FailedFile { blocks: BlockSet, is_suspect: Bool = true }

pub type BadBlocks {
  by_file: Map<Int, FailedFile> = Map(),
  failed_count: Size = 0,
  // Whether the disk has saved something since it last failed any file's new blocks.
  has_disk_recovered: Bool = false,
  grace_ends: Duration? = none,
}

pub fn BadBlocks.new() -> BadBlocks { BadBlocks {} }

fn BadBlocks.is_disk_working(self, now: Duration) -> Bool {
  @has_disk_recovered or (@grace_ends is some(end) and now < end)
}

pub fn BadBlocks.count(self, now: Duration) -> Size {
  if @is_disk_working(now) { @failed_count } else { 0 }
}

// How many to leave out when pacing a write to this file. A suspect file isn't spared any, or a
// disk that has just died would fill up before that was known.
pub fn BadBlocks.count_spared(self, file: Int, now: Duration) -> Size {
  if @by_file.get(file) is some(failed) and failed.is_suspect { 0 } else { @count(now) }
}

// Whether a run has any bad blocks, so that its failure says nothing about the disk.
pub fn BadBlocks.has_any(self, run: Run, now: Duration) -> Bool {
  @is_disk_working(now) and @by_file.get(run.file) is some(failed) and failed.blocks.has_any(run)
}

pub fn BadBlocks.note_failed(edit self, run: Run) {
  edit failed = @by_file.get_or_insert_by(run.file, () => FailedFile { blocks: BlockSet.new() })
  if not failed.blocks.has_any(run) {
    @has_disk_recovered = false
    failed.is_suspect = true
  }

  before = failed.blocks.count
  for piece in run.pieces() { failed.blocks.add(piece.index, piece.mask()) }
  @failed_count += failed.blocks.count - before
}

// Returns whether the run had the last of its file's failed blocks.
pub fn BadBlocks.note_saved(edit self, run: Run, now: Duration, config: Config) -> Bool {
  @has_disk_recovered = true
  @grace_ends = now + config.max_pause + grace
  edit failed = @by_file.get(run.file) else return false
  failed.is_suspect = false
  for piece in run.pieces() { @failed_count -= failed.blocks.remove(piece) }
  if failed.blocks.count > 0 { return false }
  @by_file.swap_remove(run.file)
  true
}

pub fn BadBlocks.discard(edit self, file: Int) {
  if @by_file.swap_remove(file) is some(failed) { @failed_count -= failed.blocks.count }
}
