// The blocks that one disk has failed and hasn't saved since, and whether that's the disk's fault.
//
// If it has saved something since it last failed any new blocks, the disk works, and those blocks
// are bad. Otherwise it may be failing everything.
import ./block_set { BlockSet }
import ./runs { Run }

pub type Failures {
  by_file: Map<Int, BlockSet> = Map(),
  blocks: Size = 0,
  is_disk_working: Bool = false,
}

pub fn Failures.new() -> Failures { Failures {} }

pub fn Failures.bad_blocks(self) -> Size {
  if @is_disk_working { @blocks } else { 0 }
}

// Whether a run has any bad blocks, so that its failure says nothing about the disk.
pub fn Failures.is_bad(self, run: Run) -> Bool {
  @is_disk_working and @by_file.get(run.file) is some(failed) and failed.has_any(run)
}

pub fn Failures.note_failed(edit self, run: Run) {
  @is_disk_working = @is_bad(run)
  edit failed = @by_file.get_or_insert_by(run.file, () => BlockSet.new())
  before = failed.count
  for piece in run.pieces() { failed.add(piece.index, piece.mask()) }
  @blocks += failed.count - before
}

pub fn Failures.note_saved(edit self, run: Run) {
  @is_disk_working = true
  edit failed = @by_file.get(run.file) else return
  before = failed.count
  failed.remove(run)
  @blocks -= before - failed.count
  if failed.count == 0 { @by_file.swap_remove(run.file) }
}

pub fn Failures.discard(edit self, file: Int) {
  if @by_file.swap_remove(file) is some(failed) { @blocks -= failed.count }
}
