// The blocks that one disk has failed and hasn't saved since, and whether that's the disk's fault.
//
// If it has saved something since it last failed any new blocks, the disk works, and those blocks
// are bad. Otherwise it may be failing everything.
//
// It also knows which of those files' saves keep failing.
import ./block_set { BlockSet }
import ./runs { Run }

// How a file's saves have gone since one last succeeded. Saves that overlap aren't retries.
type Attempts = none_failed | failed | retrying | failed_again

type FailedFile { blocks: BlockSet, failed_at: Duration, attempts: Attempts = :none_failed }

pub type Failures {
  by_file: Map<Int, FailedFile> = Map(),
  blocks: Size = 0,
  is_disk_working: Bool = false,
}

pub fn Failures.new() -> Failures { Failures {} }

pub fn Failures.bad_blocks(self) -> Size {
  if @is_disk_working { @blocks } else { 0 }
}

// Whether a run has any bad blocks, so that its failure says nothing about the disk.
pub fn Failures.is_bad(self, run: Run) -> Bool {
  @is_disk_working and @by_file.get(run.file) is some(failed) and failed.blocks.has_any(run)
}

// When a file's last request failed, if its save has been retried and has failed again.
pub fn Failures.keeps_failing(self, file: Int) -> Duration? {
  failed = try @by_file.get(file)
  if failed.attempts == :failed_again { failed.failed_at } else { none }
}

pub fn Failures.note_save_begun(edit self, file: Int) {
  edit failed = @by_file.get(file) else return
  if failed.attempts == :failed { failed.attempts = :retrying }
}

// Here and below, `ends_saves` says whether any saves ended with the request. If any fail with it,
// the newest does.
pub fn Failures.note_failed(edit self, run: Run, ends_saves: Bool, now: Duration) {
  @is_disk_working = @is_bad(run)
  edit failed =
    @by_file.get_or_insert_by(run.file, () => FailedFile { blocks: BlockSet.new(), failed_at: now })
  before = failed.blocks.count
  for piece in run.pieces() { failed.blocks.add(piece.index, piece.mask()) }
  @blocks += failed.blocks.count - before
  failed.failed_at = now
  if not ends_saves { return }
  failed.attempts = match failed.attempts {
    :none_failed | :failed => :failed
    :retrying | :failed_again => :failed_again
  }
}

pub fn Failures.note_saved(edit self, run: Run, ends_saves: Bool) {
  @is_disk_working = true
  edit failed = @by_file.get(run.file) else return
  if ends_saves { failed.attempts = :none_failed }
  for piece in run.pieces() { @blocks -= failed.blocks.remove(piece) }
  if failed.blocks.count == 0 { @by_file.swap_remove(run.file) }
}

pub fn Failures.discard(edit self, file: Int) {
  if @by_file.swap_remove(file) is some(failed) { @blocks -= failed.blocks.count }
}
