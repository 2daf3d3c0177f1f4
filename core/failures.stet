// The blocks that one disk has failed and hasn't saved since, and whether that's the disk's fault.
//
// If it has saved something lately, or since it last failed any new blocks, the disk works, and
// those blocks are bad. Otherwise it may be failing everything.
//
// It also knows which of those files' saves keep failing.
import ./block_set { BlockSet }
import ./config { Config }
import ./runs { Run }

// New bad blocks may keep coming between the good ones. So a disk that has saved something counts
// as working until a paused writer has had time to come back, and for this much longer.
const grace = 1s

// How a file's saves have gone since one last succeeded. Saves that overlap aren't retries.
type Attempts = none_failed | failed | retrying | failed_again

type FailedFile {
  blocks: BlockSet,
  failed_at: Duration,
  has_saved_since_new_failure: Bool = false,
  attempts: Attempts = :none_failed,
}

pub type Failures {
  by_file: Map<Int, FailedFile> = Map(),
  blocks: Size = 0,
  has_saved_since_new_failure: Bool = false,
  grace_ends: Duration? = none,
}

pub fn Failures.new() -> Failures { Failures {} }

fn Failures.is_disk_working(self, now: Duration) -> Bool {
  @has_saved_since_new_failure or (@grace_ends is some(end) and now < end)
}

pub fn Failures.bad_blocks(self, now: Duration) -> Size {
  if @is_disk_working(now) { @blocks } else { 0 }
}

// Whether a file has saved nothing since new blocks of its own last failed.
pub fn Failures.is_failing(self, file: Int) -> Bool {
  @by_file.get(file) is some(failed) and not failed.has_saved_since_new_failure
}

// Whether a run has any bad blocks, so that its failure says nothing about the disk.
pub fn Failures.is_bad(self, run: Run, now: Duration) -> Bool {
  @is_disk_working(now) and @by_file.get(run.file) is some(failed) and failed.blocks.has_any(run)
}

// When a file's last request failed, if its save has been retried and has failed again.
pub fn Failures.keeps_failing(self, file: Int) -> Duration? {
  failed = try @by_file.get(file)
  if failed.attempts == :failed_again { failed.failed_at } else { none }
}

pub fn Failures.note_save_begun(edit self, file: Int) {
  edit failed = @by_file.get(file) else return
  if failed.attempts == :failed { failed.attempts = :retrying }
}

// Here and below, `ends_saves` says whether any saves ended with the request. If any fail with it,
// the newest does.
pub fn Failures.note_failed(edit self, run: Run, ends_saves: Bool, now: Duration) {
  edit failed =
    @by_file.get_or_insert_by(run.file, () => FailedFile { blocks: BlockSet.new(), failed_at: now })
  if not failed.blocks.has_any(run) {
    @has_saved_since_new_failure = false
    failed.has_saved_since_new_failure = false
  }

  before = failed.blocks.count
  for piece in run.pieces() { failed.blocks.add(piece.index, piece.mask()) }
  @blocks += failed.blocks.count - before
  failed.failed_at = now
  if not ends_saves { return }
  failed.attempts = match failed.attempts {
    :none_failed | :failed => :failed
    :retrying | :failed_again => :failed_again
  }
}

pub fn Failures.note_saved(edit self, run: Run, ends_saves: Bool, now: Duration, config: Config) {
  @has_saved_since_new_failure = true
  @grace_ends = now + config.max_pause + grace
  edit failed = @by_file.get(run.file) else return
  failed.has_saved_since_new_failure = true
  if ends_saves { failed.attempts = :none_failed }
  for piece in run.pieces() { @blocks -= failed.blocks.remove(piece) }
  if failed.blocks.count == 0 { @by_file.swap_remove(run.file) }
}

pub fn Failures.discard(edit self, file: Int) {
  if @by_file.swap_remove(file) is some(failed) { @blocks -= failed.blocks.count }
}
