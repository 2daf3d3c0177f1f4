// Chooses what a disk flushes while it has no saves: overdue blocks first, and then long runs.
import ./backlog { Backlog, same_marks }
import ./config { Config }
import ./marks { width }
import ./runs { Run }

// Working off many scattered blocks can take minutes, so a long run goes after this many requests
// for overdue ones.
const max_overdue_streak = 8

pub type Chooser { overdue_streak: Size = 0, last_issued: Run? = none }

pub fn Chooser.new() -> Chooser { Chooser {} }

// Chooses a run of at most `limit` ready blocks.
pub fn Chooser.choose(
  edit self,
  edit backlog: Backlog,
  limit: Size,
  now: Duration,
  config: Config,
) -> Run? {
  claim same_marks(old backlog, backlog)

  if @overdue_streak < max_overdue_streak and backlog.overdue_run(limit, now, config) is some(run) {
    @overdue_streak += 1
    return run
  }

  @overdue_streak = 0
  @continuation(backlog, limit) else backlog.longest_run(limit)
}

// A long run that starts where the last one ended is the best of all, since it needs no seek.
fn Chooser.continuation(self, backlog: Backlog, limit: Size) -> Run? {
  last = try @last_issued
  run = backlog.ready_around(last.file, last.first + last.count, limit)
  if run.count >= min(limit, width) { run } else { none }
}

// This is for every request, even a save's.
pub fn Chooser.note_issued(edit self, run: Run) { @last_issued = run }

// A new file may have the same id, but no run goes on into it.
pub fn Chooser.note_discarded(edit self, file: Int) {
  if @last_issued?.file == file { @last_issued = none }
}
