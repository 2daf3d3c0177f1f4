// Which files' saves keep failing.
import pacer { File, Outcome, Request }

type Trouble {
  // The blocks that have failed and haven't landed since, and when a request last failed.
  blocks: Set<Int> = Set(),
  failed_at: Duration,
  // When each save that has failed since the last to succeed began and ended, counted in events.
  failed_saves: List<(Int, Int)> = [],
}

pub type Retrying {
  troubles: Map<File, Trouble> = Map(),
  events: Int = 0,
  began: Map<Int, Int> = Map(),
}

pub fn Retrying.new() -> Retrying { Retrying {} }

pub fn Retrying.note_request(edit self, request: Request, is_saved: Bool, now: Duration) {
  blocks = List.filled_by(request.blocks, at => request.first_block + at)
  edit trouble = @troubles.get_or_insert(request.file, Trouble { failed_at: now })
  if is_saved {
    trouble.blocks.retain(block => not blocks.has(block))
  } else {
    trouble.blocks.extend(blocks)
    trouble.failed_at = now
  }

  if trouble.blocks.is_empty() { @forget(request.file) }
}

pub fn Retrying.note_begun(edit self, save: Int) {
  @events += 1
  @began[save] = @events
}

pub fn Retrying.note_ended(edit self, save: Int, file: File, outcome: Outcome) {
  @events += 1
  edit trouble = @troubles.get(file) else return
  match outcome {
    :saved => trouble.failed_saves.clear()
    :failed => trouble.failed_saves.push((@began[save], @events))
  }
}

pub fn Retrying.forget(edit self, file: File) { @troubles.swap_remove(file) }

// When the file's last request failed, if a save that began after another had failed has failed
// too.
pub fn Retrying.keeps_failing(self, file: File) -> Duration? {
  trouble = try @troubles.get(file)
  saves = trouble.failed_saves
  if saves.any(retry => saves.any(first => first.1 < retry.0)) { trouble.failed_at } else { none }
}
