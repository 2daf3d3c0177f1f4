// A plain record of the pauses that each writer was given, and of how long its saves took.
import pacer { Tally, Waits, Writer, Written }

// Each wait is kept, so that the tallies can be worked out afresh.
type History {
  blocks_written: Int = 0,
  paced: List<Duration> = [],
  blocked: List<Duration> = [],
  saves: List<Duration> = [],
  // For each disk that refused the writer's last write, which of `blocked` is still going on.
  ongoing: Map<Int, Size> = Map(),
}

pub type Waiting { histories: Map<Writer, History> = Map() }

pub fn Waiting.new() -> Waiting { Waiting {} }

pub fn Waiting.meet(edit self, writer: Writer) { _ = @histories.get_or_insert(writer, History {}) }

pub fn Waiting.forget(edit self, writer: Writer) { @histories.swap_remove(writer) }

// Coming back early is no new wait, so this is only for a writer whose pause was over.
pub fn Waiting.note_write(edit self, writer: Writer, disk: Size, written: Written) {
  edit history = @histories.get_or_insert(writer, History {})
  history.blocks_written += written.blocks
  if written.blocks > 0 {
    history.ongoing.swap_remove(disk)
    if written.pause > 0s { history.paced.push(written.pause) }
  } else if history.ongoing.get(disk) is some(at) {
    history.blocked[at] += written.pause
  } else {
    history.ongoing[disk] = history.blocked.size
    history.blocked.push(written.pause)
  }
}

pub fn Waiting.note_save(edit self, writer: Writer, took: Duration) {
  if edit @histories.get(writer) is some(history) { history.saves.push(took) }
}

pub fn Waiting.report(self) -> Map<Writer, Waits> {
  Map.of_pairs(@histories.map((writer, history) => (writer, history.waits())))
}

fn History.waits(self) -> Waits {
  Waits {
    blocks_written: @blocks_written,
    paced: tally(@paced),
    blocked: tally(@blocked),
    saves: tally(@saves),
  }
}

fn tally(waits: [Duration]) -> Tally {
  total = 1us * waits.sum(wait => wait.micros())
  Tally { count: waits.size, total, longest: waits.max() else 0s }
}
