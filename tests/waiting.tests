// A plain record of the pauses that each writer was given, and of how long its saves took.
import pacer { GroupWaits, Tally, Waits, Writer, Written }

// Each wait is kept, so that the tallies can be worked out afresh.
type History {
  group: Int?,
  blocks_written: Int = 0,
  paced: List<Duration> = [],
  blocked: List<Duration> = [],
  saves: List<Duration> = [],
  // For each disk that refused the writer's last write, which of `blocked` is still going on.
  ongoing: Map<Int, Size> = Map(),
}

pub type Waiting {
  histories: Map<Writer, History> = Map(),
  forgotten: List<History> = [],
  // Each save that has ended, with the group that it began in.
  saves: List<(Int?, Duration)> = [],
}

pub fn Waiting.new() -> Waiting { Waiting {} }

pub fn Waiting.meet(edit self, writer: Writer, group: Int?) {
  _ = @histories.get_or_insert(writer, History { group })
}

pub fn Waiting.forget(edit self, writer: Writer) {
  if @histories.swap_remove(writer) is some(history) { @forgotten.push(history) }
}

// Coming back early is no new wait, so this is only for a writer whose pause was over.
pub fn Waiting.note_write(edit self, writer: Writer, disk: Size, written: Written) {
  edit history = @histories[writer]
  history.blocks_written += written.blocks
  if written.blocks > 0 {
    history.ongoing.swap_remove(disk)
    if written.pause > 0s { history.paced.push(written.pause) }
  } else if history.ongoing.get(disk) is some(at) {
    history.blocked[at] += written.pause
  } else {
    history.ongoing[disk] = history.blocked.size
    history.blocked.push(written.pause)
  }
}

pub fn Waiting.note_save(edit self, writer: Writer, group: Int?, took: Duration) {
  @saves.push((group, took))
  if edit @histories.get(writer) is some(history) { history.saves.push(took) }
}

pub fn Waiting.report(self) -> Map<Writer, Waits> {
  Map.of_pairs(@histories.map((writer, history) => (writer, history.waits())))
}

pub fn Waiting.group_report(self, listed: Size) -> GroupWaits {
  GroupWaits { listed: List.filled_by(listed, at => @waits_of(at)), ungrouped: @waits_of(none) }
}

fn Waiting.waits_of(self, group: Int?) -> Waits {
  members = (@histories.values() + @forgotten).filter(history => history.group == group)
  Waits {
    blocks_written: members.sum(history => history.blocks_written),
    paced: tally(members.flat_map(history => history.paced)),
    blocked: tally(members.flat_map(history => history.blocked)),
    saves: tally(@saves.filter(save => save.0 == group).map(save => save.1)),
  }
}

fn History.waits(self) -> Waits {
  Waits {
    blocks_written: @blocks_written,
    paced: tally(@paced),
    blocked: tally(@blocked),
    saves: tally(@saves),
  }
}

fn tally(waits: [Duration]) -> Tally {
  total = 1us * waits.sum(wait => wait.micros())
  Tally { count: waits.size, total, longest: waits.max() else 0s }
}
