// One writer's standing with each disk, and what it has had to wait for.
import ./config { Config }
import ./groups { Group }
import ./throttle { Bill, Pace }
import ./visits { Visit }

pub data Tally { count: Int = 0, total: Duration = 0s, longest: Duration = 0s }

// Pauses are counted as they're given, whether or not the writer oversleeps.
pub data Waits {
  blocks_written: Int = 0,
  // Pauses after writes that were taken.
  paced: Tally = Tally {},
  // Waits for room, or for files that saves have held back. All the pauses between two writes that
  // were taken count as one wait.
  blocked: Tally = Tally {},
  // From the start of each save to its end, once it has ended.
  saves: Tally = Tally {},
}

fn Tally.add(edit self, wait: Duration) { @lengthen(0s, wait) }

// Adds to a wait that has lasted `so_far`, which is 0s for a new one.
fn Tally.lengthen(edit self, so_far: Duration, more: Duration) {
  if so_far == 0s { @count += 1 }
  @total += more
  @longest = max(@longest, so_far + more)
}

pub fn Waits.note_save(edit self, took: Duration) { @saves.add(took) }

// `blocked_for` is how long the writer had been waiting for room.
fn Waits.note_write(edit self, blocks: Size, pause: Duration, blocked_for: Duration) {
  @blocks_written += blocks
  if blocks == 0 { @blocked.lengthen(blocked_for, pause) } else if pause > 0s { @paced.add(pause) }
}

pub type WriterState {
  pub readonly group: Group,
  pub paces: List<Pace>,
  pub visits: List<Visit>,
  // A save with a lower id was begun before the writer was last forgotten.
  pub readonly first_save: Int,
  pub readonly waits: Waits = Waits {},
}

pub fn WriterState.new(
  group: Group,
  now: Duration,
  first_save: Int,
  config: Config,
) -> WriterState {
  paces = List.filled(config.disks.size, Pace.new(now, group.credit, config))
  WriterState { group, paces, visits: List.filled(config.disks.size, Visit.new(now)), first_save }
}

pub spec fn WriterState.resumes_by(self, time: Duration) -> Bool {
  every pace in @paces { pace.resume_at <= time }
}

// Returns the pause for a write, and records it for the writer and for its group.
pub fn WriterState.pause_after(
  edit self,
  disk: Size,
  bill: Bill,
  config: Config,
  edit group_waits: Waits,
) -> Duration {
  claim 0s <= result <= config.max_pause and (bill.blocks > 0 or result > 0s)
  claim if bill.blocks > 0 and bill.new_blocks <= max((old @paces)[disk].credit.left(), bill.owed) {
    result == 0s
  }

  claim @paces.size == (old @paces).size
  claim every at, pace in @paces {
    pace.resume_at == (old @paces)[at].resume_at + if at == disk { result } else { 0s }
  }

  edit pace = @paces[disk]
  blocked_for = pace.blocked_for
  pause = if bill.blocks == 0 { pace.back_off(config) } else { pace.pay(bill, config) }

  @waits.note_write(bill.blocks, pause, blocked_for)
  group_waits.note_write(bill.blocks, pause, blocked_for)
  pause
}

pub fn WriterState.note_save(edit self, took: Duration) { @waits.note_save(took) }
