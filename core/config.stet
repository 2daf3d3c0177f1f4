// The settings of a Pacer. Every amount of data but `block_size` is a number of blocks.
import ./allowance { Blocks }

pub type Positive = Blocks where it > 0
pub type Span = Duration where it > 0s
pub type Weight = Int where 1 <= it <= 1000

// A shorter pause isn't worth sleeping for, so those are saved up.
pub const min_pause = 1ms

pub type Pause = Duration where it >= min_pause

pub data Config {
  // The most unsaved blocks there can be, on all disks together. Their memory is allocated at once.
  allowance: Blocks,
  // A disk's number is its position here.
  disks: List<DiskConfig>,
  block_size: Positive = 4096,
  // The size of a small save. A writer who has rested can write this much with no pause, and each
  // disk keeps this much of its guarantee for such writers, or half if that's less. A file is small
  // while it has no more unsaved blocks than this, unless a heavy writer is writing beyond this
  // size. A returning writer's save is favored if it's no larger. For a writer in a group, see
  // GroupConfig.credit.
  small_save: Blocks = 512,
  // How long a writer has to rest to earn all its credit back, and to be away from a disk to
  // count as returning.
  rest_time: Span = 5s,
  // No single pause is longer than this.
  max_pause: Pause = 200ms,
  // Long runs are flushed first, until a small file has waited for `small_file_age`, or any other
  // for `max_age`. If saves keep such a file waiting, heavy writers wait until it's been issued.
  // `max_age` is for small files too if it's the shorter.
  small_file_age: Span = 1s,
  max_age: Span = 30s,
  // How long the blocks of a failed request rest before they're flushed again. A file whose saves
  // keep failing has them fail at once meanwhile.
  retry_delay: Span = 1s,
  // A group's number is its position here. Writers who are put in none share one more, with a
  // weight of 1 and a credit of `small_save`.
  groups: List<GroupConfig> = [],
}

pub data GroupConfig {
  // The group's part of a busy disk, however many writers it has.
  weight: Weight,
  // What each of its writers has in place of `small_save`, to write with no pause and to have
  // favored. It opens no more of the reserve, and doesn't change which files are small.
  credit: Blocks,
}

pub data DiskConfig {
  // The part of the allowance that no other disk can take.
  guaranteed: Positive,
  // How many requests the disk is given at a time. Two keep it busy while one is being reported.
  queue_depth: Positive = 2,
  // Requests are cut so that a full queue takes about this long, since a save has to wait for it.
  // Make it several times the disk's latency.
  queue_time: Span = 100ms,
  // Bounds on that cut. A shorter run still goes as it is, and `max_request` wins if they cross.
  min_request: Positive = 64,
  max_request: Positive = 2048,
  // A paced writer pays for this many more blocks when it starts a new run, since that will cost
  // the disk a request of its own. Make it about a seek's worth, or 0 for flash.
  run_cost: Blocks = 128,
}
