// The settings that the model runs on.
import pacer { Config, DiskConfig, GroupConfig }
import random

// Two disks that are soon full, and ages that a short run reaches.
pub fn usual() -> Config {
  Config {
    allowance: 160,
    block_size: 4,
    disks: [12, 30].map(guaranteed => DiskConfig { guaranteed, queue_depth: 3, max_request: 70 }),
    small_save: 8,
    max_pause: 50ms,
    max_age: 3s,
  }
}

// A disk that's seldom full, so that if a writer is refused, it's for a file that's held back.
pub fn roomy() -> Config {
  disks = [DiskConfig { guaranteed: 400, max_request: 8 }].list()
  Config { ..usual(), allowance: 400, disks, small_save: 4, small_file_age: 100ms, max_age: 6s }
}

// A disk that's nearly always full, and whose short requests make room a little at a time.
pub fn cramped() -> Config {
  disks = [DiskConfig { guaranteed: 16, max_request: 5 }].list()
  Config { ..usual(), allowance: 16, disks, small_save: 4, rest_time: 2s }
}

// A disk that's never full and takes a block at a time, with a rest that's soon over.
pub fn piecemeal() -> Config {
  disks = [DiskConfig { guaranteed: 400, queue_depth: 3, max_request: 1 }].list()
  Config { ..usual(), allowance: 400, disks, rest_time: 300ms, max_age: 30s }
}

// Each setting is drawn by itself, so some cross: a reserve may be larger than a guarantee, the
// shortest request longer than the longest, or a small file's age greater than any other's.
pub fn drawn(edit rng: random.Rng) -> Config {
  disks = List.filled_by(rng.between(1, 3), _ => drawn_disk(edit rng))
  Config {
    allowance: disks.sum(disk => Int(disk.guaranteed)) + one_of([0, 1, 40, 400], edit rng),
    disks,
    block_size: one_of([4, 7], edit rng),
    small_save: one_of([0, 1, 8, 20, 200], edit rng),
    rest_time: one_of([1us, 300ms, 5s], edit rng),
    max_pause: one_of([1ms, 50ms, 2s], edit rng),
    small_file_age: one_of([1us, 100ms, 1s], edit rng),
    max_age: one_of([10us, 600ms, 3s, 30s], edit rng),
    retry_delay: one_of([1us, 200ms, 1s], edit rng),
  }
}

// The same settings with up to three groups, whose credits are on both sides of a small save.
pub fn with_groups(config: Config, edit rng: random.Rng) -> Config {
  small = config.small_save
  groups = List.filled_by(rng.between(1, 3), _ => GroupConfig {
    weight: one_of([1, 2, 3, 7, 1000], edit rng),
    credit: one_of([0, small / 2, small, 3 * small + 1, 500], edit rng),
  })

  Config { ..config, groups }
}

fn drawn_disk(edit rng: random.Rng) -> DiskConfig {
  DiskConfig {
    guaranteed: one_of([1, 2, 13, 30, 150], edit rng),
    queue_depth: rng.between(1, 4),
    queue_time: one_of([1ms, 100ms, 10s], edit rng),
    min_request: one_of([1, 5, 64], edit rng),
    max_request: one_of([1, 3, 70, 2048], edit rng),
    run_cost: one_of([0, 128], edit rng),
  }
}

fn one_of<T: Copy>(choices: [T], edit rng: random.Rng) -> T { choices[rng.below(choices.size)] }
