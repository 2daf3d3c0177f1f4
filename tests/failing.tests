// Whole workloads in which some files are bad: their requests take their usual time and then fail.
import pacer { GroupConfig }
import ../demo/studio { Job, Studio, mib }
import ./nights { array, has_landed, logger, most_blocks, render, studio_with }

const for_good = 24h
const bad_frame = Job { ..render, files: 1, fails_until: for_good }
const no_credit = GroupConfig { weight: 1, credit: 0 }

// The jobs are on the first of two disks, and two more keep the second busy. Group 0 has no credit.
fn beside_a_busy_disk(jobs: [Job], write_time: Duration) -> Studio {
  all = jobs.list() + List.filled(2, Job { ..render, disk: 1 })
  slowed = all.map(job => Job { ..job, write_time: job.write_time + write_time })
  studio_with(slowed, [array, array], [no_credit])
}

// How many MiB a second land on the first disk between two times.
fn Studio.landing_speed(edit self, from: Duration, until: Duration) -> Int {
  @run_until(from)
  before = @totals[0].blocks
  @run_until(until)
  (@totals[0].blocks - before) / mib / (until - from).seconds()
}

test "one bad frame doesn't keep its disk from saving good ones" {
  set_time_limit(120s)
  jobs = [bad_frame].list() + List.filled(4, Job { ..render, starts: 2s })
  var night = beside_a_busy_disk(jobs, each(0s, 1ms))
  expect night.landing_speed(30s, 120s) >= 120
}

test "nor do two that come while it's busy" {
  set_time_limit(120s)
  jobs = List.filled(2, Job { ..bad_frame, starts: 10s }) + List.filled(4, render)
  var night = beside_a_busy_disk(jobs, each(0s, 1ms))
  expect night.landing_speed(30s, 120s) >= 100
}

test "nor do jobs that are still writing bad frames, a block after each good one" {
  bad = Job { ..bad_frame, file_blocks: 11 * mib, starts: 1028ms }
  good = Job { ..render, files: 1, starts: 1028ms }
  var night = beside_a_busy_disk(List.filled(4, bad) + [good], 0s)
  night.run_until(4s)
  expect night.totals[0].blocks == good.file_blocks
}

test "a disk that fails everything doesn't take the spare from one that works" {
  set_time_limit(120s)
  var night = beside_a_busy_disk(List.filled(4, Job { ..render, fails_until: for_good }), 1ms)
  night.run_until(10m)
  expect night.totals[0].peak_unsaved <= 128 * mib
  expect night.totals[1].blocks * 100 > 90 * most_blocks(array, 10m)
}

type Few = Int where 1 <= it <= 4
type BadMib = Int where 1 <= it <= 24
type StartMs = Int where 0 <= it <= 4000
type WriteMicros = Int where 0 <= it <= 2000

// Some bad frames, and some jobs with good ones.
data Mishap { bad_frames: Few, bad_mib: BadMib, bad_start: StartMs, jobs: Few, start: StartMs }

fn Mishap.jobs_like(self, good: Job) -> List<Job> {
  bad = Job { ..bad_frame, file_blocks: @bad_mib * mib, starts: 1ms * @bad_start }
  List.filled(@bad_frames, bad) + List.filled(@jobs, Job { ..good, starts: 1ms * @start })
}

// Trying the bad frames again takes up to a third of the disk's time.
test "a disk that saves its good blocks stays busy with them, whenever bad ones come" (
  mishap: Mishap,
  write_micros: WriteMicros,
  has_credit: Bool,
  saves: Bool,
) {
  set_time_limit(120s)
  group: Size? = if has_credit { none } else { 0 }
  jobs = mishap.jobs_like(Job { ..render, saves }).map(job => Job { ..job, group })
  var night = beside_a_busy_disk(jobs, 1us * write_micros)
  expect night.landing_speed(10s, 15s) >= 100
}

type Phase = Int where 0 <= it < 200

// The slow job adds a bad block as often as a paused writer can come back, to one file or to a new
// one each time.
test "a disk stays busy with good blocks while new bad ones keep coming, in step with them or not" (
  phase_ms: Phase,
  is_one_file: Bool,
) {
  set_time_limit(120s)
  blocks = if is_one_file { 100 } else { 1 }
  slow = Job { ..bad_frame, file_blocks: blocks, write_blocks: 1, files: 100 / blocks }
  jobs = [
    bad_frame,
    Job {
      ..slow,
      write_time: if is_one_file { 200ms } else { 0s },
      thinks: 200ms,
      starts: 1ms * phase_ms,
    },
    Job { ..render, starts: 2s, group: 0 },
  ]

  var night = beside_a_busy_disk(jobs, 0s)
  expect night.landing_speed(4s, 8s) >= 100
}

test "a disk that has begun to fail everything counts as slow, whatever it failed or saved before" (
  mishap: Mishap,
) {
  set_time_limit(120s)
  doomed = Job { ..bad_frame, file_blocks: 8 * mib, starts: 10s }
  var night = beside_a_busy_disk(mishap.jobs_like(Job { ..render, files: 1 }) + [doomed], 0s)
  night.run_until(9s)
  expect night.totals[0].blocks == mishap.jobs * render.file_blocks
  night.run_until(25s)
  expect night.pacer.disk_status(0).blocks_per_second < 1000.0
}

const log = Job { ..logger, starts: 5s, files: 1 }
const retrier = Job { ..bad_frame, file_blocks: 8 * mib, saves: true, group: 0 }

// The watched job is job 0. At 5 s, a job with no credit starts on its frames.
fn among_retriers(watched: Job, retriers: [Job]) -> Studio {
  jobs = [watched].list() + retriers + [Job { ..render, starts: 5s, group: 0 }]
  studio_with(jobs, groups: [no_credit])
}

test "a log and frames land while the saves of two bad files are retried" {
  set_time_limit(120s)
  var night = among_retriers(log, [retrier, retrier])
  night.run_until(10s)
  expect has_landed(night, 0, 0) and night.landing_speed(30s, 120s) >= 90
}

test "those saves soon succeed if the files begin to work" {
  set_time_limit(120s)
  var night = among_retriers(log, List.filled(2, Job { ..retrier, fails_until: 60s }))
  night.run_until(63s)
  expect night.progress[1..3].all(progress => progress.files == 1)
}

test "a log lands while the saves of 200 small bad files are retried" {
  set_time_limit(120s)
  var night = among_retriers(log, List.filled(200, Job { ..retrier, file_blocks: 16 }))
  night.run_until(40s)
  expect has_landed(night, 0, 0)
}

type Retriers = Int where 1 <= it <= 100
type RetryMs = Int where 1 <= it <= 50

table Bulk | blocks: Size {
  block    | 1
  small    | 100
  large    | 600
}

// The watched file is written at 1 s. A large one has no set limit, since it's overdue only 30 s
// later, and then waits for older large files, 64 runs at a time.
test "however the saves of bad files are retried, another file lands" (
  retriers: Retriers,
  bad: Bulk,
  retry_ms: RetryMs,
  has_credit: Bool,
  watched: Bulk,
) {
  set_time_limit(120s)
  group: Size? = if has_credit { none } else { 0 }
  job = Job { ..retrier, file_blocks: bad.blocks, retries_after: 1ms * retry_ms, group }
  var night = among_retriers(
    Job { ..log, file_blocks: watched.blocks, starts: 1s },
    List.filled(retriers, job),
  )
  var now = 1s
  while not has_landed(night, 0, 0) {
    expect now < if watched == :large { 120s } else { 10s }
    now += 1s
    night.run_until(now)
  }
}
