// Files that nobody saves have to reach the disk, whatever heavy writers do.
import ../demo/studio { Job, Studio, mib }
import ../simulated { Model, Stall }
import ./nights {
  array, artist, expect_logs_within, has_landed, logger, percent_of_top_speed, render,
  saving_render, studio_with, was_never_paused,
}

// The job whose files are watched is job 0.
fn watching(watched: Job, others: [Job], models: [Model] = [array]) -> Studio {
  studio_with([watched].list() + others, models)
}

// Runs a new studio whose watched job is `logger`. That's never paused, and each of its files lands
// soon after the longest age.
fn Studio.expect_timely_logs(edit self, end: Duration) {
  expect_logs_within(edit self, 0, 35s, end)
  expect was_never_paused(self, 0)
}

test "a small file lands while two jobs save their frames" {
  var night = watching(Job { ..logger, files: 1 }, [saving_render, saving_render])
  night.run_until(35s)
  expect has_landed(night, 0, 0)
}

test "a small file each second lands among eight jobs, and the disk keeps its speed" {
  set_time_limit(120s)
  var night = watching(logger, List.filled(8, saving_render))
  night.expect_timely_logs(120s)
  expect percent_of_top_speed(night, 0) >= 90
}

test "the artist is never paused for those files, and each scene is saved promptly" {
  set_time_limit(120s)
  var night = watching(logger, List.filled(8, saving_render) + [Job { ..artist, starts: 5s }])
  night.expect_timely_logs(120s)
  expect percent_of_top_speed(night, 0) >= 90
  expect was_never_paused(night, 9)
  expect night.progress[9].files == 19 and night.progress[9].slowest_file <= 130ms
}

test "small files land among jobs whose frames are small too" {
  set_time_limit(120s)
  var night = watching(logger, List.filled(16, Job { ..saving_render, file_blocks: mib / 2 }))
  night.expect_timely_logs(120s)
}

test "small files land among a crowd whose saves take long enough to earn its frames" {
  set_time_limit(120s)
  var night = watching(logger, List.filled(200, Job { ..saving_render, file_blocks: mib / 2 }))
  night.expect_timely_logs(60s)
}

test "small files land among a crowd that saves a few blocks at a time, and never rests" {
  set_time_limit(120s)
  var night = watching(logger, List.filled(200, Job { ..saving_render, file_blocks: 4 }))
  night.expect_timely_logs(60s)
}

// The smaller frames pass the scene, and the turn that's kept for the oldest save goes to the large
// ones.
test "a scene that's being saved lands among jobs with larger and smaller frames" {
  set_time_limit(120s)
  scene = Job { ..logger, file_blocks: mib, saves: true, starts: 5s, files: 1 }
  jobs = List.filled(8, saving_render) + List.filled(16, Job { ..saving_render, file_blocks: 8 })
  var night = watching(scene, jobs)
  night.run_until(40s)
  expect has_landed(night, 0, 0)
}

test "a large file lands while two jobs save their frames" {
  set_time_limit(120s)
  var night =
    watching(Job { ..logger, file_blocks: 10 * mib, files: 1 }, [saving_render, saving_render])
  night.run_until(70s)
  expect has_landed(night, 0, 0)
}

// The jobs wait for the pile until about 78 s, and could then add 25 s of frames at once.
test "a small file that waits out its age behind a held-back pile goes before any new frames" {
  set_time_limit(120s)
  slow = Model { ..array, blocks_per_second: 10 * mib }
  pile = Job { ..logger, starts: 0s, thinks: 0s, files: 5000 }
  watched = Job { ..logger, starts: 40s, files: 20, thinks: 100ms }
  var night = watching(watched, [pile].list() + List.filled(8, saving_render), [slow])
  night.run_until(72s)

  // Each of the pile's files needs a seek.
  unsaved = night.pacer.unsaved()
  night.run_until(72s + 1s * unsaved / slow.blocks_per_second + slow.seek * unsaved / 4 + 1s)
  expect has_landed(night, 0, 19)
}

// Job 0 writes every other block of a file at 0 s, and another job then writes 16 MiB. The disk is
// slow, so the frames of ten more take it most of a minute.
fn scattered_file_before_frames(blocks: Size, frames_start: Duration) -> Studio {
  scattered = Job { ..logger, file_blocks: blocks, write_blocks: 1, gap: 1, starts: 0s, files: 1 }
  bulk = Job { ..render, file_blocks: 16 * mib, files: 1 }
  model = Model { ..array, blocks_per_second: 10 * mib }
  jobs = [scattered, bulk].list() + List.filled(10, Job { ..saving_render, starts: frames_start })
  studio_with(jobs, [model], allowance: 1024 * mib)
}

test "a block that's added to a small file which is partly flushed lands within the limit" {
  set_time_limit(120s)
  var night = scattered_file_before_frames(4, each(1020ms, 1025ms, 1050ms, 1100ms))
  night.run_until(2s)
  expect night.add_block(0, 40)
  night.run_until(57s)
  expect night.pacer.read(night.file(0, 0), 40) is none
}

test "files that are stuck on a stalled disk hold up nobody on another" {
  set_time_limit(120s)
  stalling = Model { ..array, stalls: [Stall { from: 10s, until: 100s }] }
  elsewhere = Job { ..render, disk: 1 }
  var night = watching(logger, List.filled(8, saving_render) + [elsewhere], [stalling, array])
  night.run_until(120s)
  expect night.waits(9).blocked.count == 0 and percent_of_top_speed(night, 1) >= 90
}

// Some jobs that are alike. None rests for long enough to earn its next frame.
data Team { size: TeamSize, frame: Frame, write: WriteSize, starts_ms: u8, thinks_ms: ThinkTime }

type TeamSize = Int where 1 <= it <= 20
type ThinkTime = Int where 0 <= it <= 100

table Frame | blocks: Size {
  tiny      | 32
  small     | 128
  medium    | 600
  large     | 5000
}

table WriteSize | blocks: Size {
  short         | 16
  long          | 256
}

table Speed | blocks_per_second: Int {
  slow      | 2000
  fast      | 8000
}

table Pile | files: Size {
  one      | 1
  few      | 5
  many     | 300
}

data Workload { savers: Team, others: Team?, others_save: Bool, speed: Speed }

fn Team.jobs(self, saves: Bool) -> List<Job> {
  job = Job {
    ..render,
    file_blocks: @frame.blocks,
    write_blocks: @write.blocks,
    saves,
    starts: 1ms * Int(@starts_ms),
    thinks: 1ms * @thinks_ms,
  }

  List.filled(@size, job)
}

// The disk is slower and the allowance is smaller than a studio's, to keep each run short.
fn Workload.studio(self, watched: Job) -> Studio {
  model = Model { ..array, blocks_per_second: @speed.blocks_per_second }
  jobs = [watched].list() + @savers.jobs(true) + (@others?.jobs(@others_save) else [])
  studio_with(jobs, [model], allowance: 64 * mib)
}

// Runs a new studio until the watched job has written all its files, and expects each to land
// within `limit` of its last write. It looks once a second, and rounds each wait up.
fn Studio.expect_each_to_land_within(edit self, limit: Duration) {
  var now = 0s, written_at = List<Duration>(), landed = 0
  while landed != @jobs[0].files {
    @run_until(now + 1s)
    written_at.grow_to(@progress[0].files, now)
    now += 1s
    if written_at.get(landed) is some(time) { expect now - time <= limit }
    while has_landed(self, 0, landed) { landed += 1 }
  }
}

test "however heavy writers save, small files land within the longest age" (
  load: Workload,
  pile: Pile,
) {
  set_time_limit(120s)
  var night = load.studio(Job { ..logger, file_blocks: 1, thinks: 0s, files: pile.files })
  night.expect_each_to_land_within(night.pacer.config.max_age)
}

type CrowdSize = Int where 1 <= it <= 300
type FewBlocks = Int where 1 <= it <= 32

test "however many writers save without a rest, and however little, a small file lands" (
  size: CrowdSize,
  file_blocks: FewBlocks,
  speed: Speed,
) {
  set_time_limit(120s)
  crowd = List.filled(size, Job { ..saving_render, file_blocks })
  model = Model { ..array, blocks_per_second: speed.blocks_per_second }
  var night = watching(Job { ..logger, files: 1 }, crowd, [model])
  night.expect_each_to_land_within(night.pacer.config.max_age)
}

test "however heavy writers save, a small file's own save ends within the longest age" (
  load: Workload,
  is_scattered: Bool,
) {
  set_time_limit(120s)
  whole = Job { ..logger, file_blocks: mib, saves: true, starts: 10s, files: 1 }
  var night =
    load.studio(if is_scattered { Job { ..whole, write_blocks: 1, gap: 3 } } else { whole })
  night.run_until(whole.starts + night.pacer.config.max_age)
  expect has_landed(night, 0, 0)
}

test "however heavy writers save, a large file lands too" (load: Workload, is_scattered: Bool) {
  set_time_limit(120s)
  whole = Job { ..logger, file_blocks: 5 * mib, starts: 0s, files: 1 }
  var night =
    load.studio(if is_scattered { Job { ..whole, write_blocks: 8, gap: 24 } } else { whole })
  night.expect_each_to_land_within(120s)
}

type EarlierBlocks = Int where 1 <= it <= 8
type StartMs = Int where 1000 <= it <= 1200
type AddedMs = Int where 1000 <= it <= 20_000

// The limit allows a quarter more for seeks, and a second for the queue.
test "a block of a small file lands within the limit, whatever has become of the file's others" (
  earlier: EarlierBlocks,
  frames_start: StartMs,
  added_at: AddedMs,
) {
  set_time_limit(120s)
  var night = scattered_file_before_frames(earlier, 1ms * frames_start)
  night.run_until(1ms * added_at)
  expect night.add_block(0, 40)
  oldest_at = 1ms * added_at + night.pacer.config.max_age
  night.run_until(oldest_at)
  night.run_until(oldest_at + 1s * night.pacer.unsaved() / (10 * mib) * 5 / 4 + 1s)
  expect night.pacer.read(night.file(0, 0), 40) is none
}
