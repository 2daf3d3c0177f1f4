// Whole workloads in which the studio has put its writers in groups.
import pacer { GroupConfig }
import ../demo/studio { Drive, Job, Studio }
import ../simulated { Model }

// Blocks of 4 KiB in a MiB.
const mib = 256

const farm = 0
const artists = 1

const farm_and_artists: List<GroupConfig> = [
  GroupConfig { weight: 1, credit: 0 },
  GroupConfig { weight: 1, credit: 64 * mib },
]

const array = Model { blocks_per_second: 180 * mib, seek: 8ms }
const render = Job { name: "render", disk: 0, file_blocks: 48 * mib, group: farm }
const logger = Job { name: "logger", disk: 0, file_blocks: 4, starts: 2s, thinks: 1s }

const artist = Job {
  name: "artist",
  disk: 0,
  file_blocks: mib,
  saves: true,
  starts: 15s,
  thinks: 6s,
  group: artists,
}

fn studio_with(jobs: List<Job>, groups: List<GroupConfig> = farm_and_artists) -> Studio {
  Studio.new(512 * mib, [Drive { name: "disk", guaranteed: 32 * mib, model: array }], jobs, groups)
}

fn percent_of_top_speed(blocks: Int, time: Duration) -> Int {
  blocks * 100 / (array.blocks_per_second * time.seconds())
}

// The artist is job 0. That includes the scene that she's still working on.
fn Studio.expect_scenes_within(self, limit: Duration, end: Duration) {
  expect @progress[0].slowest_file <= limit and end - @progress[0].file_began <= limit
}

// The logger is job 1. This runs a new studio until the end.
fn Studio.expect_logs_within(edit self, limit: Duration, end: Duration) {
  var file = 0
  while logger.starts + logger.thinks * file + limit <= end {
    @run_until(logger.starts + logger.thinks * file + limit)
    expect file < @progress[1].files
    for block in 0..logger.file_blocks { expect @pacer.read(@file(1, file), block) is none }
    file += 1
  }

  @run_until(end)
}

test "an artist with credit saves a large scene promptly among 32 jobs, and the disk keeps its speed" {
  set_time_limit(120s)
  var night =
    studio_with([Job { ..artist, file_blocks: 50 * mib }].list() + List.filled(32, render))
  night.run_until(90s)
  night.expect_scenes_within(700ms, 90s)
  expect percent_of_top_speed(night.totals[0].blocks, 90s) >= 85
}

test "among jobs that save their frames, her scenes are prompt and logs land" {
  set_time_limit(120s)
  jobs = List.filled(8, Job { ..render, saves: true })
  var night = studio_with([Job { ..artist, file_blocks: 10 * mib }, logger].list() + jobs)
  night.expect_logs_within(10s, 90s)
  night.expect_scenes_within(300ms, 90s)
}

test "a farm with no credit gains nothing by starting a new writer for each frame" {
  set_time_limit(120s)
  jobs = List.filled(200, Job { ..render, file_blocks: 2 * mib, saves: true, changes_writer: true })
  var night = studio_with([Job { ..artist, group: none }, logger].list() + jobs)
  night.expect_logs_within(15s, 90s)
  night.expect_scenes_within(130ms, 90s)
}

// Some jobs that are alike, in a group of their own that has no credit.
data Show { weight: pacer.Weight, size: Size, job: Job = render }

fn studio_of(shows: [Show]) -> Studio {
  var jobs = List<Job>()
  for group, show in shows { jobs += List.filled(show.size, Job { ..show.job, group }) }
  studio_with(jobs, shows.map(show => GroupConfig { weight: show.weight, credit: 0 }))
}

// The blocks that are taken from each group between two times.
fn Studio.blocks_taken(edit self, from: Duration, until: Duration) -> List<Int> {
  @run_until(from)
  before = @pacer.group_waits().listed
  @run_until(until)
  after = @pacer.group_waits().listed
  List.filled_by(after.size, at => after[at].blocks_written - before[at].blocks_written)
}

test "four jobs with three times the weight of 28 get most of the disk, which keeps its speed" {
  set_time_limit(120s)
  job = Job { ..render, saves: each(false, true) }
  var night = studio_of([Show { weight: 3, size: 4, job }, Show { weight: 1, size: 28, job }])
  taken = night.blocks_taken(30s, 120s)
  expect 65 * taken.sum() <= 100 * taken[0] <= 80 * taken.sum()
  expect percent_of_top_speed(night.totals[0].blocks, 120s) >= 85
  expect percent_of_top_speed(taken.sum(), 90s) >= 85
}

type ShowSize = Int where 1 <= it <= 40

test "groups that keep writing get parts within three points of their weights', whatever their sizes" (
  drawn: [(pacer.Weight, ShowSize); 3],
) {
  set_time_limit(120s)
  shows = drawn.map(((weight, size)) => Show { weight, size })
  var night = studio_of(shows)
  taken = night.blocks_taken(5s, 10s)
  for at, show in shows {
    fair = show.weight * 1000 / shows.sum(other => Int(other.weight))
    expect (taken[at] * 1000 / taken.sum() - fair).abs() <= 30
  }
}

test "what a group doesn't use goes to the others, however great its weight" {
  set_time_limit(120s)
  job = each(Job { ..render, thinks: 500ms }, Job { ..render, files: 10 })
  var night = studio_of([Show { weight: 1000, size: 1, job }, Show { weight: 1, size: 8 }])
  expect percent_of_top_speed(night.blocks_taken(10s, 40s).sum(), 30s) >= 90
}

// Eight jobs save large frames and sixteen save small ones, in two groups that are alike, for 90 s.
fn large_and_small_saves(write_time: Duration) -> Studio {
  job = Job { ..render, saves: true, write_time }
  large = List.filled(8, Job { ..job, group: 0 })
  small = List.filled(16, Job { ..job, file_blocks: 8, group: 1 })
  var night = studio_with(large + small, List.filled(2, GroupConfig { weight: 1, credit: 512 }))
  night.run_until(90s)
  night
}

test "a group of small saves and a group of large ones both get on, when they start together" {
  set_time_limit(120s)
  night = large_and_small_saves(write_time: 1us)
  expect percent_of_top_speed(night.totals[0].blocks, 90s) >= 45
  expect night.pacer.group_waits().listed[1].saves.count >= 2000
}

// The first jobs write whole frames before the others begin, so large saves never run out. Half of
// the requests is then all that the small ones may have, and that's about 1,980.
test "if both groups have saves from the start, each gets half of the requests" {
  set_time_limit(120s)
  night = large_and_small_saves(write_time: 0s)
  expect percent_of_top_speed(night.totals[0].blocks, 90s) >= 45
  expect (2 * night.pacer.group_waits().listed[1].saves.count - night.disks[0].requests).abs() <= 16
}

test "a rested crowd with no credit lets logs land, at a cost in speed if the allowance is small" {
  set_time_limit(120s)
  (allowance, least_percent) = each((8 * mib, 20), (512 * mib, 48))
  model = Model { ..array, blocks_per_second: 30 * mib }
  crowd = List.filled(150, Job { ..render, file_blocks: mib / 4, saves: true, thinks: 1s })
  drive = Drive { name: "disk", guaranteed: 8 * mib, model }
  var night = Studio.new(allowance, [drive], [artist, logger].list() + crowd, farm_and_artists)
  night.expect_logs_within(10s, 60s)
  expect night.totals[0].blocks * 100 >= least_percent * 60 * model.blocks_per_second
}

type CrowdSize = Int where 1 <= it <= 150
type FrameSize = Int where 1 <= it <= 600
type RestMs = Int where 0 <= it <= 6000

// Some jobs that save their frames, in a group with this weight.
data Crowd {
  weight: pacer.Weight,
  size: CrowdSize,
  file_blocks: FrameSize,
  rest_ms: RestMs,
  changes_writer: Bool,
}

// The first two jobs are in no group. The disk is slower and the allowance is smaller than a
// studio's, to keep each run short.
fn Crowd.studio(self, credit: pacer.Blocks, first: Job, second: Job) -> Studio {
  job = Job {
    ..render,
    file_blocks: @file_blocks,
    saves: true,
    thinks: 1ms * @rest_ms,
    changes_writer: @changes_writer,
  }

  drive = Drive {
    name: "disk",
    guaranteed: 16 * mib,
    model: Model { ..array, blocks_per_second: 8000 },
  }

  jobs =
    [first, second].map(watched => Job { ..watched, group: none }).list() + List.filled(@size, job)
  Studio.new(16 * mib, [drive], jobs, [GroupConfig { weight: @weight, credit }])
}

test "no crowd without credit keeps a log unsaved, or the artist out of the reserve" (
  crowd: Crowd,
) {
  set_time_limit(120s)
  var night = crowd.studio(0, Job { ..artist, starts: 5s }, logger)
  night.expect_logs_within(15s, 25s)
  night.expect_scenes_within(300ms, 25s)
  expect night.waits(0).blocked.count == 0
}

// The scene is scattered, so it takes 20 requests. It's written first, so its save is the oldest,
// and gets one request in nine. None takes over 83 ms.
test "a save in the lightest group ends, whatever a crowd's weight and credit" (
  crowd: Crowd,
  credit: u16,
) {
  set_time_limit(120s)
  scene = Job { ..artist, file_blocks: 400, write_blocks: 20, gap: 1, starts: 0s, files: 1 }
  var night = crowd.studio(credit, scene, logger)
  night.run_until(15s)
  expect night.progress[0].files == 1
}
