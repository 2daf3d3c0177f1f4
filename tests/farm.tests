// Whole workloads in which the studio has put its writers in groups.
import pacer { GroupConfig }
import ../demo/studio { Job, Studio, mib }
import ../simulated { Model }
import ./nights {
  array, artist, expect_logs_within, logger, most_blocks, percent_of_top_speed, render, slow_array,
  slowest_file, studio_with,
}

const farm = 0
const artists = 1

const farm_and_artists: List<GroupConfig> = [
  GroupConfig { weight: 1, credit: 0 },
  GroupConfig { weight: 1, credit: 64 * mib },
]

const farm_render = Job { ..render, group: farm }
const grouped_artist = Job { ..artist, group: artists }

test "an artist with credit saves a large scene promptly among 32 jobs, and the disk keeps its speed" {
  set_time_limit(120s)
  scene = Job { ..grouped_artist, file_blocks: 50 * mib }
  var night = studio_with([scene].list() + List.filled(32, farm_render), groups: farm_and_artists)
  night.run_until(90s)
  expect slowest_file(night, 0) <= 700ms
  expect percent_of_top_speed(night, 0) >= 85
}

test "among jobs that save their frames, her scenes are prompt and logs land" {
  set_time_limit(120s)
  jobs = List.filled(8, Job { ..farm_render, saves: true })
  scene = Job { ..grouped_artist, file_blocks: 10 * mib }
  var night = studio_with([scene, logger].list() + jobs, groups: farm_and_artists)
  expect_logs_within(edit night, 1, 10s, 90s)
  expect slowest_file(night, 0) <= 300ms
}

test "a farm with no credit gains nothing by starting a new writer for each frame" {
  set_time_limit(120s)
  jobs =
    List.filled(200, Job { ..farm_render, file_blocks: 2 * mib, saves: true, changes_writer: true })
  var night = studio_with([artist, logger].list() + jobs, groups: farm_and_artists)
  expect_logs_within(edit night, 1, 15s, 90s)
  expect slowest_file(night, 0) <= 130ms
}

// Some jobs that are alike, in a group of their own that has no credit.
data Show { weight: pacer.Weight, size: Size, job: Job = farm_render }

fn studio_of(shows: [Show]) -> Studio {
  var jobs = List<Job>()
  for group, show in shows { jobs += List.filled(show.size, Job { ..show.job, group }) }
  studio_with(jobs, groups: shows.map(show => GroupConfig { weight: show.weight, credit: 0 }))
}

// The blocks that are taken from each group between two times.
fn Studio.blocks_taken(edit self, from: Duration, until: Duration) -> List<Int> {
  @run_until(from)
  before = @pacer.group_waits().listed
  @run_until(until)
  after = @pacer.group_waits().listed
  List.filled_by(after.size, at => after[at].blocks_written - before[at].blocks_written)
}

test "four jobs with three times the weight of 28 get most of the disk, which keeps its speed" {
  set_time_limit(120s)
  job = Job { ..farm_render, saves: each(false, true) }
  var night = studio_of([Show { weight: 3, size: 4, job }, Show { weight: 1, size: 28, job }])
  taken = night.blocks_taken(30s, 120s)
  expect 65 * taken.sum() <= 100 * taken[0] <= 80 * taken.sum()
  expect percent_of_top_speed(night, 0) >= 85
  expect 100 * taken.sum() >= 85 * most_blocks(array, 90s)
}

type ShowSize = Int where 1 <= it <= 40

test "groups that keep writing get parts within three points of their weights', whatever their sizes" (
  drawn: [(pacer.Weight, ShowSize); 3],
) {
  set_time_limit(120s)
  shows = drawn.map(((weight, size)) => Show { weight, size })
  var night = studio_of(shows)
  taken = night.blocks_taken(5s, 10s)
  for at, show in shows {
    fair = show.weight * 1000 / shows.sum(other => Int(other.weight))
    expect (taken[at] * 1000 / taken.sum() - fair).abs() <= 30
  }
}

test "what a group doesn't use goes to the others, however great its weight" {
  set_time_limit(120s)
  job = each(Job { ..farm_render, thinks: 500ms }, Job { ..farm_render, files: 10 })
  var night = studio_of([Show { weight: 1000, size: 1, job }, Show { weight: 1, size: 8 }])
  expect 100 * night.blocks_taken(10s, 40s).sum() >= 90 * most_blocks(array, 30s)
}

// Eight jobs save large frames and sixteen save small ones, in two groups that are alike, for 90 s.
fn large_and_small_saves(write_time: Duration) -> Studio {
  job = Job { ..farm_render, saves: true, write_time }
  large = List.filled(8, Job { ..job, group: 0 })
  small = List.filled(16, Job { ..job, file_blocks: 8, group: 1 })
  groups = List.filled(2, GroupConfig { weight: 1, credit: 512 })
  var night = studio_with(large + small, groups: groups)
  night.run_until(90s)
  night
}

test "a group of small saves and a group of large ones both get on, when they start together" {
  set_time_limit(120s)
  night = large_and_small_saves(write_time: 1us)
  expect percent_of_top_speed(night, 0) >= 45
  expect night.pacer.group_waits().listed[1].saves.count >= 2000
}

// The first jobs write whole frames before the others begin, so large saves never run out. Half of
// the requests is then all that the small ones may have, and that's about 1,980.
test "if both groups have saves from the start, each gets half of the requests" {
  set_time_limit(120s)
  night = large_and_small_saves(write_time: 0s)
  expect percent_of_top_speed(night, 0) >= 45
  expect (2 * night.pacer.group_waits().listed[1].saves.count - night.disks[0].requests).abs() <= 16
}

test "a rested crowd with no credit lets logs land, at a cost in speed if the allowance is small" {
  set_time_limit(120s)
  (allowance, least_percent) = each((8 * mib, 20), (512 * mib, 48))
  crowd = List.filled(150, Job { ..farm_render, file_blocks: mib / 4, saves: true, thinks: 1s })
  jobs = [grouped_artist, logger].list() + crowd
  var night = studio_with(jobs, [slow_array], farm_and_artists, allowance, guaranteed: 8 * mib)
  expect_logs_within(edit night, 1, 10s, 60s)
  expect percent_of_top_speed(night, 0) >= least_percent
}

type CrowdSize = Int where 1 <= it <= 150
type FrameSize = Int where 1 <= it <= 600
type RestMs = Int where 0 <= it <= 6000

// Some jobs that save their frames, in a group with this weight.
data Crowd {
  weight: pacer.Weight,
  size: CrowdSize,
  file_blocks: FrameSize,
  rest_ms: RestMs,
  changes_writer: Bool,
}

// The first job and a logger come before the crowd. The disk is slower and the allowance is smaller
// than a studio's, to keep each run short.
fn Crowd.studio(self, credit: pacer.Blocks, first: Job) -> Studio {
  job = Job {
    ..farm_render,
    file_blocks: @file_blocks,
    saves: true,
    thinks: 1ms * @rest_ms,
    changes_writer: @changes_writer,
  }

  jobs = [first, logger].list() + List.filled(@size, job)
  model = Model { ..array, blocks_per_second: 8000 }
  groups = [GroupConfig { weight: @weight, credit }]
  studio_with(jobs, [model], groups, allowance: 16 * mib, guaranteed: 16 * mib)
}

test "no crowd without credit keeps a log unsaved, or the artist out of the reserve" (
  crowd: Crowd,
) {
  set_time_limit(120s)
  var night = crowd.studio(0, Job { ..artist, starts: 5s })
  expect_logs_within(edit night, 1, 15s, 25s)
  expect slowest_file(night, 0) <= 300ms
  expect night.waits(0).blocked.count == 0
}

// The scene is scattered, so it takes 20 requests. It's written first, so its save is the oldest,
// and gets one request in nine. None takes over 83 ms.
test "a save in the lightest group ends, whatever a crowd's weight and credit" (
  crowd: Crowd,
  credit: u16,
) {
  set_time_limit(120s)
  scene = Job { ..artist, file_blocks: 400, write_blocks: 20, gap: 1, starts: 0s, files: 1 }
  var night = crowd.studio(credit, scene)
  night.run_until(15s)
  expect night.progress[0].files == 1
}
