// Whole workloads in which the studio has put its writers in groups.
import pacer { GroupConfig }
import ../demo/studio { Drive, Job, Studio }
import ../simulated { Model }

// Blocks of 4 KiB in a MiB.
const mib = 256

const farm = 0
const artists = 1

const farm_and_artists: List<GroupConfig> = [
  GroupConfig { weight: 1, credit: 0 },
  GroupConfig { weight: 1, credit: 64 * mib },
]

const array = Model { blocks_per_second: 180 * mib, seek: 8ms }
const render = Job { name: "render", disk: 0, file_blocks: 48 * mib, group: farm }
const logger = Job { name: "logger", disk: 0, file_blocks: 4, starts: 2s, thinks: 1s }

const artist = Job {
  name: "artist",
  disk: 0,
  file_blocks: mib,
  saves: true,
  starts: 15s,
  thinks: 6s,
  group: artists,
}

fn studio_with(jobs: List<Job>, groups: List<GroupConfig> = farm_and_artists) -> Studio {
  Studio.new(512 * mib, [Drive { name: "disk", guaranteed: 32 * mib, model: array }], jobs, groups)
}

fn percent_of_top_speed(blocks: Int, time: Duration) -> Int {
  blocks * 100 / (array.blocks_per_second * time.seconds())
}

// The artist is job 0. That includes the scene that she's still working on.
fn Studio.expect_scenes_within(self, limit: Duration, end: Duration) {
  expect @progress[0].slowest_file <= limit and end - @progress[0].file_began <= limit
}

// The logger is job 1. This runs a new studio until the end.
fn Studio.expect_logs_within(edit self, limit: Duration, end: Duration) {
  var file = 0
  while logger.starts + logger.thinks * file + limit <= end {
    @run_until(logger.starts + logger.thinks * file + limit)
    expect file < @progress[1].files
    for block in 0..logger.file_blocks { expect @pacer.read(@file(1, file), block) is none }
    file += 1
  }

  @run_until(end)
}

test "an artist with credit saves a large scene promptly among 32 jobs, and the disk keeps its speed" {
  set_time_limit(120s)
  var night =
    studio_with([Job { ..artist, file_blocks: 50 * mib }].list() + List.filled(32, render))
  night.run_until(90s)
  night.expect_scenes_within(700ms, 90s)
  expect percent_of_top_speed(night.totals[0].blocks, 90s) >= 85
}

test "among jobs that save their frames, her scenes are prompt and logs land" {
  set_time_limit(120s)
  jobs = List.filled(8, Job { ..render, saves: true })
  var night = studio_with([Job { ..artist, file_blocks: 10 * mib }, logger].list() + jobs)
  night.expect_logs_within(10s, 90s)
  night.expect_scenes_within(300ms, 90s)
}

test "a farm with no credit gains nothing by starting a new writer for each frame" {
  set_time_limit(120s)
  jobs = List.filled(200, Job { ..render, file_blocks: 2 * mib, saves: true, changes_writer: true })
  var night = studio_with([Job { ..artist, group: none }, logger].list() + jobs)
  night.expect_logs_within(15s, 90s)
  night.expect_scenes_within(130ms, 90s)
}
