// Whole workloads in which some files are bad: their requests take their usual time and then fail.
import ../demo/studio { Drive, Job, Studio }
import ../simulated { Model }

// Blocks of 4 KiB in a MiB.
const mib = 256
const for_good = 24h

const array = Drive {
  name: "array",
  guaranteed: 32 * mib,
  model: Model { blocks_per_second: 180 * mib, seek: 8ms },
}

const render = Job { name: "render", disk: 0, file_blocks: 48 * mib }
const bad_frame = Job { ..render, files: 1, fails_until: for_good }

// The jobs are on the first of two disks, and two more keep the second busy.
fn beside_a_busy_disk(jobs: [Job], write_time: Duration) -> Studio {
  all = jobs.list() + List.filled(2, Job { ..render, disk: 1 })
  Studio.new(512 * mib, [array, array], all.map(job => Job { ..job, write_time }))
}

// How many MiB a second land on the first disk between two times.
fn Studio.landing_speed(edit self, from: Duration, until: Duration) -> Int {
  @run_until(from)
  before = @totals[0].blocks
  @run_until(until)
  (@totals[0].blocks - before) / mib / (until - from).seconds()
}

test "one bad frame doesn't keep its disk from saving good ones" {
  set_time_limit(120s)
  jobs = [bad_frame].list() + List.filled(4, Job { ..render, starts: 2s })
  var night = beside_a_busy_disk(jobs, each(0s, 1ms))
  expect night.landing_speed(30s, 120s) >= 120
}

test "nor do two that come while it's busy" {
  set_time_limit(120s)
  jobs = List.filled(2, Job { ..bad_frame, starts: 10s }) + List.filled(4, render)
  var night = beside_a_busy_disk(jobs, each(0s, 1ms))
  expect night.landing_speed(30s, 120s) >= 100
}

test "a disk that fails everything doesn't take the spare from one that works" {
  set_time_limit(120s)
  var night = beside_a_busy_disk(List.filled(4, Job { ..render, fails_until: for_good }), 1ms)
  night.run_until(10m)
  expect night.totals[0].peak_unsaved <= 128 * mib
  expect night.totals[1].blocks * 100 > 90 * 600 * array.model.blocks_per_second
}
