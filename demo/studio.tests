// Whole workloads, on simulated disks.
import ../simulated { Model, Stall }
import ../tests/nights { artist, percent_of_top_speed, render, studio_with }

const allowance = 65_536
const spinning = Model { blocks_per_second: 40_000, seek: 8ms }
const flood = Job { ..render, file_blocks: 12_000 }
const hasty_artist = Job { ..artist, starts: 5s, thinks: 3s }

// A full queue, and then the scene's own seek and blocks, with a little to spare.
const prompt = 130ms

// The artist is job 0.
fn beside_the_artist(models: [Model], jobs: [Job], scene: Job = hasty_artist) -> Studio {
  studio_with([scene].list() + jobs, models, allowance: allowance)
}

fn Studio.others(self) -> List<Waits> { List.filled_by(@jobs.size - 1, at => @waits(at + 1)) }

test "under a flood the disk streams, the jobs share it evenly, and the artist's save is prompt" {
  var night = beside_the_artist([spinning], List.filled(each(1, 8), flood))
  night.run_until(20s)
  expect night.totals[0].busy == 20s and percent_of_top_speed(night, 0) >= 90
  expect night.progress[0].files == 5 and night.progress[0].slowest_file <= prompt
  expect night.peak_unsaved <= allowance

  written = night.others().map(waits => waits.blocks_written).sorted()
  expect written[written.size - 1] <= written[0] * 3 / 2
  expect night.others().all(waits => waits.blocked.count == 0 and waits.paced.count > 0)
}

test "the artist's save is prompt even if the jobs save their frames" {
  var night = beside_the_artist([spinning], List.filled(8, Job { ..flood, saves: true }))
  night.run_until(20s)
  expect night.progress[0].files == 5 and night.progress[0].slowest_file <= prompt + 50ms
  expect percent_of_top_speed(night, 0) >= 90
  expect night.progress.all(progress => progress.files > 0)
}

test "a small file that nobody saves is flushed soon after it comes of age" {
  unsaved = Job { ..hasty_artist, file_blocks: 3, saves: false }
  var night = beside_the_artist([spinning], List.filled(8, flood), unsaved)
  night.run_until(5900ms)
  expect night.pacer.read(night.file(0, 0), 0) is not none
  night.run_until(6200ms)
  expect night.pacer.read(night.file(0, 0), 0) is none
}

test "speeds are measured, and the spare is divided by them" {
  models = [Model { blocks_per_second: 30_000 }, Model { blocks_per_second: 10_000 }]
  var night = beside_the_artist(models, [flood, Job { ..flood, disk: 1 }])
  night.run_until(10s)
  for disk, model in models {
    status = night.pacer.disk_status(disk)
    expect (status.blocks_per_second / F64(model.blocks_per_second) - 1.0).abs() < 0.01
    expect (status.share - 8192 - (allowance - 2 * 8192) * model.blocks_per_second / 40_000).abs()
      < 200
  }
}

test "a stalled disk holds up nobody on another, and gets back up to speed" {
  stalling = Model { ..spinning, stalls: [Stall { from: each(0s, 2s), until: 15s }] }
  var night = beside_the_artist([spinning, stalling], [flood, flood, Job { ..flood, disk: 1 }])
  night.run_until(15s)
  expect night.totals[0].busy == 15s and percent_of_top_speed(night, 0) >= 90
  expect night.progress[0].files == 4 and night.progress[0].slowest_file <= prompt
  expect night.waits(1).blocked.count == 0 and night.waits(2).blocked.count == 0

  night.run_until(18s)
  before = night.totals[1].blocks
  night.run_until(20s)
  expect night.totals[1].blocks - before >= 2 * 36_000 and night.peak_unsaved <= allowance
}

test "a crowd whose credit exceeds the allowance neither stalls nor shuts the artist out" {
  set_time_limit(120s)
  (count, job) = each((500, flood), (200, Job { ..flood, file_blocks: 400, thinks: 1s }))
  var night = beside_the_artist([spinning], List.filled(count, job))
  night.run_until(12s)
  expect night.progress[0].files == 3 and night.progress[0].slowest_file <= prompt
  expect night.pacer.waits().all((_, waits) => waits.blocked.longest < 500ms)
  expect night.totals[0].busy == 12s and night.peak_unsaved <= allowance
}

// There's room for 512 of the frames, and each waits long enough in its save to earn the next.
test "a crowd whose saves fill the disk's share shuts out neither the artist nor its own members" {
  set_time_limit(120s)
  crowd = List.filled(600, Job { ..flood, file_blocks: 128, saves: true })
  var night =
    beside_the_artist([Model { ..spinning, seek: 0s }], crowd, Job { ..hasty_artist, starts: 15s })
  night.run_until(25s)
  expect night.progress[0].files > 0 and night.waits(0).blocked.count == 0
  expect night.progress.all(progress => progress.files > 0)
}

type CrowdSize = Int where 1 <= it <= 300
type FrameSize = Int where 16 <= it <= 256

test "writers that never rest can't keep the artist out of the reserve, however they save" (
  size: CrowdSize,
  file_blocks: FrameSize,
  has_seeks: Bool,
) {
  set_time_limit(120s)
  model = Model { blocks_per_second: 8000, seek: if has_seeks { 8ms } else { 0s } }
  crowd = List.filled(size, Job { ..flood, file_blocks, saves: true })
  jobs = [Job { ..hasty_artist, starts: 15s }].list() + crowd
  var night = studio_with(jobs, [model], allowance: 4096, guaranteed: 4096)
  night.run_until(25s)
  expect night.progress[0].files > 0 and night.waits(0).blocked.count == 0
}

// Each job's part of the allowance makes runs that take about five seeks' time to write.
test "many slow streams aren't mistaken for small files, and still make long runs" {
  var night = beside_the_artist([spinning], List.filled(64, flood))
  night.run_until(30s)
  expect percent_of_top_speed(night, 0) >= 75
}

test "a job that scatters its blocks doesn't drag the others down to its speed" {
  scatter = Job { ..flood, write_blocks: 1, gap: 3 }
  var night = beside_the_artist([spinning], List.filled(4, flood) + [scatter])
  night.run_until(20s)
  expect percent_of_top_speed(night, 0) >= 70 and night.waits(5).blocks_written > 1000
  expect night.progress[0].slowest_file <= prompt
}
