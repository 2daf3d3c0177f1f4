// The disks and jobs that simulated workloads are made of, and what those tests ask of a studio.
import pacer { Blocks, GroupConfig, Positive }
import ../demo/studio { Drive, Job, Studio, mib }
import ../simulated { Model }

pub const array = Model { blocks_per_second: 180 * mib, seek: 8ms }
pub const slow_array = Model { ..array, blocks_per_second: 30 * mib }

// Both write one large frame after another, and only the second saves them.
pub const render = Job { name: "render", disk: 0, file_blocks: 48 * mib }
pub const saving_render = Job { ..render, saves: true }

// She rests for long enough between scenes to earn all her credit back.
pub const artist = Job {
  name: "artist",
  disk: 0,
  file_blocks: mib,
  saves: true,
  starts: 15s,
  thinks: 6s,
}

// It writes a small file each second, and saves none.
pub const logger = Job { name: "logger", disk: 0, file_blocks: 4, starts: 2s, thinks: 1s }

// There's a disk for each model, and each has the same guarantee.
pub fn studio_with(
  jobs: [Job],
  models: [Model] = [array],
  groups: [GroupConfig] = [],
  allowance: Blocks = 512 * mib,
  guaranteed: Positive = 32 * mib,
) -> Studio {
  drives = models.map(model => Drive { name: "disk", guaranteed, model })
  Studio.new(allowance, drives, jobs.list(), groups.list())
}

// How many blocks a disk could write in some whole seconds, if it never had to seek.
pub fn most_blocks(model: Model, time: Duration) -> Int { model.blocks_per_second * time.seconds() }

// How much has landed on a disk since the studio began, as a percentage of that.
pub fn percent_of_top_speed(night: Studio, disk: Size) -> Int {
  night.totals[disk].blocks * 100 / most_blocks(night.drives[disk].model, night.now)
}

// Whether a job has finished its file with this number, and none of it is still unsaved.
pub fn has_landed(night: Studio, job: Size, file: Size) -> Bool {
  Job { file_blocks, write_blocks, gap, .. } = night.jobs[job]
  for block in 0..file_blocks + file_blocks / write_blocks * gap {
    if night.pacer.read(night.file(job, file), block) is not none { return false }
  }

  file < night.progress[job].files
}

pub fn was_never_paused(night: Studio, job: Size) -> Bool {
  night.waits(job).paced.count == 0 and night.waits(job).blocked.count == 0
}

// The longest that any of a job's files has taken to write and save, including the one that it's
// still working on.
pub fn slowest_file(night: Studio, job: Size) -> Duration {
  max(night.progress[job].slowest_file, night.now - night.progress[job].file_began)
}

// Runs a new studio until `end`. It expects each file of a job like `logger` to land within `limit`
// of when the job would have written it with no pause.
pub fn expect_logs_within(edit night: Studio, job: Size, limit: Duration, end: Duration) {
  Job { starts, thinks, .. } = night.jobs[job]
  var file = 0
  while starts + thinks * file + limit <= end {
    night.run_until(starts + thinks * file + limit)
    expect has_landed(night, job, file)
    file += 1
  }

  night.run_until(end)
}
