// Runs jobs against a Pacer and simulated disks, in simulated time. To keep that quick, one byte
// stands for each block.
import pacer { Config, DiskConfig, File, GroupConfig, Pacer, Waits, Writer }
import ../simulated

// Blocks of 4 KiB in a MiB.
pub const mib = 256

// A job writes one new file after another.
pub data Job {
  name: Text,
  disk: Size,
  file_blocks: Size,
  // The most that it offers in one write.
  write_blocks: Size = 256,
  // How long a write takes. With no time, it goes on until it's paused, before any other job moves.
  write_time: Duration = 0s,
  // How many blocks it skips after each write, to scatter them.
  gap: Size = 0,
  // The order in which it writes a file's pieces, if the file is a whole number of `write_blocks`.
  // With none, it goes forward.
  order: List<Size>? = none,
  saves: Bool = false,
  starts: Duration = 0s,
  // How long it works between one file and the next.
  thinks: Duration = 0s,
  // How many files it writes. With none, it goes on forever.
  files: Size? = none,
  // Whether each file has a new writer, as when a process is started for each frame.
  changes_writer: Bool = false,
  // The group that its writers are put in.
  group: Size? = none,
  // Until this time, the requests for its files take their usual time and then fail.
  fails_until: Duration = 0s,
  // How long it waits after a failed save, before it saves again.
  retries_after: Duration = 10ms,
}

pub data Drive { name: Text, guaranteed: pacer.Positive, model: simulated.Model }

pub data Progress {
  // This is none while the job waits for a save, and once it has written all its files.
  wakes: Duration?,
  files: Size = 0,
  written: Size = 0,
  file_began: Duration = 0s,
  // The longest that a file took, from its first write to its last or to the end of its save.
  slowest_file: Duration = 0s,
}

// `blocks` counts those that have landed.
pub data DiskTotals { blocks: Size = 0, busy: Duration = 0s, peak_unsaved: Int = 0 }

pub type Studio {
  pub readonly pacer: Pacer,
  pub readonly drives: List<Drive>,
  pub readonly disks: List<simulated.Disk>,
  pub readonly totals: List<DiskTotals>,
  pub readonly jobs: List<Job>,
  pub readonly progress: List<Progress>,
  pub readonly peak_unsaved: Int = 0,
  pub readonly now: Duration = 0s,
  zeros: List<u8>,
}

pub fn Studio.new(
  allowance: pacer.Blocks,
  drives: [Drive],
  take jobs: List<Job>,
  take groups: List<GroupConfig> = [],
) -> Studio {
  disks = drives.map(drive => DiskConfig { guaranteed: drive.guaranteed })
  var studio = Studio {
    pacer: Pacer.new(Config { allowance, disks, block_size: 1, groups }),
    drives: drives.list(),
    disks: drives.map(drive => simulated.Disk.new(drive.model)),
    totals: drives.map(_ => DiskTotals {}),
    progress: jobs.map(job => Progress { wakes: job.starts, file_began: job.starts }),
    zeros: List.filled(jobs.map(job => job.write_blocks).max() else 0, u8(0)),
    jobs,
  }

  for job in 0..studio.jobs.size { studio.join_group(job) }
  studio
}

fn Studio.join_group(edit self, job: Size) {
  if @jobs[job].group is some(group) { @pacer.set_group(@writer(job), group) }
}

pub fn Studio.waits(self, job: Size) -> Waits { @pacer.waits().get(@writer(job)) else Waits {} }

// The file that a job writes after it has finished `files` of them.
pub fn Studio.file(self, job: Size, files: Size) -> File {
  File { disk: @jobs[job].disk, id: files * @jobs.size + job }
}

fn Studio.writer(self, job: Size) -> Writer {
  files = if @jobs[job].changes_writer { @progress[job].files } else { 0 }
  Writer { id: files * @jobs.size + job }
}

pub fn Studio.run_until(edit self, end: Duration) {
  while @now < end {
    @complete_requests()
    for job in 0..@jobs.size {
      while @progress[job].wakes is some(time) and time <= @now {
        @write(job)
        @issue_requests()
      }
    }

    @issue_requests()
    @skip_to_next_event(end)
  }
}

// Has a job offer one more block of its first file, and returns whether it was taken.
pub fn Studio.add_block(edit self, job: Size, block: Size) -> Bool {
  @pacer.write(@writer(job), @file(job, 0), block, @zeros[..1], @now).blocks == 1
}

fn Studio.complete_requests(edit self) {
  for disk in 0..@disks.size {
    while @disks[disk].take_ended(@now) is some(request) {
      is_bad = @now < @jobs[request.file.id % @jobs.size].fails_until
      @pacer.complete(request, if is_bad { :failed } else { :saved }, @now)
      if not is_bad { @totals[disk].blocks += request.blocks }
    }
  }

  @collect_saves()
}

fn Studio.issue_requests(edit self) {
  for disk in 0..@disks.size {
    while @pacer.next_request(disk, @now) is some(request) { @disks[disk].submit(request, @now) }
  }
}

fn Studio.collect_saves(edit self) {
  while @pacer.next_finished_save() is some(save) {
    id = save.writer.id % @jobs.size
    match save.outcome {
      :saved => @finish_file(id)
      :failed => @progress[id].wakes = @now + @jobs[id].retries_after
    }
  }
}

// Takes a job's next step. Once its file is all written, that's to save it or to move on.
fn Studio.write(edit self, id: Size) {
  job = @jobs[id]
  file = @file(id, @progress[id].files)
  writer = @writer(id)
  edit progress = @progress[id]
  if progress.written < job.file_blocks {
    pieces_done = progress.written / job.write_blocks
    offset = progress.written % job.write_blocks
    piece = if job.order is some(order) { order[pieces_done] } else { pieces_done }
    first = piece * (job.write_blocks + job.gap) + offset
    count = min(job.write_blocks - offset, job.file_blocks - progress.written)
    written = @pacer.write(writer, file, first, @zeros[..count], @now)
    progress.written += written.blocks
    progress.wakes = @now + job.write_time + written.pause
    @peak_unsaved = max(@peak_unsaved, @pacer.unsaved())
    edit totals = @totals[job.disk]
    totals.peak_unsaved = max(totals.peak_unsaved, @pacer.disk_status(job.disk).unsaved)
  } else if job.saves {
    progress.wakes = none
    _ = @pacer.begin_save(writer, file, @now)
    @collect_saves()
  } else {
    @finish_file(id)
  }
}

fn Studio.finish_file(edit self, id: Size) {
  edit progress = @progress[id]
  progress.slowest_file = max(progress.slowest_file, @now - progress.file_began)
  progress.files += 1
  progress.written = 0
  progress.file_began = @now + @jobs[id].thinks
  progress.wakes = if progress.files == @jobs[id].files { none } else { progress.file_began }
  if @jobs[id].changes_writer { @join_group(id) }
}

fn Studio.skip_to_next_event(edit self, end: Duration) {
  var next = end
  for progress in @progress { next = min(next, progress.wakes else end) }
  for at, disk in @disks {
    next = min(next, min(disk.next_end() else end, @pacer.next_retry(at) else end))
  }

  for at, disk in @disks {
    if disk.next_end() is not none { @totals[at].busy += next - @now }
  }

  @now = next
}
