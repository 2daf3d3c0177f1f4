// One disk's requests: which to issue next, and what to do when one ends.
import ./backlog {
  Backlog, Flush, Stored, is_ended, is_started, loses_nothing, same_blocks, same_marks,
}
import ./bad_blocks { BadBlocks }
import ./chooser { Chooser }
import ./config { Config, DiskConfig }
import ./failed_saves { FailedSaves }
import ./groups { Group }
import ./lookout { Lookout }
import ./pages { Page, Pages }
import ./retries { Retries }
import ./runs { Run }
import ./saves { Saves }
import ./speed { Speed }

// In blocks a second. Settings that suit a fast disk would otherwise win it most of the spare, even
// if it were never used.
const fastest_guess = 1280.0

pub type Disk {
  config: DiskConfig,
  pub backlog: Backlog = Backlog.new(),
  chooser: Chooser = Chooser.new(),
  pub readonly speed: Speed,
  saves: Saves,
  issued: Map<Int, Flush> = Map(),
  retries: Retries = Retries.new(),
  pub readonly bad_blocks: BadBlocks = BadBlocks.new(),
  failed_saves: FailedSaves = FailedSaves.new(),
  lookout: Lookout = Lookout.new(),
}

// What came of a request's end, or of a discard.
pub data Completed { freed_pages: Size, ended_saves: List<Int> }

// Until it's been measured, a disk is taken to be slow, so its first requests are short.
pub fn Disk.new(config: DiskConfig, group_count: Size) -> Disk {
  guess = F64(config.min_request) * F64(config.queue_depth) / config.queue_time.float_seconds()
  Disk { config, speed: Speed.new(min(guess, fastest_guess)), saves: Saves.new(group_count) }
}

fn Disk.has_saves(self) -> Bool { not @saves.is_empty() }

fn Disk.request_limit(self, now: Duration) -> Size {
  queued = @speed.blocks_per_second(now) * @config.queue_time.float_seconds()
  shortest = min(@config.min_request, @config.max_request)
  (queued / F64(@config.queue_depth)).to_int_clamped(shortest, @config.max_request)
}

pub fn Disk.issued_pages(self, id: Int) -> [Page]? { (try @issued.get(id)).pages[..] }

pub spec fn Disk.is_in_request(self, id: Int, file: Int, block: Int) -> Bool {
  @issued.get(id) is some(flush) and flush.run.has(flush.run.count, file, block)
}

// While the disk has saves in progress, it writes no file but theirs.
pub spec fn Disk.may_write(self, file: Int) -> Bool { @saves.is_empty() or @saves.is_saving(file) }

// Stores blocks as Backlog.store does, and keeps track of them for the file's next save.
pub fn Disk.store(
  edit self,
  run: Run,
  bytes: [u8],
  room: Size,
  now: Duration,
  edit pages: Pages,
) -> Stored {
  proved require room <= pages.free_count()

  @backlog.store(run, bytes, room, now, edit pages, (index, blocks) => {
    @saves.note_dirtied(run.file, index, blocks)
  })
}

// Chooses the next run and records it as request `id`, if the disk has room for another.
pub fn Disk.issue(edit self, id: Int, now: Duration, config: Config) -> Run? {
  claim if result is some(run) {
    is_started(old @backlog, @backlog, run, run.count)
  } else {
    same_marks(old @backlog, @backlog)
  }

  claim if result is some(run) { (old self).may_write(run.file) }

  if @issued.size >= @config.queue_depth { return none }
  limit = @request_limit(now)

  // While any save is in progress, nothing else is issued, even if the save has no more to issue.
  // A disk that reorders its queue could otherwise put the new request ahead of the save's.
  run = try if @saves.is_empty() {
    @chooser.choose(edit @backlog, limit, now, config)
  } else {
    @saves.choose(limit, @backlog)
  }

  if @has_saves() and @lookout.note_issued_for_save(now, config) is some(last_look) {
    saves_take_turns = @saves.file_count() > 1
    @backlog.find_held_back(last_look, config, saves_take_turns, file => @saves.has_file(file))
  }

  @chooser.note_issued(run)
  @saves.note_issued(id, run)
  @speed.note_issued(run.count, now)
  @issued[id] = @backlog.start_flush(run, now)
  run
}

pub fn Disk.complete(
  edit self,
  id: Int,
  is_saved: Bool,
  now: Duration,
  config: Config,
  edit pages: Pages,
) -> Completed {
  claim pages.free_count() == (old pages).free_count() + result.freed_pages
  claim (old @issued).get(id) is some(flush)
    and if (old @backlog).is_discarded(flush.run) {
      same_blocks(old @backlog, @backlog, none)
        and identical(@retries, old @retries)
        and result.ended_saves.is_empty()
    } else if is_saved {
      is_ended(old @backlog, @backlog, flush.run, flush.run.count, true)
    } else {
      same_marks(old @backlog, @backlog)
    }

  flush = @issued.swap_remove(id) else panic("the request has been issued")
  @lookout.note_request_ended(@has_saves(), @speed.busy_since, now)
  if not is_saved and @bad_blocks.has_any(flush.run, now) {
    @speed.note_unmeasured(flush.run.count, now)
  } else {
    @speed.note_ended(flush.run.count, is_saved, now)
  }

  if @backlog.is_discarded(flush.run) {
    freed_pages = @backlog.end_discarded(flush, now, edit pages)
    return Completed { freed_pages, ended_saves: [] }
  }

  ended_saves = @saves.note_ended(id, flush.run, is_saved)
  if is_saved {
    // A file has a fresh start once all its failed blocks have landed, or a save of it succeeds.
    have_all_landed = @bad_blocks.note_saved(flush.run, now, config)
    if have_all_landed or not ended_saves.is_empty() { @failed_saves.forget(flush.run.file) }
    return Completed { freed_pages: @backlog.end_flush(flush, true, now, edit pages), ended_saves }
  }

  @bad_blocks.note_failed(flush.run)
  @failed_saves.note_request_failed(flush.run.file, not ended_saves.is_empty(), now)
  @retries.add(id, flush, now + config.retry_delay)
  Completed { freed_pages: 0, ended_saves }
}

// Nothing may go ahead of a save, so saves that keep failing could keep the disk to themselves by
// being retried. They leave it alone while their blocks rest, and while it has another file to
// catch up with.
pub fn Disk.fails_save_at_once(self, file: Int, now: Duration, config: Config) -> Bool {
  failed_at = @failed_saves.failed_again_at(file) else return false
  now - failed_at < config.retry_delay or @backlog.ages.holds_back_other_than(file)
}

// Returns false if the file has nothing to wait for. Its failed blocks have to be woken first.
pub fn Disk.begin_save(
  edit self,
  id: Int,
  file: Int,
  group: Group,
  favored_up_to: Size?,
  now: Duration,
) -> Bool {
  @lookout.note_save_begun(@has_saves(), now)
  @failed_saves.note_save_begun(file)
  requests = @issued.filter_map((request, flush) => {
    if flush.run.file == file and not @backlog.is_discarded(flush.run) { request } else { none }
  })

  @saves.begin(id, file, group, favored_up_to, requests, @backlog)
}

// Drops a file's blocks, including failed ones, and ends its saves. Its requests stay out.
pub fn Disk.discard(edit self, file: Int, now: Duration, edit pages: Pages) -> Completed {
  claim pages.free_count() == (old pages).free_count() + result.freed_pages
  claim every block: Size { not @backlog.is_unsaved(file, block) }
  claim same_blocks(old @backlog, @backlog, file)

  ended_saves = @saves.discard(file)
  if not ended_saves.is_empty() and not @issued.is_empty() {
    @lookout.note_saves_discarded(@has_saves(), @speed.busy_since, now)
  }

  @bad_blocks.discard(file)
  @failed_saves.forget(file)
  @chooser.note_discarded(file)
  replaced = @wake_file(file, now, edit pages)
  Completed { freed_pages: replaced + @backlog.discard(file, now, edit pages), ended_saves }
}

pub fn Disk.next_retry(self) -> Duration? { @retries.next_time() }

// Makes failed blocks ready again once they've rested, and returns how many pages that freed.
pub fn Disk.wake_rested(edit self, now: Duration, edit pages: Pages) -> Size {
  claim pages.free_count() == (old pages).free_count() + result
  claim loses_nothing(old @backlog, @backlog) and identical(@saves, old @saves)

  var freed = 0
  while @retries.take_rested(now) is some(flush) {
    freed += @backlog.end_flush(flush, false, now, edit pages)
  }

  freed
}

// The same for one file's failed blocks, however little they've rested.
pub fn Disk.wake_file(edit self, file: Int, now: Duration, edit pages: Pages) -> Size {
  claim pages.free_count() == (old pages).free_count() + result
  claim loses_nothing(old @backlog, @backlog) and same_blocks(old @backlog, @backlog, file)

  var freed = 0
  while @retries.take_from_file(file) is some(flush) {
    freed += @backlog.end_flush(flush, false, now, edit pages)
  }

  freed
}
