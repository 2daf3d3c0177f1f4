// One disk's requests: which to issue next, and what to do when one ends.
import ./backlog { Backlog, Flush, Stored }
import ./config { Config, DiskConfig }
import ./pages { Page, Pages }
import ./runs { Run }

// A failed flush keeps its blocks marked as flushing while it rests, so nothing else chooses them.
type Resting { flush: Flush, until: Duration }

pub type Disk {
  config: DiskConfig,
  pub readonly backlog: Backlog = Backlog.new(),
  issued: Map<Int, Flush> = Map(),
  resting: Deque<Resting> = Deque(),
}

pub fn Disk.new(config: DiskConfig) -> Disk { Disk { config } }

pub fn Disk.store(
  edit self,
  run: Run,
  bytes: [u8],
  room: Size,
  now: Duration,
  edit pages: Pages,
) -> Stored {
  @backlog.store(run, bytes, room, now, edit pages)
}

pub fn Disk.issued_pages(self, id: Int) -> [Page]? { (try @issued.get(id)).pages[..] }

// Chooses the next run and records it as request `id`, if the disk has room for another.
pub fn Disk.issue(edit self, id: Int, now: Duration, config: Config) -> Run? {
  if @issued.size >= @config.queue_depth { return none }
  run = try @backlog.choose(@config.max_request, now, config)
  @issued[id] = @backlog.start_flush(run, now)
  run
}

// Returns how many pages were freed.
pub fn Disk.complete(
  edit self,
  id: Int,
  is_saved: Bool,
  now: Duration,
  config: Config,
  edit pages: Pages,
) -> Size {
  flush = @issued.swap_remove(id) else panic("the request has been issued")
  if is_saved { return @backlog.end_flush(flush, true, now, edit pages) }
  @resting.push_back(Resting { flush, until: now + config.retry_delay })
  0
}

pub fn Disk.next_retry(self) -> Duration? { @resting.first()?.until }

// Makes failed blocks ready again once they've rested, and returns how many pages that freed.
pub fn Disk.wake_rested(edit self, now: Duration, edit pages: Pages) -> Size {
  var freed = 0
  while @next_retry() is some(until) and until <= now {
    rested = @resting.pop_front() else panic("there's a retry")
    freed += @backlog.end_flush(rested.flush, false, now, edit pages)
  }

  freed
}
