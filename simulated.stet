// A simulated disk, for trying a Pacer's settings against a workload. It models time and not
// contents. It writes one request at a time, in the order that they came.

pub module

import ./pacer { File, Positive, Request }

// The disk makes no progress between these times.
pub data Stall { from: Duration, until: Duration } where from <= until

pub data Model {
  blocks_per_second: Positive,
  // The extra time for a request that doesn't start where the last one ended.
  seek: Duration = 0s,
  stalls: List<Stall> = [],
} where seek >= 0s

type Queued { request: Request, ends: Duration }

pub type Disk {
  model: Model,
  queue: Deque<Queued> = Deque(),
  head: (File, Int)? = none,
  // Totals for the requests that have been submitted.
  pub readonly requests: Size = 0,
  pub readonly seeks: Size = 0,
}

pub fn Disk.new(take model: Model) -> Disk {
  model.stalls.sort_by(stall => stall.from)
  Disk { model }
}

pub fn Disk.submit(edit self, request: Request, now: Duration) {
  var work = 1us * (request.blocks * 1_000_000).ceil_div(@model.blocks_per_second)
  if @head != (request.file, request.first_block) {
    work += @model.seek
    @seeks += 1
  }

  @requests += 1
  @head = (request.file, request.first_block + request.blocks)
  start = max(now, @queue.last()?.ends else now)
  @queue.push_back(Queued { request, ends: end_of_work(start, work, @model.stalls) })
}

fn end_of_work(start: Duration, work: Duration, stalls: [Stall]) -> Duration {
  var at = start, left = work
  for stall in stalls {
    if stall.until <= at { continue }
    if at + left <= stall.from { break }
    left -= max(stall.from - at, 0s)
    at = stall.until
  }

  at + left
}

// When the next request will end, or none if the disk is idle.
pub fn Disk.next_end(self) -> Duration? { @queue.first()?.ends }

// Removes a request that has ended by now.
pub fn Disk.take_ended(edit self, now: Duration) -> Request? {
  if (try @next_end()) > now { return none }
  @queue.pop_front()?.request
}
