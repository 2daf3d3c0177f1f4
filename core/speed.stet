// Estimates how many blocks a disk writes in a second of being busy. Idle time doesn't count, and
// seeks and failed requests do, unless it's the blocks that are bad.

// About how many seconds of work the estimate remembers, and how many the first guess counts for.
const memory = 0.5
const guess_weight = 0.01

// Pauses and shares divide by the speed, so even a dead disk has a little.
const slowest = 0.001

pub type Speed {
  average: F64,
  weight: F64 = guess_weight,
  outstanding: Size = 0,
  // When the disk last finished a request, or was given one while it was idle.
  pub readonly busy_since: Duration = 0s,
}

pub fn Speed.new(guess: F64) -> Speed { Speed { average: guess } }

pub fn Speed.note_issued(edit self, blocks: Size, now: Duration) {
  if @outstanding == 0 { @busy_since = now }
  @outstanding += blocks
}

pub fn Speed.note_ended(edit self, blocks: Size, is_saved: Bool, now: Duration) {
  // A dead disk may answer at once, so a failure counts for at least as long as it should have
  // taken.
  wasted = if is_saved { 0.0 } else { F64(blocks) / max(@average, slowest) }
  busy = max(@busy_for(now), wasted)
  @average = @average_with(if is_saved { blocks } else { 0 }, busy)

  // A long stall counts for no more than this, so that the estimate soon recovers.
  @weight = min(@weight_after(busy) + busy, 2.0 * memory)
  @note_unmeasured(blocks, now)
}

// Ends a request that says nothing about the disk's speed.
pub fn Speed.note_unmeasured(edit self, blocks: Size, now: Duration) {
  @outstanding -= blocks
  @busy_since = now
}

// A stalled disk completes nothing to measure. But it can be no faster than it would look if all
// its requests ended right now, so its estimate falls while it's silent.
pub fn Speed.blocks_per_second(self, now: Duration) -> F64 {
  at_best = if @outstanding == 0 { @average } else { @average_with(@outstanding, @busy_for(now)) }
  max(min(@average, at_best), slowest)
}

fn Speed.busy_for(self, now: Duration) -> F64 { (now - @busy_since).float_seconds() }

fn Speed.average_with(self, blocks: Size, busy: F64) -> F64 {
  kept = @weight_after(busy)
  (@average * kept + F64(blocks)) / (kept + busy)
}

// The past fades with time, and not with each request, or a disk whose requests end in batches
// would be overrated.
fn Speed.weight_after(self, busy: F64) -> F64 { @weight * memory / (memory + busy) }
