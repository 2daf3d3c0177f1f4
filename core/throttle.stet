// Decides how much a writer may add to a disk's backlog at once, and how long it then pauses.
//
// Up to half of a disk's limit, nobody pauses. Past that, a writer pays for each block with the
// time that the block would take at the writer's fair part of the disk's speed, multiplied by a
// slowdown that rises with the level. At three quarters of the limit the slowdown is 1, so the
// writers together match the disk, and that's where the level settles.
//
// Each writer also has its group's credit, which it earns back while it rests. What it writes on
// credit is free.
import ./allowance { Blocks }
import ./config { Config, min_pause }
import ./credit { Credit }
import ./groups { Group }

// Slowdowns are counted in these parts of 1.
const unit = 1024
const max_slowdown = 4

// How many blocks a disk holds outside its reserve, and how many it may.
pub data Level { held: Blocks, limit: Blocks } where held <= limit

fn Level.free_limit(self) -> Int { @limit / 2 }

// Whether the disk is too empty for any block to be paid for.
pub fn Level.is_free(self) -> Bool { @held <= @free_limit() }

pub fn Level.slowdown(self) -> Int {
  claim 0 <= result <= max_slowdown * unit
  claim if 2 * @held <= @limit { result == 0 }
  claim if @held > 0 and 4 * @held >= 3 * @limit { result >= unit }

  past = @held - @free_limit()
  if past <= 0 { return 0 }
  left = @limit - @held
  if past >= max_slowdown * left { max_slowdown * unit } else { past * unit / left }
}

pub proof fn fuller_is_never_faster(a: Level, b: Level) {
  require a.limit == b.limit, a.held <= b.held

  claim a.slowdown() <= b.slowdown()
}

// The most new blocks to take in one call from a writer with this much credit. A large write goes
// in slices, so that its writer gets many short pauses instead of a long one, and can't jump the
// level to the limit.
pub fn Level.slice(self, credit: Size, fair_speed: F64, config: Config) -> Size {
  claim result > credit

  free = max(@free_limit() - @held, credit)
  affordable = fair_speed * config.max_pause.float_seconds() / F64(max_slowdown)
  free + affordable.to_int_clamped(1, max(@limit / 16, 1))
}

// What decides the pause for one write.
pub data Bill {
  // How many blocks were taken, and how many of those needed more room.
  blocks: Size,
  new_blocks: Size,
  // This many are free, with or without credit, since the writer is owed them for a refused write.
  owed: Size,
  // If any block has to be paid for, so do this many more.
  surcharge: Size,
  // The level that the write has brought the disk to, and the writer's part of the disk's speed.
  level: Level,
  fair_speed: F64,
}

type Sleeper { until: Duration, group: Group }

// The writers who are pausing for one disk, by when each may resume.
pub type Crowd {
  sleepers: Heap<Sleeper> = Heap(),
  // How many of them each group has, and the total weight of the groups that have any.
  sizes: List<Size>,
  weight: Size = 0,
}

pub fn Crowd.new(group_count: Size) -> Crowd { Crowd { sizes: List.filled(group_count, Size(0)) } }

// The groups with pausing writers divide the disk's speed by weight, and each such writer is paying
// for an even part of its group's. This is the part for one more.
pub fn Crowd.fair_speed(edit self, group: Group, speed: F64, now: Duration) -> F64 {
  while @sleepers.peek() is some(first) and first.until <= now {
    @sizes[first.group.number] -= 1
    if @sizes[first.group.number] == 0 { @weight -= first.group.weight }
    @sleepers.pop(is_earlier)
  }

  speed * (F64(group.weight) / F64(@weight_with(group))) / F64(@sizes[group.number] + 1)
}

pub fn Crowd.join(edit self, group: Group, until: Duration) {
  @weight = @weight_with(group)
  @sizes[group.number] += 1
  @sleepers.push(Sleeper { until, group }, is_earlier)
}

fn Crowd.weight_with(self, group: Group) -> Size {
  if @sizes[group.number] == 0 { @weight + group.weight } else { @weight }
}

fn is_earlier(a: Sleeper, b: Sleeper) -> Bool { a.until < b.until }

// One writer's standing with one disk. Each disk has its own, so a stalled one slows no others.
pub type Pace {
  pub readonly resume_at: Duration,
  pub readonly credit: Credit,
  // What the credit would be if its group's were `small_save`.
  pub readonly small_credit: Credit,
  // Seconds of pause that are owed, but are still too few to sleep for.
  debt: F64 = 0.0,
  // The time in saves that didn't count as rest, less the rest since, up to `rest_time`.
  unrested: Duration = 0s,
  // How long the writer has been told to wait for room since it last got some.
  pub readonly blocked_for: Duration = 0s,
}

// Here and below, `full` is the credit of the writer's group.
pub fn Pace.new(now: Duration, full: Blocks, config: Config) -> Pace {
  Pace { resume_at: now, credit: Credit.new(full), small_credit: Credit.new(config.small_save) }
}

pub spec fn Pace.credit_at(self, now: Duration, full: Blocks, config: Config) -> Int {
  @credit.left_after(now - @resume_at, full, config)
}

pub spec fn Pace.small_credit_at(self, now: Duration, config: Config) -> Int {
  @small_credit.left_after(now - @resume_at, config.small_save, config)
}

// Counts the time since the writer's last pause ended. The pause itself earns nothing.
pub fn Pace.rest(edit self, now: Duration, full: Blocks, config: Config) {
  claim @resume_at == now
  claim @credit.left() == (old self).credit_at(now, full, config)
  claim @small_credit.left() == (old self).small_credit_at(now, config)

  rested = now - @resume_at
  @credit.earn(rested, full, config)
  @small_credit.earn(rested, config.small_save, config)
  @debt = max(@debt - rested.float_seconds(), 0.0)
  @unrested = max(@unrested - rested, 0s)
  @resume_at = now
}

// Keeps the time from `from` to `until` from counting as rest. A writer who goes on like that for
// `rest_time` loses its credit, since a crowd could take many minutes to spend theirs a few blocks
// at a time.
pub fn Pace.skip_rest(edit self, from: Duration, until: Duration, full: Blocks, config: Config) {
  if @resume_at < from { @rest(from, full, config) }
  @unrested = min(@unrested + max(until - @resume_at, 0s), config.rest_time)
  if @unrested == config.rest_time { @lose_credit() }
  @resume_at = max(@resume_at, until)
}

fn Pace.lose_credit(edit self) {
  @credit.lose()
  @small_credit.lose()
}

// Returns the pause for a write that was taken.
pub fn Pace.pay(edit self, bill: Bill, config: Config) -> Duration {
  claim 0s <= result <= config.max_pause
  claim if bill.new_blocks <= max((old self).credit.left(), bill.owed) { result == 0s }

  Bill { new_blocks, owed, surcharge, level, fair_speed, .. } = bill
  on_credit = @credit.spend(new_blocks)
  _ = @small_credit.spend(new_blocks)
  @blocked_for = 0s
  paced = min(new_blocks - max(on_credit, owed), level.held - level.free_limit())
  if paced <= 0 { return 0s }

  @debt += F64(paced + surcharge) / fair_speed * F64(level.slowdown()) / F64(unit)
  pause = 1us * (@debt * 1e6).to_int_clamped(0, config.max_pause.micros())
  if pause < min_pause { return 0s }
  @debt = 0.0
  @resume_at += pause
  pause
}

// Returns the pause for a writer who found no room. It grows with the wait so far, so a short wait
// isn't overslept by much, and a stalled disk isn't polled often.
//
// The writer also loses its credit. A crowd's credit can add up to more than the whole allowance,
// and whoever got in would otherwise spend theirs with no pause, while the rest waited.
pub fn Pace.back_off(edit self, config: Config) -> Duration {
  claim 0s < result <= config.max_pause

  pause = (@blocked_for / 4).clamp(min_pause, config.max_pause)
  @lose_credit()
  @blocked_for += pause
  @resume_at += pause
  pause
}
