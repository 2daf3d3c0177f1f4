// One writer's credit with one disk. The Pacer works it out in floats, and the model can't always
// tell whether a save counted as rest, so it keeps the least and the most that the credit can be.
import pacer { Config, Written }
import ./ages { Ages }
import ./uncertain { Bounds }

// An amount is in blocks times the microseconds of `rest_time`, so that it's a whole number.
// `in_saves` is how much longer the writer has spent in saves that earned nothing than at rest.
// `full` is the blocks that a whole rest earns.
type Bound { full: Int, amount: Int, rests_from: Duration, in_saves: Duration = 0s }

pub type Credit { least: Bound, most: Bound, pub readonly paused_until: Duration }

fn amount_of(blocks: Int, config: Config) -> Int { blocks * config.rest_time.micros() }

pub fn Credit.new(blocks: Int, now: Duration, config: Config) -> Credit {
  full = Bound { full: blocks, amount: amount_of(blocks, config), rests_from: now }
  Credit { least: full, most: full, paused_until: now }
}

// `rounding` is what may be lost in a rest that's too short to earn everything back.
fn Bound.rest(edit self, until: Duration, rounding: Int, config: Config) {
  if until <= @rests_from { return }
  full = amount_of(@full, config)
  earned = (until - @rests_from).micros() * @full
  @amount = if earned >= full { full } else { min(@amount + earned - rounding, full) }
  @in_saves = max(@in_saves - (until - @rests_from), 0s)
  @rests_from = until
}

fn Bound.earn_nothing(edit self, until: Duration, config: Config) {
  if until > @rests_from {
    @in_saves += until - @rests_from
    @rests_from = until
  }

  if @in_saves >= config.rest_time { (@amount, @in_saves) = (0, config.rest_time) }
}

pub fn Credit.rest(edit self, now: Duration, config: Config) {
  @least.rest(now, 1, config)
  @most.rest(now, 0, config)
  expect @least.amount <= @most.amount
}

// Whether a disk had no room for heavy writers. The model doesn't follow how the spare is divided,
// so it can't always tell.
pub type Fullness = not_full | maybe_full | full

// A save earns nothing if it ends while its disk is full, or is catching up with held-back files.
// If the writer's saves overlap, the time since the first of them began may or may not have been
// earned.
pub fn Credit.note_save(
  edit self,
  first_began: Duration,
  began: Duration,
  now: Duration,
  fullness: Fullness,
  ages: Ages,
  config: Config,
) {
  if fullness == :not_full and not ages.may_be_catching_up() { return }
  @least.rest(first_began, 1, config)
  @least.earn_nothing(now, config)
  @most.rest(began, 0, config)
  if fullness == :full or ages.must_be_catching_up() { @most.earn_nothing(now, config) }
}

pub fn Credit.surely_covers(self, blocks: Size, config: Config) -> Bool {
  amount_of(blocks, config) <= @least.amount
}

pub fn Credit.may_cover(self, blocks: Size, config: Config) -> Bool {
  amount_of(blocks, config) <= @most.amount
}

pub fn Credit.whole_blocks(self, config: Config) -> Bounds {
  block = amount_of(1, config)
  Bounds { least: @least.amount / block, most: @most.amount / block }
}

// Only whole blocks are spent, so a part of one may be left.
pub fn Credit.spend(edit self, written: Written, new_blocks: Size, now: Duration, config: Config) {
  cost = amount_of(new_blocks, config)
  least = max(@least.amount - cost, 0)
  most = max(@most.amount - cost, min(@most.amount, amount_of(1, config)))
  is_refused = written.blocks == 0
  @paused_until = now + written.pause
  @least = Bound { ..@least, amount: if is_refused { 0 } else { least }, rests_from: @paused_until }
  @most = Bound { ..@most, amount: if is_refused { 0 } else { most }, rests_from: @paused_until }
}
