// The runs of steps that the model is checked on.
import pacer { Config }
import random
import ./model { Step, check_steps }
import ./settings

test "the rules hold after any steps" (steps: List<Step>) { check_steps(settings.usual(), steps) }

test "the rules hold after any steps, on any settings" (seed: u16, steps: List<Step>) {
  var rng = random.new(seed)
  check_steps(settings.drawn(edit rng), steps)
}

test "the rules hold after any steps, with groups" (seed: u16, steps: List<Step>) {
  var rng = random.new(seed)
  check_steps(settings.with_groups(settings.drawn(edit rng), edit rng), steps)
}

// Generated lists are short, so these reach the states that take longer to build up.
type Workload = busy | holding_back | retrying | crowded | overlapping

const run_length = 300

fn Workload.step(self, edit rng: random.Rng) -> Step {
  match self {
    :busy => busy_step(edit rng)
    :holding_back => saver_step(edit rng)
    :retrying => retrier_step(edit rng)
    :crowded => crowded_step(edit rng)
    :overlapping => overlapping_step(edit rng)
  }
}

fn Workload.steps(self, edit rng: random.Rng) -> List<Step> {
  List.filled_by(run_length, _ => @step(edit rng))
}

// The settings on which a workload most often reaches the states that it's for.
fn Workload.own_settings(self, edit rng: random.Rng) -> Config {
  match self {
    :busy => settings.usual()
    :holding_back => settings.roomy()
    :retrying => Config { ..settings.roomy(), retry_delay: if rng.chance(0.5) { 10ms } else { 1s } }
    :crowded => settings.cramped()
    :overlapping => Config { ..settings.piecemeal(), small_save: rng.between(0, 20) }
  }
}

// A test that calls this is run for each workload, on its own settings and on drawn ones.
fn each_workload(edit rng: random.Rng) -> (Workload, Config) {
  workload = each(Workload.all)
  (workload, each(workload.own_settings(edit rng), settings.drawn(edit rng)))
}

// A slow test gets only 200 seeds for each choice that it makes, so this makes two runs of each.
fn each_rng(seed: u16) -> random.Rng { random.new(Int(seed) + each(0, 1 << 16)) }

test "the rules hold through each workload" (seed: u16) {
  set_time_limit(120s)
  var rng = each_rng(seed)
  (workload, config) = each_workload(edit rng)
  check_steps(config, workload.steps(edit rng))
}

test "the rules hold through each workload, with groups" (seed: u16) {
  set_time_limit(120s)
  var rng = each_rng(seed)
  (workload, config) = each_workload(edit rng)
  check_in_groups(config, workload.steps(edit rng), edit rng)
}

// Rare discards let lines and ages build up, and frequent ones find an earlier one's requests out.
test "the rules hold while files are discarded" (seed: u16, has_groups: Bool) {
  set_time_limit(120s)
  var rng = random.new(seed)
  (workload, config) = each_workload(edit rng)
  chance = if rng.chance(0.5) { 0.02 } else { 0.1 }
  steps = List.filled_by(run_length, _ => {
    if rng.chance(chance) { Step.discard(rng.below(5)) } else { workload.step(edit rng) }
  })

  if has_groups { check_in_groups(config, steps, edit rng) } else { check_steps(config, steps) }
}

// A small save here is long enough for many runs.
test "the rules hold while writers who are owed room scatter their pieces" (seed: u16) {
  set_time_limit(120s)
  var rng = random.new(seed)
  config = Config { ..settings.cramped(), small_save: 40 }
  check_steps(config, List.filled_by(run_length, _ => scattering_step(edit rng)))
}

test "the rules hold when one writer's saves overlap while files are held back" {
  var rng = random.new(53_554)
  config = settings.drawn(edit rng)
  check_steps(config, Workload.holding_back.steps(edit rng))
}

// Tries to put each writer in a group at the start, again whenever it's forgotten, and now and then
// when it's too late.
fn check_in_groups(plain: Config, steps: [Step], edit rng: random.Rng) {
  config = settings.with_groups(plain, edit rng)
  choices = config.groups.size + 1
  var all = List.filled_by(8, id => Step.set_group(id, rng.below(choices)))
  for step in steps {
    all.push(step)
    if step is :forget(id) { all.push(:set_group(id, rng.below(choices))) }
    if rng.chance(0.02) { all.push(:set_group(rng.below(8), rng.below(choices))) }
  }

  check_steps(config, all)
}

// All the writers use all the files and disks.
fn busy_step(edit rng: random.Rng) -> Step {
  match rng.below(22) {
    0 => :write(rng.below(8), rng.below(5), 56 + rng.below(16), rng.below(81))
    1..=6 => :write(rng.below(8), rng.below(5), 56 + rng.below(16), 1 + rng.below(4))
    7..=11 => :issue(rng.below(6))
    12..=16 => :complete(u8(rng.below(256)), rng.below(6) > 0)
    17 => :save(rng.below(8), rng.below(5))
    18 => :forget(rng.below(8))
    19 => :rewind(u8(rng.below(40)))
    else => :wait(u8(rng.below(40)))
  }
}

// Two writers keep saving two files of the first disk, so that its third is often held back.
fn saver_step(edit rng: random.Rng) -> Step {
  start = if rng.chance(0.5) { rng.below(6) } else { 56 + rng.below(16) }
  match rng.below(20) {
    0 => :write(2 + rng.below(6), 2, start, 1 + rng.below(3))
    1 => :write(rng.below(8), rng.below(3), start, rng.below(30))
    2..=5 => :write(rng.below(2), rng.below(2), start, 1 + rng.below(3))
    6..=8 => :save(rng.below(2), rng.below(2))
    9..=13 => :issue(0)
    14..=16 => :complete(u8(rng.below(256)), rng.below(20) > 0)
    17 => :wait(u8(rng.below(100)))
    else => :wait(u8(rng.below(8)))
  }
}

// The same, but most requests fail, and the saves are tried again and again.
fn retrier_step(edit rng: random.Rng) -> Step {
  match saver_step(edit rng) {
    :complete(pick, _) => :complete(pick, rng.chance(0.1))
    :write(id, file, _, _) if file < 2 and rng.chance(0.7) => :save(id, file)
    step => step
  }
}

// The first disk is nearly always full, and writers come back to it often enough to keep a place.
fn crowded_step(edit rng: random.Rng) -> Step {
  match rng.below(40) {
    0..=3 => :write(rng.below(8), rng.below(3), rng.below(6), 1 + rng.below(80))
    4..=23 => :write(rng.below(8), rng.below(3), 56 + rng.below(16), 1 + rng.below(8))
    24..=26 => :issue(0)
    27..=29 => :complete(u8(rng.below(256)), rng.below(20) > 0)
    30 => :save(rng.below(8), rng.below(3))
    31 => :forget(rng.below(8))
    else => :wait(u8(rng.below(30)))
  }
}

// The same, but three writers offer short pieces close together, so that some continue a run.
// Their files are sometimes discarded between pieces.
fn scattering_step(edit rng: random.Rng) -> Step {
  match crowded_step(edit rng) {
    :write(id, _, _, count) if id < 6 =>
      :write(id % 3, rng.below(8) / 7, 60 + rng.below(8), 1 + count % 3)
    :forget(_) => :discard(rng.below(2))
    step => step
  }
}

// Many saves of a few files overlap, and the disk's requests are too short to finish one at once.
fn overlapping_step(edit rng: random.Rng) -> Step {
  match rng.below(30) {
    0..=7 => :write(rng.below(8), rng.below(3), 56 + rng.below(16), 1 + rng.below(6))
    8..=12 => :save(rng.below(8), rng.below(3))
    13..=19 => :issue(0)
    20..=25 => :complete(u8(rng.below(256)), rng.below(20) > 0)
    26 | 27 => :forget(rng.below(8))
    else => :wait(u8(10 * rng.below(4)))
  }
}
