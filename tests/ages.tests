// Which of one disk's blocks are overdue, and which its saves have held back.
//
// Blocks may age together, in aligned stretches of 64, but none may count as younger than it is.
// The notes leave some room, such as when a file that's held back is noticed, so each question has
// two answers: what may be so of a stretch, and what must be of a block.
import pacer { Config, Request }
import ./uncertain { Maybe }

// A file's id, and its block's number divided by 64.
type Key = (Int, Int)

// What the model knows of a file that has blocks which could go into a request.
pub data FileFacts {
  ready: List<Int>,
  unsaved: Int,
  may_be_streaming: Bool,
  has_save: Bool,
  others_have_saves: Bool,
}

type Block {
  ready_since: Duration,
  // How many times it must have been looked at while overdue, and the disk's `saving_time` from
  // which the next look is due. It's held back by the second.
  looks: Int = 0,
  seen_at: Duration,
}

type Stretch {
  // Those blocks, by their numbers, and since when it has had any.
  blocks: Map<Int, Block> = Map(),
  ready_since: Duration,
  may_be_small: Bool = true,
  is_small: Bool = true,
  was_always_small: Bool = true,
  // Whether a request for a save would count as passing it.
  may_be_passed: Bool = false,
  longest_run: Int = 0,
  // How long saves have had the disk since it can first have been overdue.
  passed_for: Duration = 0s,
  may_be_held_back: Bool = false,
}

pub type Ages {
  config: Config,
  stretches: Map<Key, Stretch> = Map(),
  // How long saves have had the disk in all, and had when a request last ended. The Pacer only
  // learns of it then.
  saving_time: Duration = 0s,
  reported_time: Duration = 0s,
  // How many of the latest choices in a row may have been overdue, and how many were short runs.
  overdue_streak: Int = 0,
  short_streak: Int = 0,
}

pub fn Ages.new(config: Config) -> Ages { Ages { config } }

fn Stretch.may_be_overdue(self, now: Duration, config: Config) -> Bool {
  age = now - @ready_since
  age >= config.max_age or (@may_be_small and age >= config.small_file_age)
}

fn Stretch.must_be_overdue(self, now: Duration, config: Config) -> Bool {
  age = if @was_always_small { least_age(config) } else { config.max_age }
  @blocks.any((_, block) => now - block.ready_since >= age)
}

fn Stretch.must_be_held_back(self) -> Bool { @blocks.any((_, block) => block.looks >= 2) }

fn least_age(config: Config) -> Duration { min(config.small_file_age, config.max_age) }

fn longest_run(blocks: [Int]) -> Int {
  var longest = 0, length = 0, next = -1
  for block in blocks.sorted() {
    length = if block == next { length + 1 } else { 1 }
    next = block + 1
    longest = max(longest, length)
  }

  longest
}

pub fn Ages.update(edit self, files: Map<Int, FileFacts>, now: Duration) {
  var present = Set<Key>()
  for id, file in files {
    for key in Set.of(file.ready.map(block => (id, block / 64))) {
      present.add(key)
      edit stretch = @stretches.get_or_insert(key, Stretch { ready_since: now })
      ready = file.ready.filter(block => block / 64 == key.1)
      stretch.may_be_small = file.unsaved <= @config.small_save
      stretch.is_small = stretch.may_be_small and not file.may_be_streaming
      if not stretch.is_small { stretch.was_always_small = false }
      stretch.longest_run = longest_run(ready)
      stretch.may_be_passed = not file.has_save or (file.others_have_saves and stretch.may_be_small)
      stretch.blocks.retain((number, _) => ready.has(number))
      for number in ready {
        fresh = Block { ready_since: now, seen_at: @saving_time }
        edit block = stretch.blocks.get_or_insert(number, fresh)
        if not stretch.may_be_passed and block.looks < 2 { block.looks = 0 }
      }
    }
  }

  @stretches.retain((key, _) => present.has(key))
  if @stretches.is_empty() { @short_streak = 0 }
}

// The disk had a request out, and a save in progress, between these times.
pub fn Ages.note_saving(edit self, from: Duration, until: Duration) {
  @saving_time += until - from
  for _, edit stretch in @stretches {
    stretch.passed_for += max(until - max(from, stretch.ready_since + least_age(@config)), 0s)
  }
}

pub fn Ages.note_ended(edit self) { @reported_time = @saving_time }

// A request for a save passes every file that has no save of its own, and every small one that has
// to take turns with other files' saves.
pub fn Ages.note_passed(edit self, now: Duration) {
  patience = @config.max_age / 30
  for _, edit stretch in @stretches {
    is_passed = stretch.may_be_passed and stretch.may_be_overdue(now, @config)
    if is_passed and stretch.passed_for >= patience { stretch.may_be_held_back = true }

    for _, edit block in stretch.blocks {
      is_overdue = stretch.is_small and now - block.ready_since >= least_age(@config)
      if not stretch.may_be_passed or not is_overdue {
        block.seen_at = @saving_time
      } else if @reported_time - block.seen_at >= patience {
        block.looks += 1
        block.seen_at = @saving_time
      }
    }
  }
}

// Checks a request that's for no save. `least_cut` is the shortest that a request may be cut to.
pub fn Ages.check_choice(edit self, request: Request, least_cut: Int, now: Duration) {
  @join_held_back(now)
  chosen = keys_of(request).map(key => @stretches[key])
  is_held_back = chosen.any(stretch => stretch.may_be_held_back)
  is_overdue = is_held_back or chosen.any(stretch => stretch.may_be_overdue(now, @config))

  // Runs are ranked by powers of two.
  longest = @stretches.map((_, stretch) => stretch.longest_run).max() else 0
  is_long = request.blocks >= min(1 << (longest.bit_width() - 1), least_cut)
  expect is_overdue or is_long

  // Overdue blocks go first, and held-back ones before the rest, but a long run gets each ninth
  // turn.
  if @overdue_streak < 8 {
    expect is_overdue or not @stretches.any((_, stretch) => stretch.must_be_overdue(now, @config))
    expect is_held_back or not @must_be_catching_up()
  }

  @overdue_streak = if is_overdue { @overdue_streak + 1 } else { 0 }
  @short_streak = if is_long { 0 } else { @short_streak + 1 }
  expect @short_streak <= 8
}

// A small file that reaches `max_age` behind held-back ones joins them.
fn Ages.join_held_back(edit self, now: Duration) {
  if not @may_be_catching_up() { return }
  for _, edit stretch in @stretches {
    if stretch.may_be_small and now - stretch.ready_since >= @config.max_age {
      stretch.may_be_held_back = true
    }
  }
}

fn keys_of(request: Request) -> Set<Key> {
  Set.of(List.filled_by(request.blocks, at => (request.file.id, (request.first_block + at) / 64)))
}

pub fn Ages.may_be_catching_up(self) -> Bool {
  @stretches.any((_, stretch) => stretch.may_be_held_back)
}

pub fn Ages.must_be_catching_up(self) -> Bool {
  @stretches.any((_, stretch) => stretch.must_be_held_back())
}

// Whether any file but this one is held back.
pub fn Ages.holds_back_other_than(self, file: Int) -> Maybe {
  others = @stretches.filter((key, _) => key.0 != file).values()
  if others.any(stretch => stretch.must_be_held_back()) {
    :yes
  } else if others.any(stretch => stretch.may_be_held_back) {
    :maybe
  } else {
    :no
  }
}
