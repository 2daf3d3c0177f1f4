// Whose turn it is, among the groups that have work for one disk.
//
// Turns come in rounds, in which each group has as many as its weight, evenly spaced. That
// timetable is fixed, and a turn that isn't used is lost. So a group can't save turns up while it's
// away, and can't get any sooner by leaving and coming back.
import sorted { SortedSet }
import ./config { Weight }
import ./groups { Group }

// Times within a round are counted in these parts of it.
const round_length = 1 << 40

// The earliest goes first.
data Turn { round: Int, time: Int, group: Size, weight: Weight }

Turn is Ordered

pub type Rota {
  group_count: Size,
  last: Turn = Turn { round: -1, time: round_length - 1, group: 0, weight: 1 },
  // The first turn after that of each group that has entered.
  next: SortedSet<Turn> = SortedSet.new(),
}

pub fn Rota.new(group_count: Size) -> Rota { Rota { group_count } }

// With no groups listed, every turn is the same group's, and keeping track would only cost time.
fn Rota.is_needed(self) -> Bool { @group_count > 1 }

pub fn Rota.enter(edit self, group: Group) {
  if @is_needed() { _ = @next.add(@next_turn(group.number, group.weight)) }
}

pub fn Rota.leave(edit self, group: Group) {
  if @is_needed() { _ = @next.remove(@next_turn(group.number, group.weight)) }
}

// Gives the turn to the first group for which `find_work` finds any, and returns that work. If none
// has any, they all keep their turns.
pub fn Rota.take_turn<Work: Owned>(edit self, find_work: fn(Size) -> Work?) -> Work? {
  if not @is_needed() { return find_work(0) }
  (turn, work) = try @first_with_work(find_work)
  @last = turn
  while @next.first() is some(first) and first <= turn {
    passed = @next.pop_first() else panic("it has a first")
    _ = @next.add(@next_turn(passed.group, passed.weight))
  }

  work
}

fn Rota.first_with_work<Work: Owned>(self, find_work: fn(Size) -> Work?) -> (Turn, Work)? {
  for turn in @next.iter() {
    if find_work(turn.group) is some(work) { return (turn, work) }
  }

  none
}

// Each group's turns are offset by its number, or many light groups would all have theirs at once,
// and a heavy one would wait for them all.
fn Rota.next_turn(self, group: Size, weight: Weight) -> Turn {
  offset = round_length / @group_count * group
  earliest = if group > @last.group { @last.time } else { @last.time + 1 }
  used = (earliest * weight - offset).ceil_div(round_length)
  if used >= weight {
    return Turn { round: @last.round + 1, time: offset / weight, group, weight }
  }

  Turn { round: @last.round, time: (used * round_length + offset) / weight, group, weight }
}
