// The saves that are in progress on one file.
//
// A save waits for the blocks that were dirty when it began, and for the requests that were out, so
// writes that come later can't keep it from finishing. That includes all that the earlier saves
// are still waiting for, so each block and request is listed only under the first save that needs
// it. A save can't succeed before an earlier one, and fails if an earlier one does.
import ./backlog { Backlog }
import ./block_set { BlockSet }
import ./groups { Group }
import ./marks { width }
import ./runs { Run }
import ./unissued { Unissued }

type Awaited { save: Int, request: Int }

// The lowest goes first. `blocks` is how many the save has left to issue.
pub data Rank { blocks: Size, save: Int, file: Int }

pub Rank is Ordered

// The saves that a turn is for.
pub type Among = favored | group(Size)

// The ids of one group's saves, oldest first.
pub data Members { group: Group, ids: Deque<Int> = Deque() }

pub type FileSaves {
  // It has just the groups that have saves here.
  pub readonly by_group: List<Members> = [],
  // The ids of the favored saves, oldest first.
  favored: Deque<Int> = Deque(),
  unissued: Unissued = Unissued.new(),
  awaited: List<Awaited> = [],
  // The blocks that no save needs yet, and that the next one will.
  newer: BlockSet,
}

pub fn FileSaves.new(file: Int, backlog: Backlog) -> FileSaves {
  var newer = BlockSet.new()
  for (index, dirty) in backlog.dirty_segments(file) { newer.add(index, dirty) }
  FileSaves { newer }
}

pub fn FileSaves.is_empty(self) -> Bool { @by_group.is_empty() }

// The oldest save that has blocks to issue. No later one has fewer.
pub fn FileSaves.oldest(self) -> Int? { @unissued.by_save.first()?.key }

// The rank of the oldest of these saves that needs all that the save `from` does.
pub fn FileSaves.rank_among(self, among: Among, from: Int, file: Int) -> Rank? {
  match among {
    :favored => @first_rank(@favored, from, file)
    :group(number) => {
      members = try @by_group.first_where(members => members.group.number == number)
      @first_rank(members.ids, from, file)
    }
  }
}

// The same for some saves' ids, oldest first.
pub fn FileSaves.first_rank(self, ids: Deque<Int>, from: Int, file: Int) -> Rank? {
  save = try ids.get(count_before(ids.size, at => ids[at] < from))
  Rank { blocks: @unissued.left_for(save), save, file }
}

// A binary search of the positions up to `size`, for the first that isn't before what's sought.
fn count_before(size: Size, is_before: fn(Size) -> Bool) -> Size {
  var low = 0, high = size
  while low < high {
    middle = (low + high) / 2
    if is_before(middle) { low = middle + 1 } else { high = middle }
  }

  low
}

// `blocks` weren't dirty until now, so no save has them.
pub fn FileSaves.note_dirtied(edit self, index: Int, blocks: u64) { @newer.add(index, blocks) }

// `requests` are all of the file's that are out. It adds no save if there's nothing to wait for.
pub fn FileSaves.begin(edit self, save: Int, group: Group, requests: [Int]) {
  @unissued.add(save, replace(edit @newer, BlockSet.new()))
  for request in requests {
    if not @awaited.any(other => other.request == request) {
      @awaited.push(Awaited { save, request })
    }
  }

  if @oldest() is none and @awaited.is_empty() { return }
  if not @by_group.any(members => members.group == group) { @by_group.push(Members { group }) }
  edit members = @by_group.first_where(members => members.group == group) else panic("it's there")
  members.ids.push_back(save)
}

// Favors the save that has just begun, unless it has more than `most` blocks to issue.
pub fn FileSaves.favor_if_small(edit self, save: Int, most: Size) {
  if 0 < @unissued.left_for(save) <= most { @favored.push_back(save) }
}

// A run of at most `limit` ready blocks for the oldest save that has any, and that save's id.
// What it leaves of the limit goes to neighboring blocks that later saves need, or a log that's
// saved after each block would pay a seek for each.
//
// Returns none if all that's left has to wait for requests with older contents of the same blocks.
pub fn FileSaves.next_run(self, file: Int, limit: Size, backlog: Backlog) -> (Int, Run)? {
  claim if result is some((_, run)) { run.file == file }

  for (save, blocks) in @unissued.by_save.pairs() {
    run = first_ready_run(file, blocks, limit, backlog) else continue
    return (save, run.grown(limit, at => backlog.marks_of(file, at).ready() & ~@newer.mask(at)))
  }

  none
}

fn first_ready_run(file: Int, blocks: BlockSet, limit: Size, backlog: Backlog) -> Run? {
  for (index, mask) in blocks.masks.pairs() {
    ready = mask & backlog.marks_of(file, index).ready()
    if ready == 0 { continue }
    seed = index * width + ready.trailing_zeros()
    return runs.around(
      file,
      seed,
      limit,
      at => blocks.mask(at) & backlog.marks_of(file, at).ready(),
    )
  }

  none
}

// Here and below, the run is one that `next_run` returned.
pub fn FileSaves.is_for_oldest(self, run: Run) -> Bool {
  @unissued.by_save.first() is some(oldest) and oldest.value.has_any(run)
}

pub fn FileSaves.note_issued(edit self, request: Int, run: Run) {
  @awaited.push(Awaited { save: @unissued.remove_run(run), request })
}

// Returns the saves that succeed with this request, oldest first.
pub fn FileSaves.note_saved(edit self, request: Int) -> List<Int> {
  @awaited.retain(awaited => awaited.request != request)
  var first_unfinished = @oldest() else Int.max_value()
  for awaited in @awaited { first_unfinished = min(first_unfinished, awaited.save) }
  @end_saves(save => save < first_unfinished)
}

// Returns the saves that fail with this request, oldest first. Their blocks are left for the next
// save, and so are the request's, which will be dirty again before that begins.
pub fn FileSaves.note_failed(edit self, request: Int, run: Run) -> List<Int> {
  for piece in run.pieces() { @newer.add(piece.index, piece.mask()) }
  first = @awaited.first_where(awaited => awaited.request == request)?.save else return []
  @awaited.retain(awaited => awaited.save < first)
  while @unissued.take_newest(first) is some(blocks) {
    for (index, mask) in blocks.masks.pairs() { @newer.add(index, mask) }
  }

  @end_saves(save => save >= first)
}

// Returns all the saves, oldest first.
pub fn FileSaves.end_all(take self) -> List<Int> { @end_saves(_ => true) }

// Removes the saves that have ended, which are the oldest or the newest, and returns them in order.
fn FileSaves.end_saves(edit self, has_ended: fn(Int) -> Bool) -> List<Int> {
  var ended = List<Int>()
  trim(edit @favored, has_ended, _ => {})
  for edit members in @by_group { trim(edit members.ids, has_ended, save => ended.push(save)) }
  @by_group.retain(members => not members.ids.is_empty())
  ended.sort()
  ended
}

fn trim(edit ids: Deque<Int>, has_ended: fn(Int) -> Bool, note: fn(Int)) {
  while ids.first() is some(save) and has_ended(save) {
    note(save)
    ids.pop_front()
  }

  while ids.last() is some(save) and has_ended(save) {
    note(save)
    ids.pop_back()
  }
}
