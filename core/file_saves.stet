// The saves that are in progress on one file.
//
// A save waits for the blocks that were dirty when it began, and for the requests that were out, so
// writes that come later can't keep it from finishing. That includes all that the earlier saves
// are still waiting for, so each block and request is listed only under the first save that needs
// it. A save can't succeed before an earlier one, and fails if an earlier one does.
import ./backlog { Backlog }
import ./block_set { BlockSet }
import ./marks { width }
import ./runs { Run }

// `total` counts these blocks, those that are listed earlier, and all that the saves have issued.
type Unissued { save: Int, blocks: BlockSet, total: Size }
type Awaited { save: Int, request: Int }

// The lowest goes first. `blocks` is how many the save has left to issue.
pub data Rank { blocks: Size, save: Int, file: Int }

pub Rank is Ordered

// Those of the oldest save that has blocks to issue, and of the oldest such favored one. No later
// one has fewer blocks.
pub data Ranks { best: Rank?, favored: Rank? }

pub type FileSaves {
  // These are oldest first. A save has no Unissued once all that's listed under it has been issued.
  ids: Deque<Int> = Deque(),
  favored: Deque<Int> = Deque(),
  unissued: Deque<Unissued> = Deque(),
  awaited: List<Awaited> = [],
  // The blocks that no save needs yet, and that the next one will.
  newer: BlockSet,
  issued: Size = 0,
}

pub fn FileSaves.new(file: Int, backlog: Backlog) -> FileSaves {
  var newer = BlockSet.new()
  for (index, dirty) in backlog.dirty_segments(file) { newer.add(index, dirty) }
  FileSaves { newer }
}

pub fn FileSaves.is_empty(self) -> Bool { @ids.is_empty() }

pub fn FileSaves.ranks(self, file: Int) -> Ranks {
  first = @unissued.first() else return Ranks { best: none, favored: none }
  best = Rank { blocks: first.blocks.count, save: first.save, file }
  Ranks { best, favored: @favored_rank(best) }
}

// The rank of the oldest favored save that needs all that another does.
pub fn FileSaves.favored_rank(self, other: Rank) -> Rank? {
  save = try @favored.get(count_before(@favored.size, at => @favored[at] < other.save))
  Rank { blocks: @blocks_left(save), save, file: other.file }
}

fn FileSaves.blocks_left(self, save: Int) -> Size {
  listed = count_before(@unissued.size, at => @unissued[at].save <= save)
  if listed == 0 { 0 } else { @unissued[listed - 1].total - @issued }
}

// A binary search of the positions up to `size`, for the first that isn't before what's sought.
fn count_before(size: Size, is_before: fn(Size) -> Bool) -> Size {
  var low = 0, high = size
  while low < high {
    middle = (low + high) / 2
    if is_before(middle) { low = middle + 1 } else { high = middle }
  }

  low
}

// `blocks` weren't dirty until now, so no save has them.
pub fn FileSaves.note_dirtied(edit self, index: Int, blocks: u64) { @newer.add(index, blocks) }

// `requests` are all of the file's that are out. It adds no save if there's nothing to wait for.
pub fn FileSaves.begin(edit self, save: Int, requests: [Int]) {
  blocks = replace(edit @newer, BlockSet.new())
  total = (@unissued.last()?.total else @issued) + blocks.count
  if blocks.count > 0 { @unissued.push_back(Unissued { save, blocks, total }) }
  for request in requests {
    if not @awaited.any(other => other.request == request) {
      @awaited.push(Awaited { save, request })
    }
  }

  if not @is_empty() or @has_work_under(save) { @ids.push_back(save) }
}

// Favors the save that has just begun, unless it has more than `most` blocks to issue.
pub fn FileSaves.favor_if_small(edit self, save: Int, most: Size) {
  if 0 < @blocks_left(save) <= most { @favored.push_back(save) }
}

// Only for a save that has no earlier ones.
fn FileSaves.has_work_under(self, save: Int) -> Bool {
  @unissued.first()?.save == save or @awaited.any(awaited => awaited.save == save)
}

// A run of at most `limit` ready blocks for the oldest save that has any, and that save's rank.
// Returns none if all that's left has to wait for requests with older contents of the same blocks.
pub fn FileSaves.next_run(self, file: Int, limit: Size, backlog: Backlog) -> (Rank, Run)? {
  claim if result is some((_, run)) { run.file == file }

  for unissued in @unissued {
    run = first_ready_run(file, unissued.blocks, limit, backlog) else continue
    return (Rank { blocks: unissued.total - @issued, save: unissued.save, file }, run)
  }

  none
}

fn first_ready_run(file: Int, blocks: BlockSet, limit: Size, backlog: Backlog) -> Run? {
  for (index, mask) in blocks.masks.pairs() {
    ready = mask & backlog.marks_of(file, index).ready()
    if ready == 0 { continue }
    seed = index * width + ready.trailing_zeros()
    return runs.around(
      file,
      seed,
      limit,
      at => blocks.mask(at) & backlog.marks_of(file, at).ready(),
    )
  }

  none
}

// Here and below, the run is one that `next_run` returned.
fn Unissued.has(self, run: Run) -> Bool {
  @blocks.mask(run.first / width) & marks.bit(run.first % width) != 0
}

pub fn FileSaves.is_for_oldest(self, run: Run) -> Bool { @unissued[0].has(run) }

pub fn FileSaves.note_issued(edit self, request: Int, run: Run) {
  for at in 0..@unissued.size {
    edit unissued = @unissued[at]
    if not unissued.has(run) {
      unissued.total += run.count
      continue
    }

    @issued += run.count
    @awaited.push(Awaited { save: unissued.save, request })
    unissued.blocks.remove(run)
    if unissued.blocks.count == 0 { @unissued.remove(at) }
    return
  }

  panic("a save needs the run")
}

// Returns the saves that succeed with this request, oldest first.
pub fn FileSaves.note_saved(edit self, request: Int) -> List<Int> {
  @awaited.retain(awaited => awaited.request != request)
  var ended = List<Int>()
  while @ids.first() is some(save) and not @has_work_under(save) {
    ended.push(save)
    @ids.pop_front()
    if @favored.first() == save { @favored.pop_front() }
  }

  ended
}

// Returns the saves that fail with this request, oldest first. Their blocks are left for the next
// save, and so are the request's, which will be dirty again before that begins.
pub fn FileSaves.note_failed(edit self, request: Int, run: Run) -> List<Int> {
  for piece in run.pieces() { @newer.add(piece.index, piece.mask()) }
  first = @awaited.first_where(awaited => awaited.request == request)?.save else return []
  @awaited.retain(awaited => awaited.save < first)
  while @unissued.last() is some(last) and last.save >= first {
    for (index, mask) in last.blocks.masks.pairs() { @newer.add(index, mask) }
    @unissued.pop_back()
  }

  var ended = List<Int>()
  while @ids.last() is some(save) and save >= first {
    ended.push(save)
    @ids.pop_back()
    if @favored.last() == save { @favored.pop_back() }
  }

  ended.reversed()
}
