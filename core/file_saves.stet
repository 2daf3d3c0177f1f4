// The saves that are in progress on one file.
//
// A save waits for the blocks that were dirty when it began, and for the requests that were out, so
// writes that come later can't keep it from finishing. That includes all that the earlier saves
// are still waiting for, so each block and request is listed only under the first save that needs
// it. A save can't succeed before an earlier one, and fails if an earlier one does.
import ./backlog { Backlog }
import ./block_set { BlockSet }
import ./marks { width }
import ./runs { Run }

// `favored` is the oldest favored save that needs these blocks and none that are listed later.
type Unissued { save: Int, blocks: BlockSet, favored: Int? = none }
type Awaited { save: Int, request: Int }

// The lowest goes first. `blocks` is how many the save has left to issue.
pub data Rank { blocks: Size, save: Int, file: Int }

pub Rank is Ordered

// Those of the oldest save that has blocks to issue, and of the oldest such favored one. No later
// one has fewer blocks.
pub data Ranks { best: Rank?, favored: Rank? }

pub type FileSaves {
  // Both are oldest first. A save has no Unissued once all that's listed under it has been issued.
  ids: Deque<Int> = Deque(),
  unissued: Deque<Unissued> = Deque(),
  awaited: List<Awaited> = [],
  // The blocks that no save needs yet, and that the next one will.
  newer: BlockSet,
  // Little is listed up to this save, so it bounds the search for a favored one.
  last_favored: Int = -1,
}

pub fn FileSaves.new(file: Int, backlog: Backlog) -> FileSaves {
  var newer = BlockSet.new()
  for (index, dirty) in backlog.dirty_segments(file) { newer.add(index, dirty) }
  FileSaves { newer }
}

pub fn FileSaves.is_empty(self) -> Bool { @ids.is_empty() }

pub fn FileSaves.ranks(self, file: Int) -> Ranks {
  first = @unissued.first() else return Ranks { best: none, favored: none }
  best = Rank { blocks: first.blocks.count, save: first.save, file }
  Ranks { best, favored: @favored_rank(best) }
}

// The rank of the oldest favored save that needs all that another does.
pub fn FileSaves.favored_rank(self, other: Rank) -> Rank? {
  var blocks = 0
  for unissued in @unissued {
    if unissued.save > @last_favored { break }
    blocks += unissued.blocks.count
    if unissued.save >= other.save and unissued.favored is some(save) {
      return Rank { blocks, save, file: other.file }
    }
  }

  none
}

// `blocks` weren't dirty until now, so no save has them.
pub fn FileSaves.note_dirtied(edit self, index: Int, blocks: u64) { @newer.add(index, blocks) }

// `requests` are all of the file's that are out. It adds no save if there's nothing to wait for.
pub fn FileSaves.begin(edit self, save: Int, requests: [Int]) {
  blocks = replace(edit @newer, BlockSet.new())
  if blocks.count > 0 { @unissued.push_back(Unissued { save, blocks }) }
  for request in requests {
    if not @awaited.any(other => other.request == request) {
      @awaited.push(Awaited { save, request })
    }
  }

  if not @is_empty() or @has_work_under(save) { @ids.push_back(save) }
}

// Favors the save that has just begun, unless it has more than `most` blocks to issue.
pub fn FileSaves.favor_if_small(edit self, save: Int, most: Size) {
  var blocks = 0
  for unissued in @unissued {
    blocks += unissued.blocks.count
    if blocks > most { return }
  }

  @last_favored = save
  @list_favored(@unissued.size, save)
}

// Notes that a favored save needs the first `count` of `unissued`.
fn FileSaves.list_favored(edit self, count: Size, save: Int) {
  if count > 0 and @unissued[count - 1].favored is none { @unissued[count - 1].favored = save }
}

// Only for a save that has no earlier ones.
fn FileSaves.has_work_under(self, save: Int) -> Bool {
  @unissued.first()?.save == save or @awaited.any(awaited => awaited.save == save)
}

// A run of at most `limit` ready blocks for the oldest save that has any, and that save's rank.
// Returns none if all that's left has to wait for requests with older contents of the same blocks.
pub fn FileSaves.next_run(self, file: Int, limit: Size, backlog: Backlog) -> (Rank, Run)? {
  claim if result is some((_, run)) { run.file == file }

  var blocks = 0
  for unissued in @unissued {
    blocks += unissued.blocks.count
    run = first_ready_run(file, unissued.blocks, limit, backlog) else continue
    return (Rank { blocks, save: unissued.save, file }, run)
  }

  none
}

fn first_ready_run(file: Int, blocks: BlockSet, limit: Size, backlog: Backlog) -> Run? {
  for (index, mask) in blocks.masks.pairs() {
    ready = mask & backlog.marks_of(file, index).ready()
    if ready == 0 { continue }
    seed = index * width + ready.trailing_zeros()
    return runs.around(
      file,
      seed,
      limit,
      at => blocks.mask(at) & backlog.marks_of(file, at).ready(),
    )
  }

  none
}

// Here and below, the run is one that `next_run` returned.
fn Unissued.has(self, run: Run) -> Bool {
  @blocks.mask(run.first / width) & marks.bit(run.first % width) != 0
}

pub fn FileSaves.is_for_oldest(self, run: Run) -> Bool { @unissued[0].has(run) }

pub fn FileSaves.note_issued(edit self, request: Int, run: Run) {
  for at in 0..@unissued.size {
    edit unissued = @unissued[at]
    if not unissued.has(run) { continue }
    @awaited.push(Awaited { save: unissued.save, request })
    unissued.blocks.remove(run)
    if unissued.blocks.count > 0 { return }
    if @unissued.remove(at).favored is some(save) { @list_favored(at, save) }
    return
  }

  panic("a save needs the run")
}

// Returns the saves that succeed with this request, oldest first.
pub fn FileSaves.note_saved(edit self, request: Int) -> List<Int> {
  @awaited.retain(awaited => awaited.request != request)
  var ended = List<Int>()
  while @ids.first() is some(save) and not @has_work_under(save) {
    ended.push(save)
    @ids.pop_front()
  }

  ended
}

// Returns the saves that fail with this request, oldest first. Their blocks are left for the next
// save, and so are the request's, which will be dirty again before that begins.
pub fn FileSaves.note_failed(edit self, request: Int, run: Run) -> List<Int> {
  for piece in run.pieces() { @newer.add(piece.index, piece.mask()) }
  first = @awaited.first_where(awaited => awaited.request == request)?.save else return []
  @awaited.retain(awaited => awaited.save < first)
  while @unissued.last() is some(last) and last.save >= first {
    for (index, mask) in last.blocks.masks.pairs() { @newer.add(index, mask) }
    @unissued.pop_back()
  }

  if edit @unissued.last() is some(last) and last.favored is some(save) and save >= first {
    last.favored = none
  }

  var ended = List<Int>()
  while @ids.last() is some(save) and save >= first {
    ended.push(save)
    @ids.pop_back()
  }

  ended.reversed()
}
