// The saves that are in progress on one disk.
//
// A save notes which of its file's blocks are dirty when it begins, and which of its requests are
// out. It waits for just those, so writes that come later can't keep it from finishing.
import sorted { SortedMap, SortedSet }
import ./backlog { Backlog }
import ./marks { width }
import ./runs { Run }

// The smallest save goes first, but after this many requests have passed the oldest, it gets one.
const max_overtakes = 8

type Save {
  file: Int,
  // A mask for each segment with blocks that still have to be issued, and how many those are.
  unissued: SortedMap<Int, u64>,
  unissued_count: Size,
  awaited_requests: List<Int>,
}

pub type Saves {
  pending: Map<Int, Save> = Map(),
  by_file: Map<Int, List<Int>> = Map(),
  // The saves with blocks to issue, as (unissued_count, id), and by id, which is by age.
  by_size: SortedSet<(Int, Int)> = SortedSet.new(),
  by_age: SortedSet<Int> = SortedSet.new(),
  overtakes: Size = 0,
}

pub fn Saves.new() -> Saves { Saves {} }

pub fn Saves.is_empty(self) -> Bool { @pending.is_empty() }

pub fn Saves.has_file(self, file: Int) -> Bool { @by_file.has(file) }

pub fn Saves.file_count(self) -> Size { @by_file.size }

pub spec fn Saves.is_saving(self, file: Int) -> Bool {
  any _, save in @pending { save.file == file }
}

// Returns false if the file has nothing to wait for. Each id has to be higher than the last.
pub fn Saves.begin(
  edit self,
  id: Int,
  file: Int,
  take requests: List<Int>,
  backlog: Backlog,
) -> Bool {
  var save = Save { file, unissued: SortedMap.new(), unissued_count: 0, awaited_requests: requests }
  for (index, dirty) in backlog.dirty_segments(file) {
    _ = save.unissued.put(index, dirty)
    save.unissued_count += dirty.count_ones()
  }

  if save.is_done() { return false }
  if save.unissued_count > 0 {
    _ = @by_size.add((save.unissued_count, id))
    _ = @by_age.add(id)
  }

  @by_file.get_or_insert(file, []).push(id)
  @pending[id] = save
  true
}

fn Save.is_done(self) -> Bool { @unissued_count == 0 and @awaited_requests.is_empty() }

// Chooses a run of at most `limit` ready blocks, all of which one save needs.
pub fn Saves.choose(edit self, limit: Size, backlog: Backlog) -> Run? {
  claim if result is some(run) { @is_saving(run.file) }
  claim identical(@pending, old @pending)

  oldest = try @by_age.first()
  if @overtakes >= max_overtakes and @pending[oldest].next_run(limit, backlog) is some(run) {
    @overtakes = 0
    return run
  }

  for (_, id) in @by_size.iter() {
    run = @pending[id].next_run(limit, backlog) else continue
    @overtakes = if id == oldest { 0 } else { @overtakes + 1 }
    return run
  }

  none
}

// Returns none if all that's left is held back by requests with older contents of the same blocks.
fn Save.next_run(self, limit: Size, backlog: Backlog) -> Run? {
  claim if result is some(run) { run.file == @file }

  for (index, _) in @unissued.pairs() {
    usable = @usable(index, backlog)
    if usable == 0 { continue }
    seed = index * width + usable.trailing_zeros()
    return runs.around(@file, seed, limit, other => @usable(other, backlog))
  }

  none
}

fn Save.usable(self, index: Int, backlog: Backlog) -> u64 {
  (@unissued.get(index) else 0) & backlog.marks_of(@file, index).ready()
}

// One request can serve several saves of its file.
pub fn Saves.note_issued(edit self, request: Int, run: Run) {
  for id in @by_file.get(run.file) else return {
    edit save = @pending[id]
    before = save.unissued_count
    save.cross_off(run)
    if save.unissued_count == before { continue }

    save.awaited_requests.push(request)
    _ = @by_size.remove((before, id))
    _ = if save.unissued_count > 0 {
      @by_size.add((save.unissued_count, id))
    } else {
      @by_age.remove(id)
    }
  }
}

fn Save.cross_off(edit self, run: Run) {
  for piece in run.pieces() {
    edit mask = @unissued.get(piece.index) else continue
    @unissued_count -= (mask & piece.mask()).count_ones()
    mask &= ~piece.mask()
    if mask == 0 { _ = @unissued.remove(piece.index) }
  }
}

// Returns the saves that end with this request, oldest first. If it failed, so have they.
pub fn Saves.note_ended(edit self, request: Int, file: Int, is_saved: Bool) -> List<Int> {
  var ended = List<Int>()
  edit ids = @by_file.get(file) else return ended
  ids.retain(id => {
    edit save = @pending[id]
    save.awaited_requests.swap_remove(save.awaited_requests.find(request) else return true)
    if is_saved and not save.is_done() { return true }

    _ = @by_size.remove((save.unissued_count, id))
    _ = @by_age.remove(id)
    @pending.swap_remove(id)
    ended.push(id)
    false
  })

  if ids.is_empty() { @by_file.swap_remove(file) }
  ended
}
