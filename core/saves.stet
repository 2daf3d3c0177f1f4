// The saves that are in progress on one disk, and whose turn it is.
import sorted { SortedMap, SortedSet }
import ./backlog { Backlog }
import ./file_saves { FileSaves, Rank, Ranks }
import ./runs { Run }

// The smallest save goes first, but after this many requests have passed the oldest, it gets one.
const max_overtakes = 8

pub type Saves {
  by_file: Map<Int, FileSaves> = Map(),
  // The best rank of each file that has blocks to issue, and the file by that save's id, which is
  // by age.
  by_size: SortedSet<Rank> = SortedSet.new(),
  by_age: SortedMap<Int, Int> = SortedMap.new(),
  overtakes: Size = 0,
  // The best rank of each file's favored saves. Those get every other request, not counting the
  // oldest save's.
  favored: SortedSet<Rank> = SortedSet.new(),
  is_favored_turn: Bool = true,
}

pub fn Saves.new() -> Saves { Saves {} }

pub fn Saves.is_empty(self) -> Bool { @by_file.is_empty() }

pub fn Saves.has_file(self, file: Int) -> Bool { @by_file.has(file) }

pub fn Saves.file_count(self) -> Size { @by_file.size }

pub spec fn Saves.is_saving(self, file: Int) -> Bool { @by_file.has(file) }

// Returns false if the file has nothing to wait for. Each id has to be higher than the last. The
// save is favored if it has at most `favored_up_to` blocks to issue.
pub fn Saves.begin(
  edit self,
  id: Int,
  file: Int,
  favored_up_to: Size?,
  requests: [Int],
  backlog: Backlog,
) -> Bool {
  edit saves = @by_file.get_or_insert_by(file, () => FileSaves.new(file, backlog))
  old_ranks = saves.ranks(file)
  saves.begin(id, requests)
  if favored_up_to is some(most) { saves.favor_if_small(id, most) }
  @refile(file, old_ranks)
  @has_file(file)
}

pub fn Saves.note_dirtied(edit self, file: Int, index: Int, blocks: u64) {
  if edit @by_file.get(file) is some(saves) { saves.note_dirtied(index, blocks) }
}

// Chooses a run of at most `limit` ready blocks, all of which one save needs.
pub fn Saves.choose(edit self, limit: Size, backlog: Backlog) -> Run? {
  claim if result is some(run) { @is_saving(run.file) }
  claim identical(@by_file, old @by_file)

  oldest = try @by_age.first()
  if @overtakes >= max_overtakes
      and @by_file[oldest.value].next_run(oldest.value, limit, backlog) is some((rank, run))
      and rank.save == oldest.key {
    @overtakes = 0
    return run
  }

  favored = if @is_favored_turn { @smallest_run(true, limit, backlog) } else { none }
  run = try (favored else @smallest_run(false, limit, backlog))
  @is_favored_turn = favored is none
  is_for_oldest = run.file == oldest.value and @by_file[run.file].is_for_oldest(run)
  @overtakes = if is_for_oldest { 0 } else { @overtakes + 1 }
  run
}

// A file's run may be for a later save than its best, so the first that's found needn't win.
fn Saves.smallest_run(self, only_favored: Bool, limit: Size, backlog: Backlog) -> Run? {
  claim if result is some(run) { @is_saving(run.file) }

  var best: (Rank, Run)? = none
  ranks = if only_favored { @favored.iter() } else { @by_size.iter() }
  for rank in ranks {
    if best is some((best_rank, _)) and best_rank < rank { break }
    saves = @by_file[rank.file]
    (first_rank, run) = saves.next_run(rank.file, limit, backlog) else continue
    found = if only_favored { saves.favored_rank(first_rank) else continue } else { first_rank }
    if best is some((best_rank, _)) and best_rank < found { continue }
    best = (found, run)
  }

  best?.1
}

// One request can serve several saves of its file.
pub fn Saves.note_issued(edit self, request: Int, run: Run) {
  edit saves = @by_file.get(run.file) else return
  old_ranks = saves.ranks(run.file)
  saves.note_issued(request, run)
  @refile(run.file, old_ranks)
}

// Returns the saves that end with this request, oldest first. If it failed, so have they.
pub fn Saves.note_ended(edit self, request: Int, run: Run, is_saved: Bool) -> List<Int> {
  edit saves = @by_file.get(run.file) else return []
  old_ranks = saves.ranks(run.file)
  ended = if is_saved { saves.note_saved(request) } else { saves.note_failed(request, run) }
  @refile(run.file, old_ranks)
  ended
}

// Brings a file's places up to date after its saves have changed.
fn Saves.refile(edit self, file: Int, old_ranks: Ranks) {
  if old_ranks.favored is some(rank) { _ = @favored.remove(rank) }
  if old_ranks.best is some(rank) {
    _ = @by_size.remove(rank)
    _ = @by_age.remove(rank.save)
  }

  saves = @by_file[file]
  ranks = saves.ranks(file)
  if ranks.favored is some(rank) { _ = @favored.add(rank) }
  if ranks.best is some(rank) {
    _ = @by_size.add(rank)
    _ = @by_age.put(rank.save, file)
  } else if saves.is_empty() {
    @by_file.swap_remove(file)
  }
}
