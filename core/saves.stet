// The saves that are in progress on one disk, and whose turn it is.
import sorted { SortedMap, SortedSet }
import ./backlog { Backlog }
import ./file_saves { Among, FileSaves, Rank }
import ./groups { Group }
import ./rota { Rota }
import ./runs { Run }

// A group's smallest save goes first, but after this many requests have passed the oldest, it gets
// one.
const max_overtakes = 8

pub type Saves {
  by_file: Map<Int, FileSaves> = Map(),
  // For each group, its best rank in each file where it has blocks to issue. The groups that have
  // any are in the rota.
  by_group: List<SortedSet<Rank>>,
  rota: Rota,
  // Each file that has blocks to issue, by the id of its oldest such save.
  by_age: SortedMap<Int, Int> = SortedMap.new(),
  overtakes: Size = 0,
  // The best rank of each file's favored saves. Those get every other request, not counting the
  // oldest save's.
  favored: SortedSet<Rank> = SortedSet.new(),
  is_favored_turn: Bool = true,
}

pub fn Saves.new(group_count: Size) -> Saves {
  Saves { by_group: List.filled_by(group_count, _ => SortedSet.new()), rota: Rota.new(group_count) }
}

pub fn Saves.is_empty(self) -> Bool { @by_file.is_empty() }

pub fn Saves.has_file(self, file: Int) -> Bool { @by_file.has(file) }

pub fn Saves.file_count(self) -> Size { @by_file.size }

pub spec fn Saves.is_saving(self, file: Int) -> Bool { @by_file.has(file) }

// Returns false if the file has nothing to wait for. Each id has to be higher than the last. The
// save is favored if it has at most `favored_up_to` blocks to issue.
pub fn Saves.begin(
  edit self,
  id: Int,
  file: Int,
  group: Group,
  favored_up_to: Size?,
  requests: [Int],
  backlog: Backlog,
) -> Bool {
  @withdraw(file)
  edit saves = @by_file.get_or_insert_by(file, () => FileSaves.new(file, backlog))
  saves.begin(id, group, requests)
  if saves.is_empty() {
    @by_file.swap_remove(file)
    return false
  }

  if favored_up_to is some(most) { saves.favor_if_small(id, most) }
  @refile(file)
  true
}

pub fn Saves.note_dirtied(edit self, file: Int, index: Int, blocks: u64) {
  if edit @by_file.get(file) is some(saves) { saves.note_dirtied(index, blocks) }
}

// Chooses a run of at most `limit` ready blocks, each of which some save of its file needs.
pub fn Saves.choose(edit self, limit: Size, backlog: Backlog) -> Run? {
  claim if result is some(run) { @is_saving(run.file) }
  claim identical(@by_file, old @by_file)

  oldest = try @by_age.first()
  if @overtakes >= max_overtakes
      and @by_file[oldest.value].next_run(oldest.value, limit, backlog) is some((save, run))
      and save == oldest.key {
    @overtakes = 0
    return run
  }

  favored = if @is_favored_turn {
    smallest_run(@by_file, @favored, :favored, limit, backlog)
  } else {
    none
  }

  run = try (favored else @rota.take_turn(
    group => smallest_run(@by_file, @by_group[group], :group(group), limit, backlog)
  ))
  @is_favored_turn = favored is none
  is_for_oldest = run.file == oldest.value and @by_file[run.file].is_for_oldest(run)
  @overtakes = if is_for_oldest { 0 } else { @overtakes + 1 }
  run
}

// A file's run may be for a later save than its best, so the first that's found needn't win.
fn smallest_run(
  by_file: Map<Int, FileSaves>,
  ranks: SortedSet<Rank>,
  among: Among,
  limit: Size,
  backlog: Backlog,
) -> Run? {
  claim if result is some(run) { by_file.has(run.file) }

  var best: (Rank, Run)? = none
  for rank in ranks.iter() {
    if best is some((best_rank, _)) and best_rank < rank { break }
    saves = by_file[rank.file]
    (first_ready, run) = saves.next_run(rank.file, limit, backlog) else continue
    found = saves.rank_among(among, first_ready, rank.file) else continue
    if best is some((best_rank, _)) and best_rank < found { continue }
    best = (found, run)
  }

  best?.1
}

// One request can serve several saves of its file.
pub fn Saves.note_issued(edit self, request: Int, run: Run) {
  @withdraw(run.file)
  edit saves = @by_file.get(run.file) else return
  saves.note_issued(request, run)
  @refile(run.file)
}

// Returns the saves that end with this request, oldest first. If it failed, so have they.
pub fn Saves.note_ended(edit self, request: Int, run: Run, is_saved: Bool) -> List<Int> {
  // A request that's saved changes no rank, since it ends only saves with nothing left to issue.
  if not is_saved { @withdraw(run.file) }
  edit saves = @by_file.get(run.file) else return []
  ended = if is_saved { saves.note_saved(request) } else { saves.note_failed(request, run) }
  if saves.is_empty() { @by_file.swap_remove(run.file) } else if not is_saved { @refile(run.file) }

  ended
}

// Ends all of a file's saves, and returns them, oldest first.
pub fn Saves.discard(edit self, file: Int) -> List<Int> {
  @withdraw(file)
  saves = @by_file.swap_remove(file) else return []
  saves.end_all()
}

// Takes a file out of its places, before its saves change.
fn Saves.withdraw(edit self, file: Int) {
  saves = @by_file.get(file) else return
  oldest = saves.oldest() else return
  _ = @by_age.remove(oldest)
  if saves.rank_among(:favored, oldest, file) is some(rank) { _ = @favored.remove(rank) }
  for members in saves.by_group {
    group = members.group
    rank = saves.first_rank(members.ids, oldest, file) else continue
    _ = @by_group[group.number].remove(rank)
    if @by_group[group.number].is_empty() { @rota.leave(group) }
  }
}

// Puts it back once they have.
fn Saves.refile(edit self, file: Int) {
  saves = @by_file[file]
  oldest = saves.oldest() else return
  _ = @by_age.put(oldest, file)
  if saves.rank_among(:favored, oldest, file) is some(rank) { _ = @favored.add(rank) }
  for members in saves.by_group {
    group = members.group
    rank = saves.first_rank(members.ids, oldest, file) else continue
    if @by_group[group.number].is_empty() { @rota.enter(group) }
    _ = @by_group[group.number].add(rank)
  }
}
