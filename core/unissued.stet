// The blocks that one file's saves have yet to issue, each listed under the first save that needs
// it. One request can take blocks from any of those lists.
import sorted { SortedMap, SortedSet }
import ./block_set { BlockSet }
import ./runs { Piece, Run }
import ./sums { Sums }

pub type Unissued {
  // It has just the saves that have any listed.
  pub readonly by_save: SortedMap<Int, BlockSet> = SortedMap.new(),
  // Most files have one save at a time, so the list that's added when there's no other is simply
  // counted. The rest are also found by their segments' indexes, and summed by how much later they
  // are.
  first_save: Int = 0,
  first_count: Size = 0,
  later_by_segment: SortedSet<(Int, Int)> = SortedSet.new(),
  later_counts: Sums = Sums.new(),
}

pub fn Unissued.new() -> Unissued { Unissued {} }

// Each save has to be later than the last.
pub fn Unissued.add(edit self, save: Int, take blocks: BlockSet) {
  if blocks.count == 0 { return }
  if @by_save.is_empty() {
    @first_save = save
  } else {
    for (index, _) in blocks.masks.pairs() { _ = @later_by_segment.add((index, save)) }
  }

  @count(save, blocks.count)
  _ = @by_save.put(save, blocks)
}

// How many blocks a save has left to issue, including those that are listed under earlier ones.
pub fn Unissued.left_for(self, save: Int) -> Size {
  if save < @first_save { return 0 }
  @first_count + @later_counts.total_before(save - @first_save + 1)
}

// Removes a run's blocks, and returns the oldest save that had any of them.
pub fn Unissued.remove_run(edit self, run: Run) -> Int {
  var oldest = Int.max_value()
  for piece in run.pieces() {
    var save = @first_save, left = piece.count
    loop {
      removed = @remove_piece(save, piece)
      if removed > 0 { oldest = min(oldest, save) }
      left -= removed
      if left == 0 { break }
      save = @later_in_segment(piece.index, save) else panic("a save needs each block of the run")
    }
  }

  oldest
}

fn Unissued.later_in_segment(self, index: Int, after: Int) -> Int? {
  (found, save) = try @later_by_segment.iter().greater_than((index, after)).next()
  if found == index { save } else { none }
}

fn Unissued.remove_piece(edit self, save: Int, piece: Piece) -> Size {
  edit blocks = @by_save.get(save) else return 0
  removed = blocks.remove(piece)
  if blocks.mask(piece.index) == 0 { _ = @later_by_segment.remove((piece.index, save)) }
  if blocks.count == 0 { _ = @by_save.remove(save) }
  @count(save, -removed)
  removed
}

// Removes and returns the newest list, unless it's for a save before this one.
pub fn Unissued.take_newest(edit self, from: Int) -> BlockSet? {
  save = (try @by_save.last()).key
  if save < from { return none }
  blocks = @by_save.remove(save) else panic("it's the last")
  for (index, _) in blocks.masks.pairs() { _ = @later_by_segment.remove((index, save)) }
  @count(save, -blocks.count)
  blocks
}

fn Unissued.count(edit self, save: Int, more: Int) {
  if save == @first_save {
    @first_count += more
  } else {
    @later_counts.add(save - @first_save, more)
  }
}
