// Some of one file's blocks, as a mask for each segment that has any.
import sorted { SortedMap }
import ./runs { Piece, Run }

pub type BlockSet { pub readonly masks: SortedMap<Int, u64>, pub readonly count: Size = 0 }

pub fn BlockSet.new() -> BlockSet { BlockSet { masks: SortedMap.new() } }

pub fn BlockSet.mask(self, index: Int) -> u64 { @masks.get(index) else 0 }

pub fn BlockSet.has_any(self, run: Run) -> Bool {
  run.pieces().any(piece => @mask(piece.index) & piece.mask() != 0)
}

pub fn BlockSet.add(edit self, index: Int, blocks: u64) {
  before = @mask(index)
  if blocks & ~before == 0 { return }
  @count += (blocks & ~before).count_ones()
  _ = @masks.put(index, before | blocks)
}

// Returns how many of the piece's blocks it had.
pub fn BlockSet.remove(edit self, piece: Piece) -> Size {
  edit mask = @masks.get(piece.index) else return 0
  removed = (mask & piece.mask()).count_ones()
  @count -= removed
  mask &= ~piece.mask()
  if mask == 0 { _ = @masks.remove(piece.index) }
  removed
}
