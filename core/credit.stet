// How many blocks a writer can add to a disk with no pause. It comes back evenly while the writer
// rests. Here `full` is the most that it can be, which a rest of `rest_time` earns.
import ./allowance { Blocks }
import ./config { Config }

pub type Credit { blocks: F64 }

pub fn Credit.new(full: Blocks) -> Credit { Credit { blocks: F64(full) } }

pub spec fn Credit.left(self) -> Int { @blocks.to_int(0, 1 << 32) else 0 }

// The whole blocks that there would be after a rest.
pub spec fn Credit.left_after(self, rested: Duration, full: Blocks, config: Config) -> Int {
  opaque

  claim result <= full

  earned = F64(full) * (rested.float_seconds() / config.rest_time.float_seconds())
  min(@blocks + earned, F64(full)).to_int(0, 1 << 32) else 0
}

pub fn Credit.whole_blocks(self) -> Size {
  claim result == @left()

  @blocks.to_int(0, 1 << 32) else panic("credit is from 0 to full")
}

pub fn Credit.earn(edit self, rested: Duration, full: Blocks, config: Config) {
  claim @left() == (old self).left_after(rested, full, config)

  part = rested.float_seconds() / config.rest_time.float_seconds()
  @blocks = min(@blocks + F64(full) * part, F64(full))
}

// Pays for as many of the blocks as it can, and returns that count.
pub fn Credit.spend(edit self, blocks: Size) -> Size {
  claim result == min(blocks, (old self).left())

  paid = min(blocks, @whole_blocks())
  @blocks -= F64(paid)
  paid
}

pub fn Credit.lose(edit self) { @blocks = 0.0 }
