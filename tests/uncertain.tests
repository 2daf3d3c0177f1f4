// Answers for the questions that the model can't always settle.

pub type Maybe = no | maybe | yes

// The least and the most that a number can be.
pub data Bounds { least: Int = 0, most: Int = 0 }

pub fn Bounds.at_least(self, other: Bounds) -> Bounds {
  Bounds { least: max(@least, other.least), most: max(@most, other.most) }
}

pub fn Bounds.at_most(self, limit: Int) -> Bounds {
  Bounds { least: min(@least, limit), most: min(@most, limit) }
}

pub fn Bounds.less(self, blocks: Int) -> Bounds {
  Bounds { least: max(@least - blocks, 0), most: max(@most - blocks, 0) }
}
