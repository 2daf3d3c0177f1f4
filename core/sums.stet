// Amounts under positive keys, and the total of those before any key. It's a Fenwick tree that
// keeps only the nodes that aren't zero, so the keys can rise forever.

pub type Key = Int where it > 0

pub type Sums {
  pub readonly total: Int = 0,
  // A node has the total for as many keys as the lowest bit of its own is worth, from that one on.
  nodes: Map<Int, Int> = Map(),
  highest: Int = 0,
}

pub fn Sums.new() -> Sums { Sums {} }

// A negative amount takes back what was added.
pub fn Sums.add(edit self, key: Key, amount: Int) {
  claim @total == old @total + amount

  if amount == 0 { return }
  @total += amount
  @highest = max(@highest, key)
  var at: Int = key
  while at > 0 {
    sum = (@nodes.get(at) else 0) + amount
    if sum == 0 { @nodes.swap_remove(at) } else { @nodes[at] = sum }
    at -= lowest_bit(at)
  }
}

pub fn Sums.total_before(self, key: Key) -> Int {
  var at: Int = key, sum = @total
  while at <= @highest {
    sum -= @nodes.get(at) else 0
    at += lowest_bit(at)
  }

  sum
}

fn lowest_bit(number: Int) -> Int { number & -number }
