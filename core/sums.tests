test "the totals are those of a plain list, and nothing is left once it's all taken back" (
  start: u32,
  entries: List<(u8, u8)>,
) {
  first = Int(start) + 1
  var sums = Sums.new()
  for (offset, amount) in entries { sums.add(first + offset, amount) }
  for offset in 0..=256 {
    before = entries.filter(entry => entry.0 < offset)
    expect sums.total_before(first + offset) == before.sum(entry => Int(entry.1))
  }

  for (offset, amount) in entries { sums.add(first + offset, -Int(amount)) }
  expect sums.total == 0 and sums.nodes.is_empty()
}
