// Blocks 60 to 199 are usable.
fn usable(index: Int) -> u64 {
  match index {
    0 => marks.span(60, 4)
    1 | 2 => u64.max_value()
    3 => marks.span(0, 8)
    else => 0
  }
}

test "a run grows across segments in both directions" {
  expect around(1, each(60, 128, 199), 500, usable) == Run { file: 1, first: 60, count: 140 }
}

test "a limit cuts a run short, but never cuts off its seed" {
  expect around(1, 128, 100, usable) == Run { file: 1, first: 92, count: 100 }
  expect around(1, 199, 1, usable) == Run { file: 1, first: 199, count: 1 }
}

test "a seed that isn't usable has no run, even beside one" {
  expect around(1, each(59, 200), 500, usable).count == 0
}

test "a run's pieces cover it exactly" (first: u8, count: u8) {
  var at = Int(first)
  for piece in (Run { file: 0, first, count }).pieces() {
    expect piece.index * 64 + piece.offset == at and piece.mask().count_ones() == piece.count
    at += piece.count
  }

  expect at == Int(first) + count
}
