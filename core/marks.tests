test "a block changed during its flush is held back, and then flushed again" {
  var marks = Marks {}
  marks.change(0b11)
  marks.start_flush(0b11)
  marks.change(0b10)
  expect marks.ready() == 0
  marks.end_flush(0b11, true)
  expect marks.unsaved() == 0b10 and marks.ready() == 0b10
}

fn is_set(mask: u64, at: Int) -> Bool { 0 <= at < 64 and (mask >> at) & 1 == 1 }

fn plain_run(mask: u64, from: Int, step: Int) -> Int {
  var length = 0
  while is_set(mask, from + step * length) { length += 1 }
  length
}

fn check_runs(mask: u64) {
  lengths = List.filled_by(64, at => plain_run(mask, at, 1))
  for at in 0..64 {
    expect run_up(mask, at) == lengths[at] and run_down(mask, at) == plain_run(mask, at, -1)
  }

  if mask == 0 { return }
  (rank, start) = best_run(mask)
  expect 1 << rank <= (lengths.max() else 0) < 2 << rank
  expect lengths.find_where(length => length >= 1 << rank) == start
}

test "runs are measured as they would be one bit at a time" (a: u64, b: u64) {
  check_runs(a)
  check_runs(a | b)
}

test "every span is one run" {
  for from in 0..64 {
    for count in 1..=64 - from {
      mask = span(from, count)
      expect mask.count_ones() == count and plain_run(mask, from, 1) == count
      expect best_run(mask) == (count.bit_width() - 1, from)
    }
  }
}
