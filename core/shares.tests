fn two_disks() -> Allowance {
  Allowance.new(1200, [100, 100], 0) else panic("the guarantees fit")
}

test "each disk gets its guarantee, and the spare goes by speed" {
  var limits: List<Blocks> = [0, 0]
  divide(edit limits, [300.0, 100.0], [0, 0], two_disks())
  expect limits == [850, 350]
}

test "a limit that has to shrink follows the disk's blocks down" {
  var allowance = two_disks(), limits: List<Blocks> = [600, 600]
  allowance.charge(1, 560, 600, false)
  divide(edit limits, [300.0, 100.0], [0, 0], allowance)
  expect limits == [850, 600]
  allowance.release(1, 160)
  divide(edit limits, [300.0, 100.0], [0, 0], allowance)
  expect limits == [850, 450]
  allowance.release(1, 400)
  divide(edit limits, [300.0, 100.0], [0, 0], allowance)
  expect limits == [850, 350]
}

test "a slow disk's part is enough for its bad blocks, up to an even part of the spare" {
  (bad_blocks, limit) = each((200, 350), (400, 500), (900, 600))
  var limits: List<Blocks> = [0, 0]
  divide(edit limits, [300.0, 100.0], [0, bad_blocks], two_disks())
  expect limits == [850, limit]
}
