const settings = Config { allowance: 1, disks: [], small_save: 16 }

fn offer(blocks: Size, credit: Size) -> Offer {
  Offer { run: Run { file: 0, first: 100, count: blocks }, credit, small_credit: 16, owed: 0 }
}

test "a write is small only if it fits in both credits, and heavy unless it fits in its own" {
  expect offer(16, credit: 40).kind() == :small and offer(17, credit: 40).kind() == :on_credit
  expect offer(40, credit: 40).kind() == :on_credit and offer(41, credit: 40).kind() == :heavy
  expect offer(1, credit: 0).kind() == :heavy
}

test "whether a write streams doesn't depend on its group's credit" {
  credit = each(0, 16, 40)
  expect offer(17, credit).is_streaming(settings) and not offer(16, credit).is_streaming(settings)
}
