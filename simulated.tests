fn request(first_block: Int, blocks: Size) -> Request {
  Request { id: first_block, file: File { disk: 0, id: 0 }, first_block, blocks }
}

test "requests queue up, and only one that doesn't follow on has to seek" {
  var disk = Disk.new(Model { blocks_per_second: 1000, seek: 8ms })
  for first in [0, 10, 50] { disk.submit(request(first, 10), 0s) }
  for (first, ends) in [(0, 18ms), (10, 28ms), (50, 46ms)] {
    expect disk.next_end() == ends and disk.take_ended(ends - 1us) is none
    expect disk.take_ended(ends) == request(first, 10)
  }

  expect disk.next_end() is none and disk.requests == 3 and disk.seeks == 2
}

test "stalls hold work up, even if they're out of order and overlap" {
  stalls = [Stall { from: 2s, until: 4s }, Stall { from: 1s, until: 3s }]
  (start, ends) = each((0s, 1s), (500ms, 4500ms), (2s, 5s), (4s, 5s))
  var disk = Disk.new(Model { blocks_per_second: 1000, stalls })
  disk.submit(request(0, 1000), start)
  expect disk.next_end() == ends
}
