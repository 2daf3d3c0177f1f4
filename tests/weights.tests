// Requests for saves are divided among groups by weight.
import pacer { Config, DiskConfig, GroupConfig, Pacer, Weight }
import ./calls { complete_next, file, filler, issue, put, save, writer }

// Each writer is in the group with its number, and has no credit. Each request is for one block.
fn pacer_with(weights: [Weight]) -> Pacer {
  groups = weights.map(weight => GroupConfig { weight, credit: 0 })
  disks = [DiskConfig { guaranteed: 8192, max_request: 1 }].list()
  var layer = Pacer.new(Config { allowance: 131_072, block_size: 1, disks, groups })
  for id in 0..weights.size { layer.set_group(writer(id), id) }
  layer
}

// Completes some requests, each as soon as it's issued, and returns their files.
fn Pacer.next_files(edit self, requests: Size) -> List<Int> {
  List.filled_by(requests, _ => complete_next(edit self))
}

test "a group that begins to save late gets its part, and has saved up no turns" {
  var layer = pacer_with([3, 1])
  for id in 0..2 { put(edit layer, writer(id), file(id), 0, filler(400)) }
  save(edit layer, writer(0), file(0))
  _ = layer.next_files(200)
  save(edit layer, writer(1), file(1))
  expect 23 <= layer.next_files(100).count(id => id == 1) <= 27
}

test "a group saves up no turns while its blocks wait for a request with their old contents" {
  var layer = pacer_with([1, 1])
  put(edit layer, writer(1), file(1), 0, filler(1))
  older = issue(edit layer)
  for (id, blocks) in [(0, 400), (1, 1)] {
    put(edit layer, writer(id), file(id), 0, filler(blocks))
    save(edit layer, writer(id), file(id))
  }

  expect layer.next_files(200).all(id => id == 0)
  layer.complete(older, :saved, 0s)
  put(edit layer, writer(1), file(2), 0, filler(400))
  save(edit layer, writer(1), file(2))
  expect layer.next_files(100).chunks(2).all(files => files.count(id => id == 0) == 1)
}

test "a request counts for the group whose turn it was, even if it serves another's save" {
  var layer = pacer_with([1, 1, 2])
  for id in 0..2 { put(edit layer, writer(0), file(id), 0, filler(400)) }
  for (saver, id) in [(0, 0), (1, 0), (2, 1)] { save(edit layer, writer(saver), file(id)) }
  expect layer.next_files(100).count(id => id == 0) == 50
}

test "a forgotten writer's save stays in its group" {
  var layer = pacer_with([3, 1])
  for id in 0..2 {
    put(edit layer, writer(id), file(id), 0, filler(400))
    save(edit layer, writer(id), file(id))
  }

  _ = layer.forget_writer(writer(0))
  layer.set_group(writer(0), 1)
  expect layer.next_files(100).count(id => id == 0) == 75
}

test "the oldest save's turns count for no group, and get it past any weight" {
  var layer = pacer_with([1, 1000])
  for id in 0..2 {
    put(edit layer, writer(id), file(id), 0, filler(400))
    save(edit layer, writer(id), file(id))
  }

  expect layer.next_files(90).count(id => id == 0) == 10
}
