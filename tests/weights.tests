// Requests for saves are divided among groups by weight.
import pacer { Config, DiskConfig, File, GroupConfig, Pacer, Weight, Writer }

// Each writer is in the group with its number, and has no credit. Each request is for one block.
fn pacer_with(weights: [Weight]) -> Pacer {
  groups = weights.map(weight => GroupConfig { weight, credit: 0 })
  disks = [DiskConfig { guaranteed: 8192, max_request: 1 }].list()
  var layer = Pacer.new(Config { allowance: 131_072, block_size: 1, disks, groups })
  for id in 0..weights.size { layer.set_group(Writer { id }, id) }
  layer
}

fn Pacer.put(edit self, writer: Int, id: Int, blocks: Size) {
  written = @write(Writer { id: writer }, File { disk: 0, id }, 0, "x".repeat(blocks), 0s)
  expect written.blocks == blocks
}

fn Pacer.save(edit self, writer: Int, id: Int) {
  _ = @begin_save(Writer { id: writer }, File { disk: 0, id }, 0s)
}

// Completes some requests, each as soon as it's issued, and returns their files.
fn Pacer.work(edit self, requests: Size) -> List<Int> {
  List.filled_by(requests, _ => {
    request = @next_request(0, 0s) else panic("a save has blocks left")
    @complete(request, :saved, 0s)
    request.file.id
  })
}

test "a group that begins to save late gets its part, and has saved up no turns" {
  var layer = pacer_with([3, 1])
  for id in 0..2 { layer.put(id, id, 400) }
  layer.save(0, 0)
  _ = layer.work(200)
  layer.save(1, 1)
  expect 23 <= layer.work(100).count(file => file == 1) <= 27
}

test "a group saves up no turns while its blocks wait for a request with their old contents" {
  var layer = pacer_with([1, 1])
  layer.put(1, 1, 1)
  older = layer.next_request(0, 0s) else panic("the block is ready")
  for (id, blocks) in [(0, 400), (1, 1)] {
    layer.put(id, id, blocks)
    layer.save(id, id)
  }

  expect layer.work(200).all(file => file == 0)
  layer.complete(older, :saved, 0s)
  layer.put(1, 2, 400)
  layer.save(1, 2)
  expect layer.work(100).chunks(2).all(files => files.count(file => file == 0) == 1)
}

test "a request counts for the group whose turn it was, even if it serves another's save" {
  var layer = pacer_with([1, 1, 2])
  for id in 0..2 { layer.put(0, id, 400) }
  for (writer, file) in [(0, 0), (1, 0), (2, 1)] { layer.save(writer, file) }
  expect layer.work(100).count(file => file == 0) == 50
}

test "a forgotten writer's save stays in its group" {
  var layer = pacer_with([3, 1])
  for id in 0..2 {
    layer.put(id, id, 400)
    layer.save(id, id)
  }

  _ = layer.forget_writer(Writer { id: 0 })
  layer.set_group(Writer { id: 0 }, 1)
  expect layer.work(100).count(file => file == 0) == 75
}

test "the oldest save's turns count for no group, and get it past any weight" {
  var layer = pacer_with([1, 1000])
  for id in 0..2 {
    layer.put(id, id, 400)
    layer.save(id, id)
  }

  expect layer.work(90).count(file => file == 0) == 10
}
