// Discarding a deleted file. Blocks are one byte each, so a text can stand for a row of them.
import pacer {
  Config, DiskConfig, File, FinishedSave, Outcome, Pacer, Request, Tally, Writer, Written,
}
import ./calls {
  complete_next, expect_finished, file, filler, issue, put, text_of, two_small_disks,
}

const a = Writer { id: 1 }
const b = Writer { id: 2 }
const c = Writer { id: 3 }
const d = Writer { id: 4 }
const e = Writer { id: 5 }
const f = Writer { id: 6 }

fn pacer_with(disks: List<DiskConfig> = [DiskConfig { guaranteed: 64 }]) -> Pacer {
  allowance = disks.sum(disk => Int(disk.guaranteed))
  Pacer.new(Config { allowance, disks, block_size: 1, small_save: 16 })
}

// The file's id, the first block and the contents.
fn Pacer.describe(self, request: Request) -> Text {
  "{request.file.id} at {request.first_block}: {text_of(self, request)}"
}

// Expects the disk to get just one more request.
fn Pacer.issue_only(edit self, description: Str, now: Duration = 0s) -> Request {
  request = issue(edit self, now)
  expect @describe(request) == description and @next_request(0, now) is none
  request
}

test "a discarded file's blocks are gone, and another file's are flushed" {
  var layer = pacer_with()
  put(edit layer, a, file(1), 0, "aaaaaaaaaa")
  put(edit layer, b, file(2), 0, "bbbb")
  expect layer.discard(file(1), 0s) == 10 and layer.unsaved() == 4
  expect layer.read(file(1), 0) is none
  expect layer.discard(file(1), 0s) == 0 and layer.discard(file(9), 0s) == 0
  _ = layer.issue_only("2 at 0: bbbb")
  expect layer.waits()[a].blocks_written == 10
}

test "its room is free for other writes, but a pause is still binding" {
  var layer = pacer_with()
  blocks = "x".repeat(16)
  for at, writer in [a, b, c, d] { put(edit layer, writer, file(at + 1), 0, blocks) }
  expect layer.write(e, file(5), 0, blocks, 0s) == Written { blocks: 0, pause: 1ms }
  expect layer.discard(file(2), 0s) == 16
  expect layer.write(e, file(5), 0, blocks, 0s) == Written { blocks: 0, pause: 1ms }
  expect layer.write(f, file(6), 0, blocks, 0s) == Written { blocks: 16, pause: 0s }
  expect layer.unsaved() == 64
}

test "its failed blocks go too, and are never retried" {
  var layer = pacer_with()
  put(edit layer, a, file(1), 0, "aaaaaaaa")
  layer.complete(issue(edit layer), :failed, 10ms)
  put(edit layer, a, file(1), 0, "AAA", 10ms)
  expect layer.unsaved() == 11 and layer.next_retry(0) == 1010ms
  expect layer.discard(file(1), 20ms) == 11
  expect layer.unsaved() == 0 and layer.next_retry(0) is none and layer.next_request(0, 2s) is none
}

test "its saves fail at once, oldest first, and another file's goes on" {
  var layer = pacer_with()
  put(edit layer, a, file(1), 0, "aaaaaaaa")
  put(edit layer, b, file(2), 0, "bbbb")
  saves = [a, c].map(writer => (writer, layer.begin_save(writer, file(1), 0s)))
  other = layer.begin_save(b, file(2), 0s)
  expect layer.discard(file(1), 30ms) == 8
  for (writer, id) in saves {
    expect layer.next_finished_save()
      == FinishedSave { id, writer, file: file(1), outcome: :failed }
    expect layer.waits()[writer].saves == Tally { count: 1, total: 30ms, longest: 30ms }
  }

  expect_finished(edit layer, [layer.begin_save(a, file(1), 30ms)], :saved)
  request = layer.issue_only("2 at 0: bbbb", 30ms)
  expect layer.next_finished_save() is none
  layer.complete(request, :saved, 30ms)
  expect_finished(edit layer, [other], :saved)
}

test "its id can be used again at once, for a file that starts empty" {
  var layer = pacer_with()
  put(edit layer, a, file(1), 0, "aaaaaaaa")
  _ = layer.discard(file(1), 0s)
  put(edit layer, b, file(1), 2, "bb")
  save = layer.begin_save(b, file(1), 0s)
  layer.complete(layer.issue_only("1 at 2: bb"), :saved, 0s)
  expect_finished(edit layer, [save], :saved)
  expect layer.unsaved() == 0
}

test "a new file's save doesn't fail at once because the discarded one's kept failing" {
  var layer = Pacer.new(two_small_disks)
  put(edit layer, a, file(1), 0, "a")
  for _ in 0..2 {
    failing = layer.begin_save(a, file(1), 0s)
    layer.complete(issue(edit layer), :failed, 0s)
    expect_finished(edit layer, [failing], :failed)
  }

  expect layer.discard(file(1), 100ms) == 1
  put(edit layer, a, file(1), 0, "A", 100ms)
  save = layer.begin_save(a, file(1), 100ms)
  layer.complete(layer.issue_only("1 at 0: A", 100ms), :saved, 100ms)
  expect_finished(edit layer, [save], :saved)
  expect layer.next_retry(0) is none
}

test "a request continues the last, even a save's, but not into a new file with its id" {
  is_discarded = each(false, true)
  var layer = pacer_with([DiskConfig { guaranteed: 4096, max_request: 64 }])
  put(edit layer, a, file(1), 0, filler(64))
  _ = layer.begin_save(a, file(1), 0s)
  _ = complete_next(edit layer)
  if is_discarded { _ = layer.discard(file(1), 0s) }
  for id in [2, 1] { put(edit layer, a, file(id), 64, filler(64)) }
  expect complete_next(edit layer) == if is_discarded { 2 } else { 1 }
}

test "the same id on another disk is another file" {
  var layer = Pacer.new(two_small_disks)
  other = File { disk: 1, id: 1 }
  put(edit layer, a, file(1), 0, "aaaaa")
  expect layer.write(a, other, 0, "1234567", 0s).blocks == 7
  expect layer.discard(file(1), 0s) == 5 and layer.unsaved() == 7
  for block, byte in "1234567".bytes { expect layer.read(other, block) == [byte][..] }
}

test "nobody goes on waiting for it because it was held back" {
  var layer = pacer_with([DiskConfig { guaranteed: 4096, max_request: 1 }])
  put(edit layer, a, file(1), 0, "aaaa")
  put(edit layer, b, file(2), 0, "b".repeat(100))
  _ = layer.begin_save(b, file(2), 0s)
  for at in 0..50 {
    layer.complete(issue(edit layer, 100ms * at), :saved, 100ms * (at + 1))
  }

  blocks = "x".repeat(17)
  expect layer.write(c, file(3), 0, blocks, 5s).blocks == 0
  expect layer.discard(file(1), 5s) == 4
  expect layer.write(d, file(4), 0, blocks, 5s) == Written { blocks: 17, pause: 0s }
}

test "a writer keeps its credit, even if its save has waited long on a full disk" {
  var layer = pacer_with()
  for at, writer in [a, b, c, d] { put(edit layer, writer, file(at + 1), 0, "x".repeat(16)) }
  save = layer.begin_save(a, file(1), 0s)
  expect layer.discard(file(1), 10s) == 16
  expect_finished(edit layer, [save], :failed)

  // Only the reserve is free, so it takes credit to get in.
  expect layer.write(a, file(5), 0, "x".repeat(16), 10s) == Written { blocks: 16, pause: 0s }
}

test "a request that's out keeps its contents and its room until it ends, and isn't retried" {
  var layer = pacer_with()
  put(edit layer, a, file(1), 0, "aaaaaaaa")
  request = issue(edit layer)
  put(edit layer, a, file(1), 6, "AAA")
  save = layer.begin_save(a, file(1), 0s)
  expect layer.discard(file(1), 0s) == 3 and layer.unsaved() == 8
  expect_finished(edit layer, [save], :failed)
  for block in 0..9 { expect layer.read(file(1), block) is none }
  expect layer.discard(file(1), 0s) == 0

  for id in 10..90 { _ = layer.write(Writer { id }, file(2), id, "b", 0s) }
  expect layer.unsaved() == 64 and layer.describe(request) == "1 at 0: aaaaaaaa"
  layer.complete(request, each(Outcome.all), 0s)
  expect layer.unsaved() == 56 and layer.next_retry(0) is none
  expect issue(edit layer, 2s).file == file(2) and layer.next_request(0, 2s) is none
}

test "a new file waits for that request only to write the same blocks, and doesn't fail with it" {
  var layer = pacer_with()
  put(edit layer, a, file(1), 0, "aaaa")
  stale = issue(edit layer)
  _ = layer.discard(file(1), 0s)
  expect_finished(edit layer, [layer.begin_save(b, file(1), 0s)], :saved)

  put(edit layer, b, file(1), 4, "bb")
  apart = layer.begin_save(b, file(1), 0s)
  put(edit layer, b, file(1), 2, "BB")
  overlapping = layer.begin_save(b, file(1), 0s)
  layer.complete(layer.issue_only("1 at 4: bb"), :saved, 0s)
  expect_finished(edit layer, [apart], :saved)
  expect layer.next_request(0, 0s) is none

  layer.complete(stale, each(Outcome.all), 0s)
  expect layer.next_finished_save() is none
  expect layer.read(file(1), 1) is none and layer.read(file(1), 2) == "B".bytes
  layer.complete(layer.issue_only("1 at 2: BB"), :saved, 0s)
  expect_finished(edit layer, [overlapping], :saved)
  expect layer.unsaved() == 0
}

// Each request takes 100 ms. As it ends, a heavy writer has just begun to save another frame.
test "heavy writers' saves can't keep a file unsaved by being discarded before their requests end" {
  cancelled_after = each(0ms, 50ms, 100ms)
  var layer = pacer_with([DiskConfig { guaranteed: 4096, queue_depth: 1 }])
  var now = 0s, out: Request? = none
  put(edit layer, a, file(1), 0, "log")
  while layer.read(file(1), 0) is not none {
    expect now < 30s
    _ = layer.write(b, file(2), 0, "b".repeat(17), now)
    _ = layer.begin_save(b, file(2), now)
    if out is some(request) { layer.complete(request, :saved, now) }
    out = issue(edit layer, now)
    _ = layer.discard(file(2), now + cancelled_after)
    now += 100ms
  }
}

test "a discarded save that got no request has had the disk until then, and no longer" {
  (lasts, blocks) = each((1ms, 17), (1s, 0))
  var layer = pacer_with([DiskConfig { guaranteed: 4096, queue_depth: 1 }]), now = 1s
  for id in [10, 11] { put(edit layer, a, file(id), 0, "old") }
  put(edit layer, a, file(1), 0, "log")

  // Each older file takes two seconds, and a save that takes no time then passes the log.
  for _ in 0..2 {
    slow = issue(edit layer, now)
    for id in [2, 3] { put(edit layer, b, file(id), 0, "b", now) }
    _ = layer.begin_save(b, file(2), now)
    _ = layer.discard(file(2), now + lasts)
    now += 2s
    _ = layer.begin_save(b, file(3), now)
    layer.complete(slow, :saved, now)
    layer.complete(issue(edit layer, now), :saved, now)
  }

  expect layer.write(c, file(4), 0, "c".repeat(17), now).blocks == blocks
}
