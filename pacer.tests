import ./tests/calls { expect_finished, issue, put, text_of, two_small_disks }

const artist = Writer { id: 1 }
const render = Writer { id: 2 }
const scene = File { disk: 0, id: 1 }
const frame = File { disk: 0, id: 2 }

// Its blocks are one byte each, so a text can stand for a row of them.
fn small_pacer(allowance: config.Positive = 8) -> Pacer {
  Pacer.new(Config { allowance, block_size: 1, disks: [DiskConfig { guaranteed: allowance }] })
}

// Issues a request, and returns its contents.
fn Pacer.issue_text(edit self, now: Duration = 0s) -> Text {
  request = issue(edit self, now)
  text_of(self, request)
}

test "guarantees that don't fit the allowance are refused" {
  disks = List.filled(3, DiskConfig { guaranteed: 4 })
  expect Pacer.new(Config { allowance: 11, disks }) fails :guarantees_exceed_allowance
}

test "part of a block is refused" {
  var pacer =
    Pacer.new(Config { allowance: 4, block_size: 2, disks: [DiskConfig { guaranteed: 4 }] })
  expect pacer.write(artist, scene, 0, "abc", 0s) fails :partial_block
  expect pacer.unsaved() == 0
}

test "a block can be read until it's saved" {
  var pacer = small_pacer()
  put(edit pacer, artist, scene, 5, "ab")
  request = issue(edit pacer)
  expect request.first_block == 5 and text_of(pacer, request) == "ab"
  expect pacer.read(scene, 6) == "b".bytes and pacer.read(frame, 6) is none
  pacer.complete(request, :saved, 0s)
  expect pacer.read(scene, 6) is none and pacer.unsaved() == 0
}

test "a block changed during its flush stays unsaved, and the request keeps the old contents" {
  var pacer = small_pacer()
  put(edit pacer, artist, scene, 0, "abc")
  request = issue(edit pacer)
  put(edit pacer, artist, scene, 1, "X")
  expect text_of(pacer, request) == "abc" and pacer.unsaved() == 4
  expect pacer.next_request(0, 0s) is none
  pacer.complete(request, :saved, 0s)
  expect pacer.read(scene, 1) == "X".bytes and pacer.issue_text() == "X"
}

test "a request can't be completed twice" {
  var pacer = small_pacer()
  put(edit pacer, artist, scene, 0, "a")
  request = issue(edit pacer)
  pacer.complete(request, :saved, 0s)
  put(edit pacer, artist, scene, 0, "b")
  _ = issue(edit pacer)
  expect pacer.complete(request, :saved, 0s) fails :unknown_request
  expect pacer.request_block(request, 0) fails :unknown_request
  expect pacer.unsaved() == 1
}

test "failed blocks rest while others go on, and are tried again with their newest contents" {
  var pacer = small_pacer()
  put(edit pacer, artist, scene, 0, "ab")
  pacer.complete(issue(edit pacer), :failed, 0s)
  put(edit pacer, artist, scene, 1, "X")
  put(edit pacer, artist, frame, 0, "f")
  expect pacer.issue_text() == "f"
  expect pacer.next_retry(0) == 1s and pacer.next_request(0, 999ms) is none
  expect pacer.issue_text(1s) == "aX" and pacer.unsaved() == 3
}

test "a file with nothing unsaved is saved at once" {
  var pacer = small_pacer()
  id = pacer.begin_save(artist, scene, 0s)
  expect pacer.next_finished_save()
    == FinishedSave { id, writer: artist, file: scene, outcome: :saved }
  expect pacer.next_finished_save() is none
}

test "a save goes before a longer run, and doesn't wait for later writes" {
  var pacer = small_pacer()
  put(edit pacer, artist, frame, 0, "ffff")
  put(edit pacer, artist, scene, 0, "a")
  id = pacer.begin_save(artist, scene, 0s)
  put(edit pacer, artist, scene, 1, "b")
  request = issue(edit pacer)
  expect text_of(pacer, request) == "a" and pacer.next_request(0, 0s) is none
  expect pacer.next_finished_save() is none
  pacer.complete(request, :saved, 0s)
  expect pacer.next_finished_save()
    == FinishedSave { id, writer: artist, file: scene, outcome: :saved }
  expect pacer.issue_text() == "ffff"
}

test "a save reports a failure, and the next one tries again at once" {
  var pacer = small_pacer()
  put(edit pacer, artist, scene, 0, "a")
  for outcome in [Outcome.failed, :saved] {
    id = pacer.begin_save(artist, scene, 0s)
    pacer.complete(issue(edit pacer), outcome, 0s)
    expect pacer.next_finished_save() == FinishedSave { id, writer: artist, file: scene, outcome }
  }
}

test "a save that's retried for the first time gets a request at once, within the retry's delay" {
  var pacer = small_pacer()
  put(edit pacer, artist, scene, 0, "abcdefgh")
  for (now, outcome) in [(0ms, Outcome.failed), (20ms, Outcome.saved)] {
    id = pacer.begin_save(artist, scene, now)
    request = issue(edit pacer, now)
    expect text_of(pacer, request) == "abcdefgh"
    pacer.complete(request, outcome, now + 10ms)
    expect pacer.next_finished_save() == FinishedSave { id, writer: artist, file: scene, outcome }
  }
}

test "once a retry has failed too, a save fails at once until the blocks have rested" {
  var pacer = small_pacer()
  put(edit pacer, artist, scene, 0, "a")
  for _ in 0..2 {
    _ = pacer.begin_save(artist, scene, 0s)
    pacer.complete(issue(edit pacer), :failed, 0s)
    expect pacer.next_finished_save()?.outcome == :failed
  }

  id = pacer.begin_save(artist, scene, 999ms)
  expect pacer.next_finished_save()
    == FinishedSave { id, writer: artist, file: scene, outcome: :failed }
  expect pacer.waits()[artist].saves.count == 3 and pacer.read(scene, 0) == "a".bytes
  expect pacer.next_request(0, 999ms) is none and pacer.next_retry(0) == 1s

  _ = pacer.begin_save(artist, scene, 1s)
  pacer.complete(issue(edit pacer, 1s), :saved, 1s)
  expect pacer.next_finished_save()?.outcome == :saved
}

test "saves that overlap and fail together aren't retries" {
  var pacer = Pacer.new(two_small_disks)
  put(edit pacer, artist, scene, 0, "a")
  saves = [artist, render].map(writer => pacer.begin_save(writer, scene, 0s))
  pacer.complete(issue(edit pacer), :failed, 0s)
  expect_finished(edit pacer, saves, :failed)

  third = pacer.begin_save(artist, scene, 100ms)
  expect pacer.next_finished_save() is none
  pacer.complete(issue(edit pacer, 100ms), :saved, 100ms)
  expect_finished(edit pacer, [third], :saved)
}

test "small saves pass a large one, but can't starve it" {
  var pacer = small_pacer(100)
  for block in [0, 2, 4] { put(edit pacer, artist, frame, block, "f") }
  _ = pacer.begin_save(artist, frame, 0s)
  for id in 10..30 {
    put(edit pacer, artist, File { disk: 0, id }, 0, "s")
    _ = pacer.begin_save(artist, File { disk: 0, id }, 0s)
  }

  var order = ""
  while pacer.next_request(0, 0s) is some(request) {
    order += text_of(pacer, request)
    pacer.complete(request, :saved, 0s)
  }

  expect order == "ssssssssfssssssssffssss"
}

test "a very old file doesn't go ahead of a save, but is next" {
  request_time = each(10ms, 2s)
  var pacer = small_pacer(131_072), now = 40s
  put(edit pacer, artist, scene, 0, "ssss")
  put(edit pacer, artist, frame, 0, "f".repeat(2560))
  _ = pacer.begin_save(artist, frame, now)
  while pacer.next_finished_save() is none {
    requests = [pacer.next_request(0, now), pacer.next_request(0, now)].filter_map(next => next)
    expect not requests.is_empty() and requests.all(request => request.file == frame)
    now += request_time
    for request in requests { pacer.complete(request, :saved, now) }
  }

  expect issue(edit pacer, now).file == scene
}

test "no file waits for more than the longest age, even if a small file's is set higher" {
  small_save = each(0, 2)
  disks = [DiskConfig { guaranteed: 100 }].list()
  var pacer = Pacer.new(Config { allowance: 100, block_size: 1, disks, small_save, max_age: 500ms })
  put(edit pacer, artist, scene, 0, "s")
  put(edit pacer, artist, frame, 0, "ffff", 400ms)
  expect issue(edit pacer, 500ms).file == scene
}

test "requests are cut to half of the queue's time, at the measured speed" {
  var pacer = small_pacer(20_000), now = 0s, lengths = List<Int>()
  _ = pacer.write(artist, frame, 0, "f".repeat(10_000), now)
  while pacer.next_request(0, now) is some(request) {
    lengths.push(request.blocks)
    now += 100us * request.blocks
    pacer.complete(request, :saved, now)
  }

  expect lengths[0] == 64 and 490 <= (lengths.max() else 0) <= 500
}

// Has a disk write 10,000 blocks in a second, and returns the time then.
fn Pacer.warm_up(edit self, disk: Size, start: Duration) -> Duration {
  var now = start
  for _ in 0..100 {
    expect @write(render, File { disk, id: 1 }, 0, "f".repeat(100), now).blocks == 100
    while @next_request(disk, now) is some(request) {
      now += 100us * request.blocks
      @complete(request, :saved, now)
    }
  }

  now
}

test "a disk that's never been used doesn't take the spare from one that's working" {
  flash = DiskConfig { guaranteed: 1000, queue_depth: 32, queue_time: 5ms }
  disks = [DiskConfig { guaranteed: 1000 }, flash].list()
  var pacer = Pacer.new(Config { allowance: 102_000, block_size: 1, disks })
  _ = pacer.warm_up(0, 0s)
  expect pacer.disk_status(0).share > 80_000
}

test "a disk that fails every request at once doesn't keep its speed or its share" {
  disks = List.filled(2, DiskConfig { guaranteed: 1000 })
  var pacer = Pacer.new(Config { allowance: 102_000, block_size: 1, disks })
  var now = pacer.warm_up(1, pacer.warm_up(0, 0s))
  put(edit pacer, artist, frame, 0, "f".repeat(5000), now)
  for _ in 0..60 {
    while pacer.next_request(0, now) is some(request) {
      now += 100us
      pacer.complete(request, :failed, now)
    }

    now = pacer.next_retry(0) else panic("the blocks are resting")
  }

  expect pacer.disk_status(0).blocks_per_second < 100.0 and pacer.disk_status(1).share > 90_000
}

test "a disk stays busy with a file's good blocks, though its first ones are bad" {
  disks = List.filled(2, DiskConfig { guaranteed: 2000 })
  var pacer = Pacer.new(Config { allowance: 104_000, block_size: 1, small_save: 0, disks })
  var now = pacer.warm_up(1, 0s), block = 5000, due = now + 5s
  put(edit pacer, artist, frame, 0, "b".repeat(4000), now)
  end = now + 25s
  while now < end {
    while now >= due {
      written = pacer.write(artist, frame, block, "g".repeat(1000), now)
      block += written.blocks
      due = now + written.pause
    }

    request = pacer.next_request(0, now)
    now += 8ms + 100us * (request?.blocks else 0)
    if request is some(ended) {
      pacer.complete(ended, if ended.first_block < 4000 { :failed } else { :saved }, now)
    }
  }

  // The disk can write 200,000 blocks in that time, less its seeks and retries.
  expect block >= 170_000
}

test "a slow disk that dies doesn't fill up with the spare before that's known" {
  disks = List.filled(2, DiskConfig { guaranteed: 2000 })
  var pacer = Pacer.new(Config { allowance: 104_000, block_size: 1, disks })
  var now = pacer.warm_up(1, 0s), block = 0
  put(edit pacer, artist, scene, 0, "s", now)
  request = issue(edit pacer, now)
  now += 1s
  pacer.complete(request, :saved, now)
  end = now + 5s
  while now < end {
    written = pacer.write(render, frame, block, "f".repeat(256), now)
    block += written.blocks
    while pacer.next_request(0, now) is some(next) { pacer.complete(next, :failed, now) }
    now += 1ms + written.pause
  }

  expect pacer.disk_status(0).unsaved <= 2000
}

// Writes ten blocks at a time to disk 0, which does nothing, until there's no room. It returns the
// time then, and each pause beside the level that earned it.
fn Pacer.flood(edit self) -> (Duration, List<(Int, Duration)>) {
  var now = 0s, block = 0, pauses = List<(Int, Duration)>()
  loop {
    written = @write(render, frame, block, "ffffffffff", now)
    now += written.pause
    if written.blocks == 0 { return (now, pauses) }
    block += written.blocks
    pauses.push((block, written.pause))
  }
}

fn paced_pacer() -> Pacer {
  disks = List.filled(2, DiskConfig { guaranteed: 420 })
  Pacer.new(Config { allowance: 840, block_size: 1, small_save: 20, disks })
}

test "pauses start at half of the limit, and grow with the level" {
  var pacer = paced_pacer()
  (_, pauses) = pacer.flood()
  expect pauses.all(((level, pause)) => level > 200 or pause == 0s)
  expect pauses.filter(((level, _)) => level >= 240).is_sorted_by(((_, pause)) => pause)

  // Ten blocks take 7.8 ms at the first guess of the disk's speed.
  expect pauses.has((300, 7812us)) and pauses.last() == (400, 31250us)
}

// The pause for a write to `scene`, whose blocks 10 to 19 are dirty, on a disk that's over half
// full.
fn pause_for(first_block: Size, blocks: Size, run_cost: Blocks) -> Duration {
  disks = [DiskConfig { guaranteed: 4000, run_cost }].list()
  var pacer = Pacer.new(Config { allowance: 4000, block_size: 1, small_save: 0, disks })
  put(edit pacer, artist, scene, 10, "s".repeat(10))
  put(edit pacer, artist, frame, 0, "f".repeat(1990))
  for id in 10..60 {
    _ = pacer.write(Writer { id }, frame, 100 * id + 1000, "f".repeat(16), 1s * id)
  }

  written = pacer.write(render, scene, first_block, "r".repeat(blocks), 60s)
  expect written.blocks == blocks
  written.pause
}

test "rewriting a run and adding to it costs no more than just adding to it" {
  expect pause_for(10, 14, 128) == pause_for(20, 4, 128)
}

test "a write pays for a new run just when it's apart from all that's dirty" {
  first = each(0..24)
  blocks = each(1..=14)
  is_apart = first + blocks < 10 or first > 20
  expect (pause_for(first, blocks, 128) > pause_for(first, blocks, 0)) == is_apart
}

test "a small save gets in at once when heavy writers have filled the disk" {
  var pacer = paced_pacer()
  (now, _) = pacer.flood()
  expect pacer.write(artist, scene, 0, "s".repeat(20), now) == Written { blocks: 20, pause: 0s }
}

test "a pause can't be skipped, and is only for its own disk" {
  var pacer = paced_pacer()
  (now, _) = pacer.flood()
  expect pacer.write(render, frame, 0, "x", now - 300us) == Written { blocks: 0, pause: 300us }
  elsewhere = File { disk: 1, id: 1 }
  expect pacer.write(render, elsewhere, 0, "x", now - 300us) == Written { blocks: 1, pause: 0s }
}

test "a writer with no room asks less and less often" {
  var pacer = paced_pacer()
  var now = pacer.flood().0, pauses = List<Duration>()
  for _ in 0..40 {
    pause = pacer.write(render, frame, 1000, "ffffffffff", now).pause
    pauses.push(pause)
    now += pause
  }

  expect pauses.is_sorted() and pauses[0] == 1ms and pauses[39] == 200ms
}

test "waits are reported by writer and by cause" {
  var pacer = paced_pacer()
  (blocked_until, pauses) = pacer.flood()
  now = blocked_until + pacer.write(render, frame, 1000, "ffffffffff", blocked_until).pause

  // Coming back early is no new wait.
  _ = pacer.write(render, frame, 1000, "ffffffffff", blocked_until)
  put(edit pacer, artist, scene, 0, "ss", now)
  _ = pacer.begin_save(artist, scene, now)
  pacer.complete(issue(edit pacer, now), :saved, now + 7ms)

  paced = pauses.map(((_, pause)) => pause).filter(pause => pause > 0s)
  expect pacer.waits()[render] == Waits {
    blocks_written: 400,
    paced: Tally { count: paced.size, total: now - 2ms, longest: 31250us },
    blocked: Tally { count: 1, total: 2ms, longest: 2ms },
  }

  saves = Tally { count: 1, total: 7ms, longest: 7ms }
  expect pacer.waits()[artist] == Waits { blocks_written: 2, saves }
}

// Begins a save of scattered blocks, and lets the disk write all but the last, at one a second. It
// returns the time then.
fn Pacer.save_slowly(edit self, blocks: Size) -> Duration {
  for block in 0..blocks { put(edit self, artist, frame, 2 * block, "f") }
  _ = @begin_save(artist, frame, 0s)
  for second in 0..blocks - 1 {
    @complete(issue(edit self, 1s * second), :saved, 1s * (second + 1))
  }

  1s * (blocks - 1)
}

// It's larger than a small save, and far below half of the limit.
const heavy_write = "h".repeat(30)
const next_frame = File { disk: 0, id: 3 }

test "heavy writers wait until a file that a save held back is issued, and their report says so" {
  var pacer = paced_pacer()
  put(edit pacer, artist, scene, 0, "s")
  var now = pacer.save_slowly(5), waited = 0s
  for _ in 0..40 {
    written = pacer.write(render, next_frame, 0, heavy_write, now)
    expect written.blocks == 0 and 0s < written.pause <= 200ms
    now += written.pause
    waited += written.pause
  }

  expect pacer.waits()[render]
    == Waits { blocked: Tally { count: 1, total: waited, longest: waited } }

  // If it got in as soon as the save had ended, it could begin another ahead of the file.
  pacer.complete(issue(edit pacer, now), :saved, now)
  expect pacer.next_finished_save() is not none
  expect pacer.write(render, next_frame, 0, heavy_write, now).blocks == 0
  expect issue(edit pacer, now).file == scene
  expect pacer.write(render, next_frame, 0, heavy_write, now + 200ms)
    == Written { blocks: 30, pause: 0s }
}

test "neither a rested writer nor another disk waits for that file" {
  var pacer = paced_pacer()
  put(edit pacer, artist, scene, 0, "s")
  now = pacer.save_slowly(5)
  expect pacer.write(render, next_frame, 0, heavy_write, now).blocks == 0
  expect pacer.write(render, File { disk: 1, id: 1 }, 0, heavy_write, now)
    == Written { blocks: 30, pause: 0s }
  expect pacer.write(Writer { id: 3 }, next_frame, 0, "r".repeat(20), now)
    == Written { blocks: 20, pause: 0s }
}

test "a small write that was refused doesn't wait for that file, and no room is kept for a heavy one" {
  disks = [DiskConfig { guaranteed: 40 }].list()
  var pacer = Pacer.new(Config { allowance: 40, block_size: 1, small_save: 20, disks })
  (heavy, late) = (Writer { id: 3 }, Writer { id: 4 })
  put(edit pacer, artist, scene, 0, "s")
  var now = pacer.save_slowly(5)
  for at in 0..2 {
    expect pacer.write(Writer { id: 10 + at }, next_frame, 19 * at, "r".repeat(19), now).blocks
      == 19
  }

  _ = pacer.begin_save(render, next_frame, now)
  for _ in 0..10 {
    expect pacer.write(heavy, next_frame, 100, heavy_write, now).blocks == 0
    expect pacer.write(late, next_frame, 50, "l".repeat(20), now).blocks == 0
    now += 200ms
  }

  // The file is still held back when the saves have left 19 blocks of room outside the reserve.
  for request in [issue(edit pacer, now), issue(edit pacer, now)] {
    pacer.complete(request, :saved, now)
  }

  expect pacer.write(heavy, next_frame, 100, heavy_write, now).blocks == 0
  expect pacer.write(late, next_frame, 50, "l".repeat(20), now) == Written { blocks: 19, pause: 0s }
}

test "a writer keeps its credit through a short save while a file is held back, but not a long one" {
  (takes, blocks) = each((4999ms, 19), (5s, 0))
  var pacer = paced_pacer()
  put(edit pacer, artist, scene, 0, "s")
  now = pacer.save_slowly(5)
  expect pacer.write(render, next_frame, 0, "r", now).blocks == 1
  _ = pacer.begin_save(render, next_frame, now)
  for request in [issue(edit pacer, now), issue(edit pacer, now)] {
    pacer.complete(request, :saved, now + takes)
  }

  expect pacer.write(render, next_frame, 1, "r".repeat(19), now + takes).blocks == blocks
}

test "nobody waits for a file that's being saved, or isn't overdue, or that a save has only just passed" {
  // A large file has a longer age, and the last of these saves has had the disk for a second.
  (other_file, save_blocks) = each(("", 10), (heavy_write, 10), ("s", 3))
  var pacer = paced_pacer()
  expect pacer.write(Writer { id: 3 }, scene, 0, other_file, 0s).blocks == other_file.size
  now = pacer.save_slowly(save_blocks)
  expect pacer.write(render, next_frame, 0, heavy_write, now) == Written { blocks: 30, pause: 0s }
}

test "the time that a request was out before a save began doesn't count as the save's" {
  var pacer = paced_pacer(), now = 1s
  for id in [10, 11] { put(edit pacer, artist, File { disk: 0, id }, 0, "o") }
  put(edit pacer, artist, scene, 0, "s")

  // Each older file takes two seconds, and a save has the disk for just the last millisecond.
  for _ in 0..2 {
    slow = issue(edit pacer, now)
    now += 2s
    put(edit pacer, artist, frame, 0, "f", now - 1ms)
    _ = pacer.begin_save(artist, frame, now - 1ms)
    pacer.complete(slow, :saved, now)
    pacer.complete(issue(edit pacer, now), :saved, now)
  }

  expect pacer.write(render, next_frame, 0, heavy_write, now) == Written { blocks: 30, pause: 0s }
}

test "nor does the time that it was out before the file was overdue" {
  var pacer = paced_pacer()
  for block in [0, 2, 4, 6] { put(edit pacer, artist, frame, block, "f") }
  _ = pacer.begin_save(artist, frame, 0s)
  first = issue(edit pacer)
  slow = issue(edit pacer)
  put(edit pacer, artist, scene, 0, "s", 1s)
  pacer.complete(first, :saved, 1s)

  // The file is overdue at 2 s, and the save then has the disk for only 10 ms more.
  _ = issue(edit pacer, 2s)
  pacer.complete(slow, :saved, 2010ms)
  _ = issue(edit pacer, 2010ms)
  expect pacer.write(render, next_frame, 0, heavy_write, 2010ms).blocks == 30
}

test "a forgotten writer's save still finishes, and doesn't bring its record back" {
  var pacer = small_pacer()
  put(edit pacer, artist, scene, 0, "a")
  id = pacer.begin_save(artist, scene, 0s)
  expect pacer.forget_writer(artist) == Waits { blocks_written: 1 }
  pacer.complete(issue(edit pacer), :saved, 1s)
  expect pacer.next_finished_save()?.id == id and pacer.waits().is_empty()
}

test "a time that runs backward counts as no time" {
  var pacer = small_pacer()
  put(edit pacer, artist, scene, 0, "a", 5s)
  _ = pacer.begin_save(artist, scene, 5s)
  pacer.complete(issue(edit pacer, 4s), :saved, 3s)
  expect pacer.waits()[artist].saves == Tally { count: 1 }
}
