import ./ages { max_held_back_runs }
import ./chooser { Chooser }

const settings = Config { allowance: 2000, disks: [], small_save: 64 }

// A backlog whose blocks are one byte each, and what chooses among them.
type Rig {
  backlog: Backlog = Backlog {},
  chooser: Chooser = Chooser.new(),
  pages: Pages = Pages.new(2000, 1),
  now: Duration = 0s,
}

fn Rig.write(edit self, file: Int, first: Int, count: Size, room: Size = 2000) -> Stored {
  bytes = List.filled(count, u8(7))
  @backlog.store(Run { file, first, count }, bytes, room, @now, edit @pages, (_, _) => {})
}

fn Rig.issue(edit self, limit: Size = 500) -> Flush? {
  run = try @chooser.choose(edit @backlog, limit, @now, settings)
  @chooser.note_issued(run)
  @backlog.start_flush(run, @now)
}

fn Rig.flush(edit self, limit: Size = 500) -> (Int, Int, Int)? {
  flush = try @issue(limit)
  _ = @backlog.end_flush(flush, true, @now, edit @pages)
  (flush.run.file, flush.run.first, flush.run.count)
}

fn Rig.discard(edit self, file: Int) -> Size {
  @chooser.note_discarded(file)
  @backlog.discard(file, @now, edit @pages)
}

test "longer runs go first, and a run is whole however it was written" {
  var rig = Rig {}
  _ = rig.write(1, 5, 1)
  _ = rig.write(2, 0, 9)
  for block in reverse 30..230 { _ = rig.write(3, block, 1) }
  expect rig.flush() == (3, 30, 200)
  expect rig.flush() == (2, 0, 9)
  expect rig.flush() == (1, 5, 1)
  expect rig.flush() is none
  expect rig.backlog.files.is_empty() and rig.pages.free_count() == 2000
}

test "a long run is finished before the disk seeks to another" {
  var rig = Rig {}
  for first in 0..256 by 64 {
    for file in [1, 2] { _ = rig.write(file, first, 64) }
  }

  expect rig.flush(128) == (1, 0, 128)
  expect rig.flush(128) == (1, 128, 128)
  expect rig.flush(128) == (2, 0, 128)
}

test "a write stops at the first block that has no room, and dirty blocks need none" {
  var rig = Rig {}
  expect rig.write(1, 0, 4, 0) == Stored { blocks: 0, new_pages: 0 }
  expect rig.backlog.files.is_empty()
  _ = rig.write(1, 62, 4)
  expect rig.write(1, 60, 10, 3) == Stored { blocks: 7, new_pages: 3 }
  expect rig.write(1, 60, 10, 0) == Stored { blocks: 7, new_pages: 0 }
}

test "a block changed during its flush gets a second page, and waits for the flush to end" {
  var rig = Rig {}
  _ = rig.write(1, 0, 3)
  flush = rig.backlog.start_flush(Run { file: 1, first: 0, count: 3 }, 0s)
  expect rig.write(1, 1, 1).new_pages == 1
  expect rig.backlog.newest_page(1, 1) != flush.pages[1] and rig.flush() is none

  is_saved = each(true, false)
  expect rig.backlog.end_flush(flush, is_saved, 0s, edit rig.pages) == if is_saved { 3 } else { 1 }
  expect rig.flush() == if is_saved { (1, 1, 1) } else { (1, 0, 3) }
  expect rig.pages.free_count() == 2000
}

test "a small file ages past long runs, even older ones" {
  var rig = Rig {}
  _ = rig.write(1, 0, 1000)
  _ = rig.write(2, 3, 1)
  rig.now = 999ms
  expect rig.flush(100) == (1, 0, 100)
  rig.now = 1s
  expect rig.flush(100) == (2, 3, 1)
}

test "a large file's stray block ages too, and takes turns with small files" {
  var rig = Rig {}
  _ = rig.write(1, 5000, 1)
  _ = rig.write(1, 0, 1000)
  rig.now = 29s
  expect rig.flush(100) == (1, 0, 100)
  for file in [2, 3] { _ = rig.write(file, 0, 1) }
  rig.now = 30s
  expect rig.flush(100) == (2, 0, 1)
  expect rig.flush(100) == (1, 5000, 1)
  expect rig.flush(100) == (3, 0, 1)
}

test "a file that's rewritten all the time doesn't keep the front of the queue" {
  var rig = Rig {}
  for block in [0, 9] { _ = rig.write(1, block, 1) }
  _ = rig.write(2, 0, 1)
  rig.now = 1s
  for block in [0, 9] {
    expect rig.flush() == (1, block, 1)
    _ = rig.write(1, block, 1)
  }

  expect rig.flush() == (2, 0, 1)
}

test "what saves held back goes first, but of a large file only so many runs at a time" {
  var rig = Rig {}
  for segment in 0..200 { _ = rig.write(1, segment * width, 1) }

  // File 2 isn't held back, but joins those that are if it has reached the longest age.
  (written_at, small_files) = each((1s, [3].list()), (0s, [3, 2].list()))
  rig.now = written_at
  for file in [2, 3] { _ = rig.write(file, 0, 1) }
  rig.now = 30s
  rig.backlog.find_held_back(30s, settings, false, file => file == 2)

  var flushed = List<Int>()
  while rig.backlog.is_catching_up() { flushed.push(rig.flush()?.0 else 0) }
  expect flushed == List.filled(max_held_back_runs, 1) + small_files
}

test "a block that's added while its segment's overdue ones are being flushed keeps its own age" {
  var rig = Rig {}
  for block in [0, 9] { _ = rig.write(1, block, 1) }
  rig.now = 1s
  expect rig.flush() == (1, 0, 1)
  _ = rig.write(1, 20, 1)
  _ = rig.write(2, 0, 1000)
  rig.now = 2s
  expect rig.flush() == (1, 9, 1) and rig.flush() == (1, 20, 1)
}

test "a file that has become small is held back as one, and joins the others at the longest age" {
  var rig = Rig {}
  _ = rig.write(1, 5000, 1)
  _ = rig.write(1, 0, 100)
  rig.now = 1s
  expect rig.flush() == (1, 0, 100)
  _ = rig.write(2, 0, 1)

  // If it has the only save, it isn't found to be held back.
  (now, has_save) = each((2s, false), (30s, true))
  rig.now = now
  rig.backlog.find_held_back(2s, settings, false, file => has_save and file == 1)
  var flushed = List<Int>()
  while rig.backlog.is_catching_up() { flushed.push(rig.flush()?.0 else 0) }
  expect flushed.sorted() == [1, 2]
}

test "a pile of overdue files doesn't stop long runs" {
  var rig = Rig {}
  _ = rig.write(1, 0, 1000)
  for file in 2..22 { _ = rig.write(file, 0, 1) }
  rig.now = 1s
  order = List.filled_by(19, _ => rig.flush(100)?.0 else 0)
  expect order == [2, 3, 4, 5, 6, 7, 8, 9, 1, 10, 11, 12, 13, 14, 15, 16, 17, 1, 18]
}

test "a discarded file leaves nothing behind, and other files as they were" {
  var rig = Rig {}
  _ = rig.write(1, 30, 200)
  _ = rig.write(2, 0, 9)
  expect rig.discard(1) == 200
  expect rig.flush() == (2, 0, 9) and rig.flush() is none
  expect rig.backlog.files.is_empty() and rig.pages.free_count() == 2000
}

test "a discarded file's flush keeps its pages, and a new file's same blocks wait for it" {
  var rig = Rig {}
  _ = rig.write(1, 60, 10)
  flush = rig.backlog.start_flush(Run { file: 1, first: 62, count: 4 }, 0s)
  expect not rig.backlog.is_discarded(flush.run)
  expect rig.discard(1) == 6
  expect rig.backlog.is_discarded(flush.run) and rig.backlog.newest_page(1, 62) is none

  _ = rig.write(1, 65, 3)
  expect rig.flush() == (1, 66, 2) and rig.flush() is none
  expect rig.backlog.end_discarded(flush, 0s, edit rig.pages) == 4
  expect rig.flush() == (1, 65, 1)
  expect rig.backlog.files.is_empty() and rig.pages.free_count() == 2000
}

test "a new file has none of a discarded one's size or age, even while its flush is out" {
  var rig = Rig {}
  for (first, count) in [(0, 100), (200, 1), (202, 1)] { _ = rig.write(1, first, count) }
  rig.now = 30s
  flushes = List.filled_by(2, _ => rig.issue() else panic("the file is overdue"))
  expect flushes.map(flush => flush.run.first) == [0, 200]
  expect rig.discard(1) == 1
  _ = rig.write(2, 0, 1000)
  _ = rig.write(1, 204, 1)
  rig.now = 30_999ms
  expect rig.flush(100) == (2, 0, 100)
  rig.now = 31s
  expect rig.flush(100) == (1, 204, 1)
}

test "a new file doesn't continue a discarded one's last run" {
  var rig = Rig {}
  _ = rig.write(1, 0, 128)
  expect rig.flush(64) == (1, 0, 64)
  _ = rig.discard(1)
  for file in [2, 1] { _ = rig.write(file, 64, 64) }
  expect rig.flush(64) == (2, 64, 64)
}
