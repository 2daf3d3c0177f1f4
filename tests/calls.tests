// The calls that tests make on a Pacer by hand. Its blocks have to be one byte each, so that a text
// can stand for a row of them.
import pacer { Config, DiskConfig, File, Outcome, Pacer, Request, Writer, Written }

// Each disk has room for four small saves, and none is spare.
pub const two_small_disks = Config {
  allowance: 128,
  disks: [DiskConfig { guaranteed: 64 }, DiskConfig { guaranteed: 64 }],
  block_size: 1,
  small_save: 16,
}

// A file on the first disk.
pub fn file(id: Int) -> File { File { disk: 0, id } }

pub fn writer(id: Int) -> Writer { Writer { id } }

// Some blocks whose contents don't matter.
pub fn filler(blocks: Size) -> Text { "x".repeat(blocks) }

// What a write returns if this many blocks are taken with no pause.
pub fn at_once(blocks: Size) -> Written { Written { blocks, pause: 0s } }

// Writes some blocks, and expects them all to be taken.
pub fn put(edit layer: Pacer, by: Writer, to: File, first: Size, blocks: Str, now: Duration = 0s) {
  expect layer.write(by, to, first, blocks, now).blocks == blocks.size
}

// Begins a save whose id the test doesn't need.
pub fn save(edit layer: Pacer, by: Writer, of: File, now: Duration = 0s) {
  _ = layer.begin_save(by, of, now)
}

// Expects the first disk to have a request.
pub fn issue(edit layer: Pacer, now: Duration = 0s) -> Request {
  layer.next_request(0, now) else panic("there should be a request")
}

// Issues one request and completes it, and returns its file's id.
pub fn complete_next(edit layer: Pacer, now: Duration = 0s, outcome: Outcome = :saved) -> Int {
  request = issue(edit layer, now)
  layer.complete(request, outcome, now)
  request.file.id
}

// Does the same until the first disk has no more requests.
pub fn work(edit layer: Pacer, now: Duration = 0s, outcome: Outcome = :saved) -> List<Int> {
  var files = List<Int>()
  while layer.next_request(0, now) is some(request) {
    files.push(request.file.id)
    layer.complete(request, outcome, now)
  }

  files
}

pub fn text_of(layer: Pacer, request: Request) -> Text {
  List.filled_by(request.blocks, at => layer.request_block(request, at)[0]).into_text_lossy()
}

// Expects just these saves to have finished, in this order.
pub fn expect_finished(edit layer: Pacer, ids: [Int], outcome: Outcome) {
  for id in ids {
    finished = layer.next_finished_save() else panic("a save should have finished")
    expect finished.id == id and finished.outcome == outcome
  }

  expect layer.next_finished_save() is none
}
