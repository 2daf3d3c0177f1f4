// Times the Pacer's own work, with real 4 KiB blocks and an allowance of 1 GiB. Each load fills the
// allowance and then drains it, and the disk takes no time. Round 0 only warms the memory up.
import pacer { Config, DiskConfig, File, Pacer, Writer }
import random

const block_size = 4096
const allowance = 1 << 18
const rounds = 4

table Load    | title: Str                     | write_blocks: Int | saves: Bool {
  frames      | "1 MiB writes to 8 files"      | 256               | false
  appends     | "4 KiB appends to 8 files"     | 1                 | false
  scattered   | "4 KiB writes at random"       | 1                 | false
  saved_pile  | "the same, and then one save"  | 1                 | true
  small_files | "one block in each file"       | 1                 | false
  small_saves | "the same, each with its save" | 1                 | true
}

// The file and the first block of a round's write number `at`.
fn place(load: Load, at: Size, edit rng: random.Rng) -> (Int, Size) {
  match load {
    :frames | :appends => (at % 8, at / 8 * load.write_blocks)
    :scattered | :saved_pile => (0, rng.below(1 << 30))
    :small_files | :small_saves => (at, 0)
  }
}

// Returns the time spent, for each block.
fn time_load(load: Load) -> Int {
  disks = [DiskConfig { guaranteed: allowance }].list()
  var layer = Pacer.new(Config { allowance, disks, small_save: 0 })
  var rng = random.new(1), now = 0s, flushed = 0
  bytes = List.filled(load.write_blocks * block_size, u8(1))
  writer = Writer { id: 0 }
  var start = Clock.monotonic()
  for round in 0..=rounds {
    if round == 1 { (start, flushed) = (Clock.monotonic(), 0) }
    writes = allowance / load.write_blocks
    for at in 0..writes {
      (id, first) = place(load, at, edit rng)
      file = File { disk: 0, id }
      var done = 0
      while done < load.write_blocks {
        written = layer.write(writer, file, first + done, bytes[done * block_size..], now)
        done += written.blocks
        now += written.pause
      }

      if load == :small_saves or (load.saves and at == writes - 1) {
        _ = layer.begin_save(writer, file, now)
      }
    }

    while layer.next_request(0, now) is some(request) {
      for at in 0..request.blocks {
        flushed += layer.request_block(request, at).size / block_size
      }

      layer.complete(request, :saved, now)
      while layer.next_finished_save() is not none {}
    }
  }

  (Clock.monotonic() - start).micros() * 1000 / flushed
}

// Copying the blocks into memory is the part that no design can avoid.
fn time_copy() -> Int {
  var memory = List.filled(allowance * block_size, u8(0))
  var start = Clock.monotonic()
  for round in 0..=rounds {
    if round == 1 { start = Clock.monotonic() }
    block = List.filled(block_size, u8(round))
    for at in 0..allowance {
      memory[at * block_size..(at + 1) * block_size].copy_from(block)
    }
  }

  took = Clock.monotonic() - start
  if memory.last() != u8(rounds) { panic("the copies were made") }
  took.micros() * 1000 / (rounds * allowance)
}

fn report(title: Str, nanoseconds: Int) {
  Console.print("{title.pad_end(32)}{nanoseconds.with_commas().pad_start(6)} ns a block")
}

fn main() {
  report("copying alone", time_copy())
  for load in Load.all { report(load.title, time_load(load)) }
}
