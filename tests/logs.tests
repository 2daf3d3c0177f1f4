// Logs that begin a save after each block, without waiting for the last.
import pacer { Config, DiskConfig, File, Pacer, Writer }
import ../demo/studio { mib }
import ../simulated
import ./nights { array }

// Every 10 ms, each writer adds a block to its own file and begins a save. `block_at` gives the
// block for each of those rounds. Returns the longest that a save took, or has taken by the end.
fn slowest_save(writers: Size, end: Duration, block_at: fn(Size) -> Size) -> Duration {
  disks = [DiskConfig { guaranteed: 32 * mib }].list()
  var layer = Pacer.new(Config { allowance: 512 * mib, block_size: 1, disks })
  var disk = simulated.Disk.new(array)
  var now = 0s, round = 0, began = Map<Int, Duration>()
  while now < end {
    while disk.take_ended(now) is some(request) { layer.complete(request, :saved, now) }
    while layer.next_finished_save() is some(save) { began.swap_remove(save.id) }
    if now == 10ms * round {
      for id in 0..writers {
        (writer, file) = (Writer { id }, File { disk: 0, id })
        expect layer.write(writer, file, block_at(round), "x", now).blocks == 1
        began[layer.begin_save(writer, file, now)] = now
        while layer.next_request(0, now) is some(request) { disk.submit(request, now) }
      }

      round += 1
    }

    while layer.next_request(0, now) is some(request) { disk.submit(request, now) }
    now = min(10ms * round, disk.next_end() else end)
  }

  max(layer.group_waits().ungrouped.saves.longest, end - (began.values().min() else end))
}

test "the saves of two logs keep up, and so do those of eight" {
  set_time_limit(120s)
  (writers, limit) = each((2, 100ms), (8, 500ms))
  expect slowest_save(writers, 10m, round => round) <= limit
}

type Writers = Int where 1 <= it <= 8
type Regions = Int where 1 <= it <= 3
type Repeats = Int where 1 <= it <= 3

// Each log takes turns among some regions, so neighboring blocks may be for saves that are far
// apart. Going round all the regions takes the disk up to 0.2 s.
test "saves keep up wherever their files grow, and however often a block is rewritten" (
  writers: Writers,
  regions: Regions,
  repeats: Repeats,
  grows_downward: Bool,
) {
  set_time_limit(120s)
  slowest = slowest_save(writers, 5s, round => {
    grown = round / regions / repeats
    10_000 * (round % regions) + if grows_downward { 1000 - grown } else { grown }
  })

  expect slowest <= 500ms
}
