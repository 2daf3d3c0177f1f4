// The work of a run of calls has to grow no faster than their number. A test may take only so many
// steps, which is ample for these unless it does, so none of them may call `set_time_limit`.
import pacer { Config, DiskConfig, File, Pacer, Writer }

const count = 20_000
const writer = Writer { id: 0 }

// Nobody pauses, since it never gets half full.
fn roomy_pacer() -> Pacer {
  allowance = 4 * count
  Pacer.new(Config { allowance, block_size: 1, disks: [DiskConfig { guaranteed: allowance }] })
}

fn Pacer.put(edit self, id: Int, block: Size) {
  expect @write(writer, File { disk: 0, id }, block, "x", 0s).blocks == 1
}

fn Pacer.save(edit self, id: Int) { _ = @begin_save(writer, File { disk: 0, id }, 0s) }

fn Pacer.expect_all_saved(edit self, saves: Size) {
  while @next_request(0, 1s) is some(request) { @complete(request, :saved, 1s) }
  for _ in 0..saves { expect @next_finished_save()?.outcome == :saved }
  expect @next_finished_save() is none and @unsaved() == 0
}

test "a log can begin a save after each block while its disk is stalled" {
  var layer = roomy_pacer()
  for block in 0..count {
    layer.put(0, block)
    layer.save(0)
  }

  layer.expect_all_saved(count)
}
