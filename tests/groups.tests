// Putting writers in groups, and what each group has waited for.
import pacer { Config, DiskConfig, File, GroupConfig, GroupWaits, Pacer, Tally, Waits, Writer }

const farm = 0
const artists = 1
const a = Writer { id: 1 }
const file = File { disk: 0, id: 1 }

fn studio_pacer() -> Pacer {
  groups = [GroupConfig { weight: 1, credit: 0 }, GroupConfig { weight: 1, credit: 16_384 }].list()
  disks = [DiskConfig { guaranteed: 8192 }].list()
  Pacer.new(Config { allowance: 131_072, block_size: 1, disks, groups })
}

fn Pacer.complete_one(edit self, now: Duration) {
  @complete(@next_request(0, 0s) else panic("the disk holds something"), :saved, now)
}

test "the latest group stands, and keeps a forgotten writer's waits and its save" {
  is_back_first = each(false, true)
  var layer = studio_pacer()
  expect layer.set_group(a, each(2, -1)) fails :unknown_group
  layer.set_group(a, artists)
  layer.set_group(a, farm)
  expect layer.write(a, file, 0, "abcd", 0s).blocks == 4
  expect layer.set_group(a, artists) fails :writer_has_started
  _ = layer.begin_save(a, file, 0s)
  _ = layer.forget_writer(a)

  if not is_back_first { layer.complete_one(30ms) }
  expect layer.write(a, file, 4, "ef", 0s).blocks == 2
  if is_back_first { layer.complete_one(30ms) }

  saves = Tally { count: 1, total: 30ms, longest: 30ms }
  expect layer.group_waits() == GroupWaits {
    listed: [Waits { blocks_written: 4, saves }, Waits {}],
    ungrouped: Waits { blocks_written: 2 },
  }
}

test "a writer that has only been put in a group has no waits, and leaves it when it's forgotten" {
  var layer = studio_pacer()
  layer.set_group(a, farm)
  expect layer.waits().is_empty() and layer.forget_writer(a) is none
  _ = layer.write(a, file, 0, "a", 0s)
  expect layer.group_waits().ungrouped.blocks_written == 1
}

test "an empty write doesn't fix a writer's group, but a save of nothing does" {
  var layer = studio_pacer()
  _ = layer.write(a, file, 0, "", 0s)
  layer.set_group(a, artists)
  _ = layer.begin_save(a, file, 0s)
  expect layer.set_group(a, farm) fails :writer_has_started
  expect layer.group_waits().listed[artists].saves.count == 1
}
