// Putting writers in groups, the credit that this gives them, and what each group has waited for.
import pacer {
  Config, DiskConfig, File, GroupConfig, GroupWaits, Pacer, Tally, Waits, Writer, Written,
}
import ./calls { at_once, complete_next, filler, issue }

const farm = 0
const artists = 1
const a = Writer { id: 1 }
const file = File { disk: 0, id: 1 }

fn studio_pacer() -> Pacer {
  groups = [GroupConfig { weight: 1, credit: 0 }, GroupConfig { weight: 1, credit: 16_384 }].list()
  disks = [DiskConfig { guaranteed: 8192 }].list()
  Pacer.new(Config { allowance: 131_072, block_size: 1, disks, groups })
}

test "the latest group stands, and keeps a forgotten writer's waits and its save" {
  is_back_first = each(false, true)
  var layer = studio_pacer()
  expect layer.set_group(a, each(2, -1)) fails :unknown_group
  layer.set_group(a, artists)
  layer.set_group(a, farm)
  expect layer.write(a, file, 0, "abcd", 0s).blocks == 4
  expect layer.set_group(a, artists) fails :writer_has_started
  _ = layer.begin_save(a, file, 0s)
  _ = layer.forget_writer(a)

  if not is_back_first { layer.complete(issue(edit layer), :saved, 30ms) }
  expect layer.write(a, file, 4, "ef", 0s).blocks == 2
  if is_back_first { layer.complete(issue(edit layer), :saved, 30ms) }

  saves = Tally { count: 1, total: 30ms, longest: 30ms }
  expect layer.group_waits() == GroupWaits {
    listed: [Waits { blocks_written: 4, saves }, Waits {}],
    ungrouped: Waits { blocks_written: 2 },
  }
}

test "a writer that has only been put in a group has no waits, and leaves it when it's forgotten" {
  var layer = studio_pacer()
  layer.set_group(a, farm)
  expect layer.waits().is_empty() and layer.forget_writer(a) is none
  _ = layer.write(a, file, 0, "a", 0s)
  expect layer.group_waits().ungrouped.blocks_written == 1
}

test "an empty write doesn't fix a writer's group, but a save of nothing does" {
  var layer = studio_pacer()
  _ = layer.write(a, file, 0, "", 0s)
  layer.set_group(a, artists)
  _ = layer.begin_save(a, file, 0s)
  expect layer.set_group(a, farm) fails :writer_has_started
  expect layer.group_waits().listed[artists].saves.count == 1
}

const none_given = 0
const plenty = 1

// One disk of 64 blocks, of which 16 are its reserve.
fn cramped_pacer() -> Pacer {
  groups = [0, 40].map(credit => GroupConfig { weight: 1, credit })
  disks = [DiskConfig { guaranteed: 64 }].list()
  Pacer.new(Config { allowance: 64, block_size: 1, small_save: 16, disks, groups })
}

// Each writer has a file of its own.
fn Pacer.offer(edit self, id: Int, blocks: Size, first: Size = 0, now: Duration = 0s) -> Written {
  @write(Writer { id }, File { disk: 0, id }, first, filler(blocks), now)
}

test "a rested writer can write its group's credit with no pause" {
  var layer = cramped_pacer()
  layer.set_group(Writer { id: 1 }, plenty)
  expect layer.offer(1, 40) == at_once(40)
}

test "the largest credit takes all but the reserve" {
  groups = [GroupConfig { weight: 1000, credit: (1 << 32) - 1 }].list()
  var layer = Pacer.new(Config { ..cramped_pacer().config, groups })
  layer.set_group(Writer { id: 1 }, 0)
  expect layer.offer(1, 100) == at_once(48) and layer.offer(1, 52, first: 48, now: 24h).blocks == 0
}

test "more credit opens no more of the reserve, and no credit opens none of it" {
  var layer = cramped_pacer()
  for id in 100..103 { expect layer.offer(id, 16) == at_once(16) }
  for id, group in [none_given, plenty, plenty] { layer.set_group(Writer { id }, group) }
  expect layer.offer(0, 1).blocks == 0
  expect layer.offer(1, 17).blocks == 0
  expect layer.offer(2, 10) == at_once(10)
  expect layer.offer(2, 7, first: 10).blocks == 0
  expect layer.offer(3, 6) == at_once(6)
}

test "a refused write is owed only if it could have used the reserve" {
  (blocks, others_get) = each((16, 32), (17, 47))
  var layer = cramped_pacer()
  for id in 100..104 { expect layer.offer(id, 16) == at_once(16) }
  for id in 0..3 { layer.set_group(Writer { id }, plenty) }
  expect layer.offer(0, blocks).blocks == 0
  while layer.unsaved() > 0 { _ = complete_next(edit layer) }
  expect layer.offer(1, 30, now: 1s).blocks + layer.offer(2, 30, now: 1s).blocks == others_get
}

test "which files are small doesn't depend on their writer's credit" {
  (group, blocks, is_small) = each((none_given, 1, true), (plenty, 1, true), (plenty, 15, false))
  var layer = cramped_pacer()
  layer.set_group(Writer { id: 0 }, group)
  expect layer.offer(0, 2, first: 100).blocks == 2
  _ = complete_next(edit layer)
  expect layer.offer(0, blocks, first: 102).blocks == blocks and layer.offer(1, 17).blocks == 17

  // A small file is overdue by now, and otherwise the longer run goes first.
  expect (layer.next_request(0, 1s)?.file.id == 0) == is_small
}
