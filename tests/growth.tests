// The work of a run of calls has to grow no faster than their number. A test's usual limits on
// time and steps are ample for these unless it does, so none of them may call `set_time_limit`.
import pacer { Config, DiskConfig, GroupConfig, Pacer, Request, Writer }
import ./calls { file, issue, put, save, work }

const count = 80_000
const writer = Writer { id: 0 }

// Nobody pauses, since it never gets half full.
fn roomy_pacer(groups: List<GroupConfig> = []) -> Pacer {
  allowance = 4 * count
  disks = [DiskConfig { guaranteed: allowance }].list()
  Pacer.new(Config { allowance, block_size: 1, disks, groups })
}

fn Pacer.expect_all_saved(edit self, saves: Size) {
  _ = work(edit self, 1s)
  for _ in 0..saves { expect @next_finished_save()?.outcome == :saved }
  expect @next_finished_save() is none and @unsaved() == 0
}

test "a log can begin a save after each block while its disk is stalled" {
  var layer = roomy_pacer()
  for block in 0..count {
    put(edit layer, writer, file(0), block, "x")
    save(edit layer, writer, file(0))
  }

  layer.expect_all_saved(count)
}

test "the work keeps in step with the calls if each request serves two saves that are far apart" {
  var layer = roomy_pacer()
  is_reversed = each(false, true)
  for side in 0..2 {
    for at in 0..count / 2 {
      pair = if is_reversed and side == 1 { count / 2 - 1 - at } else { at }
      put(edit layer, writer, file(0), 4 * pair + side, "x")
      save(edit layer, writer, file(0))
    }
  }

  layer.expect_all_saved(count)
}

// How far each write's file and block are from those of the one before.
table Layout | file_step: Size | block_step: Size {
  rewritten  | 0               | 0
  appended   | 0               | 1
  scattered  | 0               | 64
  many_files | 1               | 0
}

type Saving = after_each_write | at_the_end
type Health = working | stalled | stuck_on_one_request | failing

test "the work keeps in step with the calls, however files are written and saved" {
  layout = each(Layout.all)
  saving = each(Saving.all)
  health = each(Health.all)

  // Each save after a failure tries its whole file again, so there the work really does grow.
  fails_each_save = health == :failing and saving == :after_each_write
  if fails_each_save and layout.block_step > 0 { return }

  var layer = roomy_pacer(), stuck: Request? = none
  for at in 0..count {
    put(edit layer, writer, file(at * layout.file_step), at * layout.block_step, "x")
    if saving == :after_each_write { save(edit layer, writer, file(at * layout.file_step)) }
    if health == :stuck_on_one_request and at == 0 { stuck = layer.next_request(0, 0s) }
    if health != :stalled {
      _ = work(edit layer, 0s, if health == :failing { :failed } else { :saved })
    }

    if fails_each_save { expect layer.next_finished_save()?.outcome == :failed }
  }

  if saving == :at_the_end {
    for at in 0..count { save(edit layer, writer, file(at * layout.file_step)) }
  }

  if stuck is some(request) { layer.complete(request, :saved, 0s) }
  layer.expect_all_saved(if fails_each_save { 0 } else { count })
}

test "the work keeps in step with the calls if each save has a new writer, and may be favored" {
  layout = each(Layout.all)
  is_stalled = each(true, false)
  var layer = roomy_pacer()
  put(edit layer, writer, file(0), 0, "x")
  stuck = issue(edit layer)
  for at in 0..count {
    put(edit layer, writer, file(at * layout.file_step), at * layout.block_step, "x")
    save(edit layer, Writer { id: at + 1 }, file(at * layout.file_step))
    if not is_stalled { _ = work(edit layer, 0s) }
  }

  layer.complete(stuck, :saved, 0s)
  layer.expect_all_saved(count)
}

test "the work keeps in step with the calls if a large credit has every save of a log favored" {
  saves = 2 * count
  var layer = roomy_pacer([GroupConfig { weight: 1, credit: saves }])
  for at in 0..saves {
    put(edit layer, writer, file(0), at, "x")
    layer.set_group(Writer { id: at + 1 }, 0)
    save(edit layer, Writer { id: at + 1 }, file(0))
  }

  layer.expect_all_saved(saves)
}

test "the work keeps in step with the calls if each save has a group of its own" {
  var layer =
    roomy_pacer(List.filled_by(count, at => GroupConfig { weight: 1 + at % 1000, credit: 0 }))
  for id in 0..count {
    put(edit layer, writer, file(id), 0, "x")
    layer.set_group(Writer { id: id + 1 }, id)
    save(edit layer, Writer { id: id + 1 }, file(id))
  }

  layer.expect_all_saved(count)
}

test "a pile of files can be saved after their disk has failed them all" {
  var layer = roomy_pacer()
  for id in 0..count { put(edit layer, writer, file(id), 0, "x") }
  _ = work(edit layer, 0s, :failed)
  for id in 0..count { save(edit layer, writer, file(id)) }
  layer.expect_all_saved(count)
}

test "a long line of writers can wait for room, and come back in any order" {
  disks = [DiskConfig { guaranteed: count / 2 }].list()
  var layer = Pacer.new(Config { allowance: count / 2, block_size: 1, small_save: 0, disks })
  var now = 0s, block = 0
  while layer.unsaved() < count / 2 {
    written = layer.write(writer, file(0), block, "x".repeat(1000), now)
    block += written.blocks
    now += written.pause
  }

  for _ in 0..2 {
    for id in 1..=count {
      expect layer.write(Writer { id }, file(id), 0, "x", now).blocks == 0
    }

    now += 1s
  }

  _ = work(edit layer, now)
  for id in reverse 1..=count {
    written = layer.write(Writer { id }, file(id), 0, "x", now)
    expect (written.blocks == 1) == (id <= count / 2)
  }
}

type Progress = unissued | in_requests | failed

test "the work keeps in step with the calls if files are discarded, however far they've got" {
  layout = each(Layout.scattered, :many_files)
  progress = each(Progress.all)
  disks = [DiskConfig { guaranteed: 4 * count, queue_depth: count }].list()
  var layer = Pacer.new(Config { allowance: 4 * count, block_size: 1, disks })
  for at in 0..count {
    put(edit layer, writer, file(at * layout.file_step), at * layout.block_step, "x")
  }

  files = (count - 1) * layout.file_step + 1
  var out = List<Request>()
  match progress {
    :unissued => for id in 0..files { save(edit layer, writer, file(id)) }
    :in_requests => while layer.next_request(0, 0s) is some(request) { out.push(request) }
    :failed => _ = work(edit layer, 0s, :failed)
  }

  var freed = 0
  for id in 0..files { freed += layer.discard(file(id), 0s) }
  expect freed == if progress == :in_requests { 0 } else { count }
  for request in out { layer.complete(request, :failed, 0s) }
  expect layer.unsaved() == 0 and layer.next_request(0, 1s) is none
}
