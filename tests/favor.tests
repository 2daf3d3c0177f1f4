// A returning writer's small save gets every other request, however many others are saving.
import pacer { Config, DiskConfig, Pacer }
import ../demo/studio { Job, mib }
import ./calls { complete_next, file, filler, issue, put, save, work, writer }
import ./nights { artist, saving_render, slowest_file, studio_with }

test "the artist's scenes are prompt among a crowd that saves smaller frames" {
  set_time_limit(120s)
  crowd = List.filled(200, Job { ..saving_render, file_blocks: mib / 2 })
  var night = studio_with([artist].list() + crowd)
  night.run_until(90s)
  expect slowest_file(night, 0) <= 130ms
}

test "the artist's scenes are prompt among larger and smaller frames, and those are saved too" {
  set_time_limit(120s)
  jobs = List.filled(8, saving_render) + List.filled(16, Job { ..saving_render, file_blocks: 8 })
  var night = studio_with([artist].list() + jobs)
  night.run_until(90s)
  expect slowest_file(night, 0) <= 200ms
  night.run_until(180s)
  expect night.progress.all(progress => progress.files > 0)
}

test "a crowd of new writers doesn't shut out one that never rests" {
  set_time_limit(120s)
  crowd = List.filled(8, Job { ..saving_render, file_blocks: 2 * mib, changes_writer: true })
  var night = studio_with([Job { ..saving_render, file_blocks: 4, starts: 2s }].list() + crowd)
  night.run_until(60s)
  expect slowest_file(night, 0) <= 130ms
}

type CrowdSize = Int where 1 <= it <= 200
type FrameSize = Int where 1 <= it <= 600

// The scene goes in at most four requests, with one of the crowd's before each, one for the oldest
// save and two in the queue. The crowd's take up to 21 ms each, and hers 38 ms in all.
test "whatever a crowd that never rests is saving, the artist's scene is prompt" (
  size: CrowdSize,
  file_blocks: FrameSize,
) {
  set_time_limit(120s)
  crowd = List.filled(size, Job { ..saving_render, file_blocks })
  var night = studio_with([artist].list() + crowd)
  night.run_until(16s)
  expect slowest_file(night, 0) <= 200ms
}

// Its blocks are one byte each, and nobody pauses.
fn roomy_pacer() -> Pacer {
  Pacer.new(Config { allowance: 8000, block_size: 1, disks: [DiskConfig { guaranteed: 8000 }] })
}

fn Pacer.write_and_save(edit self, saver: Int, id: Int, blocks: Size, now: Duration) {
  put(edit self, writer(saver), file(id), 0, filler(blocks), now)
  save(edit self, writer(saver), file(id), now)
}

test "a save is favored if its writer has been away for the whole rest time" {
  (now, latest, earliest) = each((5s, 1, 0), (4999ms, 4, 4))
  var layer = roomy_pacer()
  for id in 0..5 {
    time = if id == 0 { 0s } else { 4s }
    layer.write_and_save(id, 10 + id, 1, time)
    _ = work(edit layer, time)
  }

  for id in 1..5 { layer.write_and_save(id, id, 4, now) }
  layer.write_and_save(0, 0, 16, now)
  expect work(edit layer, now).find(0) is some(at) and earliest <= at <= latest
}

test "favored saves alternate with the rest, and the oldest still gets one request in nine" {
  var layer = roomy_pacer()
  layer.write_and_save(0, 0, 600, 0s)
  for id in 1..=5 { layer.write_and_save(0, id, 1, 0s) }
  for id in 11..=15 { layer.write_and_save(id, id, 30 - id, 0s) }
  expect work(edit layer, 0s).first_items(11) == [15, 1, 14, 2, 13, 3, 12, 4, 0, 11, 5]
}

test "a favored save brings along the blocks of its file's earlier save, unless it has failed" {
  (outcome, order) = each((pacer.Outcome.saved, [1, 0, 2, 3]), (:failed, [1, 2, 3, 0]))
  var layer = roomy_pacer()

  // Writer 0 isn't returning, and its blocks have to wait for a request with their old contents.
  layer.write_and_save(0, 0, 0, 0s)
  put(edit layer, writer(0), file(0), 0, filler(4))
  older = issue(edit layer)
  layer.write_and_save(0, 0, 4, 0s)

  put(edit layer, writer(1), file(0), 10, "x")
  save(edit layer, writer(1), file(0))
  _ = complete_next(edit layer, 0s, outcome)
  layer.complete(older, :saved, 0s)
  for id in 1..=3 { layer.write_and_save(0, id, 1, 0s) }
  expect work(edit layer, 0s) == order
}
