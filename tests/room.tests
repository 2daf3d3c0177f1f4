// Writers who are refused get room in the order in which their waits began.
import pacer { Config, DiskConfig, File, GroupConfig, Pacer, Written }
import random
import ../demo/studio { Job, Studio, mib }
import ./calls { at_once, complete_next, file, filler, save, two_small_disks, writer }
import ./nights { artist, percent_of_top_speed, slow_array, slowest_file, studio_with }

const saver = Job { name: "saver", disk: 0, file_blocks: mib / 4, saves: true, thinks: 1s }

const scatterer = Job {
  name: "scatterer",
  disk: 0,
  file_blocks: 100 * mib,
  write_blocks: 1,
  gap: 3,
}

fn cramped_studio(jobs: [Job], groups: [GroupConfig] = []) -> Studio {
  studio_with(jobs, [slow_array], groups, allowance: 8 * mib, guaranteed: 8 * mib)
}

fn Studio.longest_wait(self) -> Duration {
  @pacer.waits().map((_, waits) => waits.blocked.longest).max() else 0s
}

test "the artist gets in among a rested crowd that keeps the reserve full" {
  set_time_limit(120s)
  var night = cramped_studio([artist].list() + List.filled(150, saver))
  night.run_until(90s)
  expect slowest_file(night, 0) <= 5s and percent_of_top_speed(night, 0) >= 45
}

test "nobody waits long for room among jobs that scatter single blocks, with or without credit" {
  set_time_limit(120s)
  group: Size? = each(none, 0)
  jobs = List.filled(100, Job { ..scatterer, group })
  var night = cramped_studio(jobs, [GroupConfig { weight: 1, credit: 0 }])
  night.run_until(120s)
  expect night.longest_wait() <= 5s
}

// How long the disk takes to write four runs of this length for each of some writers, or else all
// their credit.
fn time_for_places(writers: Size, run_blocks: Size) -> Duration {
  (slow_array.seek * 4 + 1s * min(4 * run_blocks, 512) / slow_array.blocks_per_second) * writers
}

type CrowdSize = Int where 1 <= it <= 150
type FrameSize = Int where 1 <= it <= 64
type RestMs = Int where 0 <= it <= 2000

// A line of 150 frames takes the disk 2.5 s. The rest of the limit is for the second before a
// writer's turn counts, for the reserve's part of the room, and for files that are held back.
//
// But a writer that goes on to its next frame within a second, with no save, keeps its place for
// four frames. The limit is longer only where a line of those needs it, which is under 11 s.
test "however a crowd writes, rests and saves, the artist waits for room for only a few seconds" (
  size: CrowdSize,
  file_blocks: FrameSize,
  rest_ms: RestMs,
  saves: Bool,
  changes_writer: Bool,
) {
  set_time_limit(120s)
  job = Job { ..saver, file_blocks, saves, changes_writer, thinks: 1ms * rest_ms }
  var night = cramped_studio([Job { ..artist, starts: 2s }].list() + List.filled(size, job))
  night.run_until(20s)
  keeps_place = not saves and not changes_writer and job.thinks <= 1s
  limit = if keeps_place { max(8s, 1s + time_for_places(size, file_blocks)) } else { 8s }
  expect night.waits(0).blocked.longest <= limit
}

type PieceCount = Int where 1 <= it <= 100
type Gap = Int where 0 <= it <= 200

// The 3 s are for the second before a writer's turn counts, for the pauses between its tries, and
// for what the disk already holds. A run of several pieces gets a second more, since no room is
// kept for its later ones, and writers further back may take it meanwhile.
test "however jobs scatter their writes, nobody waits much longer than four runs of each take" (
  size: CrowdSize,
  write_blocks: FrameSize,
  pieces: PieceCount,
  gap: Gap,
) {
  set_time_limit(120s)
  job = Job { ..scatterer, file_blocks: pieces * write_blocks, write_blocks, gap }
  run_blocks = if gap == 0 { job.file_blocks } else { write_blocks }
  limit = time_for_places(size, run_blocks) + if run_blocks == write_blocks { 3s } else { 4s }
  var night = cramped_studio([Job { ..artist, starts: 2s }].list() + List.filled(size, job))
  night.run_until(limit + 10s)
  expect night.longest_wait() <= limit
}

// A disk of 64 blocks, of which 16 are its reserve. Each writer appends to a file of its own there.
type Bench {
  pacer: Pacer,
  now: Duration = 0s,
  written: Map<Int, Size> = Map(),
  // When each writer who was refused should come back, and how many blocks it offered.
  refused: Map<Int, (Duration, Size)> = Map(),
}

const a = 0
const b = 1
const c = 2
const d = 3
const e = 4
const whole = at_once(16)

fn one_small_disk(max_request: pacer.Positive = 16) -> Config {
  disks = [DiskConfig { guaranteed: 64, max_request }].list()
  Config { allowance: 64, block_size: 1, small_save: 16, disks }
}

// Four writers have filled the first disk.
fn Bench.new(config: Config = one_small_disk()) -> Bench {
  var bench = Bench { pacer: Pacer.new(config) }
  for id in 100..104 { expect bench.offer(id) == whole }
  bench
}

fn Bench.offer(edit self, id: Int, blocks: Size = 16) -> Written {
  edit so_far = @written.get_or_insert(id, 0)
  bytes = filler(blocks * @pacer.config.block_size)
  written = @pacer.write(writer(id), file(id), so_far, bytes, @now)
  so_far += written.blocks
  @refused.swap_remove(id)
  if written.blocks == 0 { @refused[id] = (@now + written.pause, blocks) }
  written
}

// The writers who were refused come back when they're told, and are refused again.
fn Bench.wait_until(edit self, end: Duration) {
  while @refused.entry_list().min_by(entry => entry.value.0) is some(next) and next.value.0 <= end {
    @now = next.value.0
    expect @offer(next.key, next.value.1).blocks == 0
  }

  @now = end
}

fn Bench.complete_one(edit self) { _ = complete_next(edit @pacer, @now) }

// Completes requests until at most this many blocks are unsaved.
fn Bench.flush(edit self, down_to: Size = 0) {
  while @pacer.unsaved() > down_to { @complete_one() }
}

// Writers A to E are refused, 100 ms apart, and wait in that order until 3 s. A offers `blocks`,
// and the others 16 each.
fn Bench.line_up(edit self, blocks: Size) {
  for id in a..=e {
    @wait_until(@now + 100ms)
    expect @offer(id, if id == a { blocks } else { 16 }).blocks == 0
  }

  @wait_until(3s)
}

// By this time, each of them is due back.
const all_due = 3300ms

// That line on a disk that has just been emptied.
fn five_waiting(a_offers: Size = 16, config: Config = one_small_disk()) -> Bench {
  var bench = Bench.new(config)
  bench.line_up(a_offers)
  bench.flush()
  bench
}

test "room goes to those who have waited longest, whoever comes back first" {
  var bench = five_waiting()
  bench.now = all_due
  expect bench.offer(e).blocks == 0
  _ = bench.offer(d)
  for id in [c, b, a] { expect bench.offer(id) == whole }
}

test "no room is kept for writers who are forgotten, or who don't come back" {
  is_forgotten = each(true, false)
  var bench = five_waiting()
  if is_forgotten {
    for id in a..=e { _ = bench.pacer.forget_writer(writer(id)) }
  }

  bench.now = if is_forgotten { all_due } else { 4300ms }
  for id in 200..204 { expect bench.offer(id) == whole }
}

test "a writer that's forgotten has no pause, no waits and all its credit" {
  var bench = Bench.new(two_small_disks)
  expect bench.offer(a) == Written { blocks: 0, pause: 1ms }
  expect bench.pacer.discard(file(100), 0s) == 16
  _ = bench.pacer.forget_writer(writer(a))
  expect bench.offer(a) == whole
  expect bench.pacer.waits()[writer(a)] == pacer.Waits { blocks_written: 16 }
}

test "a refused write fixes its writer's group, but one that fails doesn't" {
  groups = [GroupConfig { weight: 1, credit: 16 }].list()
  var bench = Bench.new(Config { ..two_small_disks, block_size: 4096, groups })
  expect bench.offer(a).blocks == 0
  expect bench.pacer.set_group(writer(a), 0) fails :writer_has_started
  expect bench.pacer.write(writer(b), file(b), 0, filler(4096 + 2048), 0s) fails :partial_block
  expect not bench.pacer.waits().has(writer(b))
  expect bench.pacer.set_group(writer(b), 0) succeeds
}

test "a writer keeps its place if it's a second late, but no later" {
  (lateness, is_kept) = each((1s, true), (1s + 1us, false))
  var bench = Bench.new()
  _ = bench.offer(a)
  bench.wait_until(3s)
  bench.flush()
  bench.now = bench.refused[a].0 + lateness
  for id in 200..203 { expect bench.offer(id) == whole }

  // The last of these took the reserve if room was still kept.
  expect (bench.offer(203).blocks == 0) == is_kept
}

test "a small write keeps its place until all of it is in, a few blocks at a time" {
  var bench = Bench.new(one_small_disk(max_request: 4))
  for id in [a, b] { expect bench.offer(id).blocks == 0 }
  bench.wait_until(2s)
  while bench.written[a] < 16 {
    bench.now += 200ms
    bench.complete_one()
    expect bench.offer(b).blocks == 0
    written = bench.offer(a, 16 - bench.written[a])
    expect written.blocks == 0 or written.pause == 0s
  }

  expect bench.pacer.waits()[writer(a)].paced.count == 0
}

test "a save earns no credit while all the free room is kept for others" {
  var bench = five_waiting()
  expect bench.offer(200) == whole
  save(edit bench.pacer, writer(200), file(200), bench.now)
  bench.now += 900ms
  bench.flush()
  expect bench.offer(200, 1).blocks == 0
}

test "a small write that had to wait its turn still ages as a small file" {
  var bench = Bench.new()
  bench.written[a] = 1000
  expect bench.offer(a, 4).blocks == 0
  bench.wait_until(2s)
  bench.flush()
  bench.now += 200ms
  expect bench.offer(200, 20).blocks == 20 and bench.offer(a, 4).blocks == 4
  expect bench.pacer.next_request(0, bench.now + 1s)?.file.id == a
}

test "a writer that's always late can't stay at the front on the credit that this earns" {
  var bench = Bench.new(one_small_disk(max_request: 1))
  expect bench.offer(a, 3).blocks == 0 and bench.offer(b, 17).blocks == 0
  for tick in 1..=1000 {
    bench.now += 200ms
    if tick % 5 == 0 { _ = bench.offer(a, 3) }
    if tick % 10 == 0 { bench.complete_one() }
    if bench.offer(b, 17).blocks > 0 { break }
  }

  expect bench.written[b] > 0 and bench.written[a] <= 16
}

test "a line of heavy writers that never ends can't keep the reserve from being refilled" {
  var bench = Bench.new(one_small_disk(max_request: 1))
  for tick in 0..42 {
    // The disk starts once they all have turns, and then writes twice as much as the reserve holds.
    if tick >= 10 { bench.complete_one() }
    for id in 0..50 { _ = bench.offer(id, 17) }
    bench.now += 200ms
  }

  expect bench.pacer.unsaved() == 48 and bench.offer(200) == whole
}

type Offer = Int where 1 <= it <= 40
type Grab = Int where 1 <= it <= 16

// Lets 50 ms pass, and the disk complete a request. New writers then take all the room they can.
fn Bench.pass_with_newcomers(edit self, grab: Grab) {
  @now += 50ms
  @complete_one()
  loop {
    newcomer = 200 + @written.size
    taken = @offer(newcomer, grab).blocks
    _ = @pacer.forget_writer(writer(newcomer))
    if taken == 0 { break }
  }
}

test "a writer that comes back when it's told gets in, whatever new writers take" (
  blocks: Offer,
  grab: Grab,
) {
  var bench = Bench.new(), due = 0s
  wanted = if blocks <= 16 { blocks } else { 1 }
  while (bench.written.get(a) else 0) < wanted {
    expect bench.now < 5s
    if bench.now >= due {
      due = bench.now + bench.offer(a, blocks - (bench.written.get(a) else 0)).pause
    }

    bench.pass_with_newcomers(grab)
  }
}

// Has A offer some blocks of any file.
fn Bench.offer_at(edit self, id: Int, first: Size, blocks: Size) -> Written {
  @pacer.write(writer(a), file(id), first, filler(blocks), @now)
}

// The first block and the size of each piece of a scene. A new piece starts after each block whose
// bit is set in `cuts`.
fn cut_scene(first: Size, blocks: Size, cuts: u16) -> List<(Size, Size)> {
  var pieces = List<(Size, Size)>(), done = 0
  while done < blocks {
    size = min((cuts >> done).trailing_zeros() + 1, blocks - done)
    pieces.push((first + done, size))
    done += size
  }

  pieces
}

// Has A write a scene, and expects it to get in within the limit.
fn Bench.write_scene(edit self, pieces: [(Size, Size)], grab: Grab, limit: Duration = 5s) {
  deadline = @now + limit
  var due = @now
  for (first, blocks) in pieces {
    var done = 0
    while done < blocks {
      while @now < due { @pass_with_newcomers(grab) }
      expect @now < deadline
      written = @offer_at(a, first + done, blocks - done)
      done += written.blocks
      due = @now + written.pause
    }
  }

  while @now < due { @pass_with_newcomers(grab) }
}

type SceneSize = Int where 1 <= it <= 16
type Rests = Int where 1 <= it <= 5

// Each rest of 350 ms earns a block of credit. The writer may still have its place after a short
// one, with most of it used up.
test "a scene that would be a small write gets in however it's split, and so does the next" (
  blocks: SceneSize,
  cuts: u16,
  rests: Rests,
  grab: Grab,
) {
  var bench = Bench.new()
  bench.write_scene(cut_scene(0, blocks, cuts), grab)
  for _ in 0..7 * rests { bench.pass_with_newcomers(grab) }
  bench.write_scene(cut_scene(blocks, rests, cuts), grab)
}

test "a scene gets in whatever the order of its pieces, with at most a wait for every four" (
  blocks: SceneSize,
  cuts: u16,
  seed: u16,
  grab: Grab,
) {
  var bench = Bench.new(), pieces = cut_scene(0, blocks, cuts), rng = random.new(seed)
  rng.shuffle(edit pieces)
  bench.write_scene(pieces, grab, 5s * pieces.size.ceil_div(4))
}

// A's piece of 4 blocks is first in line, and A is about to come back.
fn piece_waiting(config: Config = one_small_disk()) -> Bench {
  Bench { ..five_waiting(4, config), now: all_due }
}

const piece = at_once(4)

test "a writer whose piece was refused is owed its next ones, up to the credit that it had" {
  var bench = piece_waiting()
  for _ in 0..4 { expect bench.offer(a, 4) == piece }
  expect bench.offer(a, 4).blocks == 0
}

test "a save ends what a writer is owed for its next pieces, but not for the one that was refused" {
  pieces_before = each(0, 1)
  var bench = piece_waiting()
  for _ in 0..pieces_before { expect bench.offer(a, 4) == piece }
  save(edit bench.pacer, writer(a), file(a), bench.now)
  for _ in pieces_before..1 { expect bench.offer(a, 4) == piece }
  expect bench.offer(a, 4).blocks == 0
}

test "even a save of nothing ends what a writer is owed, but only on that save's disk" {
  disk = each(0, 1)
  var bench = piece_waiting(two_small_disks)
  expect bench.offer(a, 4) == piece
  save(edit bench.pacer, writer(a), File { disk, id: 50 }, bench.now)
  expect bench.pacer.next_finished_save()?.outcome == :saved
  written = bench.offer(a, 4)
  expect if disk == 0 { written.blocks == 0 } else { written == piece }
}

test "no room is kept for a piece that hasn't been offered" {
  var bench = piece_waiting()
  expect bench.offer(a, 4) == piece
  expect bench.offer(d).blocks == 12
}

test "a place in line ends with the first piece of its fourth run" {
  var bench = piece_waiting()
  for first in [0, 2, 100, 98, 200, 300] { expect bench.offer_at(a, first, 2) == at_once(2) }

  expect bench.offer_at(a, 302, 2).blocks == 0
}

test "a piece starts a new run unless it touches or overlaps the one before, in the same file" {
  (id, first, is_same_run) = each(
    (a, 7, false),
    (a, 8, true),
    (a, 9, true),
    (a, 10, true),
    (a, 12, true),
    (a, 13, false),
    (a, 200, false),
    (b, 12, false),
  )
  var bench = piece_waiting()
  for start in [100, 200, 10] { expect bench.offer_at(a, start, 2).blocks == 2 }
  expect bench.offer_at(id, first, 2).blocks == 2
  expect (bench.offer_at(a, 300, 2).blocks == 2) == is_same_run
}

test "a run doesn't go on into a new file that has a discarded one's id" {
  (discarded, is_same_run) = each((a, false), (b, true))
  var bench = piece_waiting()
  for first in [100, 200, 10] { expect bench.offer_at(a, first, 2).blocks == 2 }
  _ = bench.pacer.discard(file(discarded), bench.now)
  expect bench.offer_at(a, 12, 2).blocks == 2
  expect (bench.offer_at(a, 300, 2).blocks == 2) == is_same_run
}

test "a run goes on if the file with its id on another disk is discarded" {
  var bench = piece_waiting(two_small_disks)
  for first in [100, 200, 10] { expect bench.offer_at(a, first, 2) == at_once(2) }
  expect bench.pacer.discard(File { disk: 1, id: a }, bench.now) == 0
  for first in [12, 300] { expect bench.offer_at(a, first, 2) == at_once(2) }
  expect bench.offer_at(a, 302, 2).blocks == 0
}

test "the runs that get in before a writer has its turn count toward its place" {
  step = each(100, 1)
  var bench = Bench.new(two_small_disks)
  bench.now = 100ms
  expect bench.offer_at(a, 100, 1).blocks == 0
  bench.now = 200ms
  bench.flush()
  for at in 0..3 { expect bench.offer_at(a, 100 + step * at, 1).blocks == 1 }
  for at, blocks in [16, 16, 16, 13] { expect bench.offer(200 + at, blocks).blocks == blocks }

  bench.written[a] = 400
  bench.line_up(4)
  bench.flush()
  bench.now = all_due
  expect bench.offer_at(a, 400, 4) == piece
  written = bench.offer_at(a, 404, 4)
  expect if step == 1 { written == piece } else { written.blocks == 0 }
}

test "a new place has a new count of runs, and is good for all that was still owed" {
  var bench = piece_waiting()
  for first in [70, 10, 20, 30] { expect bench.offer_at(a, first, 2).blocks == 2 }
  expect bench.offer(a, 2).blocks == 0

  // The others fill the disk, and then a new line forms behind A.
  for id in b..=e { _ = bench.offer(id) }
  for id in 200..204 { _ = bench.offer(id) }
  for id in 204..208 { expect bench.offer(id).blocks == 0 }
  bench.wait_until(6s)
  bench.flush()
  bench.now = bench.refused[a].0
  for first in [32, 40, 50, 52] { expect bench.offer_at(a, first, 2) == at_once(2) }

  expect bench.offer_at(a, 54, 2).blocks == 0
}

// As in `piece_waiting`, but with little room. A has got in three runs, the last being block
// `third`, and then just blocks 10 to 12 of a write that went on to 14. The disk has since been
// emptied.
fn piece_cut_short(third: Size) -> Bench {
  var bench = Bench.new(one_small_disk(max_request: 1))
  bench.line_up(8)
  bench.flush(down_to: 57)
  bench.now = all_due
  for first in [100, 200, third] { expect bench.offer_at(a, first, 1).blocks == 1 }
  expect bench.offer_at(a, 10, 5) == at_once(3)
  bench.flush()
  bench
}

test "a piece has to touch the blocks that were taken of the one before, to be in its run" {
  (first, is_same_run) = each((9, true), (13, true), (14, false), (15, false))
  var bench = piece_cut_short(9)
  expect bench.offer_at(a, first, 1).blocks == 1
  expect (bench.offer_at(a, 300, 2).blocks == 2) == is_same_run
}

test "a piece starts a new run if only blocks that weren't taken touch the one before" {
  (third, is_same_run) = each((9, true), (14, false), (15, false))
  var bench = piece_cut_short(third)
  expect (bench.offer_at(a, 300, 2).blocks == 2) == is_same_run
}

const scene_count = 12

type Setting = cramped | full_size

// Runs twelve scenes, 5 s apart, among some jobs that start 1 ms apart.
fn scenes_among(setting: Setting, jobs: [Job], scene: Job, end: Duration) -> Studio {
  scenes = List.filled_by(scene_count, at => Job { ..scene, starts: 15s + 5s * at, files: 1 })
  crowd = List.filled_by(jobs.size, at => Job { ..jobs[at], starts: 1ms * at })
  var night = match setting {
    :cramped => cramped_studio(scenes + crowd)
    :full_size => studio_with(scenes + crowd)
  }

  night.run_until(end)
  night
}

fn Studio.slowest_scene(self) -> Duration {
  progress = @progress[..scene_count]
  expect progress.all(scene => scene.files == 1)
  progress.map(scene => scene.slowest_file).max() else 0s
}

test "a scene is saved among 400 jobs with a new writer for each frame, however it's split" {
  set_time_limit(120s)
  job = Job { ..saver, file_blocks: 2 * mib, thinks: 0s, changes_writer: true }
  scene = Job { ..artist, write_blocks: each(mib, 16, 1) }
  expect scenes_among(:full_size, List.filled(400, job), scene, 80s).slowest_scene() < 10s
}

fn slowest_among_savers(scene: Job, end: Duration) -> Duration {
  scenes_among(:cramped, List.filled(150, saver), scene, end).slowest_scene()
}

test "a scene is saved among a rested crowd that keeps the reserve full, however it's split" {
  set_time_limit(120s)
  expect slowest_among_savers(Job { ..artist, write_blocks: each(mib, 16, 1) }, 80s) < 10s
}

test "a scene of up to three runs is prompt in that crowd, forward or backward" {
  set_time_limit(120s)
  forward = List.filled_by(mib, block => Size(block))
  order = each(forward, forward.reversed(), forward[128..] + forward[1..128] + [0])
  expect slowest_among_savers(Job { ..artist, write_blocks: 1, order }, 80s) < 3s
}

test "a scene that's scattered still gets in among that crowd" {
  set_time_limit(120s)
  (write_blocks, limit) = each((16, 15s), (1, 5m))
  order = List.filled_by(mib / write_blocks, at => Size(at)).sorted_by(at => at % 2)
  expect slowest_among_savers(Job { ..artist, write_blocks, order }, 70s + limit) < limit
}

test "neither scenes nor jobs wait long behind jobs that scatter single blocks" {
  set_time_limit(120s)
  (jobs, scene_limit, wait_limit) = each((100, 10s, 10s), (20, 130ms, 5s))
  night = scenes_among(:cramped, List.filled(jobs, scatterer), artist, 200s)
  expect night.longest_wait() <= wait_limit and night.slowest_scene() < scene_limit
}

test "nor do they on a large, fast disk, behind 400 jobs that scatter blocks or tiles" {
  set_time_limit(120s)
  write_blocks = each(1, 16)
  jobs = List.filled(400, Job { ..scatterer, write_blocks, gap: 3 * write_blocks })
  night = scenes_among(:full_size, jobs, artist, 200s)
  expect night.longest_wait() <= 20s and night.slowest_scene() < 20s
}

test "jobs that write small frames and never save don't keep each other waiting long" {
  set_time_limit(120s)
  jobs = List.filled(100, Job { name: "frames", disk: 0, file_blocks: 4 })
  expect scenes_among(:cramped, jobs, artist, 200s).longest_wait() <= 10s
}
