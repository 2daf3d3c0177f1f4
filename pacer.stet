// A write-back layer that holds unsaved blocks within a fixed allowance, chooses what each disk
// should write next, and slows heavy writers so that small saves still finish promptly.
//
// It never waits and does no input or output. The caller passes in the time, as a Duration since
// any fixed start, sleeps for the pauses that it's given, and carries the requests to its disks.

pub module

import ./core/allowance { Allowance, Shortage }
import ./core/backlog { Stored }
import ./core/config
import ./core/disk { Completed, Disk }
import ./core/groups { Group }
import ./core/line { Line }
import ./core/offer { Offer }
import ./core/pages { Pages }
import ./core/runs { Run }
import ./core/shares
import ./core/throttle { Bill, Crowd, Level }
import ./core/writers { WriterState }

// The settings, and the ranges of their fields.
pub type Config = config.Config
pub type DiskConfig = config.DiskConfig
pub type GroupConfig = config.GroupConfig
pub type Blocks = allowance.Blocks
pub type Positive = config.Positive
pub type Span = config.Span
pub type Pause = config.Pause
pub type Weight = config.Weight

pub type Waits = writers.Waits
pub type Tally = writers.Tally

// `listed` is in the order of Config.groups, and `ungrouped` is for all the writers in none.
pub data GroupWaits { listed: List<Waits>, ungrouped: Waits }

// `disk` is a position in Config.disks. The caller chooses `id`, such as an inode's number. There's
// nothing to open or close, since a file is remembered only while it has unsaved blocks.
pub data File { disk: Size, id: Int }

// Whoever is paced as one, such as a process or a job. The caller chooses the id.
pub data Writer { id: Int }

// Neighboring blocks of one file, for its disk to write. `Pacer.request_block` has their contents.
pub data Request { id: Int, file: File, first_block: Int, blocks: Size }

pub type Outcome = saved | failed

// `id` is what `Pacer.begin_save` returned.
pub data FinishedSave { id: Int, writer: Writer, file: File, outcome: Outcome }

type PendingSave { writer: Writer, group: Size, file: File, began: Duration }

// The first `blocks` blocks of the write were taken. The writer should sleep for `pause`, and then
// offer the rest again.
pub data Written { blocks: Size, pause: Duration }

// `share` is the most that the disk may hold for now. It's never less than the guarantee.
pub data DiskStatus { unsaved: Int, share: Int, blocks_per_second: F64 }

pub type Problem = guarantees_exceed_allowance | partial_block | unknown_request

pub Problem is Shown {
  fn text(self) -> Text {
    match self {
      :guarantees_exceed_allowance =>
        "the disks' guaranteed shares add up to more than the allowance"
      :partial_block => "a write has to be a whole number of blocks"
      :unknown_request => "that request was never issued, or has already been completed"
    }
  }
}

// These aren't cases of Problem, so that a program which matches all of those needn't know of them.
pub type GroupProblem = unknown_group | writer_has_started

pub GroupProblem is Shown {
  fn text(self) -> Text {
    match self {
      :unknown_group => "the settings list no such group"
      :writer_has_started => "that writer has written or saved since it was last forgotten"
    }
  }
}

// Dividing the allowance visits every disk, so it isn't done in every call.
const division_interval = 10ms
const distant_past = Duration.from_seconds(Int.min_value())

pub unique type Pacer {
  pub readonly config: Config,
  allowance: Allowance,
  pages: Pages,
  disks: List<Disk>,
  crowds: List<Crowd>,
  lines: List<Line>,
  writers: Map<Writer, WriterState> = Map(),
  // The positions of the groups that writers have been put in, until they write or save.
  newcomers: Map<Writer, Size> = Map(),
  waits_by_group: List<Waits>,
  pending_saves: Map<Int, PendingSave> = Map(),
  finished_saves: Deque<FinishedSave> = Deque(),
  // How many blocks each disk may hold outside its reserve, as of `divided_at`.
  limits: List<Blocks>,
  divided_at: Duration = distant_past,
  now: Duration = distant_past,
  next_id: Int = 0,
}
  claim @allowance.total == @config.allowance
  // A page is taken for each block that's counted, and for no other.
  claim @pages.free_count() + @allowance.held() == @config.allowance
  // Each disk's account has the guarantee and the reserve that were asked for.
  claim @allowance.accounts.size == @config.disks.size
  claim every disk, account in @allowance.accounts {
    account.guaranteed == @config.disks[disk].guaranteed
      and account.reserve == min(@config.small_save, account.guaranteed / 2)
  }
  claim @lines.size == @disks.size and @disks.size == @config.disks.size
  claim every _, group in @newcomers { group < @config.groups.size }
  claim every _, state in @writers { state.resumes_by(@now + @config.max_pause) }
  claim every _, save in @pending_saves { save.began <= @now }
  // Unless its file is discarded, a block stays dirty until a request that's issued later takes it,
  // however earlier ones end.
  claim every pub method except [next_request, discard] { keeps_dirty(old self, self) }
  claim every pub method except [complete, discard] { keeps_unsaved(old self, self) }
  // Only a write makes a block unsaved, so no failure or retry brings a discarded one back.
  claim every pub method except [write] { keeps_unsaved(self, old self) }
  // A writer stays in its group, with that weight and credit, until it's moved or forgotten.
  claim every pub method except [set_group, forget_writer] { keeps_groups(old self, self, none) }

// Whether a block's newest contents are in no request.
spec fn Pacer.is_dirty(self, file: File, block: Size) -> Bool {
  file.disk < @disks.size and @disks[file.disk].backlog.is_dirty(file.id, block)
}

spec fn Pacer.is_unsaved(self, file: File, block: Size) -> Bool {
  file.disk < @disks.size and @disks[file.disk].backlog.is_unsaved(file.id, block)
}

spec fn keeps_dirty(before: Pacer, after: Pacer) -> Bool {
  every file: File {
    every block: Size {
      if before.is_dirty(file, block) { after.is_dirty(file, block) }
    }
  }
}

spec fn keeps_unsaved(before: Pacer, after: Pacer) -> Bool {
  every file: File {
    every block: Size {
      if before.is_unsaved(file, block) { after.is_unsaved(file, block) }
    }
  }
}

spec fn keeps_paces(before: Pacer, after: Pacer) -> Bool {
  every writer: Writer {
    identical(after.writers.get(writer)?.paces, before.writers.get(writer)?.paces)
  }
}

spec fn keeps_groups(before: Pacer, after: Pacer, moved: Writer?) -> Bool {
  every writer: Writer {
    writer == moved or after.group_of(writer) == before.group_of(writer)
  }
}

pub fn Pacer.new(take config: Config) -> Pacer fails Problem {
  claim fails == (config.disks.sum(disk => disk.guaranteed) > config.allowance)
  claim if succeeds {
    identical(result.config, config) and result.allowance.held() == 0
  }

  guarantees = config.disks.map(disk => Blocks(disk.guaranteed))
  allowance = Allowance.new(config.allowance, guarantees, config.small_save)
    else fail :guarantees_exceed_allowance
  pages = Pages.new(config.allowance, config.block_size)
  group_count = groups.count(config)
  disks = config.disks.map(disk => Disk.new(disk, group_count))
  limits = List.filled(disks.size, Blocks(0))
  crowds = disks.map(_ => Crowd.new(group_count))
  lines = disks.map(_ => Line.new(config.small_save))
  waits_by_group = List.filled(group_count, Waits {})
  Pacer { config, allowance, pages, disks, crowds, lines, waits_by_group, limits }
}

// Puts a writer in the group at this position in Config.groups, on all disks, until it's forgotten.
// Call it before the writer's first write or save. Until then, the latest call stands.
pub fn Pacer.set_group(edit self, writer: Writer, group: Int) fails GroupProblem {
  claim fails == (not (0 <= group < @config.groups.size) or (old @writers).has(writer))
  claim if fails { identical(self, old self) }
  claim if succeeds {
    spec listed = @config.groups[group]
    @group_of(writer) == Group { number: group, weight: listed.weight, credit: listed.credit }
  }

  claim keeps_groups(old self, self, writer)

  if not (0 <= group < @config.groups.size) { fail :unknown_group }
  if @writers.has(writer) { fail :writer_has_started }
  @newcomers[writer] = group
}

// Copies in as many of the blocks as the writer may add now, starting with the first. If it
// refuses them all, there's always a pause. Until a pause is over, the disk takes nothing from this
// writer. One that's refused keeps its place in line unless it's over a second late in coming back.
// Writing no bytes does nothing.
pub fn Pacer.write(
  edit self,
  writer: Writer,
  file: File,
  first_block: Size,
  bytes: [u8],
  now: Duration,
) -> Written fails Problem {
  require file.disk < @disks.size

  // No pause is too long, not even what's left of an earlier one, and a refusal always has one.
  claim if succeeds { 0s <= result.pause <= @config.max_pause }
  claim if succeeds and bytes.size > 0 and result.blocks == 0 { result.pause > 0s }
  claim fails == (bytes.size % @config.block_size != 0)
  claim if succeeds { result.blocks <= bytes.size / @config.block_size }

  // Each block that's taken is dirty, even if an older version of it is in a request.
  claim if succeeds {
    every block: Size {
      if first_block <= block < first_block + result.blocks { @is_dirty(file, block) }
    }
  }

  // No other block becomes unsaved.
  claim every other: File {
    every block: Size {
      if @is_unsaved(other, block) and not (old self).is_unsaved(other, block) {
        succeeds and other == file and first_block <= block < first_block + result.blocks
      }
    }
  }

  // Only a write that fits in its writer's credit adds to the reserve, and only if it would also
  // fit had its group's credit been `small_save`. So a large one never does, whatever its group.
  spec offered = bytes.size / (old @config).block_size
  spec credit = (old self).credit_of(writer, file.disk, now)
  spec small_credit = (old self).small_credit_of(writer, file.disk, now)

  claim every disk, account in @allowance.accounts {
    spec before = (old @allowance).accounts[disk]
    if disk != file.disk {
      account == before
    } else if account.reserved != before.reserved {
      offered <= credit and offered <= small_credit and offered <= @config.small_save
    }
  }

  // A writer whose group has no credit never takes any of a reserve.
  claim if (old self).group_of(writer).credit == 0 {
    every disk, account in @allowance.accounts {
      account.reserved == (old @allowance).accounts[disk].reserved
    }
  }

  // Whatever the other disks hold, a writer whose pause is over can use this one's guarantee,
  // but for room that others are waiting for there. A light write gets in with no pause, until just
  // the reserve is left, and a small one until that's full too.
  spec is_awake = not (old self).is_pausing(writer, file.disk, now)

  claim if succeeds and is_awake and offered <= credit {
    spec account = @allowance.accounts[file.disk]
    spec awaited = @lines[file.disk].wanted_by_others(writer.id)
    (result.blocks == offered or account.ordinary + awaited >= account.floor())
      and (result.blocks == offered or offered > small_credit or account.is_full(awaited))
      and (result.blocks == 0 or result.pause == 0s)
  }

  // A heavy one is refused only for a file that's held back, or if just the reserve is left.
  claim if succeeds and is_awake and offered > 0 and result.blocks == 0 {
    spec account = @allowance.accounts[file.disk]
    spec awaited = @lines[file.disk].wanted_by_others(writer.id)
    (old @disks)[file.disk].backlog.is_catching_up()
      or account.ordinary + awaited >= account.floor()
  }

  if bytes.size % @config.block_size != 0 { fail :partial_block }
  run = Run { file: file.id, first: first_block, count: bytes.size / @config.block_size }
  if run.count == 0 { return Written { blocks: 0, pause: 0s } }

  @advance(file.disk, now)
  edit state = @meet(writer)
  edit pace = state.paces[file.disk]
  if @now < pace.resume_at { return Written { blocks: 0, pause: pace.resume_at - @now } }

  group = state.group
  pace.rest(@now, group.credit, @config)
  offer = Offer {
    run,
    credit: pace.credit.whole_blocks(),
    small_credit: pace.small_credit.whole_blocks(),
    owed: @lines[file.disk].owed_to(writer.id),
  }

  prove keeps_groups(old self, self, none)
  prove offer.credit == credit and offer.small_credit == small_credit and offered == run.count

  speed = @disks[file.disk].speed.blocks_per_second(@now)
  fair_speed = @crowds[file.disk].fair_speed(group, speed, @now)
  slice = @level(file).slice(offer.credit, fair_speed, @config)
  stored = @admit(writer, file.disk, offer, bytes, slice)
  pause = @pause_writer(writer, file.disk, @bill(file, offer, stored, fair_speed))
  prove if stored.blocks > 0 and run.count <= offer.credit { pause == 0s }
  @lines[file.disk].note_write(writer.id, offer, stored.blocks, @now, pause)
  Written { blocks: stored.blocks, pause }
}

// Stores as much of a write as its kind, its writer's slice and the room allow, and counts it
// against the allowance.
inline fn Pacer.admit(
  edit self,
  writer: Writer,
  disk: Size,
  offer: Offer,
  bytes: [u8],
  slice: Size,
) -> Stored {
  limit = @limits[disk]
  is_small = offer.kind() == :small
  is_catching_up = @disks[disk].backlog.is_catching_up()
  kept = @lines[disk].kept_from(writer.id, @allowance.ordinary_room(disk, limit), is_catching_up)
  free = @allowance.room(disk, limit, is_small) - kept
  room = min(offer.most_new_blocks(slice, is_catching_up), free)

  stored = @disks[disk].store(offer.run, bytes, room, @now, edit @pages)
  @disks[disk].backlog.set_streaming(offer.run.file, offer.is_streaming(@config))
  @allowance.charge(disk, stored.new_pages, limit, is_small, kept)
  stored
}

// What a write that has just been admitted has to pay for.
inline fn Pacer.bill(self, file: File, offer: Offer, stored: Stored, fair_speed: F64) -> Bill {
  level = @level(file)

  // Finding a new run takes lookups, so that's skipped if no block could have to be paid for.
  may_pay = stored.new_pages > offer.credit and not level.is_free()
  pays_for_run = may_pay
    and stored.new_pages == stored.blocks
    and @disks[file.disk].backlog.is_isolated(offer.first_blocks(stored.blocks))
  Bill {
    blocks: stored.blocks,
    new_blocks: stored.new_pages,
    owed: offer.owed,
    surcharge: if pays_for_run { @config.disks[file.disk].run_cost } else { 0 },
    level,
    fair_speed,
  }
}

// Returns the writer's pause, and records it wherever it counts.
inline fn Pacer.pause_writer(edit self, writer: Writer, disk: Size, bill: Bill) -> Duration {
  proved require not @is_pausing(writer, disk, @now)
  claim keeps_groups(old self, self, none)

  edit state = @writers[writer]
  group = state.group
  pause = state.pause_after(disk, bill, @config, edit @waits_by_group[group.number])
  if pause > 0s { @crowds[disk].join(group, @now + pause) }
  state.visits[disk].note_write(bill.blocks, @now, pause, group.credit, @config)
  pause
}

spec fn Pacer.is_pausing(self, writer: Writer, disk: Int, now: Duration) -> Bool {
  @writers.get(writer)?.paces.get(disk) is some(pace) and max(@now, now) < pace.resume_at
}

// The whole blocks of credit that a writer would have with a disk, if it wrote at this time.
spec fn Pacer.credit_of(self, writer: Writer, disk: Int, now: Duration) -> Int {
  full = @group_of(writer).credit
  pace = @writers.get(writer)?.paces.get(disk) else return full
  pace.credit_at(max(@now, now), full, @config)
}

// The same, had its group's credit been `small_save`.
spec fn Pacer.small_credit_of(self, writer: Writer, disk: Int, now: Duration) -> Int {
  pace = @writers.get(writer)?.paces.get(disk) else return @config.small_save
  pace.small_credit_at(max(@now, now), @config)
}

spec fn Pacer.group_of(self, writer: Writer) -> Group {
  @writers.get(writer)?.group else groups.find(@config, @newcomers.get(writer))
}

// How full a file's disk is, for pacing a write to that file. No pause would make bad blocks drain,
// so writers are paced by the room that those leave. Some of them may be in the reserve, so there
// can be more than the disk holds outside it.
inline fn Pacer.level(self, file: File) -> Level {
  bad_blocks = @disks[file.disk].bad_blocks.count_spared(file.id, @now)
  held = max(@allowance.accounts[file.disk].ordinary - bad_blocks, 0)
  Level { held, limit: held + @allowance.ordinary_room(file.disk, @limits[file.disk]) }
}

// The newest contents of a block, if it's unsaved. Otherwise its disk has them.
pub fn Pacer.read(self, file: File, block: Size) -> [u8]? {
  require file.disk < @disks.size

  claim (result is not none) == @is_unsaved(file, block)

  @pages.contents(try @disks[file.disk].backlog.newest_page(file.id, block))
}

// What the disk should write next. Call it until it returns none, after every write, save,
// completion or discard, and when `next_retry` comes.
pub fn Pacer.next_request(edit self, disk: Size, now: Duration) -> Request? {
  require disk < @disks.size

  // No other file goes ahead of a save, however old it is.
  claim if result is some(request) {
    request.file.disk == disk and (old @disks)[disk].may_write(request.file.id)
  }

  // A request takes only blocks that were unsaved, so none that's been discarded.
  claim if result is some(request) {
    every block: Size {
      if 0 <= block - request.first_block < request.blocks {
        (old self).is_unsaved(request.file, block)
      }
    }
  }

  // A block stops being dirty only by going into this request.
  claim every file: File {
    every block: Size {
      if (old self).is_dirty(file, block) and not @is_dirty(file, block) {
        result is some(request)
          and request.file == file
          and 0 <= block - request.first_block < request.blocks
      }
    }
  }

  @advance(disk, now)
  shortage = @shortage(disk)
  freed = @disks[disk].wake_rested(@now, edit @pages)
  @allowance.release(disk, freed, shortage)
  run = try @disks[disk].issue(@next_id, @now, @config)
  Request {
    id: @new_id(),
    file: File { disk, id: run.file },
    first_block: run.first,
    blocks: run.count,
  }
}

// The contents of the request's block number `at`, counting from 0. They stay the same until the
// request is completed, whatever is written or discarded meanwhile.
pub fn Pacer.request_block(self, request: Request, at: Size) -> [u8] fails Problem {
  require at < request.blocks

  pages = @disks.get(request.file.disk)?.issued_pages(request.id) else fail :unknown_request
  @pages.contents(pages[at])
}

// Reports how a request ended. Report `:saved` only once all of it is durable, and `:failed` only
// once the disk can't write any more of it, or it could land on top of newer contents. The blocks
// of one that failed stay unsaved, and are tried again, unless their file has been discarded.
pub fn Pacer.complete(edit self, request: Request, outcome: Outcome, now: Duration) fails Problem {
  // A block stops being unsaved only when a request that was issued for it is reported as saved.
  claim every file: File {
    every block: Size {
      if (old self).is_unsaved(file, block) and not @is_unsaved(file, block) {
        succeeds
          and outcome == :saved
          and file.disk == request.file.disk
          and (old @disks)[file.disk].is_in_request(request.id, file.id, block)
      }
    }
  }

  disk = request.file.disk
  if @disks.get(disk)?.issued_pages(request.id) is none { fail :unknown_request }
  @advance(disk, now)
  was_full = @is_full(disk)
  shortage = @shortage(disk)
  completed = @disks[disk].complete(request.id, outcome == :saved, @now, @config, edit @pages)
  @allowance.release(disk, completed.freed_pages, shortage)

  // It's the room while the saves waited that counts, before their last request made more.
  is_rest = not was_full and not @disks[disk].backlog.is_catching_up()
  for id in completed.ended_saves { @finish_save(id, outcome, is_rest) }
}

// Starts to save all that's been written to the file so far, as fsync does, and returns the id that
// `next_finished_save` will report. If the save fails, its blocks are still held, and another may
// succeed. But once a retry has failed too, the file's saves fail at once within `retry_delay` of
// its last failed request, and while another file on its disk is held back.
pub fn Pacer.begin_save(edit self, writer: Writer, file: File, now: Duration) -> Int {
  require file.disk < @disks.size

  @advance(file.disk, now)
  edit state = @meet(writer)
  group = state.group
  edit visit = state.visits[file.disk]
  visit.note_save_begun(@now, @config)
  favored_up_to: Size? = if visit.is_returning { group.credit } else { none }
  id = @new_id()
  @pending_saves[id] = PendingSave { writer, group: group.number, file, began: @now }

  ended = @give_save_to_disk(id, file, group, favored_up_to)
  @lines[file.disk].note_save_begun(writer.id)
  if ended is some(outcome) {
    @finish_save(id, outcome, not @disks[file.disk].backlog.is_catching_up())
  }

  id
}

// Returns the save's outcome if it ends at once.
fn Pacer.give_save_to_disk(
  edit self,
  id: Int,
  file: File,
  group: Group,
  favored_up_to: Size?,
) -> Outcome? {
  if @disks[file.disk].fails_save_at_once(file.id, @now, @config) { return :failed }

  shortage = @shortage(file.disk)
  freed = @disks[file.disk].wake_file(file.id, @now, edit @pages)
  @allowance.release(file.disk, freed, shortage)
  has_to_wait = @disks[file.disk].begin_save(id, file.id, group, favored_up_to, @now)
  if has_to_wait { none } else { :saved }
}

// Drops all of a deleted file's unsaved blocks, fails its saves, and returns how many blocks of the
// allowance that freed. Its id can be used for a new file at once.
//
// Its requests that are already out still have to be completed, and their room is freed only then,
// since the disk may be reading them. They may yet land, but never on top of the new file's blocks.
pub fn Pacer.discard(edit self, file: File, now: Duration) -> Size {
  require file.disk < @disks.size

  claim every block: Size { not @is_unsaved(file, block) }
  claim result == (old @allowance).held() - @allowance.held()

  // No other file loses a block, even one with the same id on another disk.
  claim every other: File {
    every block: Size {
      if other != file {
        @is_unsaved(other, block) == (old self).is_unsaved(other, block)
          and @is_dirty(other, block) == (old self).is_dirty(other, block)
      }
    }
  }

  // Each writer keeps its pauses and its credit.
  claim keeps_paces(old self, self)

  @advance(file.disk, now)
  shortage = @shortage(file.disk)
  Completed { freed_pages, ended_saves } = @disks[file.disk].discard(file.id, @now, edit @pages)
  @allowance.release(file.disk, freed_pages, shortage)
  @lines[file.disk].note_discarded(file.id)
  for id in ended_saves { @finish_save(id, :failed, is_rest: true) }
  freed_pages
}

// Whether a disk has no room for heavy writers, beyond what's kept for those who are waiting.
fn Pacer.is_full(self, disk: Size) -> Bool { @room_after_line(disk) <= 0 }

fn Pacer.shortage(self, disk: Size) -> Shortage {
  Shortage { blocks: max(-@room_after_line(disk), 0), is_owed: @lines[disk].is_any_owed() }
}

// The room outside a disk's reserve, less what its waiting writers want, which may be more.
fn Pacer.room_after_line(self, disk: Size) -> Int {
  wanted = @lines[disk].wanted(@disks[disk].backlog.is_catching_up())
  @allowance.ordinary_room(disk, @limits[disk]) - wanted
}

// `is_rest` says whether the wait for the save earns its writer credit.
fn Pacer.finish_save(edit self, id: Int, outcome: Outcome, is_rest: Bool) {
  claim identical(@disks, old @disks)
  claim if is_rest { keeps_paces(old self, self) }

  PendingSave { writer, group, file, began } =
    @pending_saves.swap_remove(id) else panic("a save ends once")
  @waits_by_group[group].note_save(@now - began)
  if edit @writers.get(writer) is some(state) {
    state.note_save(@now - began)
    if id >= state.first_save { state.visits[file.disk].note_save_ended(@now) }

    // In a crowd, each job waits so long for its save that the credit would pay for its next frame.
    // None of them would count as heavy, so their saves would never run out, and they'd take the
    // reserve as soon as it was free.
    if not is_rest {
      state.paces[file.disk].skip_rest(began, @now, state.group.credit, @config)
    }
  }

  @finished_saves.push_back(FinishedSave { id, writer, file, outcome })
}

// Reports each save once. Call it until it returns none, after `begin_save`, `complete` and
// `discard`.
pub fn Pacer.next_finished_save(edit self) -> FinishedSave? { @finished_saves.pop_front() }

// When the blocks of a failed request can next be flushed, if any are waiting for that.
pub fn Pacer.next_retry(self, disk: Size) -> Duration? {
  require disk < @disks.size

  @disks[disk].next_retry()
}

// How many blocks of the allowance are in use. A block that was changed during its flush counts
// twice, since both versions are held. A discarded file's requests count until they're completed.
pub fn Pacer.unsaved(self) -> Int {
  claim result <= @config.allowance and result == @config.allowance - @pages.free_count()

  @allowance.accounts.sum(account => account.held())
}

pub fn Pacer.disk_status(self, disk: Size) -> DiskStatus {
  require disk < @disks.size

  unsaved = @allowance.accounts[disk].held()
  DiskStatus {
    unsaved,
    share: unsaved + @allowance.room(disk, @limits[disk], true),
    blocks_per_second: @disks[disk].speed.blocks_per_second(@now),
  }
}

// The waits of every writer that has written or saved, and hasn't been forgotten.
pub fn Pacer.waits(self) -> Map<Writer, Waits> {
  Map.of_pairs(@writers.map((writer, state) => (writer, state.waits)))
}

// The waits of each group's writers together, including those that have been forgotten.
pub fn Pacer.group_waits(self) -> GroupWaits {
  listed = @config.groups.size
  GroupWaits { listed: copy @waits_by_group[..listed], ungrouped: @waits_by_group[listed] }
}

// Frees the record of a writer that has gone, takes it out of its group, and returns its waits. Its
// blocks and saves go on, and the saves stay in that group.
pub fn Pacer.forget_writer(edit self, writer: Writer) -> Waits? {
  claim @group_of(writer)
    == Group { number: @config.groups.size, weight: 1, credit: @config.small_save }
  claim keeps_groups(old self, self, writer)

  for edit line in @lines { line.leave(writer.id) }
  @newcomers.swap_remove(writer)
  @writers.swap_remove(writer)?.waits
}

// A writer's record, which is made now if it has none.
fn Pacer.meet(edit self, writer: Writer) -> edit WriterState {
  @writers.get_or_insert_by(writer, () => {
    group = groups.find(@config, @newcomers.swap_remove(writer))
    WriterState.new(group, @now, @next_id, @config)
  })
}

// Callers that share a Pacer may read the clock in one order and call in another, so an earlier
// time counts as no time passing. `disk` is the one that the call is about.
fn Pacer.advance(edit self, disk: Size, now: Duration) {
  claim identical(self, Pacer {
    ..old self,
    now: max(old @now, now),
    lines: @lines,
    limits: @limits,
    divided_at: @divided_at,
  })

  @now = max(@now, now)
  @lines[disk].advance(@now)
  if @now - @divided_at < division_interval { return }
  @divided_at = @now
  speeds = @disks.map(other => other.speed.blocks_per_second(@now))
  bad_blocks = @disks.map(other => other.bad_blocks.count(@now))
  shares.divide(edit @limits, speeds, bad_blocks, @allowance)
}

fn Pacer.new_id(edit self) -> Int {
  @next_id += 1
  @next_id - 1
}
