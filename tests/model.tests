// Runs a Pacer beside a plain model of what's written, what's in requests and what's on the disks,
// and checks the rules after every step. The disks complete requests in any order, or fail them.
// The steps come from workloads.tests.
import pacer { Config, File, Outcome, Pacer, Request, Writer, Written }
import ./ages { Ages, FileFacts }
import ./credit { Credit, Fullness }
import ./places { Places }
import ./retrying { Retrying }
import ./turns { SaveFacts, Turns }
import ./uncertain { Bounds, Maybe }
import ./waiting { Waiting }

// Few files and blocks, so that steps overlap. The blocks lie at a file's start, or on both sides
// of a segment's edge.
pub type DiskNumber = Int where 0 <= it < 6
pub type FileNumber = Int where 0 <= it < 5
pub type WriterNumber = Int where 0 <= it < 8
pub type Start = Int where 0 <= it < 6 or 56 <= it < 72
pub type GroupNumber = Int where -1 <= it <= 3
pub type Length = Int where 0 <= it <= 80

pub type Step =
  | write(WriterNumber, FileNumber, Start, Length)
  | issue(DiskNumber)
  | complete(u8, Bool)
  | save(WriterNumber, FileNumber)
  | discard(FileNumber)
  | forget(WriterNumber)
  | set_group(WriterNumber, GroupNumber)
  | wait(u8)
  | rewind(u8)

// A disk counts as slower than this until it has shown otherwise. It's 8 MB a second, in 4 KiB.
const slow_speed = 2000.0

// Each block that's written holds a new, higher version number.
type Version = Int
type Place = (File, Int)

type Flight {
  request: Request,
  versions: List<Version>,
  failed_at: Duration? = none,
  is_discarded: Bool = false,
}

// A save needs each block's version from when it began, or a later one.
type Save {
  id: Int,
  writer: Writer,
  group: Int?,
  file: File,
  began: Duration,
  needs: Map<Place, Version>,
}

type World {
  config: Config,
  pacer: Pacer,
  // The caller's clock, which may go back, and the latest time that the Pacer has been given.
  clock: Duration = -2s,
  now: Duration = -24h,
  last_version: Version = 0,
  newest: Map<Place, Version> = Map(),
  landed: Map<Place, Version> = Map(),
  // The blocks that have been discarded, and not written since. They have no newest version.
  dropped: Set<Place> = Set(),
  // The blocks whose newest version is in no request.
  dirty: Set<Place> = Set(),
  flights: List<Flight> = [],
  // The disks that have ever saved a request.
  measured: Set<Int> = Set(),
  // Those that have been given a request for a save since they last ended one.
  given_to_saves: Set<Int> = Set(),
  saves: List<Save> = [],
  groups: Map<Writer, Int> = Map(),
  credits: Map<(Writer, Int), Credit> = Map(),
  // What those would be if every group's credit were `small_save`.
  small_credits: Map<(Writer, Int), Credit> = Map(),
  // For each disk, the most of its reserve that small writes can be using.
  in_reserve: List<Int>,
  waiting: Waiting = Waiting.new(),
  retrying: Retrying = Retrying.new(),
  lines: List<Places>,
  turns: List<Turns>,
  ages: List<Ages>,
  // The files whose last writer may have been heavy, and writing beyond the size of a small save.
  may_be_streaming: Set<File> = Set(),
}

fn World.new(config: Config) -> World {
  World {
    config,
    pacer: Pacer.new(config),
    in_reserve: config.disks.map(_ => 0),
    lines: config.disks.map(_ => Places.new(config.small_save)),
    turns: config.disks.map(_ => Turns.new(config)),
    ages: config.disks.map(_ => Ages.new(config)),
  }
}

// The first disk has the most files. Their ids are the same as those on other disks.
fn World.file_numbered(self, number: FileNumber) -> File {
  File { disk: max(number - 2, 0) % @config.disks.size, id: number % 3 }
}

fn World.read_clock(edit self) {
  if @clock <= @now { return }
  for disk in 0..@ages.size {
    is_saving = @has_saves(disk) or @given_to_saves.has(disk)
    if is_saving and @requests_out(disk) > 0 { @ages[disk].note_saving(@now, @clock) }
    @lines[disk].pass_time(@clock)
  }

  @now = @clock
}

fn World.contents(self, version: Version) -> List<u8> {
  List.filled_by(@config.block_size, at => u32(version).le_bytes()[at % 4])
}

fn Flight.places(self) -> List<Place> {
  List.filled_by(@request.blocks, at => (@request.file, @request.first_block + at))
}

fn World.count_held(self, is_counted: fn(File) -> Bool) -> Int {
  flushing = @flights.filter(flight => is_counted(flight.request.file))
  @dirty.count(place => is_counted(place.0)) + flushing.sum(flight => flight.request.blocks)
}

fn World.held(self, disk: Int) -> Int { @count_held(file => file.disk == disk) }

fn World.requests_out(self, disk: Int) -> Int {
  @flights.count(flight => flight.request.file.disk == disk and flight.failed_at is none)
}

fn World.has_saves(self, disk: Int) -> Bool { @saves.any(save => save.file.disk == disk) }

fn World.is_in_request(self, place: Place) -> Bool {
  @flights.any(flight => {
    request = flight.request
    request.file == place.0 and 0 <= place.1 - request.first_block < request.blocks
  })
}

// While a disk has saves, it may only be given blocks that one of them is waiting for.
fn World.may_issue(self, place: Place) -> Bool {
  if @is_in_request(place) { return false }
  not @has_saves(place.0.disk) or @saves.any(save => @lacks(save, place))
}

fn World.lacks(self, save: Save, place: Place) -> Bool {
  save.needs.get(place) is some(version) and version > (@landed.get(place) else 0)
}

fn World.facts_of_save(self, save: Save) -> SaveFacts {
  left = save.needs.keys()
    .filter(place => @lacks(save, place) and not @is_on_its_way(place, save.needs[place]))
  SaveFacts {
    id: save.id,
    left: Set.of(left.map(place => place.1)),
    file: save.file.id,
    group: save.group,
    is_ready: left.any(place => not @is_in_request(place)),
  }
}

// Whether a request has this version of a block, or a later one.
fn World.is_on_its_way(self, place: Place, version: Version) -> Bool {
  @flights.any(flight => {
    flight.request.file == place.0
      and flight.versions.get(place.1 - flight.request.first_block) is some(held)
      and held >= version
  })
}

fn World.save(edit self, writer: Writer, file: File) {
  @read_clock()
  should_fail = @should_fail_at_once(file)
  ended_before = @pacer.waits().get(writer)?.saves.count else 0
  id = @pacer.begin_save(writer, file, @clock)
  has_ended = @pacer.waits()[writer].saves.count > ended_before
  fails_at_once = should_fail == :yes or (should_fail == :maybe and has_ended)
  if not fails_at_once { @restore((other, _) => other == file) }
  needs = @newest.filter((place, _) => place.0 == file)
  save = Save { id, writer, group: @groups.get(writer), file, began: @now, needs }
  @turns[file.disk].note_begun(
    writer,
    id,
    @facts_of_save(save).left.size,
    @full_credit(writer),
    @now,
  )
  @lines[file.disk].note_save(writer)
  @retrying.note_begun(id)
  @saves.push(save)
  @meet(writer)
  if fails_at_once { @expect_end(save, :failed, @fullness(file.disk)) }
  @expect_finished([], :not_full)
}

fn World.should_fail_at_once(self, file: File) -> Maybe {
  failed_at = @retrying.keeps_failing(file) else return :no
  if @now - failed_at < @config.retry_delay { return :yes }
  @ages[file.disk].holds_back_other_than(file.id)
}

// Only the file's requests that are out keep their room.
fn World.discard(edit self, file: File) {
  @read_clock()
  held = @held(file.disk)
  @dirty.retain(place => place.0 != file)
  @flights.retain(flight => flight.request.file != file or flight.failed_at is none)
  for edit flight in @flights {
    if flight.request.file == file { flight.is_discarded = true }
  }

  freed = held - @held(file.disk)
  expect @pacer.discard(file, @clock) == freed
  places = @newest.keys().filter(place => place.0 == file)
  @newest.retain((place, _) => place.0 != file)
  @dropped.extend(places)
  @may_be_streaming.swap_remove(file)
  @retrying.forget(file)
  @lines[file.disk].note_discard(file)
  @update_ages()
  @note_freed(file.disk, freed)
  @expect_finished(places, none)
  expect not @saves.any(save => save.file == file)
}

fn World.meet(edit self, writer: Writer) {
  @waiting.meet(writer, @groups.get(writer))
  for disk in 0..@config.disks.size {
    _ = @credits.get_or_insert((writer, disk), Credit.new(@full_credit(writer), @now, @config))
    _ = @small_credits.get_or_insert((writer, disk), Credit.new(@config.small_save, @now, @config))
  }
}

fn World.full_credit(self, writer: Writer) -> Int {
  if @groups.get(writer) is some(group) { @config.groups[group].credit } else { @config.small_save }
}

// A save ends as soon as it lacks nothing, or a request for something that it lacks has failed, or
// that's been discarded. After a discard there's no `fullness`, since the wait is always rest.
fn World.expect_finished(edit self, failed: [Place], fullness: Fullness?) {
  for save in copy @saves {
    is_landed = save.needs.all((place, _) => not @lacks(save, place))
    if not is_landed and not failed.any(place => @lacks(save, place)) { continue }
    @expect_end(save, if is_landed { :saved } else { :failed }, fullness)
  }

  expect @pacer.next_finished_save() is none
}

fn World.expect_end(edit self, save: Save, outcome: Outcome, fullness: Fullness?) {
  finished = @pacer.next_finished_save() else panic("a save should have finished")
  expect finished.id == save.id and finished.writer == save.writer and finished.file == save.file
  expect finished.outcome == outcome
  @retrying.note_ended(save.id, save.file, outcome)
  @waiting.note_save(save.writer, save.group, @now - save.began)
  @turns[save.file.disk].note_ended(save.writer, save.id, @now)
  if fullness is some(room) and edit @credits.get((save.writer, save.file.disk)) is some(credit) {
    own = @saves.filter(other => other.writer == save.writer and other.file.disk == save.file.disk)
    ages = @ages[save.file.disk]
    credit.note_save(own[0].began, save.began, @now, room, ages, @config)
    edit small_credit = @small_credits[(save.writer, save.file.disk)]
    small_credit.note_save(own[0].began, save.began, @now, room, ages, @config)
  }

  @saves.retain(other => other.id != save.id)
}

fn World.write(edit self, writer: Writer, file: File, first: Size, count: Size) {
  var bytes = List<u8>()
  for at in 0..count { bytes.extend(@contents(@last_version + 1 + at)) }
  written = @pacer.write(writer, file, first, bytes, @clock)
  if count == 0 {
    expect written == Written { blocks: 0, pause: 0s }
    return
  }

  @read_clock()
  expect 0s <= written.pause <= @config.max_pause and (written.blocks > 0 or written.pause > 0s)
  @meet(writer)
  edit credit = @credits[(writer, file.disk)]
  if @now < credit.paused_until {
    expect written.blocks == 0 and @now + written.pause == credit.paused_until
    return
  }

  edit small_credit = @small_credits[(writer, file.disk)]
  credit.rest(@now, @config)
  small_credit.rest(@now, @config)
  is_light = credit.surely_covers(count, @config)
  may_be_light = credit.may_cover(count, @config)
  fits_small_save = small_credit.surely_covers(count, @config)
  is_small = is_light and fits_small_save
  may_be_small = may_be_light and small_credit.may_cover(count, @config)
  had = credit.whole_blocks(@config)
  taken = List.filled_by(written.blocks, at => (file, first + at))
  new_blocks = taken.count(place => not @dirty.has(place))
  credit.spend(written, new_blocks, @now, @config)
  small_credit.spend(written, new_blocks, @now, @config)
  @waiting.note_write(writer, file.disk, written)
  @turns[file.disk].note_write(writer, written, @now)
  owed = @lines[file.disk].owed_to(writer)
  kept = @kept_from(writer, file.disk)
  on_credit = Bounds {
    least: if is_small { had.least } else { 0 },
    most: if may_be_small { had.most } else { 0 },
  }

  @lines[file.disk].note_write(writer, file, first, count, on_credit, written, @now)
  must_wait = not may_be_light and @ages[file.disk].must_be_catching_up()
  if must_wait { expect new_blocks <= owed.most }
  @store(taken)
  @may_be_streaming.swap_remove(file)
  if not fits_small_save and first + count > @config.small_save { @may_be_streaming.add(file) }
  if may_be_small {
    @in_reserve[file.disk] = min(@in_reserve[file.disk] + new_blocks, @reserve(file.disk))
  }

  // Rewriting a dirty block takes no room, so that's never where a write stops.
  expect written.blocks == count or not @dirty.has((file, first + written.blocks))

  held = @held(file.disk)
  guaranteed = @config.disks[file.disk].guaranteed
  unreserved = guaranteed - @reserve(file.disk)
  is_free = is_light or new_blocks <= owed.least or 2 * held <= unreserved
  if is_free { expect written.blocks == 0 or written.pause == 0s }
  if is_small {
    // It waits for no held-back file, and only other small writes can keep it out of the reserve.
    is_full = held + @kept_from(none, file.disk).most >= guaranteed
      and @in_reserve[file.disk] == @reserve(file.disk)
    expect written.blocks == count or is_full
  } else if is_light {
    // It waits for no held-back file either, but the reserve may not be open to it.
    expect written.blocks == count or held + @kept_from(none, file.disk).most >= unreserved
  } else if owed.least > 0 or not @ages[file.disk].may_be_catching_up() {
    expect written.blocks >= min(count, max(owed.least, 1)) or held + kept.most >= unreserved
  }

  // Whoever takes room outside the reserve leaves enough there for those ahead of it.
  if new_blocks > if may_be_small { @reserve(file.disk) } else { 0 } {
    free_reserve = @reserve(file.disk) - @in_reserve[file.disk]
    expect @pacer.disk_status(file.disk).share - held - free_reserve >= kept.least
  }
}

fn World.kept_from(self, writer: Writer?, disk: Size) -> Bounds {
  ages = @ages[disk]
  is_catching_up: Maybe = if ages.must_be_catching_up() {
    :yes
  } else if ages.may_be_catching_up() {
    :maybe
  } else {
    :no
  }

  @lines[disk].kept_from(writer, is_catching_up)
}

fn World.store(edit self, places: [Place]) {
  for place in places {
    @last_version += 1
    @newest[place] = @last_version
    @dirty.add(place)
    @dropped.swap_remove(place)
  }
}

fn World.reserve(self, disk: Size) -> Int {
  min(@config.small_save, @config.disks[disk].guaranteed / 2)
}

fn World.fullness(self, disk: Size) -> Fullness {
  unreserved = @config.disks[disk].guaranteed - @reserve(disk)
  spare = @config.allowance - @config.disks.sum(other => Int(other.guaranteed))
  kept = @kept_from(none, disk)
  if @held(disk) + kept.most < unreserved { return :not_full }
  if @held(disk) - @in_reserve[disk] + kept.least < unreserved + spare {
    :maybe_full
  } else {
    :full
  }
}

// Only the room that's kept for waiting writers can come before refilling the reserve.
fn World.note_freed(edit self, disk: Size, blocks: Size) {
  @in_reserve[disk] = max(@in_reserve[disk] - max(blocks - @kept_from(none, disk).most, 0), 0)
}

fn World.set_group(edit self, writer: Writer, group: Int) {
  if group < 0 or group >= @config.groups.size {
    expect @pacer.set_group(writer, group) fails :unknown_group
  } else if @waiting.report().has(writer) {
    expect @pacer.set_group(writer, group) fails :writer_has_started
  } else {
    @pacer.set_group(writer, group)
    @groups[writer] = group
  }
}

fn World.forget(edit self, writer: Writer) {
  expect @pacer.forget_writer(writer) == @waiting.report().get(writer)
  @waiting.forget(writer)
  @groups.swap_remove(writer)
  for edit line in @lines { line.forget(writer) }
  for edit of_disk in @turns { of_disk.forget(writer) }
  @credits.retain(((other, _), _) => other != writer)
  @small_credits.retain(((other, _), _) => other != writer)
}

// The blocks of the failed requests that `is_due` picks become dirty again.
fn World.restore(edit self, is_due: fn(File, Duration) -> Bool) {
  for at in reverse 0..@flights.size {
    if @flights[at].failed_at is some(time) and is_due(@flights[at].request.file, time) {
      flight = @flights.remove(at)
      @note_freed(flight.request.file.disk, flight.places().count(place => @dirty.has(place)))
      @dirty.extend(flight.places())
    }
  }
}

fn World.issue(edit self, disk: Size) {
  @read_clock()
  rested_from = @now - @config.retry_delay
  @restore((file, failed_at) => file.disk == disk and failed_at <= rested_from)
  @update_ages()
  out = @requests_out(disk)
  has_work = @dirty.any(place => place.0.disk == disk and @may_issue(place))
  next = @pacer.next_request(disk, @clock)

  // A disk is never left idle while there's work that it may do.
  expect (next is not none) == (has_work and out < @config.disks[disk].queue_depth)
  request = next else return
  expect request.file.disk == disk and 1 <= request.blocks <= @config.disks[disk].max_request

  // Unless it's been cut, a request leaves no block beside it that could have gone with it.
  least_cut = min(@config.disks[disk].min_request, @config.disks[disk].max_request)
  for block in [request.first_block - 1, request.first_block + request.blocks] {
    beside = (request.file, block)
    expect request.blocks >= least_cut or not (@dirty.has(beside) and @may_issue(beside))
  }

  if @has_saves(disk) {
    saves = @saves.filter(save => save.file.disk == disk).map(save => @facts_of_save(save))
    @turns[disk].check_choice(request, saves.filter(save => not save.left.is_empty()))
  }

  var versions = List<Version>()
  for block in request.first_block..request.first_block + request.blocks {
    place = (request.file, block)
    expect @dirty.has(place) and @may_issue(place)
    @dirty.swap_remove(place)
    versions.push(@newest[place])
  }

  @flights.push(Flight { request, versions })
  if @has_saves(disk) {
    @given_to_saves.add(disk)
    @ages[disk].note_passed(@now)
  } else {
    @ages[disk].check_choice(request, least_cut, @now)
  }
}

fn World.update_ages(edit self) {
  for disk in 0..@ages.size {
    ready = @dirty.filter(place => place.0.disk == disk and not @is_in_request(place))
    var files = Map<Int, FileFacts>()
    for (file, block) in ready {
      files.get_or_insert_by(file.id, () => @facts_of(file)).ready.push(block)
    }

    @ages[disk].update(files, @now)
  }
}

fn World.facts_of(self, file: File) -> FileFacts {
  discarded = @flights.filter(flight => flight.request.file == file and flight.is_discarded)
  FileFacts {
    ready: [],
    unsaved: @count_held(other => other == file) - discarded.sum(flight => flight.request.blocks),
    may_be_streaming: @may_be_streaming.has(file),
    has_save: @saves.any(save => save.file == file),
    others_have_saves: @saves.any(save => save.file.disk == file.disk and save.file != file),
  }
}

fn World.complete(edit self, pick: u8, is_saved: Bool) {
  out = List.filled_by(@flights.size, at => at).filter(at => @flights[at].failed_at is none)
  if out.is_empty() { return }
  @read_clock()
  index = out[pick % out.size]
  flight = copy @flights[index]
  for at, place in flight.places() {
    version = flight.versions[at]
    expect @pacer.request_block(flight.request, at) == @contents(version)
    expect version >= (@landed.get(place) else 0)
    if is_saved { @landed[place] = version }
  }

  fullness = @fullness(flight.request.file.disk)
  @pacer.complete(flight.request, if is_saved { :saved } else { :failed }, @clock)
  @ages[flight.request.file.disk].note_ended()
  @given_to_saves.swap_remove(flight.request.file.disk)
  if is_saved { @measured.add(flight.request.file.disk) }
  if not flight.is_discarded { @retrying.note_request(flight.request, is_saved, @now) }
  if is_saved or flight.is_discarded {
    @flights.remove(index)
    @note_freed(flight.request.file.disk, flight.request.blocks)
    @expect_finished([], fullness)
  } else {
    @flights[index].failed_at = @now
    @expect_finished(flight.places(), fullness)
  }
}

fn World.check(self) {
  var unsaved = 0, promised = 0
  for disk, disk_config in @config.disks {
    held = @held(disk)
    status = @pacer.disk_status(disk)
    expect status.unsaved == held and status.share >= disk_config.guaranteed
    expect status.share - held >= @reserve(disk) - @in_reserve[disk]
    expect @measured.has(disk) or status.blocks_per_second < slow_speed
    flights = @flights.filter(flight => flight.request.file.disk == disk)
    first_failure = flights.filter_map(flight => flight.failed_at).min()
    expect @pacer.next_retry(disk) == first_failure.map(time => time + @config.retry_delay)
    unsaved += held
    promised += max(held, disk_config.guaranteed)
  }

  expect @pacer.unsaved() == unsaved and promised <= @config.allowance
  expect @pacer.waits() == @waiting.report()
  expect @pacer.group_waits() == @waiting.group_report(@config.groups.size)
  for (file, block) in @dropped { expect @pacer.read(file, block) is none }
  for (file, block), version in @newest {
    if @landed.get((file, block)) == version {
      expect @pacer.read(file, block) is none
    } else {
      expect @pacer.read(file, block) == @contents(version)[..]
    }
  }
}

fn World.take_step(edit self, step: Step) {
  match step {
    :write(id, file, first, count) => @write(Writer { id }, @file_numbered(file), first, count)
    :issue(disk) => @issue(disk % @config.disks.size)
    :complete(pick, is_saved) => @complete(pick, is_saved)
    :save(id, file) => @save(Writer { id }, @file_numbered(file))
    :discard(file) => @discard(@file_numbered(file))
    :forget(id) => @forget(Writer { id })
    :set_group(id, group) => @set_group(Writer { id }, group)
    :wait(ticks) => @clock += 10ms * Int(ticks)
    :rewind(ticks) => @clock -= 1ms * Int(ticks)
  }

  @update_ages()
  @check()
}

// Once the disks work and the writers stop, everything lands and all the memory comes back.
fn World.drain(edit self) {
  @clock = @now + @config.retry_delay
  loop {
    for disk in 0..@config.disks.size { @issue(disk) }
    if @flights.is_empty() { break }
    @complete(0, true)
  }

  @check()
  expect @landed.filter((place, _) => not @dropped.has(place)) == @newest
  expect @pacer.unsaved() == 0 and @saves.is_empty()
}

pub fn check_steps(config: Config, steps: [Step]) {
  var world = World.new(config)
  for step in steps { world.take_step(step) }
  world.drain()
}
