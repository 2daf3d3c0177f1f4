// Who is returning to one disk, and which of its saves each request should be for.
import pacer { Config, Request, Writer, Written }

// `left` is the blocks that a save has yet to issue, and `is_ready` says whether any of them can
// be.
pub data SaveFacts { id: Int, left: Set<Int>, file: Int, group: Int?, is_ready: Bool }

type Event = wrote(Size) | began(Int) | ended(Int)

// A write lasts until the end of its pause.
type Entry { event: Event, from: Duration, until: Duration }

pub type Turns {
  config: Config,
  // All that each writer has done there since it was new.
  histories: Map<Writer, List<Entry>> = Map(),
  favored: Set<Int> = Set(),
  // How many requests in a row have passed the oldest save.
  passes: Int = 0,
  has_just_favored: Bool = false,
  // For two groups that have both had blocks to issue at the latest turns, the most that the first
  // has surely been ahead over any run of those. A turn counts for the other group's weight.
  leads: Map<(Int?, Int?), Int> = Map(),
}

pub fn Turns.new(config: Config) -> Turns { Turns { config } }

pub fn Turns.forget(edit self, writer: Writer) { @histories.swap_remove(writer) }

fn Turns.record(edit self, writer: Writer, event: Event, from: Duration, until: Duration) {
  @histories.get_or_insert(writer, []).push(Entry { event, from, until })
}

pub fn Turns.note_write(edit self, writer: Writer, written: Written, now: Duration) {
  @record(writer, :wrote(written.blocks), now, now + written.pause)
}

pub fn Turns.note_begun(
  edit self,
  writer: Writer,
  id: Int,
  blocks: Int,
  credit: Int,
  now: Duration,
) {
  @record(writer, :began(id), now, now)
  since = @since_return(@histories[writer])
  written = since.sum(entry => if entry.event is :wrote(count) { count } else { 0 })
  is_returning = written <= credit and not since.any(entry => entry.event is :ended(_))
  if is_returning and blocks <= credit { @favored.add(id) }
}

// A save from before a writer was forgotten isn't the new writer's.
pub fn Turns.note_ended(edit self, writer: Writer, id: Int, now: Duration) {
  if @histories.get(writer) is some(history) and history.any(entry => entry.event == :began(id)) {
    @record(writer, :ended(id), now, now)
  }
}

fn Turns.since_return(self, history: [Entry]) -> [Entry] {
  for at in reverse 1..history.size {
    before = history[..at]
    is_saving = before.count(entry => entry.event is :began(_))
      > before.count(entry => entry.event is :ended(_))
    has_rested = before.all(entry => history[at].from - entry.until >= @config.rest_time)
    if has_rested and not is_saving { return history[at..] }
  }

  history
}

// Checks a request that's for a save. `saves` are those with blocks left to issue, oldest first.
pub fn Turns.check_choice(edit self, request: Request, saves: [SaveFacts]) {
  ready = saves.filter(save => save.is_ready).sorted_by(save => (save.left.size, save.id))
  if @passes >= 8 and saves[0].is_ready {
    expect saves[0].needs(request)
  } else if not @has_just_favored
      and ready.first_where(save => @favored.has(save.id)) is some(best) {
    expect best.needs(request)
    @has_just_favored = true
  } else {
    @check_groups_turn(request, ready)
    @has_just_favored = false
  }

  @passes = if saves[0].needs(request) { 0 } else { @passes + 1 }
}

// `ready` is the saves with blocks that can be issued, in the order in which a group's should go.
// A request may serve the first saves of several groups, and then it could have been any one's
// turn.
fn Turns.check_groups_turn(edit self, request: Request, ready: [SaveFacts]) {
  var first_saves = Map<Int?, SaveFacts>()
  for save in ready { _ = first_saves.get_or_insert(save.group, save) }
  served = first_saves.filter((_, save) => save.needs(request)).keys()
  expect not served.is_empty()

  var leads = Map<(Int?, Int?), Int>()
  for ahead, _ in first_saves {
    for behind, _ in first_saves {
      var lead = @leads.get((ahead, behind)) else 0
      if served.has(behind) {
        lead = max(lead - @weight_of(ahead), 0)
      } else if served == [ahead] {
        lead += @weight_of(behind)
      }

      // Neither is off its part by more than a turn.
      expect lead <= @weight_of(ahead) + @weight_of(behind)
      leads[(ahead, behind)] = lead
    }
  }

  @leads = leads
}

fn Turns.weight_of(self, group: Int?) -> Int {
  if group is some(listed) { @config.groups[listed].weight } else { 1 }
}

// The request's other blocks may be for later saves.
fn SaveFacts.needs(self, request: Request) -> Bool {
  blocks = List.filled_by(request.blocks, at => request.first_block + at)
  request.file.id == @file and blocks.any(block => @left.has(block))
}
