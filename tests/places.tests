// The writers who are waiting for room on one disk, in the order in which their waits began.
//
// The model can't always tell whether a refused write fitted in its writer's credit. So it keeps
// the least and the most that each writer can be owed, and works out what room must be kept for
// them, and what room may be.
import pacer { File, Writer, Written }
import ./uncertain { Bounds, Maybe }

// The blocks that were taken from one write. A file is known by its id and by how many with that id
// had been discarded.
type Piece { file: (File, Int), blocks: List<Int> }

fn Piece.touches(self, other: Piece) -> Bool {
  @file == other.file and @blocks.any(block => other.blocks.any(near => (block - near).abs() <= 1))
}

type Place {
  writer: Writer,
  began: Duration,
  due: Duration,
  is_refused: Bool = true,
  has_turn: Bool = false,
  // What it's owed in all, and how much of that is for a small write that was refused.
  owed: Bounds = Bounds {},
  refused: Bounds = Bounds {},
  // What's left of its latest write.
  offered: Int = 0,
  pieces: List<Piece> = [],
  // If this is false, the writer may have left, and may since have taken a later place.
  is_certain: Bool = true,
}

fn Place.taken(self) -> Int { @pieces.sum(piece => piece.blocks.size) }

fn Place.runs(self) -> Int {
  starts = List.filled_by(@pieces.size, at => at == 0 or not @pieces[at].touches(@pieces[at - 1]))
  starts.count(starts_run => starts_run)
}

pub type Places { small_save: Int, places: List<Place> = [], discards: Map<File, Int> = Map() }

pub fn Places.new(small_save: Int) -> Places { Places { small_save } }

pub fn Places.pass_time(edit self, now: Duration) {
  @places.retain(place => now - place.due <= 1s)
  for edit place in @places {
    if place.is_refused and now - place.began >= 1s { place.has_turn = true }
  }
}

pub fn Places.forget(edit self, writer: Writer) { @places.retain(place => place.writer != writer) }

pub fn Places.note_discard(edit self, file: File) { @discards.increment(file) }

// `credit` is what the writer had if the write could have used the reserve, and otherwise 0.
pub fn Places.note_write(
  edit self,
  writer: Writer,
  file: File,
  first: Int,
  blocks: Int,
  credit: Bounds,
  written: Written,
  now: Duration,
) {
  is_refused = written.blocks == 0
  if not @places.any(place => place.writer == writer) {
    if not is_refused { return }
    @places.push(Place { writer, began: now, due: now })
  }

  edit place = @places.first_where(place => place.writer == writer) else panic("it has a place")
  place.due = now + written.pause
  place.is_refused = is_refused
  place.offered = blocks - written.blocks
  if is_refused {
    place.owed = place.owed.at_least(credit.at_most(@small_save))
    place.refused = place.refused.at_least(credit.at_most(blocks))
  } else {
    taken = List.filled_by(written.blocks, at => first + at)
    place.pieces.push(Piece { file: (file, @discards.get(file) else 0), blocks: taken })
    place.owed = place.owed.less(written.blocks)
    place.refused = place.refused.less(written.blocks)
    if place.owed.least == 0 { place.is_certain = false }
    if place.owed.most == 0 {
      @forget(writer)
    } else if place.is_certain and (place.taken() >= @small_save or place.runs() == 4) {
      at_the_back = Place { ..place, began: now, has_turn: false, pieces: [] }
      @forget(writer)
      @places.push(at_the_back)
    }
  }

  @pass_time(now)
}

// A writer that begins a save is no longer owed its next writes, and has no place for them.
pub fn Places.note_save(edit self, writer: Writer) {
  edit place = @places.first_where(place => place.writer == writer) else return
  was_owed = replace(edit place.owed, place.refused)
  if was_owed.most > 0 and place.owed.least == 0 { place.is_certain = false }
  if was_owed.least > 0 and place.owed.most == 0 { @forget(writer) }
}

// How many blocks the writer may add on its turn, if it has one.
pub fn Places.owed_to(self, writer: Writer) -> Bounds {
  place = @places.first_where(place => place.writer == writer and place.has_turn)
    else return Bounds {}
  @owed_at(place)
}

fn Places.owed_at(self, place: Place) -> Bounds {
  if not place.is_certain { return Bounds { most: place.owed.most } }
  place.owed.at_most(@small_save - place.taken())
}

// The room that's kept from a writer for those ahead of it, or from any that has no turn. A heavy
// writer is kept a block, unless it has to wait for held-back files. Nothing is kept for a write
// that hasn't been offered.
pub fn Places.kept_from(self, writer: Writer?, is_catching_up: Maybe) -> Bounds {
  var kept = Bounds {}, may_be_ahead = false
  for place in @places {
    if not place.has_turn { continue }
    if place.writer == writer {
      is_heavy = place.owed.least == 0
      if place.is_certain and (not is_heavy or is_catching_up == :no) { break }
      may_be_ahead = true
      continue
    }

    owed = @owed_at(place)
    offered = place.refused.at_least(Bounds { least: place.offered, most: place.offered })
    heavy_wants = if place.is_refused { 1 } else { 0 }
    kept.most += max(
      min(owed.most, offered.most),
      if is_catching_up == :yes { 0 } else { heavy_wants },
    )
    if place.is_certain and not may_be_ahead {
      kept.least += max(
        min(owed.least, offered.least),
        if is_catching_up == :no { heavy_wants } else { 0 },
      )
    }
  }

  kept
}
