// The writers who are waiting for room on one disk, in the order in which their waits began.
//
// The model can't always tell whether a refused write fitted in its writer's credit. So it keeps
// the least and the most that each writer can be owed, and works out what room must be kept for
// them, and what room may be.
import pacer { Writer, Written }

// The least and the most that a number can be.
pub data Bounds { least: Int = 0, most: Int = 0 }

type Place {
  writer: Writer,
  began: Duration,
  due: Duration,
  is_refused: Bool = true,
  has_turn: Bool = false,
  owed: Bounds = Bounds {},
  taken: Int = 0,
  // If this is false, the writer may have left, and may since have taken a later place.
  is_certain: Bool = true,
}

pub type Places { small_save: Int, places: List<Place> = [] }

pub fn Places.new(small_save: Int) -> Places { Places { small_save } }

pub fn Places.pass_time(edit self, now: Duration) {
  @places.retain(place => now - place.due <= 1s)
  for edit place in @places {
    if place.is_refused and now - place.began >= 1s { place.has_turn = true }
  }
}

pub fn Places.forget(edit self, writer: Writer) { @places.retain(place => place.writer != writer) }

// `on_credit` is the size of the write if it could have used the reserve, and otherwise 0.
pub fn Places.note_write(
  edit self,
  writer: Writer,
  on_credit: Bounds,
  written: Written,
  now: Duration,
) {
  is_refused = written.blocks == 0
  if not @places.any(place => place.writer == writer) {
    if not is_refused { return }
    @places.push(Place { writer, began: now, due: now })
  }

  edit place = @places.first_where(place => place.writer == writer) else panic("it has a place")
  place.due = now + written.pause
  place.is_refused = is_refused
  place.taken += written.blocks
  if is_refused {
    left = @small_save - if place.is_certain { place.taken } else { 0 }
    place.owed.least = max(place.owed.least, min(on_credit.least, left))
    place.owed.most = max(place.owed.most, min(on_credit.most, left))
  } else {
    place.owed.least = max(place.owed.least - written.blocks, 0)
    place.owed.most -= written.blocks
    if place.owed.least == 0 { place.is_certain = false }
    if place.owed.most <= 0 { @forget(writer) }
  }

  @pass_time(now)
}

// How many blocks of a refused write the writer may add on its turn, if it has one.
pub fn Places.owed_to(self, writer: Writer) -> Bounds {
  place = @places.first_where(place => place.writer == writer and place.has_turn)
    else return Bounds {}
  Bounds { least: if place.is_certain { place.owed.least } else { 0 }, most: place.owed.most }
}

// The room that's kept from a writer for those ahead of it, or from any that has no turn. A heavy
// writer is kept a block, unless it has to wait for held-back files.
pub fn Places.kept_from(self, writer: Writer?, is_catching_up: Maybe) -> Bounds {
  var kept = Bounds {}, may_be_ahead = false
  for place in @places {
    if not place.has_turn { continue }
    if place.writer == writer {
      is_heavy = place.owed.least == 0
      if place.is_certain and (not is_heavy or is_catching_up == :no) { break }
      may_be_ahead = true
      continue
    }

    kept.most += max(place.owed.most, if is_catching_up == :yes { 0 } else { 1 })
    if place.is_certain and not may_be_ahead {
      kept.least += max(place.owed.least, if is_catching_up == :no { 1 } else { 0 })
    }
  }

  kept
}

pub type Maybe = no | maybe | yes
