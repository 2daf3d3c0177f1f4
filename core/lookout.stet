// The clock that says when a disk should look for files that its saves hold back. It runs only
// while saves have the disk. That time is added up, so short gaps between saves can't hide a file.
//
// `has_saves` always says whether the disk has a save in progress, and `busy_since` is when its
// latest request ended, or it last stopped being idle.
import ./config { Config }

// While saves have the disk, it looks this many times in each `max_age`.
const looks_per_max_age = 30

pub type Lookout {
  // When it last looked, and how long saves have had the disk since.
  looked_at: Duration? = none,
  saving_time: Duration = 0s,
  // The later of that look and the start of the present saves. A request may have been out for long
  // before either, and that time isn't counted.
  counts_from: Duration = 0s,
  // Whether a request has been issued for a save since one last ended.
  has_issued_for_save: Bool = false,
}

pub fn Lookout.new() -> Lookout { Lookout {} }

// A save that a discard has ended still counts if it got a request, or a stream of those could keep
// the disk from other files and never be noticed.
fn Lookout.is_running(self, has_saves: Bool) -> Bool { has_saves or @has_issued_for_save }

// Call this before the save is among the disk's.
pub fn Lookout.note_save_begun(edit self, has_saves: Bool, now: Duration) {
  if not @is_running(has_saves) { @counts_from = now }
}

// Notes a request for a save. If it's time to look, this returns when the last look was. A file
// counts only if it was overdue then too, so a save that's soon over makes no writer wait.
pub fn Lookout.note_issued_for_save(edit self, now: Duration, config: Config) -> Duration? {
  @has_issued_for_save = true
  if @saving_time < config.max_age / looks_per_max_age { return none }
  @saving_time = 0s
  @counts_from = now
  replace(edit @looked_at, now)
}

// Call this before the request has ended any saves.
pub fn Lookout.note_request_ended(edit self, has_saves: Bool, busy_since: Duration, now: Duration) {
  if @is_running(has_saves) { @count(busy_since, now) }
  @has_issued_for_save = false
}

// Call this after a discard has ended saves while a request is out. If that stops the clock, the
// request's end won't count their time, so it's counted here.
pub fn Lookout.note_saves_discarded(
  edit self,
  has_saves: Bool,
  busy_since: Duration,
  now: Duration,
) {
  if not @is_running(has_saves) { @count(busy_since, now) }
}

fn Lookout.count(edit self, busy_since: Duration, now: Duration) {
  @saving_time += now - max(busy_since, @counts_from)
}
