// Whether a writer is returning to one disk, which is what gets its small save favored.
//
// Credit can't tell. A wait for a save usually counts as rest, so a job that goes straight from one
// small frame to the next has as much credit as an artist who's been away.
import ./allowance { Blocks }
import ./config { Config }

pub type Visit {
  // It stays true until a save ends, or the writer has written more than its group's credit.
  pub readonly is_returning: Bool = true,
  written: Size = 0,
  saves_in_progress: Size = 0,
  // The end of its latest write, pause or save.
  active_until: Duration,
}

pub fn Visit.new(now: Duration) -> Visit { Visit { active_until: now } }

// A write that's refused counts too.
pub fn Visit.note_write(
  edit self,
  blocks: Size,
  now: Duration,
  pause: Duration,
  credit: Blocks,
  config: Config,
) {
  @note_activity(now, now + pause, config)
  @written += blocks
  if @written > credit { @is_returning = false }
}

pub fn Visit.note_save_begun(edit self, now: Duration, config: Config) {
  @note_activity(now, now, config)
  @saves_in_progress += 1
}

pub fn Visit.note_save_ended(edit self, now: Duration) {
  @saves_in_progress -= 1
  @active_until = max(@active_until, now)
  @is_returning = false
}

fn Visit.note_activity(edit self, from: Duration, until: Duration, config: Config) {
  if @saves_in_progress == 0 and from - @active_until >= config.rest_time { self = Visit.new(from) }
  @active_until = max(@active_until, until)
}
