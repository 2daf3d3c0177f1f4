// What kind of write a writer has offered, and what follows from that.
import ./allowance { Blocks }
import ./config { Config }
import ./runs { Run }

pub type Kind =
  // It fits in its writer's credit, and would also fit had that writer's group's been `small_save`.
  // Only this kind may use the reserve.
  | small
  // It fits in its writer's credit, but only because its group has more than `small_save`.
  | on_credit
  // It doesn't fit in its writer's credit.
  | heavy

pub data Offer {
  run: Run,
  // The writer's whole blocks of credit, and what it would have if its group's were `small_save`.
  credit: Size,
  small_credit: Size,
  // How many blocks it may add on its turn in line.
  owed: Blocks,
}

pub fn Offer.kind(self) -> Kind {
  if @run.count > @credit { return :heavy }
  if @run.count > @small_credit { :on_credit } else { :small }
}

pub fn Offer.first_blocks(self, count: Size) -> Run { Run { ..@run, count } }

// The most new blocks to take, if there's room. `slice` is what the writer's pace allows.
//
// Nothing may go ahead of a save. So the only way to flush a file that saves are holding back is to
// let them run out, by taking no new blocks from heavy writers beyond what they're owed.
pub fn Offer.most_new_blocks(self, slice: Size, is_catching_up: Bool) -> Size {
  if @kind() == :heavy and (is_catching_up or @owed > 0) { @owed } else { slice }
}

// A refusal costs a writer its credit, which it's then owed if the write was small.
pub fn Offer.owed_if_refused(self) -> Size {
  if @kind() == :small { @credit } else { 0 }
}

// Whether the write shows its file to be a large one that's still being filled. That doesn't go by
// its kind, since which files are small mustn't depend on their writers' groups.
pub fn Offer.is_streaming(self, config: Config) -> Bool {
  @run.count > max(@small_credit, @owed) and @run.first + @run.count > config.small_save
}
