// The segments that have ready blocks, in a queue for each rank of their longest run. A segment is
// known by its slot in the Backlog.
import ./marks
import ./queues { Queues }

pub type Ranks { queues: Queues = Queues.new(marks.rank_count), by_slot: List<u8?> = [] }

pub fn Ranks.new() -> Ranks { Ranks {} }

// Records which of a segment's blocks are ready. It keeps its place unless its rank changes.
pub fn Ranks.update(edit self, slot: Size, ready: u64) {
  if slot >= @by_slot.size { @by_slot.grow_to(slot + 1, none) }
  if ready == 0 {
    if @by_slot[slot].take() is not none { @queues.remove(slot) }
    return
  }

  (rank, _) = marks.best_run(ready)
  if replace(edit @by_slot[slot], u8(rank)) != u8(rank) { @queues.push(rank, slot) }
}

// The first segment to have reached the best rank.
pub fn Ranks.best(self) -> Size? {
  for rank in reverse 0..marks.rank_count {
    if @queues.first(rank) is some(slot) { return slot }
  }

  none
}
