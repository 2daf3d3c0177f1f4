// The queues in which batches of blocks wait as they age. See ages.stet.
import ./queues { Queues }

pub type Stage = open | sealed

// One of the batches of the segment in this slot.
pub data Batch { slot: Size, stage: Stage }

// A batch starts in `young`. If its file isn't small when it comes of age there, it moves to
// `bulk`. It moves from either to `held_back` if saves keep it waiting once it's overdue.
pub type Queue = young | bulk | held_back

// Its methods are those of Queues, with names in place of numbers.
pub type BatchQueues { queues: Queues }

pub fn BatchQueues.new() -> BatchQueues { BatchQueues { queues: Queues.new(Queue.all.size) } }

pub fn BatchQueues.first(self, queue: Queue) -> Batch? { batch_of(try @queues.first(Int(queue))) }

pub fn BatchQueues.after(self, batch: Batch) -> Batch? {
  batch_of(try @queues.after(item_of(batch)))
}

pub fn BatchQueues.has_just_one(self, queue: Queue) -> Bool {
  @first(queue) is some(batch) and @after(batch) is none
}

pub fn BatchQueues.push(edit self, queue: Queue, batch: Batch) {
  @queues.push(Int(queue), item_of(batch))
}

pub fn BatchQueues.replace(edit self, batch: Batch, other: Batch) {
  @queues.replace(item_of(batch), item_of(other))
}

pub fn BatchQueues.remove(edit self, batch: Batch) { @queues.remove(item_of(batch)) }

fn item_of(batch: Batch) -> Size { batch.slot * Stage.all.size + Int(batch.stage) }

fn batch_of(item: Size) -> Batch {
  Batch { slot: item / Stage.all.size, stage: Stage.all[item % Stage.all.size] }
}
