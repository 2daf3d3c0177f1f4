// A few first-in, first-out queues of small numbers, from which any item can be removed in constant
// time. An item is in one queue at most.

type Link { previous: Size, next: Size }

// Each queue is a ring through its own link, and those come first. An item that's in no queue is
// linked to itself.
pub type Queues { count: Size, links: List<Link> }

pub fn Queues.new(count: Size) -> Queues {
  Queues { count, links: List.filled_by(count, at => Link { previous: at, next: at }) }
}

pub fn Queues.first(self, queue: Size) -> Size? {
  require queue < @count

  @item_at(@links[queue].next)
}

// The item behind one that's in a queue.
pub fn Queues.after(self, item: Size) -> Size? { @item_at(@links[item + @count].next) }

fn Queues.item_at(self, at: Size) -> Size? {
  if at < @count { none } else { at - @count }
}

pub fn Queues.has(self, item: Size) -> Bool {
  @links.get(item + @count) is some(link) and link.next != item + @count
}

// Puts the item at the back of a queue, and takes it out of any that it was in.
pub fn Queues.push(edit self, queue: Size, item: Size) {
  require queue < @count

  @link_before(queue, item)
}

// Gives the place of an item that's in a queue to another, and takes that out of any that it was
// in.
pub fn Queues.replace(edit self, item: Size, other: Size) {
  require @has(item), other != item

  @link_before(item + @count, other)
  @remove(item)
}

fn Queues.link_before(edit self, next: Size, item: Size) {
  at = item + @count
  while @links.size <= at {
    @links.push(Link { previous: @links.size, next: @links.size })
  }

  @remove(item)
  previous = @links[next].previous
  @links[at] = Link { previous, next }
  @links[previous].next = at
  @links[next].previous = at
}

pub fn Queues.remove(edit self, item: Size) {
  at = item + @count
  Link { previous, next } = @links.get(at) else return
  @links[previous].next = next
  @links[next].previous = previous
  @links[at] = Link { previous: at, next: at }
}
