type Few = Int where 0 <= it < 3
type Item = Int where 0 <= it < 6
type Step = push(Few, Item) | remove(Item)

test "the queues agree with plain lists" (steps: List<Step>) {
  var queues = Queues.new(3), model = List.filled(3, List<Int>())
  for step in steps {
    item = match step {
      :push(_, item) | :remove(item) => item
    }

    for edit list in model { list.retain(other => other != item) }
    if step is :push(queue, _) {
      queues.push(queue, item)
      model[queue].push(item)
    } else {
      queues.remove(item)
    }
  }

  for queue, list in model {
    for item in list {
      expect queues.first(queue) == item
      queues.remove(item)
    }

    expect queues.first(queue) is none
  }
}
