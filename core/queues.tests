type Few = Int where 0 <= it < 3
type Item = Int where 0 <= it < 6
type Step = push(Few, Item) | remove(Item) | replace(Item, Item)

test "the queues agree with plain lists" (steps: List<Step>) {
  var queues = Queues.new(3), model = List.filled(3, List<Int>())
  for step in steps {
    match step {
      :push(queue, item) => {
        for edit list in model { list.retain(other => other != item) }
        queues.push(queue, item)
        model[queue].push(item)
      }
      :remove(item) => {
        for edit list in model { list.retain(other => other != item) }
        queues.remove(item)
      }
      :replace(item, newcomer) => if item != newcomer and queues.has(item) {
        for edit list in model {
          list.retain(other => other != newcomer)
          if list.find(item) is some(at) { list[at] = newcomer }
        }

        queues.replace(item, newcomer)
      }
    }

    for item in 0..6 { expect queues.has(item) == model.any(list => list.has(item)) }
  }

  for queue, list in model {
    for item in list {
      expect queues.first(queue) == item
      queues.remove(item)
    }

    expect queues.first(queue) is none
  }
}
