fn group(number: Size, weight: Weight) -> Group { Group { number, weight, credit: 0 } }

fn rota_of(weights: [Weight]) -> Rota {
  var rota = Rota.new(weights.size)
  for number, weight in weights { rota.enter(group(number, weight)) }
  rota
}

// The groups that get the next turns, if all but `idle` have work.
fn Rota.turns(edit self, count: Size, idle: Size? = none) -> List<Size> {
  List.filled_by(count, _ => {
    @take_turn(number => if number == idle { none } else { some(number) })
      else panic("one has work")
  })
}

test "in any stretch of a round's length, each group has as many turns as its weight" (
  weights: [Weight; 4],
  skipped: u8,
) {
  var rota = rota_of(weights)
  _ = rota.turns(skipped)
  turns = rota.turns(weights.sum(weight => Int(weight)))
  for number, weight in weights { expect turns.count(turn => turn == number) == weight }
}

test "a heavy group's turns are spread among those of many light ones" {
  var rota = rota_of([Weight(10)].list() + List.filled(10, Weight(1)))
  expect rota.turns(60).chunks(3).all(turns => turns.has(0))
}

test "a group saves up no turns, whether it has left or only finds no work" {
  has_left = each(true, false)
  var rota = rota_of([3, 1])
  if has_left { rota.leave(group(1, 1)) }
  _ = rota.turns(each(200..203), idle: 1)
  rota.enter(group(1, 1))
  expect rota.turns(40).chunks(4).all(turns => turns.count(turn => turn == 1) == 1)
}

test "a group gets no more turns by leaving and coming back, and none is lost while nobody has work" {
  var rota = rota_of([9, 1]), turns = List<Size>()
  for _ in 0..100 {
    rota.leave(group(1, 1))
    rota.enter(group(1, 1))
    expect rota.take_turn(_ => Size.of(-1)) is none
    turns += rota.turns(1)
  }

  expect turns.count(turn => turn == 1) == 10
}
