// Runs requests of 100 blocks one after another, and returns when they end.
fn Speed.work(edit self, start: Duration, requests: Size, each_takes: Duration) -> Duration {
  for done in 0..requests {
    @note_issued(100, start + each_takes * done)
    @note_ended(100, true, start + each_takes * (done + 1))
  }

  start + each_takes * requests
}

fn is_near(estimate: F64, truth: F64) -> Bool { (estimate - truth).abs() <= truth * 0.05 }

test "a bad guess is soon forgotten, and a change of speed is followed" {
  var speed = Speed.new(each(1.0, 5000.0))
  var now = speed.work(0s, 10, 100ms)
  expect is_near(speed.blocks_per_second(now), 1000.0)
  now = speed.work(now, 12, 500ms)
  expect is_near(speed.blocks_per_second(now), 200.0)
}

test "idle time isn't slowness" {
  var speed = Speed.new(1.0)
  _ = speed.work(0s, 10, 100ms)
  expect is_near(speed.blocks_per_second(1h), 1000.0)
  now = speed.work(1h, 1, 100ms)
  expect is_near(speed.blocks_per_second(now), 1000.0)
}

test "requests that run side by side add up" {
  var speed = Speed.new(1.0)
  for round in 0..50 {
    for _ in 0..4 { speed.note_issued(100, 100ms * round) }
    for _ in 0..4 { speed.note_ended(100, true, 100ms * (round + 1)) }
  }

  expect is_near(speed.blocks_per_second(5s), 4000.0)
}

test "a stall shows before any request ends, and so do failures" {
  var speed = Speed.new(1.0)
  now = speed.work(0s, 10, 100ms)
  speed.note_issued(100, now)
  expect is_near(speed.blocks_per_second(now + 100ms), 1000.0)
  expect speed.blocks_per_second(now + 10s) < 100.0
  speed.note_ended(100, false, now + 1s)
  expect speed.blocks_per_second(now + 1s) < 500.0
}

type RequestSize = Int where 1 <= it <= 2048

test "a disk that has failed ten seconds' work is slow, however soon it answered, and recovers" (
  blocks: RequestSize,
  answer_micros: u16,
) {
  var speed = Speed.new(1.0)
  var now = speed.work(0s, 10, 100ms)
  for _ in 0..10_000.ceil_div(blocks) {
    speed.note_issued(blocks, now)
    now += 1us * Int(answer_micros)
    speed.note_ended(blocks, false, now)
  }

  expect speed.blocks_per_second(now) < 100.0
  now = speed.work(now, 30, 100ms)
  expect is_near(speed.blocks_per_second(now), 1000.0)
}
