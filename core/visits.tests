const settings = Config { allowance: 0, disks: [] }
const credit = 16

// It has just saved a block, so it's no longer returning.
fn after_a_save() -> Visit {
  var visit = Visit.new(0s)
  visit.note_write(1, 0s, 0s, credit, settings)
  visit.note_save_begun(0s, settings)
  expect visit.is_returning
  visit.note_save_ended(0s)
  expect not visit.is_returning
  visit
}

test "a writer stops returning once it has written more than its group's credit" {
  var visit = Visit.new(0s)
  visit.note_write(16, 0s, 0s, credit, settings)
  expect visit.is_returning
  visit.note_write(1, 4s, 0s, credit, settings)
  expect not visit.is_returning
  visit.note_write(16, 9s, 0s, credit, settings)
  expect visit.is_returning
}

test "the rest time is counted from the end of a pause, even for a write that was refused" {
  (now, is_returning) = each((6199ms, false), (6200ms, true))
  var visit = after_a_save()
  visit.note_write(0, 1s, 200ms, credit, settings)
  visit.note_save_begun(now, settings)
  expect visit.is_returning == is_returning
}

test "the time in a save doesn't count" {
  (now, is_returning) = each((65s - 1us, false), (65s, true))
  var visit = after_a_save()
  visit.note_save_begun(1s, settings)
  visit.note_write(1, 30s, 0s, credit, settings)
  expect not visit.is_returning
  visit.note_save_ended(60s)
  visit.note_write(1, now, 0s, credit, settings)
  expect visit.is_returning == is_returning
}
