type FileNumber = Int where 0 <= it < 2
type Start = Int where 60 <= it < 68
type Length = Int where 1 <= it <= 6

type Step =
  | failed(FileNumber, Start, Length)
  | saved(FileNumber, Start, Length)
  | discard(FileNumber)

test "the bad blocks are those that a plain set has, unless the disk last failed new ones" (
  steps: List<Step>,
) {
  var failures = Failures.new(), failed = Set<(Int, Int)>(), works = false
  for step in steps {
    match step {
      :failed(file, first, count) => {
        blocks = List.filled_by(count, at => (Int(file), first + at))
        if not blocks.any(block => failed.has(block)) { works = false }
        failed.extend(blocks)
        failures.note_failed(Run { file, first, count }, false, 0s)
      }
      :saved(file, first, count) => {
        works = true
        failed.retain(block => block.0 != file or not (first <= block.1 < first + count))
        failures.note_saved(Run { file, first, count }, false)
      }
      :discard(file) => {
        failed.retain(block => block.0 != file)
        failures.discard(file)
      }
    }

    expect failures.bad_blocks() == if works { failed.size } else { 0 }
    expect Set.of(failures.by_file.keys()) == Set.of(failed.map(block => block.0))
  }
}
