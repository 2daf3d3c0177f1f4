type FileNumber = Int where 0 <= it < 2
type Start = Int where 60 <= it < 68
type Length = Int where 1 <= it <= 6

type Step =
  | failed(FileNumber, Start, Length)
  | saved(FileNumber, Start, Length)
  | discard(FileNumber)
  | wait

const settings = Config { allowance: 1, disks: [] }

test "the bad blocks are those that a plain set has, unless the disk has long saved no new ones" (
  steps: List<Step>,
) {
  var bad = BadBlocks.new(), failed = Set<(Int, Int)>(), works = false
  var now = 0s, saved_at = -1h
  for step in steps {
    match step {
      :failed(file, first, count) => {
        blocks = List.filled_by(count, at => (Int(file), first + at))
        if not blocks.any(block => failed.has(block)) { works = false }
        failed.extend(blocks)
        bad.note_failed(Run { file, first, count })
      }
      :saved(file, first, count) => {
        (works, saved_at) = (true, now)
        failed.retain(block => block.0 != file or not (first <= block.1 < first + count))
        _ = bad.note_saved(Run { file, first, count }, now, settings)
      }
      :wait => now += 600ms
      :discard(file) => {
        failed.retain(block => block.0 != file)
        bad.discard(file)
      }
    }

    expect bad.count(now) == if works or now - saved_at < 1200ms { failed.size } else { 0 }
    expect Set.of(bad.by_file.keys()) == Set.of(failed.map(block => block.0))
  }
}
