# Notes

## Open questions
- **Two saves on one disk.** SPEC.md says that a save waits for no unrelated data beyond requests
  already issued, but two overlapping saves can't both go first. Issuing the whole of each save at
  once would leave the artist behind every render job that saves its frame. So the rule is kept
  exactly against data that nobody is saving, and overlapping saves take turns: the one with the
  fewest blocks left to issue goes first, and after eight requests have passed the oldest save, it
  gets one.
- **Saves against aging.** By the same rule, an aged file can't go ahead of a save. So while saves
  overlap with no gap on a disk, a file that nobody saves stays unsaved. Should a very old one win?
- **Giving up on data.** SPEC.md has no deleting or truncating, so nothing discards unsaved blocks.
  Those that a disk keeps failing are held and retried forever. Save a file before reusing its id.

## Rules that must always hold
1. Unsaved data never exceeds the allowance.
2. A stalled disk can't take another disk's guaranteed share.
3. Saving one file waits for no unrelated data beyond requests already issued, apart from other
   saves (see above).
4. A block changed during its flush stays marked as unsaved.
5. No accepted write is lost: it can be read back until it's on the disk, an older version never
   lands on top of it, and a save succeeds only when all that was written before it has landed.
6. Heavy writers can't use the room that's reserved for small saves, and their long runs can't keep
   a small file unsaved forever.

## Other rules
- A block changed during its flush takes two blocks of the allowance until that flush ends.
  Rewriting a block that's in no request takes no more room, and earns no pause.
- A save covers what was written before it began. It fails if a request that it needs fails.
- A failed request's blocks are retried after `retry_delay`, or at once if their file is saved.
- A pause is binding, and is for one writer on one disk. Coming back early gets the rest of it.
- A write may use the reserve only if all of it fits in its writer's credit. Credit returns while
  the writer isn't pausing, and a writer who finds no room loses it.
- A paced writer pays for `run_cost` more blocks when it starts a new run.
- An idle disk keeps its share. One that's never been used counts as slow, and a stalled one gets
  slower. A share that shrinks does so as the disk drains.
- A disk with room in its queue is given work at once. Nothing is held back to let a run grow.
- Runs are ranked by powers of two up to 64 blocks, and the first to reach a rank goes first. A long
  run that continues the last request beats them all.
- Overdue small files take turns with other overdue blocks, and after eight such requests in a row,
  a long run gets one.
- A time earlier than one already given counts as no time passing.
- A disk's number that isn't in the Config is the caller's bug, and panics.
