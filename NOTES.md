# Notes

## Rules that must always hold
1. Unsaved data never exceeds the allowance.
2. A stalled disk can't take another disk's guaranteed share.
3. A save waits for no unrelated data beyond requests already issued and other saves. Not even a
   very old file goes ahead of it. On a disk that works, every save ends, whatever its group's weight.
4. No accepted write is lost, unless its file is then discarded. It can be read back until it's on
   the disk, and a block changed during its flush stays marked as unsaved. An older version never
   lands on top of it, not even a discarded file's. A save succeeds only when all that was written
   before it has landed.
5. Once a file is discarded, nothing that was written to it before is read back, or goes into a new
   request. No other file loses a block, or has a save fail.
6. A file can't be kept unsaved forever by heavy writers, whether or not they save their own, by
   writers in a group with no credit, however many there are and however often they're replaced, or
   by retrying the saves of files that keep failing.

   On a disk that works, heavy writers' saves keep a block of a small file unsaved for no longer than
   `max_age` from its own write, plus about the time that the disk needs to write what it then holds.
   That's so whatever has become of the file's other blocks, and even if it has a save of its own.
   Where `small_file_age` is close to `max_age`, the limit may also include the time to notice a
   held-back file. A large file has no set limit. This bounds only what saves hold back.
7. Only a small write can use the room that's reserved for small saves. That's one that fits in its
   writer's credit, and would also fit had its group's credit been `small_save`. Writers in a group
   with no credit never use the reserve, and never have a favored save.
8. On a disk that works, a small write that's refused gets in, whatever the others write, if its
   writer comes back when it's told. So does a scene that would be a small write in one piece,
   however it's split, and in whatever order. But one place in line is good for at most four runs,
   and at most `small_save` blocks.

## Other rules
### Room and speed
- A block changed during its flush takes two blocks of the allowance until that flush ends.
  Rewriting a block that's in no request takes no more room, and earns no pause.
- An idle disk keeps its share. One that's never been used counts as slow, and one that stalls, or
  fails new blocks and saves none, gets slower. A share that shrinks does so as the disk drains.
- Freed blocks refill the reserve first. But while writers with turns lack room, they then get as
  many as it took, or eight times as many if any of them is owed, up to what they lack.

### Pauses and credit
- A pause is binding, and is for one writer on one disk. Coming back early gets the rest of it, and
  isn't a refusal.
- A paced writer pays for `run_cost` more blocks when it starts a new run, apart from any other.
- Credit returns while the writer isn't pausing. The credit that it would have had with `small_save`
  is spent, earned and lost by the same writes, rests and refusals.
- A wait for a save is rest, unless the save ends while heavy writers have to wait, for held-back
  files or for room on its disk, where room that's kept doesn't count. A writer that has spent
  `rest_time` longer in such saves than at rest loses the credit that it had, however little it
  writes. A wait that a discard ends is always rest.

### Waiting for room
- A writer takes a place in its disk's line when it's first refused, for room or for held-back
  files. It has a turn once it's found waiting a second or more after that, and keeps the turn as
  long as the place. Until then it's paced as usual. It loses the place if it's forgotten, or comes
  back over a second late.
- If a refused write was small, as rule 7 has it, the writer is owed the credit that it had then, up
  to `small_save` blocks, for that write and its next ones. On its turn, those earn no pause. Each
  block that it gets in counts, even a rewritten one. Another such refusal raises what it's owed to
  the credit that it had by then.
- A place ends after `small_save` blocks, or the first piece of its fourth run. A writer that's still
  owed more goes to the back of the line for all the rest, with new counts and a new wait for its turn.
  One that's owed nothing leaves with its first block. Blocks that are owed aren't heavy, so the time
  that a line of them takes is outside rule 6.
- The pieces that get in on one place are in the same run while each touches or overlaps the one
  before it, in the same file and on either side. Rewritten blocks count, and so do those that get in
  before the writer has its turn.
- A writer that begins any save on that disk is no longer owed its next writes, and loses its place
  for them. It keeps its place for the rest of a small write that was refused, or if it's owed nothing.
- Room is kept outside the reserve for what's owed and has been offered, or else for one block of a
  writer that's owed nothing. A writer takes more than it's owed, or than that block, only if there's
  room for all who have turns. So later writes may be refused, but never a small one while the
  reserve has room. Being owed doesn't open the reserve to a writer.

### Saves
- A save covers what was written before it began. It fails if a request that it needs fails.
- Overlapping saves take turns. After eight requests have passed the oldest save, it gets one. Of the
  rest, favored saves get the next unless they had the last such turn, and otherwise it's a group's
  turn. Among favored saves, or a group's, the one with the fewest blocks left to issue goes first,
  and then the oldest. A save's blocks to issue include those that earlier saves of its file have left.
- In each round of those turns, a group has as many as its weight, evenly spaced. It loses any that
  come while none of its saves has a block that can be issued. A request counts only for the group
  whose turn it was, whatever its size and whoever else's save it serves. Those for the oldest save
  and for favored ones count for no group.
- A request for a save starts with the blocks of its file's oldest save that has any ready. If it has
  room, it also takes neighboring blocks that later saves need, but none that no save does.
- A writer is returning to a disk if it's new there, or has gone `rest_time` with no write, pause or
  save in progress there. A refused write counts, and having credit isn't enough. It stays so until
  it has written more than its group's credit there, or one of its saves there ends, even one that
  fails or has nothing to wait for. A writer that's been forgotten is new again, and its earlier
  saves don't end its return.

### Flushing and ages
- A disk with room in its queue is given work at once. Nothing is delayed to let a run grow.
- Runs are ranked by their length within an aligned stretch of 64 blocks, in powers of two, and the
  first to reach a rank goes first. A long run that continues the last request beats them all.
- The blocks of a stretch age together, so a block may count as older than it is, but not as younger.
  Its age starts when it can first go into a request. If `max_age` is shorter than `small_file_age`,
  it's the age for small files too.
- A file's being small doesn't depend on its writer's group. For that, a writer is heavy if its write
  wouldn't fit had its group's credit been `small_save`, and isn't owed.
- A stretch whose file is found to be large once it has reached `small_file_age` is flushed as a large
  file's is, even if the file then becomes small. But it's then held back as a small file's is.
- Overdue small files take turns with other overdue blocks, and after eight such requests in a row,
  a long run gets one.

### Files that saves hold back
- Saves have the disk while one is in progress and a request is out, whoever that request is for.
  Once a request is issued for a save, they have it until a request ends there, even if a discard
  ends that save first.
- A file is held back if it stays overdue while saves have the disk for a thirtieth of `max_age`.
  That's noticed within as long again. A file with a save of its own counts only if it's small, and
  another file has a save too. So with no saves, heavy writers don't wait for a pile of small files,
  however long it takes to write.
- Held-back blocks go before other overdue ones: all those of small files, and of large files about
  64 runs each time. A small file that reaches `max_age` behind them joins them.
- Until they've been issued, that disk takes new blocks only from a write that fits in its writer's
  credit, or that's owed on its turn. Any other write is treated as finding no room, however little
  the disk holds, and is reported under `blocked`. For thousands of files, that's until well after
  the last save has ended. Rule 6 doesn't cover writers on credit, since they aren't heavy.

### Failures
- A failed request's blocks are held until they land or their file is discarded. They can be flushed
  again after `retry_delay`, or at once if their file is saved, unless that save fails at once.
- A file's saves keep failing once one has failed that began after another had. That ends when one
  succeeds, or all its failed blocks have landed, or it's discarded. Until then, a new save fails at
  once if it's less than `retry_delay` since the file's last request failed, or if another file on its
  disk is held back. It counts as any failed save does, and ends no other.
- Blocks that have failed, and haven't landed since, are bad while their disk has saved something
  since it last failed a request with none of them, or within `max_pause` and a second more. A
  discarded file's requests don't count for that.
- A failed request with any bad blocks counts neither for the disk's speed nor against it. The disk's
  part of the spare is at least enough for its bad blocks, up to an even part. Pauses go by the room
  that they leave, except for a write to a file that has saved nothing since new blocks of its own
  last failed.

### Discards
- A discard frees room as a saved request does, and fails the file's saves oldest first. It isn't a
  write or a save, so writers keep their pauses, credit, places in line and counts of blocks written.
- A request that's out when its file is discarded keeps its place in the disk's queue until it ends,
  and counts toward the disk's speed. If it fails, it fails no save.
- A new file with a discarded one's id has none of its age or size, and continues none of its runs.
  It waits for such a request only to write the same blocks, and so do its saves.

### Groups
- A group counts as writing to a disk while any of its writers is pausing there.
- A writer can't be put in a group once it's in `waits()`. So a refused write counts as writing, and
  a save with nothing to wait for as saving, but an empty write or one that fails doesn't count.
- A save counts for the group that its writer was in when it began, both for turns and in reports.

### Calls
- A time earlier than one already given counts as no time passing.
- A disk's number that isn't in the Config is the caller's bug, and panics. A group's is a failure.
