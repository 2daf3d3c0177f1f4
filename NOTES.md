# Notes

## Open questions
- **Two saves on one disk.** SPEC.md says that a save waits for no unrelated data beyond requests
  already issued, but two overlapping saves can't both go first. Issuing the whole of each save at
  once would leave the artist behind every render job that saves its frame. So the rule is kept
  exactly against data that nobody is saving, and overlapping saves take turns: the one with the
  fewest blocks left to issue goes first, and after eight requests have passed the oldest save, it
  gets one.

## Rules that must always hold
1. Unsaved data never exceeds the allowance.
2. A stalled disk can't take another disk's guaranteed share.
3. Saving one file waits for no unrelated data beyond requests already issued.
4. A block changed during its flush stays marked as unsaved.
5. No accepted write is lost: it can be read back until it's on the disk, an older version never
   lands on top of it, and a save succeeds only when all that was written before it has landed.
6. Heavy writers can't shut out a small save, or keep a small file unsaved forever.
