# pacer

A write-back layer, as a Stet package. It holds unsaved blocks within a fixed memory allowance,
measures each disk's speed, and slows heavy writers so that small saves still finish promptly.

It never waits and does no input or output. You pass in the time from a monotonic clock, sleep for
the pauses that it gives you, and carry its requests to your disks. Tasks that share a Pacer need a
lock around it.

## Using it
Add it with `stet add PATH/TO/pacer studio/pacer`, and then `import studio/pacer`. Start from
[examples/save.stet](examples/save.stet), a whole program in 40 lines that writes a file and saves it.

| Call | What it does |
|-|-|
| `Pacer.new(config)` | Takes the allowance and each disk's guaranteed share, in blocks. [core/config.stet](core/config.stet) explains the other settings. |
| `write(writer, file, first_block, bytes, now)` | Takes as many whole blocks as the writer may add, and returns that count and a pause. **Sleep, and then offer the rest.** |
| `read(file, block)` | Returns a block's newest contents, or none if the disk has them. |
| `next_request(disk, now)`, `request_block(request, at)` | Say what the disk should write next. Ask until there's none, after each write, save, completion or discard, and at `next_retry(disk)`. |
| `complete(request, outcome, now)` | Reports that a request is durable, or has failed and should be tried again. |
| `begin_save(writer, file, now)`, `next_finished_save()` | Start an fsync, and report how it ended. |
| `discard(file, now)` | Drops a deleted file's unsaved blocks, fails its saves, and returns how many blocks it freed. |
| `set_group(writer, group)`, `group_waits()` | Put a writer in a group before it first writes or saves, and report each group's waits. |
| `waits()`, `forget_writer(writer)` | Report each writer's pauses, waits for room and saves. Forget a writer when it has gone. |
| `unsaved()`, `disk_status(disk)` | Report what's held, and a disk's share and speed. |

You choose the ids of files and writers, and there's nothing to open. `studio/pacer/simulated` has a
disk that seeks and stalls, for trying your settings.

## Deleting a file
Discard a file when it's deleted, or its blocks will go on taking room and being written:

```stet
freed = layer.discard(frame, now)
while layer.next_finished_save() is some(save) {
  Console.print("file {save.file.id}: {save.outcome}")  // The frame's saves have failed.
}
```

Its blocks read as none from then on, even failed ones are never retried, and its id can be used for a
new file at once. What's already on the disk is yours to delete.

**Requests that are already out still have to be completed.** They keep their contents, since the
disk may be reading them, so their room is freed when they end and isn't in the count that `discard`
returns. They may still land, so delete what they wrote too, or report them as failed if you can
cancel them. They never land on top of a new file's blocks: if it has the same id and writes the same
blocks, those wait for them.

## Saying who matters
List groups in the settings, and put each writer in one by its position. For a farm and artists:

```stet
const farm = 0
const artists = 1

config = Config {
  allowance: 131_072,  // 512 MiB
  disks: [DiskConfig { guaranteed: 8192 }],
  groups: [
    GroupConfig { weight: 1, credit: 0 },
    GroupConfig { weight: 1, credit: 16_384 },  // 64 MiB
  ],
}

var layer = Pacer.new(config)
layer.set_group(Writer { id: 1 }, artists)
layer.set_group(Writer { id: 2 }, farm)
```

Among 32 such jobs on a 180 MiB/s disk, a 50 MiB scene takes 0.4 s, and with no groups nearly 10 s. A
writer stays in its group until it's forgotten. All other writers share one more, with a weight of 1
and a credit of `small_save` (512 blocks).

- **Credit** is what each of a group's writers can write with no pause when it's rested, and earns
  back in 5 s. It's also its largest favored save. A write that fits doesn't wait for held-back files.
  More credit opens no more of the reserve: only a *small* write can use that, which is one that would
  also fit with a credit of `small_save`. A writer who's refused loses its credit, so leave room for
  it. A busy disk has about a quarter of its share free.
- **Weight**, from 1 to 1,000, is a group's part of each disk, however many writers it has. It divides
  the disk's speed once writers have to pause, and the requests for saves, whatever their sizes. What
  one group doesn't use goes to the others. It doesn't change who waits for room, or for held-back
  files. A writer can add a block after each pause, so thousands of them can exceed their group's part.
  Many writers with a small part make short runs, which cost seeks: 100 jobs with a tenth of the
  180 MiB/s disk held it to 59% of its top speed.

**Give a crowd of rested or short-lived writers a group with no credit.** They then never use the
reserve or have a favored save, and can't keep a file unsaved forever. That can cost speed, since each
of their writes is paced as a heavy one, and waits for held-back files:

| A crowd that saves each frame | Disk's speed, with `small_save` | With no credit | A log then lands in |
|-|-|-|-|
| 200 jobs, a new writer for each 2 MiB, at 180 MiB/s | 58% of its top | 51% | 7 s |
| 150 jobs, 256 KiB a second apart, at 30 MiB/s | 51% | 51% | 5 s |
| The same with an allowance of 8 MiB, and not 512 | 51% | 21% | 3 s |

With `small_save`, no log landed in any of those. **Many writers with a large credit can hold files
back in the same way.** Forty with 64 MiB, who saved 10 MiB a second apart, kept every log off the
180 MiB/s disk for as long as they went on. So keep large credits for a few writers.

## How it works
- **Shares.** Each disk has its guarantee, and the rest of the allowance is divided by measured
  speed. Part of each guarantee is a reserve that only small writes can use.
- **Bad blocks.** If a disk saves new blocks but keeps failing some old ones, those are *bad*, and
  their retries don't count against its speed. Pauses for good blocks go by the room that they leave,
  and the disk's part of the spare is at least enough for them, up to an even part. So it stays busy
  with good blocks, but for the time that the retries take. A disk that fails new blocks, and saves
  none, still counts as slow.
- **Pauses.** Unless saves hold a file back (below), nobody pauses until a disk holds half of what it
  may. Then pauses grow with the level, up to 200 ms each, and at three quarters the writers match
  the disk. A writer who has rested for 5 s can write its credit, 512 blocks by default, with no pause.
- **Waits for room.** Writers who have waited for a second get room in the order in which their
  waits began, even if small writes keep refilling the reserve. One whose write was small gets all
  of it in, with no pause on its turn, and any other gets at least a block. The first is also owed
  its next writes until it begins a save there, up to the credit that it had and at most
  `small_save` blocks in all, so a scene gets in however it's split. But one place is good for only
  four runs of neighboring pieces: after the first piece of the fourth, the writer goes to the back
  of the line for the rest. Later writes may be refused while room is kept for those in line, but
  never a small one while the reserve has room. A writer loses its place if it's forgotten, or comes
  back over a second late.
- **Flushing.** Saves go first, then small files that have waited for 1 s and other blocks that have
  waited for 30 s, and then long runs. A disk's queue is kept to about 100 ms of work.
- **Saves that overlap** take turns, among groups by weight and within each smallest first, and the
  oldest gets one request in nine. But a *returning* writer's save is favored if it's no larger than
  its group's credit, and favored saves get at least every other one of the remaining requests. A
  writer is returning to a disk if it's new there, or has gone 5 s with no write, pause or save in
  progress there. Having credit isn't enough. It stays so until one of its saves there ends, or it
  has written more than that credit there. One request can serve several saves of its file, so a log
  can begin a save after each block.
- **Files that saves hold back.** If saves keep an overdue file waiting for a second or two, that
  disk's heavy writers wait, at any level, until the saves have run out and the file has been
  issued. A write that fits in its writer's credit doesn't wait, and nor does anyone on another
  disk. So on a disk that works, heavy writers' saves keep a block of a small file unsaved for at
  most `max_age` (30 s) from its own write, plus about the time to write what the disk then holds,
  whether or not the file has a save of its own. Among eight render jobs it takes up to 6 s. If
  `small_file_age` is close to `max_age`, add the time to notice the file, which is up to a
  fifteenth of `max_age`. A large file's overdue blocks land too, with no set limit.
- **Saves that keep failing.** Once a file's failed save has been retried and has failed again, its
  saves fail at once within `retry_delay` of its last failed request, and while another file on its
  disk is held back. So retrying them can't keep other files unsaved. Its blocks are still held and
  retried, and a later save can succeed. Sleep between tries, or you'll spin.

**The limits.** No file goes ahead of a save, however old it is. If saves of what's written on
credit alone leave the disk no gap, a file that nobody saves still waits, and so do the heavy
writers. Save a file if it has to be on the disk soon. A heavy writer keeps its place in line
meanwhile, but no room is kept for it, so its wait has no bound for as long as those saves go on.

**If failing blocks fill a disk's share, it can't be told from one that fails everything,** since
there's no room for a good block that would show otherwise. Its heavy writers then wait until those
blocks land or are discarded. Until the disk saves something, that share can be as little as its
guarantee. Once it has, bad blocks can have an even part of the spare too: 256 MiB in all, for one of
two disks with 32 MiB guaranteed out of 512. So discard a file that keeps failing, and stop writing it.

Any other wait for room grows with what's wanted ahead of it. That can be many seconds for a rested
writer too, if a crowd of rested writers fills the reserve. Each place ahead is good for at most four
runs, so behind 100 jobs that scatter single blocks, on a full 30 MiB/s disk, nobody waited for over
5 s. Behind 400, on a 180 MiB/s one, it was under 13 s. Room that's kept stays empty until its writer
wakes, so a long line can leave a disk idle if it can write its whole share within `max_pause`.

**A scene that's scattered waits in line again for every four runs.** So write it in up to three,
forward or backward. Among 150 jobs that save small frames on a full 30 MiB/s disk, a 1 MiB scene then
took 1.3 s. With its even pieces first and then its odd ones, it took 5 s in pieces of 64 KiB, and 94 s
in single blocks. Only the blocks that are taken count toward a run, so **going backward, a piece
that's taken in parts counts as more runs.** Where room came a block at a time, a scene in backward
pieces of 8 KiB took 37 s, against 2.4 s forward.

A new writer counts as rested. One that goes straight from save to save stops counting once it has
kept that up for 5 s while heavy writers have to wait, however little it writes. Saves that a discard
ends don't count toward that. A new writer counts as returning too, and so does a whole crowd of
them. If you start a new writer for each small frame, all those saves are favored, and an artist's
takes turns with them by size, which can take seconds. A group with no credit prevents that.

[NOTES.md](NOTES.md) has the finer rules, such as what happens when two saves overlap.

## The demo
    stet build demo/main.stet -o tmp/demo && tmp/demo

Seven jobs flood three simulated disks for 40 s, and one disk stalls for ten of those. It prints each
disk's share as time passes, and each writer's waits. The disks are never idle, and the artist's 1 MiB
saves on the busiest one take about 0.1 s at worst.

## Speed
    stet build bench/main.stet -o tmp/bench && tmp/bench

With an allowance of 1 GiB, writing and flushing a 4 KiB block took about 0.4 µs in long writes,
which is a tenth more than copying it. It took 0.5 µs in single appends, 1.1 µs at random, and under
2 µs with a save. Bookkeeping is outside the allowance. It's a few bytes a block for long runs, and
up to about 1.4 KB for a block that has a file and a save to itself, or more once it has failed.
Saves of one file share their records. A writer that's waiting for room takes about 350 bytes more.
With 262,144 of them, a refusal took 0.6 µs. A discard takes time for what its own file holds,
and for writers in line who last wrote to it: 100,000 files of one block took about 25 ms in all.

The number of groups makes little difference, but a call about a file takes time for each group that's
saving that same file. With 1,000 groups on one file, each save cost about 0.5 ms.

Once in each second of saves, `next_request` looks through a disk's aged data for held-back files.
The benchmark leaves that out, since its disk takes no time. With 1 GiB of single blocks, each with
a file and a save to itself, a look took up to 13 ms.

## What's proved, and what's tested
Proved, for any settings and any calls that don't panic:
- **Settings.** `Pacer.new` refuses just those whose guarantees add up to more than the allowance.
- **Groups.** `set_group` fails just if the group isn't listed or the writer has a record, and then
  changes nothing. Otherwise the writer is in that group, with its weight and credit, until it's put
  in another or forgotten. That a writer has a record once it has written or saved is only tested.
- **The allowance.** The count of unsaved blocks never exceeds it, and wouldn't if every disk filled
  its guarantee at once. The count equals the number of pages taken from memory, so a write never
  finds that empty.
- **Guarantees.** Whatever the other disks hold, a writer whose pause is over can use this disk's
  guarantee as follows. Room that other writers are waiting for there counts as taken.
  - A small write, which fits in its writer's credit and would also fit with a credit of
    `small_save`, is taken whole unless the whole guarantee is in use.
  - Any other write that fits in its writer's credit is taken whole, unless all but the reserve is in
    use. Neither kind earns a pause for what's taken.
  - A heavier write gets at least one block in, unless all but the reserve is in use, or a file is
    held back.
- **The reserve.** Only a small write takes any of it. So a write of more than `small_save` blocks
  never does, and nor does a writer whose group has no credit.
- **Pauses.** Every pause that `write` returns is within `max_pause`, even the rest of an earlier
  one, and a refusal always has one. The factor that scales pauses is zero until half of a disk's
  room is in use, and never falls as that fills. That the pauses follow it, and that this room leaves
  out bad blocks, are only tested.
- **A change during a flush.** A block that's written stays unsaved until a later request takes it,
  however earlier requests end. After that, `read` still finds it until a request for it is reported
  as saved. Only a discard of its file drops it sooner.
- **Discards.** After `discard`, `read` finds none of the file's blocks, and just the same blocks of
  every other file. No writer's pause or credit changes, and it returns how far the count of unsaved
  blocks fell. A discarded block isn't found or put in a new request until it's written again, which
  relies on the checks below. Which saves fail, and that all the room comes back, are only tested.
- **Saves go first.** While a disk has saves in progress, each new request is for one of their files.
  That it has just the blocks that they need isn't proved.

Those proofs stop short of these things, which are only tested:
- **The bytes.** `read` and `request_block` give the right contents, and older contents never land on
  top of newer ones.
- **How saves end.** A save is in progress until it ends, and succeeds only once its blocks have landed.
- **The records that the rules go by.** Those are how many blocks each disk holds, which blocks are in
  each request, which are bad, who has credit, who's waiting for how much room, and which files are
  held back.

Checked at run time, by a panic: a block goes into a request only if it's unsaved and no other
request has it, even a discarded file's, and into a save's request only if a save needs it. Only a
block that's still its file's is retried. A disk never gives back more blocks than it holds.

Only tested, against a plain model with disks that fail and reorder requests (tests/model.tests). It
runs on fixed and drawn settings, with up to three disks, three listed groups, eight writers and a
clock that can go back:
- The counts and marks match what was really written, flushed, failed and discarded.
- No write is lost or overtaken by an older one, and a request's contents never change.
- While a disk has saves in progress, it's given only blocks that one of them needs. A save ends as
  soon as its blocks have landed, failed or been discarded, and fails at once only as NOTES.md says.
- Each request for a save goes to the one whose turn it is: a favored one, the oldest or a group's
  smallest. While two groups have blocks to issue, neither is off its part by more than a turn.
- A disk always gets a request if it has room for one and there's work that it may do. One that's
  shorter than any cut leaves out no neighboring block that could have gone with it.
- Held-back blocks go first, then overdue ones, and otherwise a run of the best rank. Such a run may
  take one turn in nine from the others.
- Credit is spent and earned as NOTES.md says, and a pause is binding.
- A writer that takes room leaves enough for those ahead of it in line. On its turn it gets what it's
  owed with no pause, or else a block, and no room is kept for one that has lost its place. A place
  ends with its fourth run, or after `small_save` blocks.
- Nobody waits for an overdue file until saves have had the disk for a thirtieth of `max_age`. Once
  a block of a small one must have been noticed, going by its own age, heavy writers get no new
  blocks in, beyond what they're owed.
- A disk counts as slow until it has saved something, and `next_retry` is exact.
- Each writer's report of waits is exactly what it was told to sleep, and what its saves took.
  Each group's adds those up, with its forgotten writers' and their saves.

The model keeps bounds on credit, on what's owed and on ages, and where those leave a question open, it
allows either answer.

The speed estimates, the shares, the length of pauses, and the turns among overdue files are tested
by examples, and by simulated workloads of up to 600 writers (demo/studio.tests). Those also test
that crowds of savers leave the reserve to the artist. That a refused writer gets in, however its
scene is split or ordered, and how soon, is tested on fixed and drawn crowds (tests/room.tests), as is
how soon a returning writer's save ends (tests/favor.tests). That files land while heavy writers save,
and how soon, is tested on fixed and drawn workloads, with the default ages (tests/aging.tests). That
groups get their parts of a disk's speed, that a crowd with no credit lets files land, and that a
save ends whatever the weights, are tested on fixed and drawn workloads (tests/farm.tests). That a
disk stays busy beside bad files, that one which fails everything is slow, and that files land while
failed saves are retried, are too (tests/failing.tests). That heavy writers' discarded saves can't
keep a file unsaved is tested by examples (tests/discard.tests). That logs' saves keep up is tested
on fixed and drawn logs (tests/logs.tests). That the work keeps in step with the calls is tested on
runs of 80,000 writes, saves and discards (tests/growth.tests), except that each save after a failed
one goes through its whole file again. Nothing has been run on a real disk.
