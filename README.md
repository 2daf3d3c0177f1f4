# pacer

pacer is a Stet package for programs that hold written blocks in memory before they reach a disk, as
a file system does. It keeps those unsaved blocks within a fixed allowance, chooses what each disk
should write next, and slows heavy writers so that small saves still finish promptly. When render
jobs flood a studio's disks, an artist can still save her scene in about a tenth of a second.

It never waits and does no input or output. You pass in the time from a monotonic clock, sleep for
the pauses that it gives you, and carry its requests to your disks.

## Write a file and save it
This program, [examples/save.stet](examples/save.stet), writes a file that's larger than the
allowance and then saves it.

```stet
// Writes a file that's larger than the allowance, and then saves it.
import pacer { Config, DiskConfig, File, Pacer, Writer }
import tasks

const block_size = 4096

// Carries requests to the disk, which here is a Map that takes no time. A real one would report
// each request later, when it had ended.
fn flush(edit layer: Pacer, edit disk: Map<(Int, Int), List<u8>>, now: Duration) {
  while layer.next_request(0, now) is some(request) {
    for at in 0..request.blocks {
      disk[(request.file.id, request.first_block + at)] = layer.request_block(request, at).list()
    }

    layer.complete(request, :saved, now)
  }
}

fn main() {
  config = Config { allowance: 1024, block_size, disks: [DiskConfig { guaranteed: 1024 }] }
  var layer = Pacer.new(config), disk = Map<(Int, Int), List<u8>>()
  start = Clock.monotonic()
  artist = Writer { id: 1 }
  scene = File { disk: 0, id: 7 }
  bytes = List.filled(3000 * block_size, u8(1))

  // A write may take only some of its blocks. Sleep for the pause, and offer the rest.
  var done = 0
  while done < bytes.size / block_size {
    written =
      layer.write(artist, scene, done, bytes[done * block_size..], Clock.monotonic() - start)
    done += written.blocks
    flush(edit layer, edit disk, Clock.monotonic() - start)
    if tasks.sleep(written.pause) != :woke { return }
  }

  _ = layer.begin_save(artist, scene, Clock.monotonic() - start)
  flush(edit layer, edit disk, Clock.monotonic() - start)
  while layer.next_finished_save() is some(save) {
    Console.print("file {save.file.id}: {save.outcome}, with {disk.size} blocks on the disk")
  }
}
```

Run it from this folder:

    stet run examples/save.stet

It prints this:

    file 7: saved, with 3000 blocks on the disk

To use the package in your own program, run `stet add PATH/TO/pacer studio/pacer`, and write
`import studio/pacer` in place of `import pacer`.

## The calls
You choose the ids of files and writers, and there's nothing to open. Tasks that share a Pacer need
a lock around it.

| Call | What it does |
|-|-|
| `Pacer.new(config)` | It takes the allowance and each disk's guaranteed share, in blocks. [core/config.stet](core/config.stet) explains the other settings. |
| `write(writer, file, first_block, bytes, now)` | It takes as many whole blocks as the writer may add, and returns that count and a pause. **Sleep, and then offer the rest.** |
| `read(file, block)` | It returns a block's newest contents, or none if the disk has them. |
| `next_request(disk, now)`, `request_block(request, at)` | They say what the disk should write next. Ask until there's none, after each write, save, completion or discard, and at `next_retry(disk)`. |
| `complete(request, outcome, now)` | It reports that a request is durable, or has failed and should be tried again. |
| `begin_save(writer, file, now)`, `next_finished_save()` | They start an fsync, and report how it ended. |
| `discard(file, now)` | It drops a deleted file's unsaved blocks, fails its saves, and returns how many blocks it freed. |
| `set_group(writer, group)`, `group_waits()` | They put a writer in a group before it first writes or saves, and report each group's waits. |
| `waits()`, `forget_writer(writer)` | They report each writer's pauses, waits for room and saves. Forget a writer when it has gone. |
| `unsaved()`, `disk_status(disk)` | They report what's held, and a disk's share and speed. |

## How it works
Each disk has its guarantee, and the rest of the allowance is divided by the disks' measured speeds.
Part of each guarantee is a *reserve* that only small writes, of up to 512 blocks, can use.

Writers aren't paced until a disk holds half of what it may. Then pauses grow with the level, up to
200 ms each, and at three quarters the writers match the disk. A writer that's new, or has rested
for 5 s, has a *credit* of 512 blocks (`small_save`) that it can write with no pause. A write that
doesn't fit in its credit is *heavy*. A writer that finds no room loses all its credit, and waits in
line. Those who have waited for a second get room in the order in which their waits began.

Saves go to the disk first. Next come small files that have waited for 1 s and other blocks that
have waited for 30 s (`max_age`), and then long runs of neighboring blocks. A disk's queue is kept
to about 100 ms of work. When saves overlap, they take turns. A save is *favored* in those if its
writer is new to the disk or has been away for 5 s, and it's no larger than that writer's full
credit.

If saves keep an overdue file waiting for a second or two, the file is *held back*. That disk's
heavy writers then wait until the saves have run out and the file has been issued. Among eight
render jobs that save their frames, a small file lands within 6 s. A write on credit never waits for
such a file.

[NOTES.md](NOTES.md) has the rules that always hold, and the finer ones.

## Advice
- **Save a file if it has to be on the disk soon.** One request can serve several saves of its file,
  so a log can begin a save after each block.
- **Write a scene in at most three runs of neighboring blocks.** A scattered one may have to wait in
  line several times.
- **Sleep before you retry a failed save.** Once a retry has failed too, the file's saves can fail
  at once, so a loop would spin. Its blocks are still held, and a later save can succeed.
- **Discard a file that keeps failing, and stop writing it.** The disk stays busy with good blocks
  beside it, but its blocks take room and their retries take time.
- **Save or discard a file before you reuse its id.**

### Deleting a file
Discard a file when it's deleted, or its blocks will go on taking room and being written:

```stet
freed = layer.discard(frame, now)
while layer.next_finished_save() is some(save) {
  Console.print("file {save.file.id}: {save.outcome}")  // The frame's saves have failed.
}
```

Its blocks read as none from then on, even failed ones are never retried, and its id can be used for
a new file at once. What's already on the disk is yours to delete.

**Requests that are already out still have to be completed.** They keep their contents, since the
disk may be reading them, so their room is freed when they end and isn't in the count that `discard`
returns. They may still land, so delete what they wrote too, or report them as failed if you can
cancel them. They never land on top of a new file's blocks: if it has the same id and writes the
same blocks, those wait for them.

### Saying who matters
List groups in the settings, and put each writer in one by its position. This is for a farm and
artists:

```stet
const farm = 0
const artists = 1

config = Config {
  allowance: 131_072,  // 512 MiB
  disks: [DiskConfig { guaranteed: 8192 }],
  groups: [
    GroupConfig { weight: 1, credit: 0 },
    GroupConfig { weight: 1, credit: 16_384 },  // 64 MiB
  ],
}

var layer = Pacer.new(config)
layer.set_group(Writer { id: 1 }, artists)
layer.set_group(Writer { id: 2 }, farm)
```

Among 32 such jobs on a 180 MiB/s disk, a 50 MiB scene takes 0.4 s, and with no groups nearly 10 s.
A writer stays in its group until it's forgotten. All other writers share one more group, with a
weight of 1 and a credit of `small_save` (512 blocks).

A group's **credit** is what each of its writers can write with no pause when it's rested, and earns
back in 5 s. It's also its largest favored save. More credit opens no more of the reserve. A writer
that's refused loses all its credit, so leave room for it. A busy disk has about a quarter of its
share free. Keep large credits for a few writers.

A group's **weight**, from 1 to 1,000, is its part of each disk, however many writers it has. It
divides the disk's speed once writers have to pause, and the requests for saves, whatever their
sizes. What one group doesn't use goes to the others. It doesn't change who waits for room, or for
held-back files.

**Give a crowd of rested or short-lived writers a group with no credit.** They then never use the
reserve or have a favored save, and can't keep a file unsaved forever. That can cost speed, since
each of their writes is paced as a heavy one, and waits for held-back files:

| A crowd that saves each frame | Disk's speed, with `small_save` | With no credit | A log then lands in |
|-|-|-|-|
| 200 jobs, a new writer for each 2 MiB, at 180 MiB/s | 58% of its top | 51% | 7 s |
| 150 jobs, 256 KiB a second apart, at 30 MiB/s | 51% | 51% | 5 s |
| The same with an allowance of 8 MiB, and not 512 | 51% | 21% | 3 s |

With `small_save`, no log landed in any of those.

## Limits
**Some files can stay unsaved for a long time.**
- No file goes ahead of a save, however old it is. If saves of what's written on credit leave the
  disk no gap, a file that nobody saves waits for as long as they go on. So do the heavy writers,
  who keep their places in line but have no room kept for them.
- Many writers with a large credit can do that too. Forty with 64 MiB, who saved 10 MiB a second
  apart, kept every log off a 180 MiB/s disk for as long as they went on.
- A crowd whose saves keep being discarded can keep a file unsaved for as long as it goes on.
- Heavy writers' saves can keep a small file's block unsaved for `max_age`, plus about the time to
  write what the disk then holds. If `small_file_age` is close to `max_age`, add up to a fifteenth
  of `max_age` for the file to be noticed. A large file's blocks land too, but with no set limit.
- If it isn't saved again, a large file's failed block can wait for `max_age`.

**Some writers can wait a long time for room.**
- A wait grows with what's wanted ahead of it. That can be many seconds for a rested writer too, if
  a crowd of rested writers fills the reserve. Behind 100 jobs that scatter single blocks, on a full
  30 MiB/s disk, nobody waited for over 5 s. Behind 400, on a 180 MiB/s one, it was under 13 s.
- A scattered scene waits in line again for every four runs. Among 150 jobs that save small frames
  on a full 30 MiB/s disk, a 1 MiB scene in up to three runs, forward or backward, took 1.3 s. With
  its even pieces first and then its odd ones, it took 5 s in pieces of 64 KiB, and 94 s in single
  blocks.
- Only the blocks that were taken count toward a run. So going backward, a piece that's taken in
  parts counts as more runs. Where room came a block at a time, a scene in backward pieces of 8 KiB
  took 37 s, against 2.4 s forward.
- If failing blocks fill a disk's share, it can't be told from one that fails everything, since
  there's no room for a good block that would show otherwise. Its heavy writers then wait until
  those blocks land or are discarded. Until the disk saves something, that share can be as little as
  its guarantee. Once it has, it can have an even part of the spare too. That's 256 MiB in all, for
  one of two disks with 32 MiB guaranteed out of 512.

**Not every small save is prompt.**
- An artist's second file, saved straight after her first, isn't favored. It took 8 s where the
  first took 68 ms.
- If you start a new writer for each small frame, all those saves are favored. An artist's then
  takes turns with them by size, which can take seconds. A group with no credit prevents that.

**A disk's speed isn't always all used, or divided by weight.**
- Room that's kept for a writer stays empty until it wakes. So a long line can leave a disk idle, if
  it can write its whole share within `max_pause`.
- Many writers with a small part of a disk make short runs, which cost seeks. A hundred jobs with a
  tenth of a 180 MiB/s disk held it to 59% of its top speed.
- A writer can add a block after each pause, so thousands of them can exceed their group's part.

**Some things are left to the caller.**
- Nothing tells the caller which requests are a discarded file's.
- `complete` doesn't notice a Request whose blocks the caller has altered.
- A forgotten writer's unfinished save counts in the waits of the next writer with that id, and can
  cost it its credit.

**The work doesn't always keep in step with the calls.**
- At a `queue_depth` of 1,024, 100,000 saves of one file took over 20 s.
- With a `max_age` of 100 ms, one save of 50,000 scattered blocks took about 20 s.
- Each save after a failed one goes through its whole file again.
- A call about a file takes time for each group that's saving that same file. With 1,000 groups on
  one file, each save cost about 0.5 ms.
- Once in each second of saves, `next_request` looks through a disk's aged data for held-back files.
  With 1 GiB of single blocks, each with a file and a save to itself, a look took up to 13 ms.

## What's proved
`stet prove --thorough` proves these, for any settings and any calls that don't panic.
- `Pacer.new` refuses just those settings whose guarantees add up to more than the allowance.
- `set_group` fails just if the group isn't listed or the writer has a record, and then changes
  nothing. Otherwise the writer is in that group, with its weight and credit, until it's put in
  another or forgotten. That a writer has a record once it has written or saved is only tested.
- The count of unsaved blocks never exceeds the allowance, and wouldn't if every disk filled its
  guarantee at once. The count equals the number of pages taken from memory, so a write never finds
  that empty.
- Whatever the other disks hold, a writer whose pause is over can use a disk's guarantee as follows.
  Room that other writers are waiting for there counts as taken.
  - A small write, which fits in its writer's credit and would also fit with a credit of
    `small_save`, is taken whole unless the whole guarantee is in use.
  - Any other write that fits in its writer's credit is taken whole, unless all but the reserve is
    in use. Neither kind earns a pause for what's taken.
  - A heavier write gets at least one block in, unless all but the reserve is in use, or a file is
    held back.
- Only a small write takes any of the reserve. So a write of more than `small_save` blocks never
  does, and nor does a writer whose group has no credit.
- Every pause that `write` returns is within `max_pause`, even the rest of an earlier one, and a
  refusal always has one. The factor that scales pauses is zero until half of a disk's room is in
  use, and never falls as that fills. That the pauses follow it, and that this room leaves out bad
  blocks, are only tested.
- A block that's written stays unsaved until a later request takes it, however earlier requests end.
  After that, `read` still finds it until a request for it is reported as saved. Only a discard of
  its file drops it sooner.
- After `discard`, `read` finds none of the file's blocks, and just the same blocks of every other
  file. No writer's pause or credit changes, and it returns how far the count of unsaved blocks
  fell. A discarded block isn't found or put in a new request until it's written again, which relies
  on the checks below. Which saves fail, and that all the room comes back, are only tested.
- While a disk has saves in progress, each new request is for one of their files. That it has just
  the blocks that they need isn't proved.

These are checked on every call, by a panic, and aren't proved. A block goes into a request only if
it's unsaved and no other request has it, even a discarded file's, and into a save's request only if
a save needs it. Only a block that's still its file's is retried. A disk never gives back more
blocks than it holds.

## What's only tested
`stet test --thorough --scripts` runs the tests. Nothing has been run on a real disk.

The proofs stop short of three things.
- They don't show that `read` and `request_block` give the right bytes, or that older contents never
  land on top of newer ones.
- They don't show that a save is in progress until it ends, and succeeds only once its blocks have
  landed.
- They don't show that the records which the rules go by are right. Those are how many blocks each
  disk holds, which blocks are in each request, which are bad, who has credit, who's waiting for how
  much room, and which files are held back.

The package is tested beside a plain model (tests/model.tests), with disks that fail and reorder
requests. Its workloads (tests/workloads.tests) run on fixed and drawn settings, with up to three
disks, three listed groups, eight writers and a clock that can go back. The model checks these
things.
- The counts and marks match what was really written, flushed, failed and discarded.
- No write is lost or overtaken by an older one, and a request's contents never change.
- While a disk has saves in progress, it's given only blocks that one of them needs. A save ends as
  soon as its blocks have landed, failed or been discarded, and fails at once only as NOTES.md says.
- Each request for a save goes to the one whose turn it is: a favored one, the oldest or a group's
  smallest. While two groups have blocks to issue, neither is off its part by more than a turn.
- A disk always gets a request if it has room for one and there's work that it may do. One that's
  shorter than any cut leaves out no neighboring block that could have gone with it.
- Held-back blocks go first, then overdue ones, and otherwise a run of the best rank. Such a run may
  take one turn in nine from the others.
- Credit is spent and earned as this page and NOTES.md say, and a pause is binding.
- A writer that takes room leaves enough for those ahead of it in line. On its turn it gets what
  it's owed with no pause, or else a block, and no room is kept for one that has lost its place. A
  place ends with its fourth run, or after `small_save` blocks.
- Nobody waits for an overdue file until saves have had the disk for a thirtieth of `max_age`. Once
  a block of a small one must have been noticed, going by its own age, heavy writers get no new
  blocks in, beyond what they're owed.
- A disk counts as slow until it has saved something, and `next_retry` is exact.
- Each writer's report of waits is exactly what it was told to sleep, and what its saves took. Each
  group's adds those up, with its forgotten writers' and their saves.

The model keeps bounds on credit, on what's owed and on ages, and where those leave a question open,
it allows either answer.

Examples and simulated workloads, both fixed and drawn, test the rest.
- demo/studio.tests and pacer.tests test the speed estimates, the shares and the length of pauses,
  and that crowds of up to 600 savers leave the reserve to the artist.
- core/backlog.tests tests the turns among overdue files.
- tests/room.tests tests that a refused writer gets in, however its scene is split or ordered, and
  how soon.
- tests/favor.tests tests how soon a favored save ends.
- tests/aging.tests tests that files land while heavy writers save, and how soon, with the default
  ages.
- tests/farm.tests tests that groups get their parts of a disk's speed, that a crowd with no credit
  lets files land, and that a save ends whatever the weights.
- tests/failing.tests tests that a disk stays busy beside bad files, that one which fails everything
  is slow, and that files land while failed saves are retried.
- tests/discard.tests tests that one heavy writer's discarded saves can't keep a file unsaved.
- tests/logs.tests tests that logs' saves keep up.
- tests/growth.tests tests that the work keeps in step with runs of 80,000 writes, saves and
  discards, outside the limits above.

## The demo
    stet build demo/main.stet -o tmp/demo && tmp/demo

Seven jobs flood three simulated disks for 40 s, and one disk stalls for ten of those. It prints
each disk's share as time passes, and each writer's waits. The disks are never idle, and the
artist's 1 MiB saves on the busiest one take about 0.1 s at worst. To try your own settings, use
`studio/pacer/simulated`, which has a disk that seeks and stalls.

## Speed
    stet build bench/main.stet -o tmp/bench && tmp/bench

With an allowance of 1 GiB, writing and flushing a 4 KiB block took about 0.4 µs in long writes,
which is a tenth more than copying it. It took 0.5 µs in single appends, 1.1 µs at random, and under
2 µs with a save. Bookkeeping is outside the allowance. It's a few bytes a block for long runs, and
up to about 1.4 KB for a block that has a file and a save to itself, or more once it has failed.
Saves of one file share their records. A writer that's waiting for room takes about 350 bytes more.
With 262,144 of them, a refusal took 0.6 µs. A discard takes time for what its own file holds, and
for writers in line who last wrote to it: 100,000 files of one block took about 25 ms in all.

The number of groups makes little difference. The benchmark's disk takes no time, so it leaves out
the looks for held-back files.
