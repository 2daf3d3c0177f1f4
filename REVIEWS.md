# Reviews

## 2027-01-09, of 16ab7a7
I read all of the package's code, and tried it from callers that aren't committed. Those ran 1,200
drawn workloads (up to 200 jobs, with groups, discards, reused ids, late wakers and queues of 1 to 32
requests), small files updated at random for half an hour, and a file that always fails beside good
ones. I also tried extreme ids and block numbers, deep queues, and the gaps that README.md and NOTES.md
name. I saw no panic, and found no way to lose data, though my callers checked times and counts, and
not the blocks' bytes.

Unless it says otherwise, a case has the default settings, an allowance of 512 MiB, and one disk, with
32 MiB guaranteed, that writes 180 MiB a second and seeks in 8 ms. A job offers 1 MiB at a time, saves
each frame, and starts a new file as soon as that save ends.

### Bugs, worst first
1. **Saves can keep a small file unsaved for twice as long as rule 6 allows.**
   - Input: the allowance is 1 GiB, and the disk writes 10 MiB a second. At 0 s, A writes blocks 0, 2,
     4 and 6 of a file, one at a time, and then B writes 16 MiB of another. Neither saves. From
     1.025 s, ten jobs write 48 MiB frames. At 2 s, A writes block 40 of its file.
   - Right answer: block 40 lands within about 48 s of its write. That's `max_age`, plus 18 s for the
     177 MiB that the disk holds at 32 s. Even the most that it ever holds, 486 MiB, gives just 79 s.
   - What it did: block 40 landed 95.8 s after its write. It's the same if the jobs start at 1.05 s,
     but at 1.02 s or 1.1 s it's within the limit. With 16 jobs and 32 MiB frames it took 102 s.
2. **With a deep queue, many saves of one file take minutes.**
   - Input: `queue_depth` is 4,096, `run_cost` is 0, `block_size` is 1, and the allowance and the
     guarantee are 262,144 blocks. Every 10 µs, 100,000 times, one writer writes the next even block of
     one file and begins a save. The oldest request is then completed if the queue is full, and the
     disk asks for work.
   - Right answer: about a second at most. README.md says that the work keeps in step with the calls,
     but for saves after a failure. The same calls with a file for each block take 0.5 s.
   - What it did: 356 s of real time. With a queue of 1,024, as an NVMe disk has, it took 19 s against
     0.2 s. With 256 it took 2.2 s, and with 2 it took 0.09 s.
3. **A forgotten writer's save takes the credit of the next writer with that id,** as when a process's
   id is used again.
   - Input: the allowance and the guarantee are 64 blocks, and `small_save` is 16. At 0 s, writers 1
     to 4 write 16, 16, 16 and 15 blocks of their own files. Writer 1 begins a save, its request is
     issued, and it's forgotten. A new writer 1 writes one block of a new file. At 6 s the request is
     reported as saved, and the new writer offers 16 more blocks.
   - Right answer: all 16 with no pause, which is what it gets if the old writer had another id. It
     has rested for 6 s and never saved, and NOTES.md says that a forgotten writer is new again.
   - What it did: no blocks, and a pause of 1 ms. Its report also has the other's save, of 6 s. The
     model expects that report, so that part may be meant.
4. **Rule 6's limit is passed if `small_file_age` is as long as `max_age`.**
   - Input: both are 300 s. Eight jobs write 48 MiB frames. At 2 s another writer writes a 16 KiB
     file, and doesn't save it.
   - Right answer: it lands within about 302 s, since the disk never holds over 362 MiB. NOTES.md
     gives time to notice a held-back file, but neither rule 6 nor README.md adds that to the limit.
   - What it did: 320.7 s. With both ages at 30 s, it took 33.2 s.

### For the owner to decide
README.md or NOTES.md names each of these, so they aren't counted as bugs. Each could hurt a user.
- **Just ten light savers can stop the renders and the logs for good.** Each wrote and saved one block,
  and then rested for 50 ms. In ten minutes, a 16 KiB log never landed, and a render job that never
  saves was refused for 596 s on end. The disk wrote 0.5 MiB a second. Nothing reports the log's wait.
- **So can a crowd that never rests, if its saves keep being discarded.** A hundred jobs wrote 32 KiB
  frames, and each save was discarded within 300 ms unless it had ended. A log hadn't landed after ten
  minutes. Without the discards it took 7.8 s.
- **An artist's second file isn't favored.** Among eight jobs with 48 MiB frames and 16 with 32 KiB, her
  1 MiB scene took 72 ms. A second 1 MiB file straight after it took 8 s.
- **A deleted file's bytes can land in a new file that has already been saved.** Blocks 0 to 3 were in
  a request when their file was discarded, which freed nothing. A new file with that id wrote block 8,
  and its save succeeded while the old request was still out. The caller has to clear up after that
  request, but nothing tells it which requests are a discarded file's.
- **Saving again and again on a failing disk gets slow.** A file gained one scattered block before each
  save, and every request failed. 2,000 saves took 1 s of real time, and 8,000 took 15 s.

## 2027-01-09, of d6de9b4
The code is the same as above, so I looked where that review didn't, from callers that aren't
committed. I tried failing and stalled disks beside busy ones, saves that are retried, saves that
overlap on one file, scenes written in pieces, weights with late wakers, and short ages. I also checked
the bytes of reads, requests and disks in 3,000 drawn runs of 4,000 calls, with up to four disks,
extreme settings, discards, and requests that are reordered or fail half written. Those found no panic,
no wrong or lost block, and no save that succeeded early or never ended.

The settings and each disk are as above, with two requests out at a time. But here a job saves its
frames only where the case says so. A *bad* file's requests take their usual time and then fail, and
every other request succeeds.

### Bugs, worst first
1. **Retrying the saves of two bad files keeps every other file unsaved for good.**
   - Input: two writers in a group with no credit each write a bad file of 8 MiB, and save it. Each
     saves again 10 ms after every failure, and writes nothing more. At 5 s, an ungrouped writer writes
     a 16 KiB log, and a job in that group starts on 48 MiB frames.
   - Right answer: the log lands. Rule 9 says that writers with no credit can't keep a file unsaved
     forever, and unlike rules 8 and 10, it isn't only for a disk that works. Nor is rule 6's first
     sentence. If the saves aren't retried, the log lands in 8 ms and the disk writes 167 MiB a second.
   - What it did: in ten minutes, not one block landed. The log and 239 MiB of frames stayed unsaved,
     and the job was refused for the last 593 s. With 100 ms between tries, the log did land.
2. **One bad frame all but stops its disk, if another disk is busy.**
   - Input: there are two such disks. From 0 s, two jobs write 48 MiB frames to the second. At 0 s, one
     bad frame of 48 MiB is written to the first, and from 2 s four jobs write good ones there.
   - Right answer: about 160 MiB a second of good frames. That's what lands if the second disk has no
     jobs, or if the bad frame comes at 10 s. SPEC.md asks for busy disks without long stalls. NOTES.md
     says that a disk which fails gets slower, but this one saves every good block that it's given.
   - What it did: 55 MiB landed in ten minutes, and no job finished a frame. The disk was idle for 57%
     of that time, and was rated at 16 blocks a second. It recovered once the frame was discarded. If
     the good jobs start first, two bad frames at 10 s do the same.
3. **Two small logs that are saved after each block can swamp a disk, and their saves take minutes.**
   - Input: two writers each append a block to their own file every 10 ms, and begin a save without
     waiting for the last one. That's 0.8 MiB a second in all, and nothing else uses the disk.
   - Right answer: each save ends in well under a second, as small saves should. Each log's unsaved
     blocks are one run, and its newest save needs them all. With one log, no save took over 9 ms.
   - What it did: every request had a single block, so the disk wrote 0.5 MiB a second and fell ever
     further behind. After ten minutes it held 175 MiB, and a save took 225 s.
4. **Heavy writers are shut out for a held-back file, though no block is overdue.**
   - Input: three writers each write a block every 20 ms, going round blocks 0 to 15 of their own file,
     and begin a save each time without waiting. Four jobs write 48 MiB frames, and save each one.
   - Right answer: the jobs go on. README.md has them wait only if saves keep an overdue file waiting.
     Every block of those files was saved within 0.46 s of its write, and `small_file_age` is 1 s. With
     both ages at 1,000 s, the jobs saved 42 frames in ten minutes. NOTES.md does say that blocks age in
     stretches, but not that a stretch keeps its age once those blocks have landed.
   - What it did: each job saved one frame, and was then refused until the run ended, for up to 586 s.
     The disk then held just 23 blocks.
5. **With a short `max_age`, one save of a scattered file takes minutes of real time.**
   - Input: `max_age` is 100 ms, `block_size` is 1, and the allowance and the guarantee are 524,288
     blocks. At 0 s, a writer writes every 64th block of a file, 200,000 in all, and saves it. The disk
     takes one request at a time, and each lands after 8 ms.
   - Right answer: a few seconds, as with the default age, which took 3 s. README.md says that the work
     keeps in step with the calls, and that aged data is looked through once in each second of saves.
   - What it did: 296 s of real time. It took 71 s for 100,000 blocks, and 13 s for 50,000.

### For the owner to decide
README.md or NOTES.md allows each of these. Each could hurt a user.
- **A scene that's written in pieces waits far longer than one that's written at once.** Among 600 jobs
  with a new writer for each 2 MiB, I tried an artist's 1 MiB scene and its save at 20 different times.
  In one write it took 1.6 s at worst. In writes of 64 KiB it took 44 s, since she's owed only the piece
  that was refused, and loses the credit for the rest. Many programs write in pieces.
- **A failed block can wait for `max_age`, and not just `retry_delay`.** Among eight jobs, a save of
  1,024 scattered blocks failed at 19 ms, and the file then worked. The block that had failed landed at
  30 s. In a file of four blocks it landed at 1.1 s.
