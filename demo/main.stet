// Deadline night. Render jobs flood three disks, one of which stalls for ten seconds, while an
// artist saves a small scene on the busiest.
import unicode
import ../simulated { Model, Stall }
import ./studio { Drive, Job, Studio, mib }

const allowance = 512 * mib
const length = 40s

const drives: List<Drive> = [
  Drive {
    name: "array",
    guaranteed: 32 * mib,
    model: Model { blocks_per_second: 180 * mib, seek: 8ms },
  },
  Drive {
    name: "flash",
    guaranteed: 32 * mib,
    model: Model { blocks_per_second: 500 * mib, seek: 100us },
  },
  Drive {
    name: "archive",
    guaranteed: 32 * mib,
    model: Model {
      blocks_per_second: 40 * mib,
      seek: 12ms,
      stalls: [Stall { from: 14s, until: 24s }],
    },
  },
]

fn jobs() -> List<Job> {
  var all =
    List.filled_by(6, at => Job { name: "render {at + 1}", disk: at / 4, file_blocks: 48 * mib })
  all.push(Job { name: "backup", disk: 2, file_blocks: 200 * mib })
  all.push(Job { name: "artist", disk: 0, file_blocks: mib, saves: true, starts: 3s, thinks: 3s })
  all
}

fn print_table(rows: [List<Text>]) {
  alignments = List.filled_by(rows[0].size, at => if at == 0 { unicode.Align.left } else { :right })
  Console.print(unicode.format_table(rows, alignments))
}

fn in_ms(time: Duration) -> Text { "{time.ms().with_commas()} ms" }

fn run_with_timeline(edit night: Studio) {
  var rows: List<List<Text>> = [["time"] + drives.map(drive => drive.name)]
  for tick in 1..=length / 4s {
    night.run_until(4s * tick)
    var row: List<Text> = ["{4s * tick}"]
    for disk in 0..drives.size {
      status = night.pacer.disk_status(disk)
      speed = (status.blocks_per_second / F64(mib)).to_fixed(0)
      row.push("{status.unsaved / mib} of {status.share / mib} at {speed}/s")
    }

    rows.push(row)
  }

  Console.print("Each disk's unsaved data, its share and its measured speed, in MiB:\n")
  print_table(rows)
}

fn print_disks(night: Studio) {
  var rows: List<List<Text>> = [["disk", "written", "busy", "requests", "seeks"]]
  for at, disk in night.disks {
    totals = night.totals[at]
    busy = totals.busy * 100 / length
    rows.push([
      drives[at].name,
      "{totals.blocks / mib} MiB",
      "{busy}%",
      "{disk.requests}",
      "{disk.seeks}",
    ])
  }

  print_table(rows)
}

fn print_writers(night: Studio) {
  var rows: List<List<Text>> = [
    ["writer", "disk", "written", "paced", "longest pause", "no room", "slowest save"],
  ]
  for at, job in night.jobs {
    waits = night.waits(at)
    rows.push([
      job.name,
      drives[job.disk].name,
      "{waits.blocks_written / mib} MiB",
      in_ms(waits.paced.total),
      in_ms(waits.paced.longest),
      in_ms(waits.blocked.total),
      if job.saves { in_ms(waits.saves.longest) } else { "-" },
    ])
  }

  print_table(rows)
}

fn main() {
  var night = Studio.new(allowance, drives, jobs())
  run_with_timeline(edit night)
  print_disks(night)
  print_writers(night)
  Console.print("Unsaved data peaked at {night.peak_unsaved / mib} of {allowance / mib} MiB.")
}
