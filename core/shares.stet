// Divides the spare part of the allowance among the disks, in proportion to their speeds, so that
// each would take about as long to write its part.
import ./allowance { Allowance, Blocks }

// Updates each disk's limit on the blocks that it holds outside its reserve.
//
// A disk whose share has shrunk may hold far more than that, and its writers would stop dead until
// it had drained. So its limit stays an eighth above what it holds, where they're slowed enough for
// it to drain, and follows that down.
//
// Failures may have made a disk look slow, and it needs room for good blocks to show that it isn't.
// So its part is at least enough for its bad blocks, unless that's more than an even part.
pub fn divide(edit limits: [Blocks], speeds: [F64], bad_blocks: [Size], allowance: Allowance) {
  require limits.size == speeds.size, speeds.size == allowance.accounts.size
  require bad_blocks.size == speeds.size

  spare = allowance.total - allowance.accounts.sum(account => Int(account.guaranteed))
  total_speed = speeds.sum()
  for disk, account in allowance.accounts {
    part =
      (F64(spare) * (speeds[disk] / total_speed)).to_int(0, spare) else panic("speeds are positive")
    draining = min(limits[disk], account.ordinary + account.ordinary / 8)
    for_bad_blocks = min(bad_blocks[disk], spare / limits.size)
    limits[disk] = max(account.floor() + max(part, for_bad_blocks), draining)
  }
}
