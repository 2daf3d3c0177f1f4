// Discards a pile of one-block files, with real 4 KiB blocks, and fails if that takes too long.
import pacer { Config, DiskConfig, File, Pacer, Writer }

const allowance = 262_144
const block_size = 4096
const time_limit = 2s

fn time_discards(files: Size) -> Duration {
  disks = [DiskConfig { guaranteed: allowance }].list()
  var layer = Pacer.new(Config { allowance, block_size, small_save: 16, disks })
  block = List.filled(block_size, u8(1))
  for id in 0..files {
    written = layer.write(Writer { id: 1 }, File { disk: 0, id }, 0, block, 0s)
    if written.blocks != 1 { panic("each block is taken") }
  }

  start = Clock.monotonic()
  for id in 0..files {
    if layer.discard(File { disk: 0, id }, 0s) != 1 { panic("each discard frees one block") }
  }

  took = Clock.monotonic() - start
  if layer.unsaved() != 0 { panic("nothing is left unsaved") }
  took
}

fn main() -> u8 {
  took = time_discards(100_000)
  Console.print("100,000 discards took {took}")
  if took < time_limit { 0 } else { 1 }
}
