// Writes a file that's larger than the allowance, and then saves it.
import pacer { Config, DiskConfig, File, Pacer, Writer }
import tasks

const block_size = 4096

// Carries requests to the disk, which here is a Map that takes no time. A real one would report
// each request later, when it had ended.
fn flush(edit layer: Pacer, edit disk: Map<(Int, Int), List<u8>>, now: Duration) {
  while layer.next_request(0, now) is some(request) {
    for at in 0..request.blocks {
      disk[(request.file.id, request.first_block + at)] = layer.request_block(request, at).list()
    }

    layer.complete(request, :saved, now)
  }
}

fn main() {
  config = Config { allowance: 1024, block_size, disks: [DiskConfig { guaranteed: 1024 }] }
  var layer = Pacer.new(config), disk = Map<(Int, Int), List<u8>>()
  start = Clock.monotonic()
  artist = Writer { id: 1 }
  scene = File { disk: 0, id: 7 }
  bytes = List.filled(3000 * block_size, u8(1))

  // A write may take only some of its blocks. Sleep for the pause, and offer the rest.
  var done = 0
  while done < bytes.size / block_size {
    written =
      layer.write(artist, scene, done, bytes[done * block_size..], Clock.monotonic() - start)
    done += written.blocks
    flush(edit layer, edit disk, Clock.monotonic() - start)
    if tasks.sleep(written.pause) != :woke { return }
  }

  _ = layer.begin_save(artist, scene, Clock.monotonic() - start)
  flush(edit layer, edit disk, Clock.monotonic() - start)
  while layer.next_finished_save() is some(save) {
    Console.print("file {save.file.id}: {save.outcome}, with {disk.size} blocks on the disk")
  }
}
