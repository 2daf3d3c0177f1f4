import system { FakeLog, FakeStdout }

const source: [u8] = embed "save.stet"
const readme: [u8] = embed "../README.md"
const output = "file 7: saved, with 3000 blocks on the disk\n"

test "the whole file reaches the disk" {
  var stdout = FakeStdout.new()
  code = with Console = edit stdout, Log = FakeLog.new() { main() }
  expect code == 0 and stdout.out.utf8_lossy() == output
}

test "README.md shows this program and its output" {
  expect readme.contains(source) and readme.contains(output)
}
