import system { FakeLog, FakeStdout }

test "the whole file reaches the disk" {
  var stdout = FakeStdout.new()
  code = with Console = edit stdout, Log = FakeLog.new() { main() }
  expect code == 0 and stdout.out.utf8_lossy() == "file 7: saved, with 3000 blocks on the disk\n"
}
