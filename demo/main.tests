import system { FakeLog, FakeStdout }

test "Ann finishes while Bo is still running, and Bo is told what filled his quota" {
  var stdout = FakeStdout.new()
  code = with Console = edit stdout, Log = FakeLog.new() { main() }
  lines = stdout.out.utf8_lossy().lines().map(line => Text(line.trim()))
  expect code == 0 and lines[0].starts_with("Ann finished") and lines[0].contains("Handmade mug")
  expect lines[8..] == [
    "Ann's bill is now 0",
    "Bo was stopped at spam[2] repeat: it needs at least 124 bytes, and the quota has 59 left",
    "peak of 99,941 bytes, reached at spam[3] append",
    "88,164  spam[2] repeat",
    "11,472  spam[3] append",
    "166  spam start",
    "139  spam[0] load_shared",
    "Bo's bill is now 0",
  ]
}
