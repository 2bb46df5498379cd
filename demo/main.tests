import system { FakeLog, FakeStdout }

test "the panel shows its layers in order, from their saved labels" {
  var stdout = FakeStdout.new()
  code = with Console = edit stdout, Log = FakeLog.new() { main() }
  expect code == 0
  expect stdout.out.utf8_lossy() == """
    From back to front, with each layer's group and position:
      80000000 00000000  Sky
      80000000 80000000  Sea
      80000001 00000000  Boat
      80000002 00000000  Sail
    The boat and its sail go behind the sea, and only their labels change:
      80000000 00000000  Sky
      80000000 2aaaaaac  Boat
      80000000 55555556  Sail
      80000000 80000000  Sea
    With 1,000 waves crowded in, 6966 changes have been reported.
    Every saved label is current: true
    The boat is behind the sea: true

    """
}
