import system { FakeLog, FakeStdout }

test "the demo restores its block, and the radio's own ladder wastes least" {
  var stdout = FakeStdout.new()
  code = with Console = edit stdout, Log = FakeLog.new() { main() }
  expect code == 0
  expect stdout.out.utf8_lossy().trim_end() == """
    start                       540
    130 goes at 0, wasting 14   [144] 18 108 270
    70 goes at 162, wasting 2   [144] 18 [72] 36 270
    30 goes at 234, wasting 6   [144] 18 [72] [36] 270
    offset 0 is freed           162 [72] [36] 270
    offset 162 is freed         162 72 [36] 270
    offset 234 is freed         540

    ladder     waste  messages held when full
    binary     47.3%  384
    Fibonacci  17.0%  596
    weighted   29.7%  466
    radio       3.7%  696
    """
}
