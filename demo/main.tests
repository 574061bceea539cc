import system { FakeLog, FakeStdout }

test "the demo's day" {
  var stdout = FakeStdout.new()
  code = with Console = edit stdout, Log = FakeLog.new() { main() }
  expect code == 0
  expect stdout.out.utf8_lossy().trim_end() == """
    Full, with 144 L of avgas         137.0 L (130.0 to 144.0)
    60 L in level flight              60.0 L (55.7 to 64.5)
    60 L on a sloping strip           60.2 L (55.8 to 64.8)
    A drop of water in one probe      60.2 L (55.8 to 64.8)
      aft right: fouled by water
    More water, and chewed wires      no reading: too few good probes
      aft left: fouled by water
      aft right: fouled by water
      middle left: never charged
      middle right: reads less than a dry tube
    Drained and mended                0.0 L (0.0 to 10.2)
    40 L of Jet A-1, read as avgas    47.7 L (43.0 to 50.0)
    40 L of Jet A-1, read as Jet A-1  40.4 L (36.7 to 44.1)
    10 L on a sloping strip           10.8 L (3.5 to 18.9)
    The same, with the tilt           10.3 L (7.0 to 13.8)
    Empty, with a trace of water      11.4 L (3.8 to 16.4)
    The same, with the tilt           0.0 L (0.0 to 4.3)
      aft right: fouled by water
    30.7 L on a very steep strip      8.6 L (5.1 to 12.1)
      aft right: fouled by water
    The same, with the tilt           no reading: the tilt is beyond the table's slopes
    134.5 L standing still, undamped  The same, with a damping of 10
      142.4 L (126.0 to 144.0)        135.3 L (126.0 to 144.0)
      135.0 L (126.0 to 144.0)        135.3 L (126.0 to 144.0)
      135.0 L (126.0 to 144.0)        135.2 L (126.0 to 144.0)
      135.0 L (126.0 to 144.0)        135.2 L (126.0 to 144.0)
      134.4 L (126.8 to 142.3)        135.1 L (126.8 to 142.3)
      134.4 L (126.6 to 142.3)        135.1 L (126.6 to 142.3)
      135.1 L (126.1 to 144.0)        135.1 L (126.1 to 144.0)
      141.6 L (126.2 to 144.0)        135.7 L (126.2 to 144.0)
      135.0 L (126.0 to 144.0)        135.7 L (126.0 to 144.0)
      135.1 L (126.1 to 144.0)        135.6 L (126.1 to 144.0)
    """
}
