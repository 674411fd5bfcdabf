import system { FakeLog, FakeStdout }

test "City overtakes Albion, who led longest" {
  var stdout = FakeStdout.new()
  code = with Console = edit stdout, Log = FakeLog.new() { main() }
  expect code == 0
  expect stdout.out.utf8_lossy() == """
    The top three on 2026-08-15
      1. Albion, 7 points
      2. Rovers, 4 points
      3. City, 2 points
      3. United, 2 points
    The top three on 2026-09-05
      1. City, 11 points
      2. Albion, 8 points
      3. Rovers, 7 points
    Who led
      2026-08-01  Albion and Rovers
      2026-08-08  Albion
      2026-08-29  City
    Each team
      Albion: best rank 1, 28 days on top
      City: best rank 1, 7 days on top
      Rovers: best rank 1, 7 days on top
      United: best rank 2, 0 days on top
    Albion led longest.
    City went ahead for good on 2026-08-29.
    City came back from 5 points behind.

    """
}
