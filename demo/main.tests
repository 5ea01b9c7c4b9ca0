import system { FakeLog, FakeStdout }

test "the demo's plan only builds once the change across the platform is allowed" {
  var stdout = FakeStdout.new()
  code = with Console = edit stdout, Log = FakeLog.new() { main() }
  expect code == 0
  expect stdout.out.utf8_lossy() == """
    These can't meet:
    IC to S3 at Olten: the arrival at minute 28 has 2 min for a walk of 4 min
    IC to S3 at Olten: the arrival at minute 58 has 2 min for a walk of 4 min

    IC, every 30 min
      Aarau :16 :46 -> Olten :28 :58
      Olten :02 :32 -> Bern :29 :59
    RE, every 60 min
      Basel :20 -> Olten :56
      Olten :04 -> Luzern :45
    S3, every 30 min
      Olten :00 :30 -> Oensingen :14 :44
      Oensingen :14 :44 -> Balsthal :22 :52
    IC to RE at Olten, a walk of 5 min
      :28 -> :04, 36 min
      :58 -> :04, 6 min
    RE to IC at Olten, a walk of 5 min
      :56 -> :02, 6 min
    IC to S3 at Olten, a walk of 4 min, allowed to be short
      :28 -> :30, 2 min
      :58 -> :00, 2 min

    """
}
