import system { FakeLog, FakeStdout }

test "each clip's samples start where the last one's ended" {
  var stdout = FakeStdout.new()
  code = with Console = edit stdout, Log = FakeLog.new() { main() }
  expect code == 0
  expect stdout.out.utf8_lossy().lines() == [
    "arrival: samples 0..81682 (rounded)",
    "  It starts at 00:00:00;00 (exact).",
    "  Its first sample goes with its frame 100.",
    "slow motion: samples 81682..173774 (rounded)",
    "  It starts at 00:00:01;21 (exact).",
    "  Its first sample goes with its frame 400.",
    "rewind: samples 173774..232232 (rounded)",
    "  It starts at 00:00:03;18 (rounded by -1001/60000s).",
    "  Its first sample goes with its frame 145.",
    "The cut lasts 145 frames, or 29029/6000s.",
    "Frames and samples are both whole at 240000 ticks a second.",
    "They next line up at frame 150, sample 240240.",
  ]
}
