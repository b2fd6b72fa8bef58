import system { FakeLog, FakeStdout }

test "the cases notice the slip in the rewrite" {
  var stdout = FakeStdout.new()
  code = with Console = edit stdout, Log = FakeLog.new() { main() }
  expect code == 0
  expect stdout.out.utf8_lossy().lines() == [
    "8 cases catch 24 slips:",
    "  zone = home, grams = 900, order = 120 -> free",
    "  zone = home, grams = 20000, order = 50 -> free",
    "  zone = home, grams = 20001, order = 50 -> freight",
    "  zone = home, grams = 1, order = 49 -> letter",
    "  zone = europe, grams = 500, order = 50 -> letter",
    "  zone = europe, grams = 501, order = 0 -> parcel",
    "  zone = world, grams = 1, order = 0 -> parcel",
    "  zone = home, grams = 1, order = 50 -> free",
    "These slips make no difference:",
    "  row 3: grams >= 1 shifted to 0",
    "  row 3: grams >= 1 dropped",
    "The rewrite gets these wrong:",
    "  zone = home, grams = 20000, order = 50 -> free, not parcel",
    "  zone = home, grams = 1, order = 50 -> free, not letter",
  ]
}
