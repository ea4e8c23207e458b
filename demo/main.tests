import system { FakeEnv, FakeLog, FakeStdout }

test "every page has the special and not the dish that's sold out" {
  var stdout = FakeStdout.new()
  env = FakeEnv { arguments: ["1"] }
  code = with Console = edit stdout, Env = env, Log = FakeLog.new() { main() }
  expect code == 0

  text = stdout.out.utf8_lossy()
  visits = text.lines().filter(line => line.starts_with("Visit"))
  expect visits.size == 5
  expect visits.all(line => line.contains("ramen") and not line.contains("baklava"))
  expect text.ends_with("A page of 8 is refused: the features support a size of at most 5\n")
}
