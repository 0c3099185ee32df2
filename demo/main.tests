import system { FakeLog, FakeStdout }

test "the demo answers its four questions" {
  var stdout = FakeStdout.new()
  _ = with Console = edit stdout, Log = FakeLog.new() { main() }
  lines = stdout.out.utf8_lossy().lines().map(line => Text(line.trim()))
  expect lines.size == 18
  expect lines.has("bike: Acme -supplies-> bolt -part_of-> bike")
  expect lines.has("Corso: Corso -supplies-> bolt -part_of-> wheel -part_of-> cart")
  expect lines.has("bolt part_of wheel") and not lines.has("wheel part_of cart")
  expect lines.has("Birch -supplies-> saddle -part_of-> bike <-part_of- bolt <-supplies- Corso")
}
