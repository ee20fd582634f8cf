import system { FakeLog, FakeStdout }

test "the chat app sheds pieces as its room shrinks" {
  var stdout = FakeStdout.new()
  code = with Console = edit stdout, Log = FakeLog.new() { main() }
  expect code == 0
  printed = stdout.out.utf8_lossy()
  expect printed.lines().filter(line => line.starts_with("hidden"))
    == [`hidden: []`, `hidden: ["chats"]`, `hidden: ["chats", "banner"]`]
}
