import system { FakeLog, FakeStdout }

test "the chat app sheds pieces and changes its navigation as its room shrinks" {
  var stdout = FakeStdout.new()
  code = with Console = edit stdout, Log = FakeLog.new() { main() }
  expect code == 0
  printed = stdout.out.utf8_lossy()
  expect printed.lines().filter(line => line.starts_with("hidden"))
    == [`hidden: []`, `hidden: ["chats"]`, `hidden: ["chats"]`, `hidden: ["chats", "banner"]`]
  expect printed.lines().filter(line => line.starts_with("nav")) == [
    "nav: form 0, 240 thick at the left",
    "nav: form 1, 72 thick at the left",
    "nav: form 2, 50 thick at the bottom",
    "nav: form 2, 50 thick at the bottom",
  ]
}

test "undo is 240 long in every window, and is centered unless the chats are in its way" {
  var stdout = FakeStdout.new()
  _ = with Console = edit stdout, Log = FakeLog.new() { main() }
  rows = stdout.out.utf8_lossy().lines().filter(line => line.contains("UU")).map(line => "{line}")
  expect rows == [
    "|NNNNNNNNNNNNNNNNCCCCCCCCCCCCCUUUUUUUUUUUUUUUU               |",
    "|NNNNN     UUUUUUUUUUUUUUUU          |",
    "|     UUUUUUUUUUUUUUUU     |",
    "|     UUUUUUUUUUUUUUUU     |",
    "|     UUUUUUUUUUUUUUUU     |",
  ]
}
