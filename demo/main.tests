import system { FakeLog, FakeStdout }

test "the order follows each change in the comments" {
  set_time_limit(120s)
  var stdout = FakeStdout.new()
  code = with Console = edit stdout, Log = FakeLog.new() { main() }
  expect code == 0
  orders = stdout.out.utf8_lossy()
    .lines()
    .filter_map(line => line.strip_prefix("  order      "))
    .map(order => Text(order))
  expect orders == [
    "decodes, no_links, no_spam_words, known_sender, civil",
    "known_sender, decodes, no_links, civil, no_spam_words",
    "decodes, no_links, known_sender, no_spam_words, civil",
  ]
}
