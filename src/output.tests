fn Output.write_all_due(edit self) {
  while @write_due_line(Registry.new()) {}
}

test "a held `watching` lets notices pass, until its watcher reaches the new query" {
  var output = Output.new()
  output.owe(:watching(1))
  output.write_all_due()
  for step in [Step.notice(:suspended(7)), Step.rewatching, Step.synced] {
    output.write_step(1, step)
  }

  expect output.text == "suspended 1 7\nwatching 1\nsynced 1\n"
}

test "a `watching` that's released early isn't written again" {
  var output = Output.new()
  output.owe(:watching(1))
  expect output.release_watching() and not output.release_watching()
  output.write_step(1, :rewatching)
  expect output.text == "watching 1\n"
}

test "`dropped` comes after the end of a listing, or after a `watching` that was held" {
  (earlier, text) = each((Owed.end, "end"), (Owed.watching(1), "watching 1"))
  var output = Output.new()
  for line in [earlier, Owed.dropped(1), Owed.dropped(2)] { output.owe(line) }

  output.write_all_due()
  expect output.text == "{text}\ndropped 1\ndropped 2\n"
}
