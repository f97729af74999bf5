// Counts turns of this length, while the rearmost watcher moves by a batch after every `turns`.
// Returns after how many of them the client was slow.
fn Budget.run(edit self, watchers: Size, took: Duration, turns: Int, batches: Int = 10) -> Int {
  var slow_turns = 0
  for turn in 1..=turns * batches {
    @count_turn(took, @place + if turn % turns == 0 { batch_size } else { 0 }, watchers)
    slow_turns += Int(@is_overspent())
  }

  slow_turns
}

test "256 queries may take 250 µs a change, and at twice that they're soon always slow" {
  var budget = Budget(0, 256)
  expect budget.run(256, 1ms, turns: 16) == 0
  _ = budget.run(256, 1ms, turns: 34, batches: 2)
  expect budget.run(256, 1ms, turns: 34) == 340

  // However long it was slow for, it isn't once it has been quick for a few batches.
  _ = budget.run(256, 1ms, turns: 6, batches: 3)
  expect budget.run(256, 1ms, turns: 6) == 0
}

test "a pause of the whole process counts as one turn" {
  var budget = Budget(0, 256)
  budget.count_turn(5s, 0, 256)
  expect not budget.is_overspent()
}

test "brief turns that fill the output only make a client slow if a change takes many of them" {
  var one = Budget(0, 1), many = Budget(0, 256)
  expect one.run(1, 10us, turns: 4) == 0  // Each change is 4 KB.
  _ = many.run(256, 10us, turns: 1024, batches: 1)
  expect many.is_overspent()
}

test "a new query doesn't count as lost ground" {
  var budget = Budget(0, 256)
  budget.count_turn(1ms, -10_000, 256)
  expect budget.run(256, 1ms, turns: 6) == 0
}
