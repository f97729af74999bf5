import clock { FakeClock }

// Each wait brings the same news. Returns how many waits and rests there were.
fn Intake.run(edit self, news: News, is_holding_changes: Bool = false) -> (Int, Int) {
  rests_before = Timer.sleep.calls.size
  var waits = 0
  @take_in(is_holding_changes, _ => {
    waits += 1
    news
  })

  (waits, Timer.sleep.calls.size - rests_before)
}

test "a server that always has work rests after each millisecond of it" {
  var intake = Intake.new()
  rests = List.filled_by(6, _ => {
    intake.count_work(400us, 0s)
    intake.run(:nothing).1
  })

  expect rests == [0, 0, 1, 0, 0, 1]
}

test "a server that sleeps doesn't rest" {
  var intake = Intake.new()
  intake.count_work(5ms, forever)
  expect intake.run(:input) == (1, 0)
  intake.count_work(400us, 0s)
  expect intake.run(:input) == (1, 0)
}

// The clock is read after each wait. Here a reading takes a millisecond, and so does a rest.
test "a crowd is taken in for as long as the work took, unless changes are held"
    with Clock = FakeClock { step: 1 } {
  news = each(News.input, News.connection)
  var intake = Intake.new()
  intake.count_work(5ms, 0s)
  expect intake.run(news) == (3, 3)
  intake.count_work(5ms, 0s)
  expect intake.run(news, is_holding_changes: true) == (1, 1)

  // Without a rest, only more connections are looked for.
  intake.count_work(5ms, forever)
  expect intake.run(news) == if news is :connection { (5, 0) } else { (1, 0) }
}
