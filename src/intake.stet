// How a round waits for the sockets. One wait would do, but for two things about the runtime.
//
// Resting: it seldom asks the system which sockets are ready unless this task is asleep. So a
// server that always has work has to rest now and then, or some of its clients would go unheard.
//
// Crowds: a wait accepts just one connection, and hears from about 64. If costly turns came between
// each wait and the next, a crowd would be kept waiting. So a round may wait several times.

const max_time_without_rest = 1ms

// The most that a wait brought.
pub type News = nothing | input | connection

pub type Intake {
  patience: Duration = forever,  // how long the next round may wait
  busy_for: Duration = 0s,  // how long the work has taken since the server last slept or rested
}

pub fn Intake.new() -> Intake { Intake {} }

pub fn Intake.count_work(edit self, took: Duration, patience: Duration) {
  @busy_for += took
  @patience = patience
}

// Calls `wait` at least once. That waits for the sockets for up to the given time, and handles what
// they have.
pub fn Intake.take_in(edit self, is_holding_changes: Bool, wait: fn(Duration) -> News) {
  // A crowd gets as long as the work took. It gets no time while changes are held, since each
  // connection adds one to those that the hold has to let through.
  extra_time = if is_holding_changes { 0s } else { @busy_for }
  if @patience == 0s and @busy_for >= max_time_without_rest {
    @busy_for = 0s
    take_in_crowd(0s, extra_time, patience => {
      rest()
      wait(patience) is not :nothing
    })
  } else {
    if @patience > 0s { @busy_for = 0s }
    take_in_crowd(@patience, extra_time, patience => wait(patience) is :connection)
  }
}

// Waits once, and then goes on for up to `extra_time`, while `wait` says that there may be more.
fn take_in_crowd(patience: Duration, extra_time: Duration, wait: fn(Duration) -> Bool) {
  var may_be_more = wait(patience)
  until = Clock.monotonic() + extra_time
  while may_be_more and Clock.monotonic() < until { may_be_more = wait(0s) }
}

// Waiting for the sockets with so short a limit would take a millisecond.
fn rest() { _ = Timer.sleep(1us) }
