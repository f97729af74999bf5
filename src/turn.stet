// How long a session's turn lasts, and how its watchers share it.
import idmap { Id }
import ./output { Output }
import ./registry { Client, Registry }

pub const turn_length = 1ms
pub const batch_size = 64  // how many steps a watcher takes before its client's next one does

pub type Turn { began: MonotonicTime, ends: MonotonicTime }

pub fn Turn.begin() -> Turn {
  began = Clock.monotonic()
  Turn { began, ends: began + turn_length }
}

pub fn Turn.time_taken(self) -> Duration { Clock.monotonic() - @began }

pub fn Turn.is_over(self, output: Output) -> Bool { output.is_full() or Clock.monotonic() >= @ends }

// A client's watchers go in rotation, so that none is left behind by the others. `next` is where
// the last turn left off.
pub type Rotation { next: Size = 0 }

pub fn Rotation.new() -> Rotation { Rotation {} }

// Returns whether all of the watchers caught up before the turn was over.
pub fn Rotation.write_notices(
  edit self,
  client: Id<Client>,
  edit registry: Registry,
  edit output: Output,
  turn: Turn,
) -> Bool {
  watchers = copy registry.watchers_of(client)
  var caught_up_in_a_row = 0, steps_in_turn = 0
  while caught_up_in_a_row < watchers.size {
    at = @next
    watcher = watchers[at]
    @next = (at + 1) % watchers.size
    number = registry.watcher(watcher)?.number else panic("a client's watchers are all live")
    var steps = 0
    while steps < batch_size and registry.advance(watcher) is some(step) {
      steps += 1
      output.write_step(number, step)
      if turn.is_over(output) {
        // One that only had the end of this turn begins the next, or it could trail the others.
        if steps_in_turn > 0 { @next = at }
        return false
      }
    }

    steps_in_turn += steps
    caught_up_in_a_row = if steps < batch_size { caught_up_in_a_row + 1 } else { 0 }
  }

  @next = 0
  true
}
