// How the server finds out about a crash while it isn't reading from a client. That's so when the
// client's input is full, or has ended. Only a write would show the crash then.
import ./input { Input }
import ./output { Output }

// A client whose input is full is written to at least this often.
const probe_interval = 400ms

// A client whose input has ended isn't kept for longer than this with nothing to write, and a
// service isn't kept for longer at all.
pub const closing_time = 1s

pub type Advice = carry_on | write_something | disconnect

// What to do about a client whose watchers are still at work.
pub fn advise(input: Input, edit output: Output) -> Advice {
  is_being_read = input.has_room() and input.ended_at is none
  if is_being_read { return :carry_on }

  silence = output.time_silent()
  if silence >= probe_interval and not input.has_room() { return :write_something }
  if silence >= closing_time { :disconnect } else { :carry_on }
}
