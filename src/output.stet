// What a client is sent, and in what order.
//
// Most replies, and all notices, are written at once. A line that can't be is owed, and waits in
// one queue. Each turn begins by writing the lines that are due, oldest first, and only then goes
// on to notices, and then to the next command.
//
// An owed line is due straight away, with one exception. A `rewatch`'s `watching` marks the end of
// the old query's notices, so it's held, and lets them pass. That lasts until `release_watching`,
// or until another line is queued behind it.
import idmap { Id }
import ./journal { Registration, Step }
import ./registry { Registry, Watcher }

// A session stops working when it has this much output.
pub const buffer_size = 64 << 10

// A listing's entries are only looked up as they're written, so a slow reader holds little memory.
pub type Owed =
  | registration(Id<Registration>)
  | watcher(Id<Watcher>)
  | end
  | watching(Int)
  | dropped(Int)

pub type Output {
  pub text: Text = "",  // written, and not yet handed to the socket
  pub readonly owed: Deque<Owed> = Deque(),
  silent_since: MonotonicTime? = none,
}

pub fn Output.new() -> Output { Output {} }

pub fn Output.is_full(self) -> Bool { @text.size >= buffer_size }

pub fn Output.say(edit self, line: Str) {
  @text.add(line)
  @text.push('\n')
  @silent_since = none
}

pub fn Output.owe(edit self, line: Owed) { @owed.push_back(line) }

pub fn Output.owe_dropped(edit self, watchers: [Int]) {
  claim every number in watchers { @owed.has(:dropped(number)) }

  for watcher in watchers { @owe(:dropped(watcher)) }
}

// Writes the oldest line that's owed, or returns false if none is due.
pub fn Output.write_due_line(edit self, registry: Registry) -> Bool {
  if @is_holding_watching() { return false }
  line = @owed.pop_front() else return false

  // An entry that has gone since its listing began is left out.
  match line {
    :registration(id) => if registry.registration(id) is some(entry) {
      @say("registration {entry.number} {entry.address} {entry.descriptor.json}")
    }
    :watcher(id) => if registry.watcher(id) is some(entry) {
      @say("watcher {entry.number} {entry.address} {entry.feed.latest_query().text}".trim_end())
    }
    :end => @say("end")
    :watching(number) => @say("watching {number}")
    :dropped(number) => @say("dropped {number}")
  }

  if @owed.is_empty() { @owed.shrink_to_fit() }
  true
}

fn Output.is_holding_watching(self) -> Bool {
  @owed.size == 1 and @owed.first() is some(:watching(_))
}

// Writes the `watching` that's being held, or returns false if there isn't one.
pub fn Output.release_watching(edit self) -> Bool {
  some(:watching(number)) = @owed.first() else return false
  @owed.pop_front()
  @say("watching {number}")
  true
}

pub fn Output.write_step(edit self, watcher: Int, step: Step) {
  match step {
    :notice(:appeared(entry)) => @say("appeared {watcher} {entry.number} {entry.descriptor.json}")
    :notice(:changed(entry)) => @say("changed {watcher} {entry.number} {entry.descriptor.json}")
    :notice(:resumed(entry)) => @say("resumed {watcher} {entry.number} {entry.descriptor.json}")
    :notice(:suspended(number)) => @say("suspended {watcher} {number}")
    :notice(:disappeared(number)) => @say("disappeared {watcher} {number}")
    :synced => @say("synced {watcher}")
    :rewatching => _ = @release_watching()
    :no_match => {}
  }
}

// How long there has been nothing to send. That's timed from the first call since the last line, so
// that writing a line doesn't have to read the clock.
pub fn Output.time_silent(edit self) -> Duration {
  if not @text.is_empty() { return 0s }

  now = Clock.monotonic()
  since = @silent_since else now
  @silent_since = since
  now - since
}
