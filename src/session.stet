// The protocol, for one connection. It turns input into output, and leaves the socket to the
// server.
import idmap { Id }
import ./command { Command }
import ./input { Input, max_line_size }
import ./output { Output }
import ./pace { Pace }
import ./probe { closing_time }
import ./registry { Client, Registry, Watcher }
import ./turn { Rotation, Turn }

pub type Session {
  client: Id<Client>,
  input: Input = Input.new(),
  pub output: Output = Output.new(),
  rotation: Rotation = Rotation.new(),
  pub readonly pace: Pace = Pace.new(),
  command_follows: Size? = none,  // how many changes came before the next command
}

// How a turn left a session. One that's `busy` needs another turn even if nothing else happens.
pub type Progress = idle | busy | ended

pub fn Session.new(client: Id<Client>) -> Session { Session { client } }

pub fn Session.receive(edit self, bytes: [u8]) { @input.add(bytes) }

pub fn Session.end_input(edit self) { @input.end() }

pub fn Session.has_room_for_input(self) -> Bool { @input.has_room() }

// How much longer the connection may stay open, whether or not its client is reading.
pub fn Session.time_left(self, registry: Registry) -> Duration {
  ended_at = @input.ended_at else return forever
  if not registry.is_service(@client) { return forever }
  max(ended_at + closing_time - Clock.monotonic(), 0s)
}

// Ends a session that has no time left.
pub fn Session.time_out(edit self) -> Progress {
  @end_with("too_slow a service has {closing_time} to finish once it stops sending")
}

// Writes what the client is still owed, and then runs at most one command, so that a client that
// sends many at once doesn't hold up the others. Without `may_change`, a `register` or an `update`
// is left for a later turn.
pub fn Session.take_turn(edit self, edit registry: Registry, may_change: Bool = true) -> Progress {
  // A turn can ask for its own connection to end, but only the server ends a client or a watcher.
  claim Registry.disconnect never called
  claim Registry.drop_watchers never called

  // It only updates, or replaces a query, in its own client's name.
  claim before Registry.update(_, client, _, _) { client == old @client }
  claim before Registry.rewatch(_, client, _, _) { client == old @client }

  turn = Turn.begin()
  while @output.write_due_line(registry) {
    if turn.is_over(@output) { return :busy }
  }

  has_caught_up = @rotation.write_notices(@client, edit registry, edit @output, turn)
  if has_caught_up {
    @pace.catch_up()
  } else {
    @pace.count_turn(@client, registry, turn.time_taken())
  }

  if has_caught_up or @is_command_due(registry) {
    return @run_next_command(edit registry, may_change)
  }

  match probe.advise(@input, edit @output) {
    :carry_on => :busy

    // Every command has a reply, so one that's run early will do, once the last has been answered.
    :write_something => if @output.release_watching() {
      :busy
    } else {
      @run_next_command(edit registry, may_change)
    }
    :disconnect =>
      @end_with("too_slow a query has {closing_time} to find a match once its client stops sending")
  }
}

// A command only waits for the changes that came before it, since later ones may never stop.
fn Session.is_command_due(edit self, registry: Registry) -> Bool {
  if not @input.has_line() { return false }
  changes = @command_follows else registry.change_count()
  @command_follows = changes
  registry.has_read(@client, changes)
}

// Gives up on the changes that the client has yet to read. A service just loses its watchers, and
// any other client has to be disconnected.
pub fn Session.give_up_on_notices(edit self, edit registry: Registry) -> Progress {
  // Other clients can bring this about, so it mustn't cost anyone a registration.
  claim (result is :ended) == not (old registry).is_service(old @client)
  claim Registry.disconnect never called

  // No watcher ends unawares.
  claim every id: Id<Watcher> {
    if (old registry).watcher(id) is some(watcher) and registry.watcher(id) is none {
      @output.owed.has(:dropped(watcher.number))
    }
  }

  if not registry.is_service(@client) {
    return @end_with("too_slow this connection fell too far behind")
  }

  @output.owe_dropped(registry.drop_watchers(@client))
  @rotation = Rotation.new()
  :busy
}

fn Session.run_next_command(edit self, edit registry: Registry, may_change: Bool) -> Progress {
  match @input.peek() {
    :line(line) => {
      command = Command(line)
      if command.may_make_change() and not may_change { return :busy }
      command.run(@client, edit registry, edit @output) catch e {
        return @end_with("bad_command {e.reason}")
      }

      @input.remove_line()
      @command_follows = none
      :busy
    }
    :too_long => @end_with("too_long a line is at most {max_line_size} bytes")
    :incomplete => :idle

    // The sender may have crashed partway through this line, so it isn't run.
    :cut_off => @end_with("bad_command the last line has no newline")
    :ended => :ended
  }
}

fn Session.end_with(edit self, error: Str) -> Progress {
  @output.say("error {error}")
  :ended
}
