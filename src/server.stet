// The event loop. Each round takes in what the sockets have, and then gives every session a turn.
import conns { Conns }
import idmap { Id }
import net
import sockets
import tasks
import ./intake { Intake, News }
import ./output
import ./pace { Backpressure }
import ./registry { Client, Registry }
import ./session { Progress, Session }

const drain_timeout = 2s

const limits = conns.Limits {
  max_unsent_bytes: output.buffer_size,
  max_connections: 4096,
  idle_timeout: forever,  // A service may have no more to say. TCP keepalive finds a dead one.
  write_timeout: 60s,
}

// A machine that has vanished is disconnected once it has answered nothing for 100 s. Keepalive
// only probes a connection that has nothing in flight, so the user timeout covers one that has. If
// a notice is sent just before keepalive would give up, the two add up to 200 s.
const liveness_options: List<(sockets.SocketOption, sockets.OptionValue)> = [
  (:keepalive_idle, :time(20s)),
  (:keepalive_interval, :time(10s)),
  (:keepalive_probes, :number(8)),
  (:user_timeout, :time(100s)),
]

// A client has a session for just as long as the registry knows it. Its socket may last a little
// longer, while the last of its output is sent.
type Server {
  sockets: Conns<Id<Client>> = Conns.new(limits),
  sessions: Map<Id<Client>, Session> = Map(),
  registry: Registry = Registry.new(),
  backpressure: Backpressure = Backpressure.new(),
}

// Serves the clients that connect to `listener`, until this task is canceled.
pub fn run(take listener: net.Conn) {
  var server = Server {}, intake = Intake.new()
  while not tasks.is_canceled() {
    intake.take_in(server.backpressure.is_holding(), patience => server.wait(listener, patience))
    work_began = Clock.monotonic()
    patience = server.work()
    intake.count_work(Clock.monotonic() - work_began, patience)
  }

  Net.close(listener)
  tasks.uncanceled(drain_timeout, () => server.drain())
}

// Waits for the sockets, and handles what they have.
fn Server.wait(edit self, listener: net.Conn, patience: Duration) -> News {
  tasks.limit_waits(patience, () => @sockets.wait_and_accept([listener.id()]))
  var news = News.nothing
  while @sockets.next() is some(event) {
    if event is :accepted(_, _) { news = :connection } else if news is :nothing { news = :input }
    @handle(event)
  }

  news
}

fn Server.handle(edit self, take event: conns.Event<Id<Client>>) {
  match take event {
    :accepted(socket, _) => @accept(socket)
    :data(client, bytes) => if edit @sessions.get(client) is some(open) {
      open.receive(bytes)
      if not open.has_room_for_input() { @sockets.pause(client, true) }  // Its turn resumes it.
    }
    :read_closed(client) => if edit @sessions.get(client) is some(open) { open.end_input() }
    :writable(_) => {}  // Its turn sends the rest.
    :closed(client, _) => @end_session(client)
  }
}

fn Server.accept(edit self, take socket: net.Conn) {
  // A socket has no peer if it has already been reset.
  address = Sockets.peer_address(socket) else return
  for (option, value) in liveness_options {
    if Sockets.set_option(socket, option, value) is :failed(e) {
      Log.line("couldn't set {option} on a connection: {e}")
    }
  }

  client = @registry.connect("{address}")
  @sessions[client] = Session.new(client)
  if not @sockets.add(client, socket) { @end_session(client) }
}

// Does a round's work, and returns how long the next round may wait for the sockets.
fn Server.work(edit self) -> Duration {
  changes_before = @registry.change_count()
  may_change = @backpressure.allows_changes()
  turns = @give_turns(may_change)
  @backpressure.end_round(may_change, turns.is_anyone_waited_for)

  too_slow = @give_up_on_laggards()
  for client in turns.ended + too_slow { @end_session(client) }

  @registry.trim()

  // A session that has had its turn hasn't seen the changes that came after it.
  if @registry.change_count() == changes_before { turns.patience } else { 0s }
}

// What came of giving every session a turn.
type Turns {
  patience: Duration = forever,  // how soon one needs another, even if nothing happens
  ended: List<Id<Client>> = [],
  is_anyone_waited_for: Bool = false,
}

fn Server.give_turns(edit self, may_change: Bool) -> Turns {
  var turns = Turns {}
  for client, edit open in @sessions {
    progress = give_turn(edit open, client, edit @sockets, edit @registry, may_change)
    match progress {
      :idle => turns.patience = min(turns.patience, open.time_left(@registry))
      :busy => turns.patience = 0s
      :ended => turns.ended.push(client)
    }

    if @backpressure.waits_for(client, progress, open.pace, @registry) {
      turns.is_anyone_waited_for = true
    }
  }

  turns
}

// A session does no work until its socket has taken what it last wrote.
fn give_turn(
  edit open: Session,
  client: Id<Client>,
  edit all: Conns<Id<Client>>,
  edit registry: Registry,
  may_change: Bool,
) -> Progress {
  if open.time_left(registry) == 0s { return open.time_out() }
  all.pause(client, not open.has_room_for_input())
  if flush(edit open, client, edit all) is some(stalled) { return stalled }
  progress = open.take_turn(edit registry, may_change)
  if progress is :ended { :ended } else { flush(edit open, client, edit all) else progress }
}

// Hands a session's output to its socket. If the socket can't take it, returns what becomes of the
// session.
fn flush(edit open: Session, client: Id<Client>, edit all: Conns<Id<Client>>) -> Progress? {
  if open.output.text.is_empty() { return none }
  match all.send(client, open.output.text) {
    :queued => open.output.text = ""
    :full => return :idle
    :closed => return :ended
  }

  none
}

// Returns those that have to be disconnected.
fn Server.give_up_on_laggards(edit self) -> List<Id<Client>> {
  var ended = List<Id<Client>>()
  for client in @backpressure.laggards(@registry) {
    max_lag = @backpressure.max_lag
    Log.line("giving up on the watchers of a client that is over {max_lag} changes behind")
    edit open = @sessions.get(client) else panic("a client has a session")
    if open.give_up_on_notices(edit @registry) is :ended { ended.push(client) }
  }

  ended
}

// Every way that a connection can end comes through here.
fn Server.end_session(edit self, client: Id<Client>) {
  ended = @sessions.swap_remove(client) else return
  @registry.disconnect(client)

  // There will be no later turn, so the socket has to take the last output now.
  @sockets.set_max_unsent(client, Size.max_items())
  _ = @sockets.send(client, ended.output.text)
  @sockets.close(client)
}

fn Server.drain(edit self) {
  for client in @sessions.keys() { @end_session(client) }

  while not @sockets.is_empty() and not tasks.is_canceled() {
    @sockets.wait()
    while @sockets.next() is not none {}
  }
}
