// Runs the server's rounds by hand, on a clock that lets work take time, and with a small
// `max_lag`.
import fake_net
import ./descriptor

// Each reading takes `step_ns`, and a session reads the clock once for each step of a watcher.
shared type WorkClock { step_ns: Int, elapsed_ns: Int = 0 }

WorkClock is Clock {
  fn monotonic(edit self) -> MonotonicTime {
    @elapsed_ns += @step_ns
    MonotonicTime.distant_past() + @elapsed_ns / 1000 * 1us
  }

  forward now, monotonic_micros
}

fn server_with_max_lag(max_lag: Size) -> Server { Server { backpressure: Backpressure(max_lag) } }

// The far ends of the sockets are only kept open. No test writes enough to fill one.
type Bench { server: Server = server_with_max_lag(200), far_ends: List<net.Conn> = [] }

fn Bench.connect(edit self, commands: Str) -> Id<Client> {
  :ok(near, far) = Sockets.pair() else panic("a fake pair can't fail")
  client = @server.registry.connect("here")
  @server.sessions[client] = Session.new(client)
  expect @server.sockets.add(client, near)
  @far_ends.push(far)
  @server.handle(:data(client, copy commands.bytes))
  client
}

fn Bench.settle(edit self) {
  while @server.work() == 0s {}
}

// Connects a service whose queries match nothing.
fn Bench.connect_watcher(edit self, queries: Size = 100) -> Id<Client> {
  client = @connect("register \{}\n" + "watch n=1..1\n".repeat(queries))
  @settle()
  client
}

// Its registration stays in any case.
fn Bench.watchers_left(self, client: Id<Client>) -> Int {
  expect @server.registry.is_service(client)
  @server.registry.watchers_of(client).size
}

// Ten services each register five times and leave. Returns how many rounds that took.
fn Bench.churn(edit self) -> Int {
  services = List.filled_by(10, _ => @connect("register \{}\n".repeat(5)))
  for service in services { @server.handle(:read_closed(service)) }

  var rounds = 0
  while services.any(service => @server.sessions.has(service)) {
    _ = @server.work()
    rounds += 1
  }

  rounds
}

test "registrations wait for a client whose queries are cheap, so it keeps its watchers"
    with fake_net, Clock = WorkClock { step_ns: 900 } {
  var bench = Bench {}
  watcher = bench.connect_watcher(256)
  for _ in 0..5 { _ = bench.churn() }

  bench.settle()
  expect bench.watchers_left(watcher) == 256
  expect bench.server.registry.change_count() == 501
  expect bench.server.registry.has_read(watcher, 501)
}

test "a client whose queries are costly holds up nobody, and loses its watchers"
    with fake_net, Clock = WorkClock { step_ns: 20_000 } {
  var bench = Bench { server: server_with_max_lag(400) }
  watcher = bench.connect_watcher()
  for _ in 0..5 { expect bench.churn() == 6 }

  expect bench.watchers_left(watcher) == 0
}

// Ten services each update fifty times, and stay. Returns how many rounds that took.
fn Bench.update_in_bulk(edit self) -> Int {
  goal = @server.registry.change_count() + 510
  for _ in 0..10 {
    service = @connect("")
    number = @server.registry.register(service, descriptor.parse("\{}"))
    lines = List.filled_by(50, i => "update {number} \{\"load\":{i}}\n")
    @server.handle(:data(service, lines.join("").into_bytes()))
  }

  var rounds = 0
  while @server.registry.change_count() < goal {
    _ = @server.work()
    rounds += 1
  }

  rounds
}

test "updates wait for a client whose queries are cheap, so it keeps its watchers"
    with fake_net, Clock = WorkClock { step_ns: 900 } {
  var bench = Bench {}
  watcher = bench.connect_watcher(256)
  _ = bench.update_in_bulk()
  bench.settle()
  expect bench.watchers_left(watcher) == 256
  expect bench.server.registry.has_read(watcher, 511)
}

test "updates don't wait for a client whose queries are costly, and it loses its watchers"
    with fake_net, Clock = WorkClock { step_ns: 20_000 } {
  var bench = Bench {}
  watcher = bench.connect_watcher()
  expect bench.update_in_bulk() == 50
  expect bench.watchers_left(watcher) == 0
}

type Queries = Int where 1 <= it <= 256
type Micros = Int where 1 <= it <= 12

// The 510 changes take 50 rounds, in each of which the client has a turn of its own.
test "whatever a client's queries cost, others wait for it no longer than 300 µs a change" (
  queries: Queries,
  step: Micros,
) with fake_net, Clock = WorkClock { step_ns: 0 } {
  var bench = Bench {}
  _ = bench.connect_watcher(queries)
  Clock.step_ns = step * 1000
  expect (bench.update_in_bulk() - 50) * 1ms <= 510 * 300us
}

test "only registrations and updates wait, and for a second at most"
    with fake_net, Clock = WorkClock { step_ns: 900 } {
  command = each("register \{}\n", "update 1 \{\"a\":1}\n")
  var bench = Bench { server: server_with_max_lag(10_000) }
  service = bench.connect("register \{}\n")
  watcher = bench.connect_watcher()
  for _ in 0..30 {
    bulk = bench.server.registry.connect("bulk")
    for _ in 0..256 {
      _ = bench.server.registry.register(bulk, descriptor.parse("\{}"))
    }
  }

  _ = bench.server.work()
  started = Clock.monotonic()
  changes_before = bench.server.registry.change_count()
  bench.server.handle(:data(service, copy command.bytes))
  other = bench.connect("watch\n")
  _ = bench.server.work()
  expect bench.server.registry.watchers_of(other).size == 1
  bench.server.end_session(other)

  while bench.server.registry.change_count() == changes_before {
    Clock.elapsed_ns += 7_000_000  // The rest of each round takes this long.
    _ = bench.server.work()
  }

  expect 990ms <= Clock.monotonic() - started <= 1010ms
  expect bench.server.registry.is_lagging(watcher, 5000)
}

type Seat = Int where 0 <= it < 3

table Command | line: Str {
  register    | "register \{}\n"
  update      | "update 1 \{\"n\":1}\nupdate 1 \{\"n\":2}\n"
  watch       | "watch\n"
  rewatch     | "rewatch 1 n=1..1\nrewatch 1\n"
  list        | "list\n"
  nonsense    | "nonsense\n"
}

// A seat holds one client at a time. The socket of one that's stuck takes no more output.
type Action = send(Seat, Command) | stick(Seat) | unstick(Seat) | half_close(Seat) | reset(Seat)

fn Bench.act(edit self, clients: [Id<Client>], action: Action) {
  match action {
    :send(seat, command) => @server.handle(:data(clients[seat], copy command.line.bytes))
    :stick(seat) => @server.sockets.set_max_unsent(clients[seat], 1)
    :unstick(seat) => @server.sockets.set_max_unsent(clients[seat], Size.max_items())
    :half_close(seat) => @server.handle(:read_closed(clients[seat]))
    :reset(seat) => @server.handle(:closed(clients[seat], :reset))
  }
}

test "the server never sleeps while it owes a client that has room" (actions: List<Action>)
    with fake_net {
  var bench = Bench {}, clients = List.filled_by(3, _ => bench.connect("watch\n"))
  bench.settle()
  for action in actions {
    bench.act(clients, action)
    bench.settle()
    for edit client in clients {
      if edit bench.server.sessions.get(client) is some(open) {
        if not open.output.text.is_empty() { continue }
        expect open.take_turn(edit bench.server.registry) is :idle and open.output.text.is_empty()
      } else {
        client = bench.connect("watch\n")
        bench.settle()
      }
    }
  }
}

type Burst = Int where 1 <= it <= 9
type Recent = Int where 0 <= it < 3

// What happens to a service that also watches. It rewatches one of its most recent watchers.
type Event = watch | rewatch(Recent) | list | read | others_update(Burst)

// Checks a service's lines. `latest` is the last `n` that each of its watchers was told of.
type Reader {
  latest: Map<Text, Int?> = Map(),
  dropped: List<Int> = [],
  replies: Int = 0,
  is_in_listing: Bool = false,
}

fn Reader.follow(edit self, line: Str) {
  words = line.words().list()
  expect not @is_in_listing or words[0] is "registration" | "watcher" | "end"
  @is_in_listing = words[0] is "registration" | "watcher"
  if words[0] is "watching" | "end" | "error" { @replies += 1 }
  match words {
    ["watching", watcher] => {
      expect not @dropped.any(number => "{number}" == watcher)
      _ = @latest.get_or_insert(watcher, none)
    }
    ["appeared" | "changed", watcher, "1", json] => {
      n = json.trim_chars(ascii_set(`{"n:}`)).to_int() else panic("only n is set")
      before = @latest.get(watcher) else panic("a notice for a watcher that isn't open")
      expect before == if words[0] == "changed" { some(n - 1) } else { none }
      @latest[watcher] = n
    }
    ["dropped", watcher] => {
      expect @latest.swap_remove(watcher) is not none
      @dropped.push(watcher.to_int() else panic("a watcher has a number"))
    }
    ["synced" | "watcher", watcher, ..] => expect @latest.has(watcher)
    ["error", "full", ..] => expect @latest.size == 256
    else => expect words[0] is "registration" | "end" or line.starts_with("error not_yours ")
  }
}

// The socket takes nothing, so the service reads its session's output just when the test says.
fn Bench.read(edit self, client: Id<Client>, edit reader: Reader) {
  edit open = @server.sessions.get(client) else panic("the service was disconnected")
  for line in replace(edit open.output.text, "").lines() { reader.follow(line) }
}

fn expect_service_stays(events: [Event]) {
  var bench = Bench { server: server_with_max_lag(6) }, reader = Reader {}
  other = bench.connect("register \{\"n\":0}\n")
  service = bench.connect("register \{}\n")
  bench.settle()
  bench.server.sockets.set_max_unsent(service, 1)

  var n = 0, commands = List<Text>()
  for event in events {
    watches = commands.count(command => command.starts_with("watch"))
    command = match event {
      :watch => some("watch n=0..9999\n")
      :rewatch(back) => some("rewatch {watches - back} n=0..9999\n")
      :list => some("list\n")
      :read => {
        bench.read(service, edit reader)
        none
      }
      :others_update(count) => {
        for _ in 0..count {
          n += 1
          bench.server.registry.update(other, 1, "\{\"n\":{n}}")
        }

        none
      }
    }

    if command is some(line) {
      bench.server.handle(:data(service, copy line.bytes))
      commands.push(line)
    }

    _ = bench.server.work()
    expect bench.server.registry.is_service(service)
  }

  loop {
    bench.read(service, edit reader)
    bench.settle()
    if bench.server.sessions.get(service)?.output.text == "" { break }
  }

  // Each watcher has been told of every update, or else that it was dropped.
  expect reader.replies == commands.size and reader.dropped.is_sorted()
  expect reader.latest.all((_, told) => told == n)
  expect reader.latest.size == bench.server.registry.watchers_of(service).size
}

test "a service stays whatever others do, gets every reply, and misses no notice unawares" (
  events: List<Event>,
) with fake_net, Clock = WorkClock { step_ns: 600_000 } {
  expect_service_stays(events)
}

test "dropped watchers free their quota" with fake_net, Clock = WorkClock { step_ns: 0 } {
  watches = List.filled_by(3 * 258, i => if i % 3 == 0 { Event.watch } else { Event.read })
  expect_service_stays(watches + [:others_update(1), :others_update(9), :watch])
}

test "a service may fall too far behind at any point of a reply"
    with fake_net, Clock = WorkClock { step_ns: 600_000 } {
  start = [Event.watch, Event.watch] + List.filled(8, Event.read)
  command = each(Event.watch, Event.rewatch(0), Event.rewatch(1), Event.list)
  reads = List.filled(each(0..8), Event.read)
  expect_service_stays(start + [command, :others_update(3)] + reads + [:others_update(9), :watch])
}
