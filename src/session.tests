// Drives several sessions through their own lines, and compares what each client reads with a plain
// model. Like a client, the model knows registrations and watchers only by their numbers.
import clock { FakeClock }
import sim
import ./output { buffer_size }
import ./descriptor

type Seat = Int where 0 <= it < 3
type Level = Int where 0 <= it < 3
type Number = Int where 1 <= it <= 4

type Request =
  | register(Level)
  | update(Number, Level)
  | watch(low: Level, span: Level)
  | rewatch(Number, low: Level, span: Level)
  | list
  | bad_query

// A seat holds one client at a time, and `leave` puts a new one there. A short turn has room for
// one line, so that other things happen partway through a reply.
type Action = send(Seat, Request) | ask(Seat, Request) | short_turn(Seat) | turn(Seat) | leave(Seat)

// Each `at` is how many actions had begun.
data Sent { command: Request, at: Int }
data Notice { line: Text, at: Int }

data Service { seat: Seat, number: Int, level: Level, address: Text }

data Listener {
  seat: Seat,
  number: Int,
  low: Int,
  high: Int,
  listed: Text,
  due: List<Notice> = [],
  ever_matched: Set<Int> = Set(),
}

data Peer { session: Session, address: Text, sent: List<Sent> = [], replies: List<Text> = [] }

data World {
  registry: Registry = Registry.new(),
  peers: List<Peer> = [],
  services: List<Service> = [],
  listeners: List<Listener> = [],
  last_service: Int = 0,
  last_listener: Int = 0,
  last_port: Int = 0,
  now: Int = 0,
}

fn offer(level: Level) -> Text { "\{\"level\":{level}}" }

fn Request.line(self) -> Text {
  match self {
    :register(level) => "register {offer(level)}"
    :update(number, level) => "update {number} {offer(level)}"
    :watch(low, span) => "watch level={low}..{low + span}"
    :rewatch(number, low, span) => "rewatch {number} level={low}..{low + span}"
    :list => "list"
    :bad_query => "watch where"
  }
}

fn Service.listed(self) -> Text { "registration {@number} {@address} {offer(@level)}" }

// `before` is the service's last level, if it had one while this listener was there.
fn Listener.hear(edit self, service: Service, before: Level?, at: Int) {
  about = "{@number} {service.number}"
  did_match = before is some(level) and @low <= level <= @high
  line = match (did_match, @low <= service.level <= @high) {
    (false, true) if @ever_matched.has(service.number) => "resumed {about} {offer(service.level)}"
    (false, true) => "appeared {about} {offer(service.level)}"
    (true, true) => "changed {about} {offer(service.level)}"
    (true, false) => "suspended {about}"
    (false, false) => return
  }

  @ever_matched.add(service.number)
  @due.push(Notice { line, at })
}

fn Listener.hear_gone(edit self, service: Service, at: Int) {
  if not @ever_matched.has(service.number) { return }
  @due.push(Notice { line: "disappeared {@number} {service.number}", at })
}

fn World.new() -> World {
  var world = World {}
  for _ in 0..3 {
    peer = world.connect()
    world.peers.push(peer)
  }

  world
}

fn World.connect(edit self) -> Peer {
  @last_port += 1
  address = "10.0.0.1:{@last_port}"
  Peer { session: Session.new(@registry.connect(address)), address }
}

fn World.act(edit self, action: Action) {
  @now += 1
  match action {
    :send(seat, command) => {
      @peers[seat].session.receive("{command.line()}\n")
      @peers[seat].sent.push(Sent { command, at: @now })
    }
    :ask(seat, command) => {
      @act(:send(seat, command))
      while not @peers[seat].sent.is_empty() { _ = @give_turn(seat, buffer_size) }
    }
    :short_turn(seat) => _ = @give_turn(seat, 1)
    :turn(seat) => _ = @give_turn(seat, buffer_size)
    :leave(seat) => @leave(seat)
  }

  @registry.trim()
}

fn World.leave(edit self, seat: Seat) {
  @registry.disconnect(@peers[seat].session.client)
  @peers[seat] = @connect()

  gone_services = @services.filter(service => service.seat == seat)
  gone_listeners = @listeners.filter(listener => listener.seat == seat)
  @services.retain(service => service.seat != seat)
  @listeners.retain(listener => listener.seat != seat)
  for service in reverse gone_services {
    for edit listener in @listeners { listener.hear_gone(service, @now) }
  }

  // A listing that's being written leaves them out.
  unlisted = gone_services.map(gone => gone.listed()) + gone_listeners.map(gone => gone.listed)
  for edit peer in @peers { peer.replies.retain(line => not unlisted.has(line)) }
}

// Gives a session a turn in which it has `room` bytes to fill, and checks each line that it writes.
fn World.give_turn(edit self, seat: Seat, room: Size) -> Progress {
  @peers[seat].session.output.text = " ".repeat(buffer_size - room)
  progress = @peers[seat].session.take_turn(edit @registry)
  var lines = @peers[seat].session.output.text[buffer_size - room..].lines().map(line => copy line)
  while lines.first() is some(line) and @is_due(seat, line) { _ = lines.remove(0) }

  // Whatever is left has to be the reply to a command that it has just run.
  if @peers[seat].session.input.bytes.count(byte => byte == '\n') < @peers[seat].sent.size {
    sent = @peers[seat].sent.remove(0)
    expect @owes_nothing_from_before(seat, sent.at)
    expect lines == @run(seat, sent.command)
  } else {
    expect lines == []
  }

  progress
}

// Crosses a line off if it's the next of a listing, or the next for one of this client's watchers.
fn World.is_due(edit self, seat: Seat, line: Str) -> Bool {
  if not @peers[seat].replies.is_empty() { return @peers[seat].replies.remove(0) == line }
  for edit listener in @listeners {
    if listener.seat == seat and listener.due.first()?.line == line {
      _ = listener.due.remove(0)
      return true
    }
  }

  false
}

// A reply follows all of the earlier replies, and the notices of what happened before it was asked.
fn World.owes_nothing_from_before(self, seat: Seat, at: Int) -> Bool {
  @peers[seat].replies.is_empty() and @listeners.all(listener => {
    listener.seat != seat
      or listener.due.all(notice => notice.at > at and not notice.line.starts_with("synced"))
  })
}

// Runs a command in the model, and returns the lines that it's answered with at once.
fn World.run(edit self, seat: Seat, command: Request) -> List<Text> {
  address = @peers[seat].address
  match command {
    :register(_) if @services.count(service => service.seat == seat) == 256 => [
      "error full this connection has too many registrations",
    ]
    :watch(_, _) if @listeners.count(listener => listener.seat == seat) == 256 => [
      "error full this connection has too many watchers",
    ]
    :register(level) => {
      @last_service += 1
      service = Service { seat, number: @last_service, level, address }
      for edit listener in @listeners { listener.hear(service, none, @now) }

      @services.push(service)
      ["registered {@last_service}"]
    }
    :update(number, level) => @update(seat, number, level)
    :watch(low, span) => {
      @last_listener += 1
      listed = "watcher {@last_listener} {address} level={low}..{low + span}"
      var listener = Listener { seat, number: @last_listener, low, high: low + span, listed }
      for service in @services { listener.hear(service, none, @now) }

      listener.due.push(Notice { line: "synced {@last_listener}", at: @now })
      @listeners.push(listener)
      ["watching {@last_listener}"]
    }
    :rewatch(number, low, span) => @rewatch(seat, number, low, low + span)
    :list => {
      @peers[seat].replies = @services.map(service => service.listed())
        + @listeners.map(listener => listener.listed)
        + ["end"]
      []
    }
    :bad_query => ["error bad_query where needs a condition"]
  }
}

fn World.update(edit self, seat: Seat, number: Number, level: Level) -> List<Text> {
  at = @services.find_where(service => service.seat == seat and service.number == number)
    else return ["error not_yours this connection has no registration with that number"]
  before = @services[at]
  after = Service { ..before, level }
  @services[at] = after
  if level != before.level {
    for edit listener in @listeners { listener.hear(after, before.level, @now) }
  }

  // A listing that's being written has the new descriptor.
  for edit peer in @peers {
    if peer.replies.find(before.listed()) is some(line) { peer.replies[line] = after.listed() }
  }

  ["updated {number}"]
}

// Its reply comes in its watcher's turn, after the notices of all that happened before it was run.
fn World.rewatch(edit self, seat: Seat, number: Number, low: Int, high: Int) -> List<Text> {
  at = @listeners.find_where(listener => listener.seat == seat and listener.number == number)
    else return ["error not_yours this connection has no watcher with that number"]
  before = @listeners[at]
  listed = "watcher {number} {@peers[seat].address} level={low}..{high}"
  var after = Listener { ..before, low, high, listed }
  after.due.push(Notice { line: "watching {number}", at: @now })
  for service in @services {
    did_match = before.low <= service.level <= before.high
    if not did_match {
      after.hear(service, none, @now)
    } else if not low <= service.level <= high {
      after.due.push(Notice { line: "suspended {number} {service.number}", at: @now })
    }
  }

  after.due.push(Notice { line: "synced {number}", at: @now })

  // A listing that's being written has the new query.
  for edit peer in @peers {
    if peer.replies.find(before.listed) is some(line) { peer.replies[line] = listed }
  }

  @listeners[at] = after
  []
}

fn compare_with_model(actions: [Action]) {
  var world = World.new()
  for action in actions { world.act(action) }

  // The second pass tells each client what the later ones did in the first.
  for seat in [0, 1, 2, 0, 1, 2] {
    while world.give_turn(seat, buffer_size) is :busy {}
  }

  expect world.peers.all(peer => peer.sent.is_empty() and peer.replies.is_empty())
  expect world.listeners.all(listener => listener.due.is_empty())
}

// Two clients have each registered and are watching, and the third is new.
fn busy_start() -> List<Action> {
  [
    :ask(0, :register(0)),
    :ask(1, :register(1)),
    :ask(0, :watch(0, 2)),
    :ask(1, :watch(1, 1)),
    :ask(0, :register(2)),
  ]
}

test "clients read just the lines that a plain model says" (actions: List<Action>) {
  compare_with_model(actions)
  compare_with_model(busy_start() + actions)
}

test "a refused command takes no number" {
  command = each(Request.register(0), Request.watch(0, 0))
  compare_with_model(List.filled(257, Action.ask(0, command)) + [:ask(1, command)])
}

test "a client may leave, register or update at any point of a listing or a snapshot" {
  command = each(Request.list, Request.watch(0, 2))
  turns = List.filled(each(0..7), Action.short_turn(2))
  meanwhile = each(
    Action.leave(0),
    Action.leave(1),
    Action.ask(1, :register(0)),
    Action.ask(1, :update(2, 0)),
    Action.ask(0, :update(3, 1)),
  )

  // The last two take the places of any entries that went, and mustn't be listed in their stead.
  compare_with_model(
    busy_start() + [:ask(2, command)] + turns + [meanwhile, :ask(0, :register(1)), :ask(1, command)]
  )
}

test "a client may leave, register, update or list at any point of another's new query" {
  turns = List.filled(each(0..9), Action.short_turn(1))
  meanwhile = each(
    Action.leave(0),
    Action.ask(2, :register(0)),
    Action.ask(0, :update(1, 1)),
    Action.ask(0, :update(3, 0)),
    Action.ask(2, :list),
  )

  // The last update comes after the command has been seen, and may come before it's run.
  behind: List<Action> = [
    :ask(0, :update(3, 1)),
    :ask(0, :update(3, 2)),
    :send(1, :rewatch(2, 0, 1)),
    :send(1, :rewatch(2, 2, 0)),
    :short_turn(1),
    :ask(0, :update(1, 2)),
  ]

  compare_with_model(busy_start() + behind + turns + [meanwhile, :ask(2, :register(2))])
}

test "while changes keep coming, a new query still takes over, and later commands are run" {
  var world = World.new()
  for _ in 0..3 { world.act(:ask(0, :watch(0, 0))) }

  // Each round makes six notices, and has room for one.
  world.act(:ask(1, :register(1)))
  for round in 0..200 {
    if round == 3 {
      world.act(:send(0, :rewatch(2, 1, 0)))
      world.act(:send(0, :bad_query))
    }

    for level in 0..2 { world.act(:ask(1, :update(1, level))) }

    world.act(:short_turn(0))
  }

  expect world.peers[0].sent.is_empty()
  expect world.listeners.all(listener => not listener.due.is_empty())
}

test "while changes keep coming, all of a client's watchers move on and its commands are run" {
  var world = World.new()
  for _ in 0..3 { world.act(:ask(0, :watch(0, 2))) }

  for round in 0..40 {
    if round == 3 { world.act(:send(0, :list)) }
    for _ in 0..2 { world.act(:ask(1, :register(0))) }

    world.act(:short_turn(0))
  }

  expect world.peers[0].sent.is_empty()
  expect world.listeners.all(listener => listener.due.size < 80)
}

test "watchers that are several batches behind are told everything" {
  registrations = List.filled(each(63, 64, 65, 200), Action.ask(2, :register(1)))
  compare_with_model(busy_start() + [:ask(0, :watch(1, 0))] + registrations + [:ask(0, :list)])
}

test "a listing leaves out what goes while it's being written, and what comes" {
  var registry = Registry.new()
  var service = Session.new(registry.connect("10.0.0.1:1"))
  var operator = Session.new(registry.connect("10.0.0.2:2"))
  service.receive("register \{}\nregister \{}\nwatch\n")
  while service.take_turn(edit registry) is :busy {}

  operator.output.text = " ".repeat(buffer_size - 1)
  operator.receive("list\n")
  for _ in 0..2 { _ = operator.take_turn(edit registry) }

  registry.disconnect(service.client)
  _ = registry.register(registry.connect("10.0.0.3:3"), descriptor.parse("\{}"))
  while operator.take_turn(edit registry) is :busy {}

  expect operator.output.text.trim_start() == "registration 1 10.0.0.1:1 \{}\nend\n"
}

// A test can't see what's freed, but memory that was kept wouldn't be asked for again.
test "a session keeps no memory from a listing that it has finished" {
  var registry = Registry.new(), session = Session.new(registry.connect("here"))
  other = registry.connect("there")
  for _ in 0..100 { _ = registry.register(other, descriptor.parse("\{}")) }

  var sizes = List<Int>()
  for _ in 0..2 {
    sizes.push(sim.bytes_allocated(() => {
      Command("list").run(session.client, edit registry, edit session.output)
    }))

    while session.take_turn(edit registry) is :busy {}
  }

  expect sizes[1] == sizes[0]
}

// Each reading of this clock uses up a turn, as a costly query would.
test "only a client that can't be read from has a command run ahead of its `synced`"
    with Clock = FakeClock { step: 10 } {
  is_service = each(true, false)
  backlog = each(1, 7000)
  var registry = Registry.new(), session = Session.new(registry.connect("here"))
  other = registry.connect("there")
  for _ in 0..200 { _ = registry.register(other, descriptor.parse("\{}")) }

  if is_service {
    _ = registry.register(session.client, descriptor.parse("\{}"))
  }

  session.receive("watch n=1..1\n" + "watch bad\n".repeat(backlog))

  started = Clock.ms
  var lines = List<Text>(), last_written = Clock.ms, longest_silence = 0
  while not lines.has("synced 1") {
    _ = session.take_turn(edit registry)
    longest_silence = max(longest_silence, Clock.ms - last_written)
    for line in session.output.text.lines() { lines.push(line) }

    if not session.output.text.is_empty() { last_written = Clock.ms }
    session.output.text = ""
  }

  before_synced = lines[..lines.find("synced 1") else panic("the loop ended on it")]
  if backlog == 7000 {
    expect 400 <= longest_silence <= 500
    expect before_synced[1..].size <= (Clock.ms - started) / 400
    expect before_synced[1..].all(line => line.starts_with("error bad_query "))
  } else {
    expect before_synced == ["watching 1"]
  }
}

// Only a write would show that such a client has crashed.
test "a client that isn't being read from is written to or disconnected, whatever it asked for"
    with Clock = FakeClock { step: 10 } {
  first = each("", "register \{}\n", "list\n")
  last = each("", "register \{}\n", "list\n", "watch n=2..2\n", "rewatch 1 n=2..2\n", "regis")
  is_half_closed = each(true, false)
  var registry = Registry.new(), session = Session.new(registry.connect("here"))
  other = registry.connect("there")
  for _ in 0..100 { _ = registry.register(other, descriptor.parse("\{}")) }

  session.receive(first + "watch n=1..1\n" + last)
  if is_half_closed { session.end_input() } else { session.receive("watch bad\n".repeat(7000)) }

  var progress = Progress.busy, last_written = Clock.ms
  while progress is :busy and (is_half_closed or not session.has_room_for_input()) {
    if session.time_left(registry) == 0s { break }
    progress = session.take_turn(edit registry)
    expect Clock.ms - last_written <= 1200
    if not session.output.text.is_empty() { last_written = Clock.ms }
    session.output.text = ""
  }
}

// Opens a watcher that takes four seconds to read each query's answer, on the clock below. Only the
// last two services have an `n`.
fn start_slow_watcher(edit registry: Registry) -> Session {
  other = registry.connect("there")
  for json in List.filled(198, "\{}") + [`{"n":1}`, `{"n":2}`] {
    _ = registry.register(other, descriptor.parse(json))
  }

  var session = Session.new(registry.connect("here"))
  session.receive("watch n=1..1\n")
  session
}

test "new queries that are run early are answered in order, and then take over in order"
    with Clock = FakeClock { step: 10 } {
  var registry = Registry.new(), session = start_slow_watcher(edit registry)
  session.receive("rewatch 1 n=2..2\nrewatch 9\nrewatch 1 n=1..2\n" + "watch bad\n".repeat(7000))
  var lines = List<Text>()
  while lines.count(line => line == "synced 1") < 3 {
    expect session.take_turn(edit registry) is :busy
    for line in replace(edit session.output.text, "").lines() { lines.push(line) }
  }

  expect lines[3].starts_with("watching ") and lines[4].starts_with("error bad_query ")
  expect lines.filter(line => not line.starts_with("error bad_query ")) == [
    "watching 1",
    "watching 1",
    "error not_yours this connection has no watcher with that number",
    "watching 1",
    `appeared 1 199 {"n":1}`,
    "synced 1",
    "suspended 1 199",
    `appeared 1 200 {"n":2}`,
    "synced 1",
    `resumed 1 199 {"n":1}`,
    "synced 1",
  ]
}

test "a client whose new queries pile up is refused more once there are 1,000, and is written to"
    with Clock = FakeClock { step: 10 } {
  var registry = Registry.new(), session = start_slow_watcher(edit registry)
  session.receive("rewatch 1 n=3..3\n".repeat(7000))
  var last_written = Clock.ms, counts = Map<Text, Int>()
  refusal = "error full the registry has too many new queries waiting"
  while (counts.get(refusal) else 0) < 20 {
    expect session.take_turn(edit registry) is :busy and Clock.ms - last_written <= 600
    if not session.output.text.is_empty() { last_written = Clock.ms }
    for line in replace(edit session.output.text, "").lines() { counts.increment(line) }

    feed = registry.watcher(registry.watchers_of(session.client)[0])?.feed else panic("it stays")
    expect feed.rewatches.size <= 1000 and (not counts.has(refusal) or feed.rewatches.size >= 999)
  }
}

test "a client whose watcher keeps up may send any number of new queries at once" {
  var registry = Registry.new(), session = Session.new(registry.connect("here")), output = ""
  session.receive("watch\n" + "rewatch 1 {"n=1..1".pad_end(100)}\n".repeat(1000))
  while session.take_turn(edit registry) is :busy {
    output += replace(edit session.output.text, "")
  }

  expect output + session.output.text == "watching 1\nsynced 1\n".repeat(1001)
}

test "a half-closed client is answered in full for as long as its query finds matches"
    with Clock = FakeClock { step: 10 } {
  var registry = Registry.new(), session = Session.new(registry.connect("here"))
  other = registry.connect("there")
  for i in 0..200 {
    _ = registry.register(other, descriptor.parse("\{\"n\":{i % 20}}"))
  }

  session.receive("watch n=1..1\n")
  session.end_input()
  started = Clock.ms
  var output = ""
  while session.take_turn(edit registry) is :busy {
    output += replace(edit session.output.text, "")
  }

  expect Clock.ms - started > 4000
  expect output.count("appeared ") == 10 and output.ends_with("synced 1\n")
  expect session.output.text == ""
}

test "a client is slow once its turns keep running out of time, and until it has caught up"
    with Clock = FakeClock { step: 10 } {
  var world = World.new()
  for action in busy_start() { world.act(action) }

  while world.give_turn(0, buffer_size) is :busy {}

  for _ in 0..4 { world.act(:ask(2, :register(0))) }

  world.act(:turn(0))
  expect not world.peers[0].session.pace.is_slow()
  world.act(:turn(0))
  expect world.peers[0].session.pace.is_slow()
  while world.give_turn(0, buffer_size) is :busy {}

  expect not world.peers[0].session.pace.is_slow()
}
