import sim
import ./descriptor
import ./query

type Seat = Int where 0 <= it < 3
type Level = Int where 0 <= it < 3
type Count = Int where 0 <= it < 4

// A seat holds one client at a time, and `leave` puts a new one there. An update or a rewatch names
// the `back`th newest number, whoever has it, so one from a given seat is often refused.
type Action =
  | register(Seat, Level)
  | watch(Seat, low: Level, span: Level)
  | update_from(Seat, back: Count, Level)
  | update_from_owner(back: Count, Level)
  | rewatch_from(Seat, back: Count, low: Level, span: Level)
  | rewatch_from_owner(back: Count, low: Level, span: Level)
  | drop_watchers(Seat)
  | leave(Seat)
  | read(Seat, Count)

// The model works out each notice at the moment of the change, straight from the spec.
data Service { seat: Seat, number: Int, level: Level }

data Listener {
  seat: Seat,
  number: Int,
  low: Int,
  high: Int,
  due: List<Text>,
  told: List<Text> = [],
  ever_matched: Set<Int> = Set(),
}

fn Listener.hear(edit self, number: Int, before: Level?, after: Level) {
  did_match = before is some(level) and @low <= level <= @high
  if @low <= after <= @high {
    what = if did_match {
      "changed"
    } else if @ever_matched.add(number) {
      "appeared"
    } else {
      "resumed"
    }

    @due.push("{what} {number} {offer(after).json}")
  } else if did_match {
    @due.push("suspended {number}")
  }
}

fn Listener.rewatch(edit self, low: Int, high: Int, services: [Service]) {
  @due.push("watching")
  for service in services {
    did_match = @low <= service.level <= @high
    does_match = low <= service.level <= high
    if does_match and not did_match {
      what = if @ever_matched.add(service.number) { "appeared" } else { "resumed" }
      @due.push("{what} {service.number} {offer(service.level).json}")
    }

    if did_match and not does_match { @due.push("suspended {service.number}") }
  }

  @due.push("synced")
  @low = low
  @high = high
}

fn Listener.hear_gone(edit self, number: Int) {
  if @ever_matched.has(number) { @due.push("disappeared {number}") }
}

// Returns false if the watcher had caught up.
fn read_step(edit registry: Registry, watcher: Id<Watcher>, edit told: List<Text>) -> Bool {
  step = registry.advance(watcher) else return false
  match step {
    :notice(:appeared(entry)) => told.push("appeared {entry.number} {entry.descriptor.json}")
    :notice(:changed(entry)) => told.push("changed {entry.number} {entry.descriptor.json}")
    :notice(:resumed(entry)) => told.push("resumed {entry.number} {entry.descriptor.json}")
    :notice(:suspended(number)) => told.push("suspended {number}")
    :notice(:disappeared(number)) => told.push("disappeared {number}")
    :rewatching => told.push("watching")
    :synced => told.push("synced")
    :no_match => {}
  }

  true
}

fn offer(level: Int) -> Descriptor { descriptor.parse("\{\"level\":{level}}") }

// A registry, beside the model of what it should hold.
type World {
  registry: Registry = Registry.new(),
  clients: List<Id<Client>> = [],
  services: List<Service> = [],
  listeners: Map<Id<Watcher>, Listener> = Map(),
  last_service: Int = 0,
}

fn compare_with_model(actions: [Action]) {
  var world = World {}
  for _ in 0..3 { world.clients.push(world.registry.connect("here")) }

  for action in actions {
    world.act(action)
    world.registry.trim()
    world.expect_same_entries()
  }

  world.expect_all_told()
}

fn World.act(edit self, action: Action) {
  match action {
    :register(seat, level) => @register(seat, level)
    :watch(seat, low, span) => @watch(seat, low, low + span)
    :update_from(seat, back, level) => @update(seat, @last_service - back, level)
    :update_from_owner(back, level) => {
      number = @last_service - back
      @update(@owner_of_service(number) else 0, number, level)
    }
    :rewatch_from(seat, back, low, span) =>
      @rewatch(seat, @registry.last_watcher - back, low, low + span)
    :rewatch_from_owner(back, low, span) => {
      number = @registry.last_watcher - back
      @rewatch(@owner_of_listener(number) else 0, number, low, low + span)
    }
    :drop_watchers(seat) => @drop_watchers(seat)
    :leave(seat) => @leave(seat)
    :read(seat, steps) => @read(seat, steps)
  }
}

fn World.owner_of_service(self, number: Int) -> Seat? {
  @services.first_where(service => service.number == number)?.seat
}

fn World.owner_of_listener(self, number: Int) -> Seat? {
  @listeners.values().first_where(listener => listener.number == number)?.seat
}

fn World.register(edit self, seat: Seat, level: Level) {
  if @services.count(service => service.seat == seat) == 256 {
    expect @registry.register(@clients[seat], offer(level)) fails OverQuota.client
    return
  }

  @last_service += 1
  expect @registry.register(@clients[seat], offer(level)) == @last_service
  @services.push(Service { seat, number: @last_service, level })
  for _, edit listener in @listeners { listener.hear(@last_service, none, level) }
}

fn World.update(edit self, seat: Seat, number: Int, level: Level) {
  if @owner_of_service(number) != seat {
    expect @registry.update(@clients[seat], number, offer(level).json) fails NotYours {}
    return
  }

  changes_before = @registry.change_count()
  @registry.update(@clients[seat], number, offer(level).json)
  edit service = @services.first_where(each => each.number == number) else panic("it has an owner")
  before = replace(edit service.level, level)
  expect @registry.change_count() == changes_before + Int(before != level)
  if before != level {
    for _, edit listener in @listeners { listener.hear(number, before, level) }
  }
}

fn World.watch(edit self, seat: Seat, low: Int, high: Int) {
  if @listeners.count((_, listener) => listener.seat == seat) == 256 {
    expect @registry.watch(@clients[seat], query.parse("")) fails OverQuota.client
    return
  }

  number = @registry.watch(@clients[seat], query.parse("level={low}..{high}"))
  var listener = Listener { seat, number, low, high, due: [] }
  for service in @services { listener.hear(service.number, none, service.level) }

  listener.due.push("synced")
  @listeners[@registry.watchers_of(@clients[seat]).last() else panic("no watcher")] = listener
}

fn World.rewatch(edit self, seat: Seat, number: Int, low: Int, high: Int) {
  text = "level={low}..{high}"
  if @owner_of_listener(number) != seat {
    expect @registry.rewatch(@clients[seat], number, text) fails NotYours {}
    return
  }

  expect @registry.rewatch(@clients[seat], number, "where") fails BadQuery { .. }
  @registry.rewatch(@clients[seat], number, text)
  for _, edit listener in @listeners {
    if listener.number == number { listener.rewatch(low, high, @services) }
  }
}

fn World.drop_watchers(edit self, seat: Seat) {
  numbers = @listeners.values().filter(each => each.seat == seat).map(each => each.number)
  expect @registry.drop_watchers(@clients[seat]) == numbers
  @listeners.retain((_, listener) => listener.seat != seat)
}

fn World.leave(edit self, seat: Seat) {
  @registry.disconnect(@clients[seat])
  @clients[seat] = @registry.connect("here")
  @listeners.retain((_, listener) => listener.seat != seat)
  for service in @services.filter(service => service.seat == seat).reversed() {
    for _, edit listener in @listeners { listener.hear_gone(service.number) }
  }

  @services.retain(service => service.seat != seat)
}

fn World.read(edit self, seat: Seat, steps: Count) {
  for id, edit listener in @listeners {
    if listener.seat != seat { continue }
    for _ in 0..steps { _ = read_step(edit @registry, id, edit listener.told) }
  }
}

fn World.expect_same_entries(self) {
  listed = @registry.registration_ids().filter_map(id => @registry.registration(id)?.number)
  expect listed == @services.map(service => service.number)
  expect @registry.watchers.size() == @listeners.size
  for id, listener in @listeners {
    latest = @registry.watchers.at(id).feed.latest_query()
    expect latest.text == "level={listener.low}..{listener.high}"
  }
}

// Lets each watcher catch up, and checks all that it has been told.
fn World.expect_all_told(edit self) {
  for id, edit listener in @listeners {
    while read_step(edit @registry, id, edit listener.told) {}

    expect listener.told == listener.due

    // It remembers no more than the services that are there and have stopped matching.
    suspended = @services.filter(service => {
      listener.ever_matched.has(service.number)
        and not listener.low <= service.level <= listener.high
    })

    expect @registry.watchers.at(id).feed.view.suspended.count() == suspended.size
  }
}

test "watchers that read at any pace are told what a plain model says" (actions: List<Action>) {
  compare_with_model(actions)
  compare_with_model([:register(0, 0), :watch(1, 0, 0), :watch(2, 1, 1), :register(1, 1)] + actions)
}

test "the model also holds at a client's quotas" {
  watches = List.filled(257, Action.watch(0, 0, 1))
  registrations = List.filled(257, Action.register(1, 1))
  compare_with_model(registrations + [:leave(1)] + watches + [:register(1, 0), :leave(1)])
}

test "changes are kept just until the slowest watcher has read them, or has left" {
  var registry = Registry.new(), told = List<Text>()
  service = registry.connect("service")
  slow = registry.connect("slow")
  _ = registry.watch(slow, query.parse(""))
  for _ in 0..3 { _ = registry.register(service, offer(0)) }

  expect registry.lagging_clients(3) == [] and registry.lagging_clients(2) == [slow]

  watcher = registry.watchers_of(slow)[0]
  for _ in 0..2 { _ = read_step(edit registry, watcher, edit told) }

  registry.trim()
  expect told == ["synced", `appeared 1 {"level":0}`] and registry.journal.start == 1

  registry.disconnect(slow)
  registry.trim()
  expect registry.journal.start == 3
}

test "a watcher needs no more memory for new services than it had for those that have gone" {
  var registry = Registry.new(), client = registry.connect("watcher"), sizes = List<Int>()
  _ = registry.watch(client, query.parse("level=0..0"))
  watcher = registry.watchers_of(client)[0]
  for _ in 0..5 {
    service = registry.connect("service")
    for _ in 0..100 {
      registry.update(service, registry.register(service, offer(0)), offer(1).json)
    }

    registry.disconnect(service)
    sizes.push(sim.bytes_allocated(() => {
      while registry.advance(watcher) is not none {}
    }))
  }

  expect sizes[0] > 0 and sizes[1..] == [0, 0, 0, 0]
}

test "a service isn't taken for a suspended one that had its slot" {
  pause = Action.read(1, each(0..4))
  compare_with_model([
    :watch(1, 0, 0),
    :register(0, 0),
    :update_from(0, 0, 1),
    pause,
    :leave(0),
    :register(0, 1),
    pause,
    :update_from(0, 0, each(0, 2)),
    :leave(0),
  ])
}

test "a new query is compared with the services as they were, however late its watcher gets there" {
  pause = Action.read(1, each(0..4))
  meanwhile = each(
    Action.update_from_owner(1, 2),
    Action.update_from_owner(0, 1),
    Action.leave(0),
    Action.leave(2),
  )
  compare_with_model([
    :register(0, 0),
    :register(2, 1),
    :watch(1, 0, 0),
    pause,
    :register(0, 2),
    :rewatch_from_owner(0, 1, 1),
    pause,
    meanwhile,
    :register(0, 1),  // This may take the slot of one that has gone.
    :rewatch_from_owner(0, 0, 1),
    :rewatch_from_owner(0, 2, 0),
    pause,
    :leave(0),
  ])
}

test "once 1,000 new queries are waiting, each client may only have one" {
  var registry = Registry.new(), clients = List.filled_by(3, _ => registry.connect("here"))
  for client in clients + clients { _ = registry.watch(client, query.parse("")) }

  for i in 0..1000 { registry.rewatch(clients[i % 2], 1 + i % 2, "") }

  // It's checked last, and counts the queries of a client's other watchers.
  expect registry.rewatch(clients[0], 2, "where") fails NotYours {}
  expect registry.rewatch(clients[0], 1, "where") fails BadQuery { .. }
  expect registry.rewatch(clients[0], 4, "") fails OverQuota.server
  registry.rewatch(clients[2], 3, "")
  expect registry.rewatch(clients[2], 3, "") fails OverQuota.server

  // A query stops waiting when its watcher reaches it, or goes.
  while registry.advance(registry.watchers_of(clients[2])[0]) is not none {}

  registry.rewatch(clients[2], 3, "")
  registry.disconnect(clients[1])
  registry.rewatch(clients[0], 4, "")
  expect registry.waiting_queries() == 502
}

test "a full registry refuses more, until a client leaves" {
  var registry = Registry.new(), clients = List.filled_by(40, _ => registry.connect("here"))
  everything = query.parse("")
  for i in 0..10_000 { _ = registry.watch(clients[i / 256], everything) }

  for i in 0..10_000 { _ = registry.register(clients[i / 256], offer(0)) }

  expect registry.register(clients[0], offer(0)) fails OverQuota.client
  expect registry.watch(clients[0], everything) fails OverQuota.client
  expect registry.register(clients[39], offer(0)) fails OverQuota.server
  expect registry.watch(clients[39], everything) fails OverQuota.server

  // An update uses no quota, and nor does a new query, which isn't a change.
  registry.rewatch(clients[0], 256, "level=1..1")
  registry.update(clients[0], 256, offer(1).json)
  expect registry.change_count() == 10_001

  registry.disconnect(clients[0])
  expect registry.register(clients[39], offer(0)) == 10_001
  expect registry.watch(clients[39], everything) == 10_001
}
