import sim
import ./descriptor
import ./query

type Seat = Int where 0 <= it < 3
type Level = Int where 0 <= it < 3
type Count = Int where 0 <= it < 4

// A seat holds one client at a time, and `leave` puts a new one there. An update is of the `back`th
// newest number, whoever has it. With `change`, its owner sends it, if it's still there. `rewatch`
// and `requery` are the same for a watcher.
type Action =
  | register(Seat, Level)
  | watch(Seat, low: Level, span: Level)
  | update(Seat, back: Count, Level)
  | change(back: Count, Level)
  | rewatch(Seat, back: Count, low: Level, span: Level)
  | requery(back: Count, low: Level, span: Level)
  | drop_watchers(Seat)
  | leave(Seat)
  | read(Seat, Count)

// The model works out each notice at the moment of the change, straight from the spec.
data Service { seat: Seat, number: Int, level: Level }

data Listener {
  seat: Seat,
  number: Int,
  low: Int,
  high: Int,
  due: List<Text>,
  told: List<Text> = [],
  ever_matched: Set<Int> = Set(),
}

fn Listener.hear(edit self, number: Int, before: Level?, after: Level) {
  did_match = before is some(level) and @low <= level <= @high
  if @low <= after <= @high {
    what = if did_match {
      "changed"
    } else if @ever_matched.add(number) {
      "appeared"
    } else {
      "resumed"
    }

    @due.push("{what} {number} {offer(after).json}")
  } else if did_match {
    @due.push("suspended {number}")
  }
}

fn Listener.rewatch(edit self, low: Int, high: Int, services: [Service]) {
  @due.push("watching")
  for service in services {
    did_match = @low <= service.level <= @high
    does_match = low <= service.level <= high
    if does_match and not did_match {
      what = if @ever_matched.add(service.number) { "appeared" } else { "resumed" }
      @due.push("{what} {service.number} {offer(service.level).json}")
    }

    if did_match and not does_match { @due.push("suspended {service.number}") }
  }

  @due.push("synced")
  @low = low
  @high = high
}

fn Listener.hear_gone(edit self, number: Int) {
  if @ever_matched.has(number) { @due.push("disappeared {number}") }
}

// Returns false if the watcher had caught up.
fn read_step(edit registry: Registry, watcher: Id<Watcher>, edit told: List<Text>) -> Bool {
  step = registry.advance(watcher) else return false
  match step {
    :notice(:appeared(entry)) => told.push("appeared {entry.number} {entry.descriptor.json}")
    :notice(:changed(entry)) => told.push("changed {entry.number} {entry.descriptor.json}")
    :notice(:resumed(entry)) => told.push("resumed {entry.number} {entry.descriptor.json}")
    :notice(:suspended(number)) => told.push("suspended {number}")
    :notice(:disappeared(number)) => told.push("disappeared {number}")
    :rewatching => told.push("watching")
    :synced => told.push("synced")
    :no_match => {}
  }

  true
}

fn offer(level: Int) -> Descriptor { descriptor.parse("\{\"level\":{level}}") }

test "watchers that read at any pace are told what a plain model says" (actions: List<Action>) {
  compare_with_model(actions)
  compare_with_model([:register(0, 0), :watch(1, 0, 0), :watch(2, 1, 1), :register(1, 1)] + actions)
}

test "the model also holds at a client's quotas" {
  watches = List.filled(257, Action.watch(0, 0, 1))
  registrations = List.filled(257, Action.register(1, 1))
  compare_with_model(registrations + [:leave(1)] + watches + [:register(1, 0), :leave(1)])
}

fn compare_with_model(actions: [Action]) {
  var registry = Registry.new(), clients = List.filled_by(3, _ => registry.connect("here"))
  var services = List<Service>(), listeners = Map<Id<Watcher>, Listener>(), count = 0
  for action in actions {
    match action {
      :register(seat, level) if services.count(service => service.seat == seat) == 256 => {
        expect registry.register(clients[seat], offer(level)) fails OverQuota.client
      }
      :register(seat, level) => {
        count += 1
        expect registry.register(clients[seat], offer(level)) == count
        service = Service { seat, number: count, level }
        services.push(service)
        for _, edit listener in listeners { listener.hear(count, none, level) }
      }
      :update(_, back, level) | :change(back, level) => {
        number = count - back
        at = services.find_where(service => service.number == number)
        owner = at.map(found => services[found].seat)
        seat = if action is :update(sender, _, _) { sender } else { owner else 0 }
        changes_before = registry.change_count()
        if owner == seat and at is some(found) {
          registry.update(clients[seat], number, offer(level).json)
          before = replace(edit services[found].level, level)
          expect registry.change_count() == changes_before + Int(before != level)
          if before != level {
            for _, edit listener in listeners { listener.hear(number, before, level) }
          }
        } else {
          expect registry.update(clients[seat], number, offer(level).json) fails NotYours {}
        }
      }
      :watch(seat, _, _) if listeners.count((_, listener) => listener.seat == seat) == 256 => {
        expect registry.watch(clients[seat], query.parse("")) fails OverQuota.client
      }
      :watch(seat, low, span) => {
        number = registry.watch(clients[seat], query.parse("level={low}..{low + span}"))
        var listener = Listener { seat, number, low, high: low + span, due: [] }
        for service in services { listener.hear(service.number, none, service.level) }

        listener.due.push("synced")
        listeners[registry.watchers_of(clients[seat]).last() else panic("no watcher")] = listener
      }
      :rewatch(_, back, low, span) | :requery(back, low, span) => {
        number = registry.last_watcher - back
        owner = listeners.values().first_where(listener => listener.number == number)?.seat
        seat = if action is :rewatch(sender, _, _, _) { sender } else { owner else 0 }
        text = "level={low}..{low + span}"
        if owner == seat {
          expect registry.rewatch(clients[seat], number, "where") fails BadQuery { .. }
          registry.rewatch(clients[seat], number, text)
          for _, edit listener in listeners {
            if listener.number == number { listener.rewatch(low, low + span, services) }
          }
        } else {
          expect registry.rewatch(clients[seat], number, text) fails NotYours {}
        }
      }
      :drop_watchers(seat) => {
        numbers = listeners.values().filter(each => each.seat == seat).map(each => each.number)
        expect registry.drop_watchers(clients[seat]) == numbers
        listeners.retain((_, listener) => listener.seat != seat)
      }
      :leave(seat) => {
        registry.disconnect(clients[seat])
        clients[seat] = registry.connect("here")
        listeners.retain((_, listener) => listener.seat != seat)
        for service in services.filter(service => service.seat == seat).reversed() {
          for _, edit listener in listeners { listener.hear_gone(service.number) }
        }

        services.retain(service => service.seat != seat)
      }
      :read(seat, steps) => for id, edit listener in listeners {
        if listener.seat != seat { continue }
        for _ in 0..steps { _ = read_step(edit registry, id, edit listener.told) }
      }
    }

    registry.trim()
    listed = registry.registration_ids().filter_map(id => registry.registration(id)?.number)
    expect listed == services.map(service => service.number)
    expect registry.watchers.size() == listeners.size
    for id, listener in listeners {
      latest = registry.watchers.at(id).feed.latest_query()
      expect latest.text == "level={listener.low}..{listener.high}"
    }
  }

  for id, edit listener in listeners {
    while read_step(edit registry, id, edit listener.told) {}

    expect listener.told == listener.due

    // It remembers no more than the services that are there and have stopped matching.
    suspended = services.filter(service => {
      listener.ever_matched.has(service.number)
        and not listener.low <= service.level <= listener.high
    })

    expect registry.watchers.at(id).feed.view.suspended.count() == suspended.size
  }
}

test "changes are kept just until the slowest watcher has read them, or has left" {
  var registry = Registry.new(), told = List<Text>()
  service = registry.connect("service")
  slow = registry.connect("slow")
  _ = registry.watch(slow, query.parse(""))
  for _ in 0..3 { _ = registry.register(service, offer(0)) }

  expect registry.lagging_clients(3) == [] and registry.lagging_clients(2) == [slow]

  watcher = registry.watchers_of(slow)[0]
  for _ in 0..2 { _ = read_step(edit registry, watcher, edit told) }

  registry.trim()
  expect told == ["synced", `appeared 1 {"level":0}`] and registry.journal.start == 1

  registry.disconnect(slow)
  registry.trim()
  expect registry.journal.start == 3
}

test "a watcher needs no more memory for new services than it had for those that have gone" {
  var registry = Registry.new(), client = registry.connect("watcher"), sizes = List<Int>()
  _ = registry.watch(client, query.parse("level=0..0"))
  watcher = registry.watchers_of(client)[0]
  for _ in 0..5 {
    service = registry.connect("service")
    for _ in 0..100 {
      registry.update(service, registry.register(service, offer(0)), offer(1).json)
    }

    registry.disconnect(service)
    sizes.push(sim.bytes_allocated(() => {
      while registry.advance(watcher) is not none {}
    }))
  }

  expect sizes[0] > 0 and sizes[1..] == [0, 0, 0, 0]
}

test "a service isn't taken for a suspended one that had its slot" {
  pause = Action.read(1, each(0..4))
  compare_with_model([
    :watch(1, 0, 0),
    :register(0, 0),
    :update(0, 0, 1),
    pause,
    :leave(0),
    :register(0, 1),
    pause,
    :update(0, 0, each(0, 2)),
    :leave(0),
  ])
}

test "a new query is compared with the services as they were, however late its watcher gets there" {
  pause = Action.read(1, each(0..4))
  meanwhile = each(Action.change(1, 2), Action.change(0, 1), Action.leave(0), Action.leave(2))
  compare_with_model([
    :register(0, 0),
    :register(2, 1),
    :watch(1, 0, 0),
    pause,
    :register(0, 2),
    :requery(0, 1, 1),
    pause,
    meanwhile,
    :register(0, 1),  // This may take the slot of one that has gone.
    :requery(0, 0, 1),
    :requery(0, 2, 0),
    pause,
    :leave(0),
  ])
}

test "once 1,000 new queries are waiting, each client may only have one" {
  var registry = Registry.new(), clients = List.filled_by(3, _ => registry.connect("here"))
  for client in clients + clients { _ = registry.watch(client, query.parse("")) }

  for i in 0..1000 { registry.rewatch(clients[i % 2], 1 + i % 2, "") }

  // It's checked last, and counts the queries of a client's other watchers.
  expect registry.rewatch(clients[0], 2, "where") fails NotYours {}
  expect registry.rewatch(clients[0], 1, "where") fails BadQuery { .. }
  expect registry.rewatch(clients[0], 4, "") fails OverQuota.server
  registry.rewatch(clients[2], 3, "")
  expect registry.rewatch(clients[2], 3, "") fails OverQuota.server

  // A query stops waiting when its watcher reaches it, or goes.
  while registry.advance(registry.watchers_of(clients[2])[0]) is not none {}

  registry.rewatch(clients[2], 3, "")
  registry.disconnect(clients[1])
  registry.rewatch(clients[0], 4, "")
  expect registry.waiting_queries() == 502
}

test "a full registry refuses more, until a client leaves" {
  var registry = Registry.new(), clients = List.filled_by(40, _ => registry.connect("here"))
  everything = query.parse("")
  for i in 0..10_000 { _ = registry.watch(clients[i / 256], everything) }

  for i in 0..10_000 { _ = registry.register(clients[i / 256], offer(0)) }

  expect registry.register(clients[0], offer(0)) fails OverQuota.client
  expect registry.watch(clients[0], everything) fails OverQuota.client
  expect registry.register(clients[39], offer(0)) fails OverQuota.server
  expect registry.watch(clients[39], everything) fails OverQuota.server

  // An update uses no quota, and nor does a new query, which isn't a change.
  registry.rewatch(clients[0], 256, "level=1..1")
  registry.update(clients[0], 256, offer(1).json)
  expect registry.change_count() == 10_001

  registry.disconnect(clients[0])
  expect registry.register(clients[39], offer(0)) == 10_001
  expect registry.watch(clients[39], everything) == 10_001
}
