import ./descriptor
import ./query

type Seat = Int where 0 <= it < 3
type Level = Int where 0 <= it < 3
type Count = Int where 0 <= it < 4

// A seat holds one client at a time, and `leave` puts a new one there.
type Action =
  | register(Seat, Level)
  | watch(Seat, low: Level, span: Level)
  | leave(Seat)
  | read(Seat, Count)

// The model works out each notice at the moment of the change, straight from the spec.
data Service { seat: Seat, number: Int, level: Level }
data Listener { seat: Seat, low: Int, high: Int, due: List<Text>, told: List<Text> = [] }

fn Listener.hear(edit self, what: Str, service: Service) {
  if @low <= service.level <= @high { @due.push("{what} {service.number}") }
}

// Returns false if the watcher had caught up.
fn read_step(edit registry: Registry, watcher: Id<Watcher>, edit told: List<Text>) -> Bool {
  step = registry.advance(watcher) else return false
  match step {
    :notice(:appeared(registration)) => told.push("appeared {registration.number}")
    :notice(:disappeared(registration)) => told.push("disappeared {registration.number}")
    :synced => told.push("synced")
    :no_match => {}
  }

  true
}

fn offer(level: Int) -> Descriptor { descriptor.parse("\{\"level\":{level}}") }

test "watchers that read at any pace are told what a plain model says" (actions: List<Action>) {
  compare_with_model(actions)
}

test "the model also holds at a client's quotas" {
  watches = List.filled(257, Action.watch(0, 0, 1))
  registrations = List.filled(257, Action.register(1, 1))
  compare_with_model(registrations + [:leave(1)] + watches + [:register(1, 0), :leave(1)])
}

fn compare_with_model(actions: [Action]) {
  var registry = Registry.new(), clients = List.filled_by(3, _ => registry.connect("here"))
  var services = List<Service>(), listeners = Map<Id<Watcher>, Listener>(), count = 0
  for action in actions {
    match action {
      :register(seat, level) if services.count(service => service.seat == seat) == 256 => {
        expect registry.register(clients[seat], offer(level)) fails OverQuota.client
      }
      :register(seat, level) => {
        count += 1
        expect registry.register(clients[seat], offer(level)) == count
        service = Service { seat, number: count, level }
        services.push(service)
        for _, edit listener in listeners { listener.hear("appeared", service) }
      }
      :watch(seat, _, _) if listeners.count((_, listener) => listener.seat == seat) == 256 => {
        expect registry.watch(clients[seat], query.parse("")) fails OverQuota.client
      }
      :watch(seat, low, span) => {
        _ = registry.watch(clients[seat], query.parse("level={low}..{low + span}"))
        var listener = Listener { seat, low, high: low + span, due: [] }
        for service in services { listener.hear("appeared", service) }

        listener.due.push("synced")
        listeners[registry.watchers_of(clients[seat]).last() else panic("no watcher")] = listener
      }
      :leave(seat) => {
        registry.disconnect(clients[seat])
        clients[seat] = registry.connect("here")
        listeners.retain((_, listener) => listener.seat != seat)
        for service in services.filter(service => service.seat == seat).reversed() {
          for _, edit listener in listeners { listener.hear("disappeared", service) }
        }

        services.retain(service => service.seat != seat)
      }
      :read(seat, steps) => for id, edit listener in listeners {
        if listener.seat != seat { continue }
        for _ in 0..steps { _ = read_step(edit registry, id, edit listener.told) }
      }
    }

    registry.trim()
    listed = registry.registration_ids().filter_map(id => registry.registration(id)?.number)
    expect listed == services.map(service => service.number)
    expect registry.watchers.size() == listeners.size
  }

  for id, edit listener in listeners {
    while read_step(edit registry, id, edit listener.told) {}

    expect listener.told == listener.due
  }
}

test "changes are kept just until the slowest watcher has read them, or has left" {
  var registry = Registry.new(), told = List<Text>()
  service = registry.connect("service")
  slow = registry.connect("slow")
  _ = registry.watch(slow, query.parse(""))
  for _ in 0..3 { _ = registry.register(service, offer(0)) }

  expect registry.lagging_clients(3) == [] and registry.lagging_clients(2) == [slow]

  watcher = registry.watchers_of(slow)[0]
  for _ in 0..2 { _ = read_step(edit registry, watcher, edit told) }

  registry.trim()
  expect told == ["synced", "appeared 1"] and registry.journal.start == 1

  registry.disconnect(slow)
  registry.trim()
  expect registry.journal.start == 3
}

test "a full registry refuses more, until a client leaves" {
  var registry = Registry.new(), clients = List.filled_by(40, _ => registry.connect("here"))
  everything = query.parse("")
  for i in 0..10_000 { _ = registry.watch(clients[i / 256], everything) }

  for i in 0..10_000 { _ = registry.register(clients[i / 256], offer(0)) }

  expect registry.register(clients[0], offer(0)) fails OverQuota.client
  expect registry.watch(clients[0], everything) fails OverQuota.client
  expect registry.register(clients[39], offer(0)) fails OverQuota.server
  expect registry.watch(clients[39], everything) fails OverQuota.server

  registry.disconnect(clients[0])
  expect registry.register(clients[39], offer(0)) == 10_001
  expect registry.watch(clients[39], everything) == 10_001
}
