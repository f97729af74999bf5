// Who is connected, and what each has registered and is watching.
import idmap { Groups, Id, IdMap }
import ./descriptor { Descriptor }
import ./journal { Feed, Journal, Registration, Step }
import ./query { Query }

// Registrations and watchers each have these quotas.
const max_per_server = 10_000
const max_per_client = 256

// One open connection.
pub data Client { address: Text }

// One standing query.
pub type Watcher { pub readonly number: Int, pub readonly address: Text, pub readonly feed: Feed }

pub type OverQuota = client | server

pub type Registry {
  clients: IdMap<Client> = IdMap.new(),
  registrations: IdMap<Registration> = IdMap.new(),
  watchers: IdMap<Watcher> = IdMap.new(),
  registered_by: Groups<Client, Registration> = Groups.new(),
  opened_by: Groups<Client, Watcher> = Groups.new(),
  journal: Journal = Journal.new(),
  last_watcher: Int = 0,
}

pub fn Registry.new() -> Registry { Registry {} }

pub fn Registry.connect(edit self, address: Str) -> Id<Client> { @clients.add(Client { address }) }

fn check_quota(client_has: Size, server_has: Size) fails OverQuota {
  if client_has >= max_per_client { fail :client }
  if server_has >= max_per_server { fail :server }
}

// Returns the new registration's number.
pub fn Registry.register(edit self, client: Id<Client>, take descriptor: Descriptor) -> Int
    fails OverQuota {
  require @clients.has(client)

  check_quota(@registered_by.members_of(client).size, @registrations.size())
  registration = @journal.add(@clients.at(client).address, descriptor)
  number = registration.number
  @registered_by.put(client, @registrations.add(registration))
  number
}

// Returns the new watcher's number.
pub fn Registry.watch(edit self, client: Id<Client>, take query: Query) -> Int fails OverQuota {
  require @clients.has(client)

  check_quota(@opened_by.members_of(client).size, @watchers.size())
  @last_watcher += 1
  feed = @journal.open_feed(query, @registrations.values)
  watcher = Watcher { number: @last_watcher, address: @clients.at(client).address, feed }
  @opened_by.put(client, @watchers.add(watcher))
  @last_watcher
}

// Moves a watcher on by one step, or returns none if it has caught up.
pub fn Registry.advance(edit self, watcher: Id<Watcher>) -> Step? {
  require @watchers.has(watcher)

  @journal.advance(edit @watchers.at(watcher).feed)
}

// Forgets a client, along with all that it registered and was watching.
pub fn Registry.disconnect(edit self, client: Id<Client>) {
  while @opened_by.members_of(client).last() is some(id) {
    _ = @opened_by.remove_member(id)
    _ = @watchers.remove(id)
  }

  while @registered_by.members_of(client).last() is some(id) {
    _ = @registered_by.remove_member(id)
    if @registrations.remove(id) is some(registration) { @journal.remove(registration) }
  }

  _ = @clients.remove(client)
}

// Returns the clients that have a watcher with more than `max_lag` changes left to read.
pub fn Registry.lagging_clients(self, max_lag: Int) -> List<Id<Client>> {
  var lagging = List<Id<Client>>()
  for at, watcher in @watchers.values {
    if @journal.end() - watcher.feed.position <= max_lag { continue }
    lagging.push_unique(
      @opened_by.owner_of(@watchers.id_at(at)) else panic("a watcher has a client")
    )
  }

  lagging
}

// Frees the changes that every watcher has read.
pub fn Registry.trim(edit self) {
  var oldest = @journal.end()
  for watcher in @watchers.values { oldest = min(oldest, watcher.feed.position) }

  @journal.forget_before(oldest)
}

// Returns the live registrations, oldest first.
pub fn Registry.registration_ids(self) -> List<Id<Registration>> {
  @registrations.ids().sorted_by(id => @registrations.at(id).number)
}

pub fn Registry.registration(self, id: Id<Registration>) -> read Registration? {
  @registrations.get(id)
}

// Returns the live watchers, oldest first.
pub fn Registry.watcher_ids(self) -> List<Id<Watcher>> {
  @watchers.ids().sorted_by(id => @watchers.at(id).number)
}

pub fn Registry.watchers_of(self, client: Id<Client>) -> [Id<Watcher>] {
  @opened_by.members_of(client)
}

pub fn Registry.watcher(self, id: Id<Watcher>) -> read Watcher? { @watchers.get(id) }
