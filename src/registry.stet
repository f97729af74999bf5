// Who is connected, and what each has registered and is watching.
import idmap { Groups, Id, IdMap }
import ./descriptor { BadDescriptor, Descriptor }
import ./journal { Change, Feed, Journal, Registration, Step, times }
import ./query { Query }

// Registrations and watchers each have these quotas.
const max_per_server = 10_000
const max_per_client = 256

// One open connection.
pub data Client { address: Text }

// One standing query.
pub type Watcher { pub readonly number: Int, pub readonly address: Text, pub readonly feed: Feed }

pub type OverQuota = client | server
pub data NotYours {}

pub type Registry {
  clients: IdMap<Client> = IdMap.new(),
  registrations: IdMap<Registration> = IdMap.new(),
  watchers: IdMap<Watcher> = IdMap.new(),
  registered_by: Groups<Client, Registration> = Groups.new(),
  opened_by: Groups<Client, Watcher> = Groups.new(),
  journal: Journal = Journal.new(),
  last_watcher: Int = 0,
}
  // Every registration and watcher belongs to a connected client, and no stored id dangles.
  claim @registered_by.joins(@clients, @registrations) and @opened_by.joins(@clients, @watchers)
  claim every id: Id<Registration> {
    if @registrations.has(id) { @registered_by.owner_of(id) is not none }
  }
  claim every id: Id<Watcher> {
    if @watchers.has(id) { @opened_by.owner_of(id) is not none }
  }

  // A client stays, with its address, until it's disconnected.
  claim every method except [disconnect] { keeps_clients(old @clients, @clients, none) }

  // Nothing is there that a client didn't ask for.
  claim every method except [register] {
    every id: Id<Registration> {
      if @registrations.has(id) { (old @registrations).has(id) }
    }
  }
  claim every method except [watch] {
    every id: Id<Watcher> {
      if @watchers.has(id) { (old @watchers).has(id) }
    }
  }

  // A new registration can't be taken for one that's there.
  claim every r: Registration {
    copies(@registrations.values, r) <= Int(r.number <= @journal.last_number)
  }

  // Clients know a registration only by its number. No two live ones share one, nor do any two that
  // a watcher hears of, and no number is given out again.
  claim every a: Id<Registration>, b: Id<Registration> {
    if a != b and @registrations.has(a) and @registrations.has(b) {
      @registrations.at(a).number != @registrations.at(b).number
    }
  }
  claim every watcher in @watchers.values { has_distinct_numbers(@journal.story(watcher.feed)) }
  claim every method { @journal.last_number >= old @journal.last_number }

  // What each watcher has read and will read is a true account of the registry.
  claim every watcher in @watchers.values {
    @journal.holds(watcher.feed)
      and is_true_account(@journal.story(watcher.feed), @registrations.values, @journal.last_number)
  }

  // Only a disconnection removes a registration, and only an update changes one. It keeps its
  // number and address, and never passes to another client.
  claim every method except [disconnect, withdraw] {
    every id: Id<Registration> {
      if (old @registrations).has(id) { @registrations.has(id) }
    }
  }
  claim every method except [update] {
    every id: Id<Registration> {
      if (old @registrations).has(id) and @registrations.has(id) {
        identical(@registrations.at(id), (old @registrations).at(id))
      }
    }
  }
  claim every method {
    every id: Id<Registration> {
      if (old @registrations).has(id) and @registrations.has(id) {
        @registrations.at(id).number == (old @registrations).at(id).number
          and @registrations.at(id).address == (old @registrations).at(id).address
          and @registered_by.owner_of(id) == (old @registered_by).owner_of(id)
      }
    }
  }

  // Only a disconnection removes a watcher, and it never loses a change that it's due.
  claim every method except [disconnect] {
    every id: Id<Watcher> {
      if (old @watchers).has(id) { @watchers.has(id) }
    }
  }
  claim every method { keeps_stories(old self, self) }

  // A watcher only moves on when it's advanced, and never passes to another client.
  claim every method except [advance] {
    every id: Id<Watcher> {
      if (old @watchers).has(id) and @watchers.has(id) {
        identical(@watchers.at(id), (old @watchers).at(id))
      }
    }
  }
  claim every method {
    every id: Id<Watcher> {
      if (old @watchers).has(id) and @watchers.has(id) {
        @opened_by.owner_of(id) == (old @opened_by).owner_of(id)
          and @watchers.at(id).number == (old @watchers).at(id).number
      }
    }
  }

  // No two watchers share a number, and no number is given out again.
  claim every watcher in @watchers.values { watcher.number <= @last_watcher }
  claim every a: Id<Watcher>, b: Id<Watcher> {
    if a != b and @watchers.has(a) and @watchers.has(b) {
      @watchers.at(a).number != @watchers.at(b).number
    }
  }
  claim every method { @last_watcher >= old @last_watcher }

spec fn keeps_clients(before: IdMap<Client>, after: IdMap<Client>, leaving: Id<Client>?) -> Bool {
  every id: Id<Client> {
    if before.has(id) and id != leaving { identical(after.get(id), before.get(id)) }
  }
}

spec fn keeps_stories(before: Registry, after: Registry) -> Bool {
  every id: Id<Watcher> {
    if before.watchers.get(id) is some(was) and after.watchers.get(id) is some(now) {
      every change: Change {
        times(after.journal.story(now.feed), change)
          >= times(before.journal.story(was.feed), change)
      }
    }
  }
}

spec fn copies(live: [Registration], r: Registration) -> Int {
  live.count(each => identical(each, r))
}

// Each registration appears at most once. It disappears after that, once, unless it's still live.
spec fn is_true_account(story: [Change], live: [Registration], last_number: Int) -> Bool {
  is_in_order(story) and every r: Registration {
    times(story, :appeared(r)) <= Int(r.number <= last_number)
      and times(story, :appeared(r)) - times(story, :disappeared(r)) == copies(live, r)
  }
}

spec fn has_distinct_numbers(story: [Change]) -> Bool {
  every a: Registration, b: Registration {
    if times(story, :appeared(a)) > 0 and times(story, :appeared(b)) > 0 and a.number == b.number {
      identical(a, b)
    }
  }
}

spec fn is_snapshot_of(changes: [Change], live: [Registration]) -> Bool {
  changes.all(change => change is :appeared(_))
    and every r: Registration { times(changes, :appeared(r)) == copies(live, r) }
}

spec fn is_in_order(story: [Change]) -> Bool {
  every at in 0..story.size {
    if story[at] is :disappeared(r) { times(story[..at], :appeared(r)) > 0 }
  }
}

pub fn Registry.new() -> Registry { Registry {} }

pub fn Registry.connect(edit self, address: Str) -> Id<Client> {
  claim not (old @clients).has(result) and @clients.get(result)?.address == address

  @clients.add(Client { address })
}

fn check_quota(client_has: Size, server_has: Size) fails OverQuota {
  if client_has >= max_per_client { fail :client }
  if server_has >= max_per_server { fail :server }
}

// Returns the new registration's number.
pub fn Registry.register(edit self, client: Id<Client>, take descriptor: Descriptor) -> Int
    fails OverQuota {
  require @clients.has(client)
  claim fails
    == ((old @registered_by).members_of(client).size >= max_per_client
      or (old @registrations).size() >= max_per_server)
  claim if fails { identical(self, old self) }
  claim if succeeds {
    any id: Id<Registration> {
      not (old @registrations).has(id)
        and @registered_by.owner_of(id) == client
        and @registrations.get(id) is some(r)
        and r.number == result
        and r.address == @clients.at(client).address
        and identical(r.descriptor, old descriptor)
    }
  }

  claim if succeeds {
    result == @journal.last_number and result == old @journal.last_number + 1
  }

  claim if succeeds { @registrations.size() == (old @registrations).size() + 1 }

  check_quota(@registered_by.members_of(client).size, @registrations.size())
  registration = @journal.add(@clients.at(client).address, descriptor)
  number = registration.number
  @registered_by.put(client, @registrations.add(registration))
  number
}

// Changes one of this client's registrations. If it would be sent on as it is, nobody is told.
pub fn Registry.update(edit self, client: Id<Client>, number: Int, changes: Str)
    fails NotYours | BadDescriptor {
  claim if fails { identical(self, old self) }

  id = @registered_by.members_of(client).first_where(id => @registrations.at(id).number == number)
    else fail NotYours {}
  before = @registrations.at(id)
  changed = before.descriptor.with_changes(changes)
  if changed.json == before.descriptor.json { return }
  @registrations.at(id) = @journal.update(before, changed)
}

// Returns the new watcher's number.
pub fn Registry.watch(edit self, client: Id<Client>, take query: Query) -> Int fails OverQuota {
  require @clients.has(client)
  claim fails
    == ((old @opened_by).members_of(client).size >= max_per_client
      or (old @watchers).size() >= max_per_server)
  claim if fails { identical(self, old self) }
  claim if succeeds {
    any id: Id<Watcher> {
      not (old @watchers).has(id)
        and @opened_by.owner_of(id) == client
        and @watchers.get(id) is some(opened)
        and opened.number == result
        and opened.address == @clients.at(client).address
        and identical(opened.feed.query, old query)
        and opened.feed.passed.size == 0
        and not opened.feed.is_synced
        and is_snapshot_of(opened.feed.snapshot, @registrations.values)
    }
  }

  claim if succeeds { result == @last_watcher and result == old @last_watcher + 1 }
  claim if succeeds { @watchers.size() == (old @watchers).size() + 1 }

  check_quota(@opened_by.members_of(client).size, @watchers.size())
  @last_watcher += 1
  feed = @journal.open_feed(query, @registrations.values)
  prove has_distinct_numbers(@journal.story(feed)) by {
    prove every i in 0..@registrations.values.size {
      identical(@registrations.values[i], @registrations.at(@registrations.id_at(i)))
    }

    prove every a in @registrations.values {
      every b in @registrations.values { a.number != b.number or identical(a, b) }
    }
  }

  watcher = Watcher { number: @last_watcher, address: @clients.at(client).address, feed }
  @opened_by.put(client, @watchers.add(watcher))
  @last_watcher
}

// Moves a watcher on by one step, or returns none if it has caught up.
pub fn Registry.advance(edit self, watcher: Id<Watcher>) -> Step? {
  require @watchers.has(watcher)

  claim journal.is_step((old @watchers).at(watcher).feed, @watchers.at(watcher).feed, result)
  claim journal.syncs_once((old @watchers).at(watcher).feed, @watchers.at(watcher).feed, result)
  claim every other: Id<Watcher> {
    if other != watcher { identical(@watchers.get(other), (old @watchers).get(other)) }
  }

  // A disappearance is true.
  claim if result is some(:notice(:disappeared(number))) {
    every r in @registrations.values { r.number != number }
  }

  // A watcher that has caught up knows exactly which registrations are live.
  claim if result is none {
    every r: Registration {
      times(@passed_by(watcher), :appeared(r)) - times(@passed_by(watcher), :disappeared(r))
        == copies(@registrations.values, r)
    }
  }

  @journal.advance(edit @watchers.at(watcher).feed)
}

spec fn Registry.passed_by(self, watcher: Id<Watcher>) -> [Change] {
  @watchers.get(watcher)?.feed.passed else []
}

// Forgets a client, along with all that it registered and was watching.
pub fn Registry.disconnect(edit self, client: Id<Client>) {
  claim not @clients.has(client) and keeps_clients(old @clients, @clients, client)
  claim every id: Id<Registration> {
    @registrations.has(id)
      == ((old @registrations).has(id) and (old @registered_by).owner_of(id) != client)
  }

  claim every id: Id<Watcher> {
    @watchers.has(id) == ((old @watchers).has(id) and (old @opened_by).owner_of(id) != client)
  }

  while @opened_by.members_of(client).last() is some(id) {
    // Stating this spares the prover a long search.
    invariant every watcher in @watchers.values {
      has_distinct_numbers(@journal.story(watcher.feed))
    }

    invariant only_drops_from(client, old @opened_by, @opened_by)

    _ = @opened_by.remove_member(id)
    _ = @watchers.remove(id)
  }

  while @registered_by.members_of(client).last() is some(id) {
    invariant only_drops_from(client, old @registered_by, @registered_by)

    @withdraw(id)
  }

  _ = @clients.remove(client)
}

spec fn only_drops_from<T>(
  client: Id<Client>,
  before: Groups<Client, T>,
  after: Groups<Client, T>,
) -> Bool {
  every id: Id<T> {
    after.owner_of(id) == before.owner_of(id)
      or (after.owner_of(id) is none and before.owner_of(id) == client)
  }
}

fn Registry.withdraw(edit self, id: Id<Registration>) {
  require @registrations.has(id)

  // A removal moves the last value into the gap, so only the removed one is counted less often.
  spec before = @registrations.values
  spec at = @registrations.position_of(id)
  prove identical(before[at], @registrations.at(id))
  @journal.remove(@registrations.at(id))
  _ = @registered_by.remove_member(id)
  _ = @registrations.remove(id)
  spec swapped = before.with_item_at(at, before[before.size - 1])
  prove identical(@registrations.values, swapped[..before.size - 1])
  prove identical(swapped, @registrations.values + [before[before.size - 1]])
  prove every r: Registration {
    copies(@registrations.values, r) == copies(before, r) - Int(identical(before[at], r))
  } by {
    count_with(before, at, before[before.size - 1], each => identical(each, r))
  }
}

// Whether this client has a watcher with more than `max_lag` changes left to read.
pub fn Registry.is_lagging(self, client: Id<Client>, max_lag: Int) -> Bool {
  claim result == @has_watcher_behind(client, max_lag)

  @opened_by.members_of(client).any(id => @journal.end() - @watchers.at(id).feed.position > max_lag)
}

// Returns the clients that have a watcher with more than `max_lag` changes left to read.
pub fn Registry.lagging_clients(self, max_lag: Int) -> List<Id<Client>> {
  claim every client: Id<Client> { result.has(client) == @has_watcher_behind(client, max_lag) }

  // Naming a client ends its registrations. That never happens to one that only registers, or to
  // one that has been told everything.
  claim every client in result { @clients.has(client) and not @watchers_of(client).is_empty() }
  claim every client in result { max_lag < 0 or not @has_read(client, @change_count()) }

  var lagging = List<Id<Client>>()
  for at, watcher in @watchers.values {
    invariant every id: Id<Watcher> {
      if @opened_by.owner_of(id) is some(client) and @watchers.position_of(id) < at {
        lagging.has(client) or @journal.unread(@watchers.at(id).feed).size <= max_lag
      }
    }

    if @journal.end() - watcher.feed.position <= max_lag { continue }
    lagging.push_unique(
      @opened_by.owner_of(@watchers.id_at(at)) else panic("a watcher has a client")
    )
  }

  lagging
}

spec fn Registry.has_watcher_behind(self, client: Id<Client>, max_lag: Int) -> Bool {
  any id: Id<Watcher> {
    @opened_by.owner_of(id) == client
      and @watchers.get(id) is some(watcher)
      and @journal.unread(watcher.feed).size > max_lag
  }
}

// How many appearances, updates and disappearances there have ever been.
pub fn Registry.change_count(self) -> Size { @journal.end() }

// Whether each of a client's watchers has read its `synced`, and the first `count` changes.
pub fn Registry.has_read(self, client: Id<Client>, count: Int) -> Bool {
  claim result == every id: Id<Watcher> {
    if @opened_by.owner_of(id) == client and @watchers.get(id) is some(watcher) {
      watcher.feed.is_synced and watcher.feed.position >= count
    }
  }

  @opened_by.members_of(client).all(id => {
    feed = @watchers.at(id).feed
    feed.is_synced and feed.position >= count
  })
}

// Frees the changes that every watcher has read.
pub fn Registry.trim(edit self) {
  var oldest = @journal.end()
  for watcher in @watchers.values { oldest = min(oldest, watcher.feed.position) }

  @journal.forget_before(oldest)
}

// Returns the live registrations, oldest first.
pub fn Registry.registration_ids(self) -> List<Id<Registration>> {
  claim every id: Id<Registration> { result.has(id) == @registrations.has(id) }
  claim every at in 1..result.size {
    @registrations.at(result[at - 1]).number < @registrations.at(result[at]).number
  }

  @registrations.ids().sorted_by(id => @registrations.at(id).number)
}

pub fn Registry.registration(self, id: Id<Registration>) -> read Registration? {
  @registrations.get(id)
}

// Returns the live watchers, oldest first.
pub fn Registry.watcher_ids(self) -> List<Id<Watcher>> {
  claim every id: Id<Watcher> { result.has(id) == @watchers.has(id) }
  claim every at in 1..result.size {
    @watchers.at(result[at - 1]).number < @watchers.at(result[at]).number
  }

  @watchers.ids().sorted_by(id => @watchers.at(id).number)
}

pub fn Registry.is_service(self, client: Id<Client>) -> Bool {
  not @registered_by.members_of(client).is_empty()
}

pub fn Registry.watchers_of(self, client: Id<Client>) -> [Id<Watcher>] {
  @opened_by.members_of(client)
}

pub fn Registry.watcher(self, id: Id<Watcher>) -> read Watcher? { @watchers.get(id) }
