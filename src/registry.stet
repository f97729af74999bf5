// Who is connected, and what each has registered and is watching.
import idmap { Groups, Id, IdMap }
import ./descriptor { BadDescriptor, Descriptor }
import ./journal { Change, Feed, Journal, Registration, Step, times }
import ./query { BadQuery, Query }
import ./story { is_live, is_snapshot_of, is_sound, life, may_be_told, standing }
import ./view { View }

// Registrations and watchers each have these quotas.
const max_per_server = 10_000
const max_per_client = 256

// A new query waits until its watcher has read the changes before it. Once this many are waiting, a
// client may only have one.
const max_waiting_queries = 1000

// One open connection.
pub data Client { address: Text }

// One standing query.
pub type Watcher { pub readonly number: Int, pub readonly address: Text, pub readonly feed: Feed }

pub type OverQuota = client | server
pub data NotYours {}

pub type Registry {
  clients: IdMap<Client> = IdMap.new(),
  registrations: IdMap<Registration> = IdMap.new(),
  watchers: IdMap<Watcher> = IdMap.new(),
  registered_by: Groups<Client, Registration> = Groups.new(),
  opened_by: Groups<Client, Watcher> = Groups.new(),
  journal: Journal = Journal.new(),
  last_watcher: Int = 0,
}
  // Every registration and watcher belongs to a connected client, and no stored id dangles.
  claim @registered_by.joins(@clients, @registrations) and @opened_by.joins(@clients, @watchers)
  claim every id: Id<Registration> {
    if @registrations.has(id) { @registered_by.owner_of(id) is not none }
  }
  claim every id: Id<Watcher> {
    if @watchers.has(id) { @opened_by.owner_of(id) is not none }
  }

  // A client stays, with its address, until it's disconnected.
  claim every method except [disconnect] { keeps_clients(old @clients, @clients, none) }

  // Nothing is there that a client didn't ask for.
  claim every method except [register] {
    every id: Id<Registration> {
      if @registrations.has(id) { (old @registrations).has(id) }
    }
  }
  claim every method except [watch] {
    every id: Id<Watcher> {
      if @watchers.has(id) { (old @watchers).has(id) }
    }
  }

  // A new registration can't be taken for one that's there.
  claim every id: Id<Registration> {
    if @registrations.get(id) is some(r) {
      r.number <= @journal.last_number and @journal.is_taken(r.slot)
    }
  }

  // Clients know a registration only by its number. No two live ones share one, or a slot, and no
  // number is given out again.
  claim every a: Id<Registration>, b: Id<Registration> {
    if a != b and @registrations.has(a) and @registrations.has(b) {
      @registrations.at(a).number != @registrations.at(b).number
        and @registrations.at(a).slot != @registrations.at(b).slot
    }
  }
  claim every method { @journal.last_number >= old @journal.last_number }

  // What each watcher has read and will read is a true account of the registry.
  claim every watcher in @watchers.values {
    @journal.holds(watcher.feed)
      and is_true_account(@journal.story(watcher.feed), @registrations, @journal.last_number)
  }

  // Only a disconnection removes a registration, and only an update changes one. It keeps its
  // number and address, and never passes to another client.
  claim every method except [disconnect, withdraw] {
    every id: Id<Registration> {
      if (old @registrations).has(id) { @registrations.has(id) }
    }
  }
  claim every method except [update] {
    every id: Id<Registration> {
      if (old @registrations).has(id) and @registrations.has(id) {
        identical(@registrations.at(id), (old @registrations).at(id))
      }
    }
  }
  claim every method {
    every id: Id<Registration> {
      if (old @registrations).has(id) and @registrations.has(id) {
        @registrations.at(id).number == (old @registrations).at(id).number
          and @registrations.at(id).address == (old @registrations).at(id).address
          and @registered_by.owner_of(id) == (old @registered_by).owner_of(id)
      }
    }
  }

  // A watcher only goes with all of its client's, and until then never loses a change that it's
  // due.
  claim every method except [disconnect, drop_watchers] {
    every id: Id<Watcher> {
      if (old @watchers).has(id) { @watchers.has(id) }
    }
  }
  claim every method { keeps_stories(old self, self) }

  // A watcher only moves on when it's advanced, only gets a new query from `rewatch`, and never
  // passes to another client.
  claim every method except [advance, rewatch] {
    every id: Id<Watcher> {
      if (old @watchers).has(id) and @watchers.has(id) {
        identical(@watchers.at(id), (old @watchers).at(id))
      }
    }
  }
  claim every method except [rewatch] {
    every id: Id<Watcher> {
      if (old @watchers).get(id) is some(was) and @watchers.get(id) is some(now) {
        identical(now.feed.latest_query(), was.feed.latest_query())
      }
    }
  }
  claim every method {
    every id: Id<Watcher> {
      if (old @watchers).has(id) and @watchers.has(id) {
        @opened_by.owner_of(id) == (old @opened_by).owner_of(id)
          and @watchers.at(id).number == (old @watchers).at(id).number
          and @watchers.at(id).address == (old @watchers).at(id).address
      }
    }
  }

  // No two watchers share a number, and no number is given out again.
  claim every watcher in @watchers.values { watcher.number <= @last_watcher }
  claim every a: Id<Watcher>, b: Id<Watcher> {
    if a != b and @watchers.has(a) and @watchers.has(b) {
      @watchers.at(a).number != @watchers.at(b).number
    }
  }
  claim every method { @last_watcher >= old @last_watcher }

pub fn Registry.new() -> Registry { Registry {} }

fn check_quota(client_has: Size, server_has: Size) fails OverQuota {
  if client_has >= max_per_client { fail :client }
  if server_has >= max_per_server { fail :server }
}

// ## Clients

pub fn Registry.connect(edit self, address: Str) -> Id<Client> {
  claim not (old @clients).has(result) and @clients.get(result)?.address == address

  @clients.add(Client { address })
}

// Forgets a client, along with all that it registered and was watching.
pub fn Registry.disconnect(edit self, client: Id<Client>) {
  claim not @clients.has(client) and keeps_clients(old @clients, @clients, client)
  claim every id: Id<Registration> {
    @registrations.has(id)
      == ((old @registrations).has(id) and (old @registered_by).owner_of(id) != client)
  }

  claim every id: Id<Watcher> {
    @watchers.has(id) == ((old @watchers).has(id) and (old @opened_by).owner_of(id) != client)
  }

  _ = @drop_watchers(client)
  while @registered_by.members_of(client).last() is some(id) {
    invariant only_drops_from(client, old @registered_by, @registered_by)

    @withdraw(id)
  }

  _ = @clients.remove(client)
}

pub fn Registry.is_service(self, client: Id<Client>) -> Bool {
  claim result == any id: Id<Registration> {
    @registrations.has(id) and @registered_by.owner_of(id) == client
  }

  not @registered_by.members_of(client).is_empty()
}

pub fn Registry.watchers_of(self, client: Id<Client>) -> [Id<Watcher>] {
  @opened_by.members_of(client)
}

// ## Registrations

// Returns the new registration's number.
pub fn Registry.register(edit self, client: Id<Client>, take descriptor: Descriptor) -> Int
    fails OverQuota {
  require @clients.has(client)
  claim fails
    == ((old @registered_by).members_of(client).size >= max_per_client
      or (old @registrations).size() >= max_per_server)
  claim if fails { identical(self, old self) }
  claim if succeeds {
    any id: Id<Registration> {
      not (old @registrations).has(id)
        and @registered_by.owner_of(id) == client
        and @registrations.get(id) is some(r)
        and r.number == result
        and r.address == @clients.at(client).address
        and identical(r.descriptor, old descriptor)
    }
  }

  claim if succeeds {
    result == @journal.last_number and result == old @journal.last_number + 1
  }

  claim if succeeds { @registrations.size() == (old @registrations).size() + 1 }

  check_quota(@registered_by.members_of(client).size, @registrations.size())
  registration = @journal.add(@clients.at(client).address, descriptor)
  spec change = Change.appeared(registration)

  // Its number and slot are new to every watcher. Stating this spares the prover a long search.
  prove every watcher in @watchers.values {
    story.may_follow((old @journal).story(watcher.feed), change)
  }

  number = registration.number
  @registered_by.put(client, @registrations.add(registration))
  prove every watcher in @watchers.values {
    is_true_account(@journal.story(watcher.feed), @registrations, @journal.last_number)
  } by {
    story.one_more_change((old @journal).story(watcher.feed), change)
  }

  number
}

// Changes one of this client's registrations. If it would be sent on as it is, nobody is told.
//
// Unlike `register`, this takes text. A client is told `NotYours` even if its changes are bad too,
// and whether they're good depends on the descriptor, so they can't be judged until that's found.
pub fn Registry.update(edit self, client: Id<Client>, number: Int, changes: Str)
    fails NotYours | BadDescriptor {
  claim if fails { identical(self, old self) }
  claim (fails NotYours)
    == not any id: Id<Registration> { (old self).owns_registration(client, id, number) }

  // The owner is only refused for what it asks, so no quota applies.
  claim every id: Id<Registration> {
    if (old self).owns_registration(client, id, number)
        and (old @registrations).at(id).descriptor.with_changes(changes) returns _ {
      succeeds
    }
  }

  // No other registration changes, so nobody else's does.
  claim every id: Id<Registration> {
    if not (old self).owns_registration(client, id, number) {
      identical(@registrations.get(id), (old @registrations).get(id))
    }
  }

  // An update that alters the descriptor is one change, and any other is none.
  claim every id: Id<Registration> {
    if succeeds and (old self).owns_registration(client, id, number) {
      before = (old @registrations).at(id).descriptor
      before.with_changes(changes) returns after
        and if after.json == before.json {
          identical(self, old self)
        } else {
          identical(@registrations.at(id).descriptor, after)
            and @change_count() == old @change_count() + 1
        }
    }
  }

  id = @registered_by.members_of(client).first_where(id => @registrations.at(id).number == number)
    else fail NotYours {}
  before = @registrations.at(id)
  changed = before.descriptor.with_changes(changes)
  if changed.json == before.descriptor.json { return }
  @registrations.at(id) = @journal.update(before, changed)
}

fn Registry.withdraw(edit self, id: Id<Registration>) {
  require @registrations.has(id)

  @journal.remove(@registrations.at(id))
  _ = @registered_by.remove_member(id)
  _ = @registrations.remove(id)
}

// Returns the live registrations, oldest first.
pub fn Registry.registration_ids(self) -> List<Id<Registration>> {
  claim every id: Id<Registration> { result.has(id) == @registrations.has(id) }
  claim every at in 1..result.size {
    @registrations.at(result[at - 1]).number < @registrations.at(result[at]).number
  }

  @registrations.ids().sorted_by(id => @registrations.at(id).number)
}

pub fn Registry.registration(self, id: Id<Registration>) -> read Registration? {
  @registrations.get(id)
}

// ## Watchers

// Returns the new watcher's number.
pub fn Registry.watch(edit self, client: Id<Client>, take query: Query) -> Int fails OverQuota {
  require @clients.has(client)
  claim fails
    == ((old @opened_by).members_of(client).size >= max_per_client
      or (old @watchers).size() >= max_per_server)
  claim if fails { identical(self, old self) }
  claim if succeeds {
    any id: Id<Watcher> {
      not (old @watchers).has(id)
        and @opened_by.owner_of(id) == client
        and @watchers.get(id) is some(opened)
        and opened.number == result
        and opened.address == @clients.at(client).address
        and identical(opened.feed.view.query, old query)
        and opened.feed.view.passed.size == 0
        and opened.feed.view.told.size == 0
        and not opened.feed.is_synced
        and opened.feed.rewatches.is_empty()
        and is_snapshot_of(opened.feed.snapshot, @registrations.values)
    }
  }

  claim if succeeds { result == @last_watcher and result == old @last_watcher + 1 }
  claim if succeeds { @watchers.size() == (old @watchers).size() + 1 }

  check_quota(@opened_by.members_of(client).size, @watchers.size())
  @last_watcher += 1
  prove every i in 0..@registrations.values.size {
    identical(@registrations.values[i], @registrations.at(@registrations.id_at(i)))
  }

  feed = @journal.open_feed(query, @registrations.values)
  proof snapshot_is_a_true_account(@journal.story(feed), @registrations, @journal.last_number)
  watcher = Watcher { number: @last_watcher, address: @clients.at(client).address, feed }
  @opened_by.put(client, @watchers.add(watcher))
  @last_watcher
}

// Gives one of this client's watchers a new query, for the changes from now on.
//
// Unlike `watch`, this takes text, since a client is told `NotYours` even if its query is bad too.
pub fn Registry.rewatch(edit self, client: Id<Client>, number: Int, text: Str)
    fails NotYours | BadQuery | OverQuota {
  claim if fails { identical(self, old self) }
  claim (fails NotYours) == not any id: Id<Watcher> { (old self).owns_watcher(client, id, number) }

  // However fast clients send them, waiting queries don't pile up without end.
  claim if succeeds { not (old self).is_out_of_room_for_queries(client) }

  // That's checked last, and the owner of a valid query is refused for nothing else.
  claim if fails OverQuota(_) { query.parse(text) returns _ }
  claim if not (fails NotYours) and query.parse(text) returns _ {
    succeeds or (fails OverQuota and (old self).is_out_of_room_for_queries(client))
  }

  // No other watcher changes, so nobody else's does, and none has anything more to read.
  claim identical(self, Registry { ..old self, watchers: @watchers })
  claim every id: Id<Watcher> {
    if not (old self).owns_watcher(client, id, number) {
      identical(@watchers.get(id), (old @watchers).get(id))
    }
  }

  claim every id: Id<Watcher> {
    if succeeds and (old self).owns_watcher(client, id, number) {
      feed = @watchers.at(id).feed
      query.parse(text) returns parsed
        and identical(feed.latest_query(), parsed)
        and journal.adds_rewatch((old @watchers).at(id).feed, feed, @change_count(), parsed)
    }
  }

  id = @opened_by.members_of(client).first_where(id => @watchers.at(id).number == number)
    else fail NotYours {}
  parsed = query.parse(text)
  if @has_query_waiting(client) and @waiting_queries() >= max_waiting_queries {
    fail OverQuota.server
  }

  @journal.rewatch(edit @watchers.at(id).feed, parsed)
}

// Whether one of a client's watchers has a new query that it has yet to reach.
fn Registry.has_query_waiting(self, client: Id<Client>) -> Bool {
  @opened_by.members_of(client).any(id => not @watchers.at(id).feed.rewatches.is_empty())
}

fn Registry.waiting_queries(self) -> Int {
  @watchers.values.sum(watcher => watcher.feed.rewatches.size)
}

// Moves a watcher on by one step, or returns none if it has caught up.
pub fn Registry.advance(edit self, watcher: Id<Watcher>) -> Step? {
  require @watchers.has(watcher)

  claim journal.is_step((old @watchers).at(watcher).feed, @watchers.at(watcher).feed, result)
  claim journal.syncs_once((old @watchers).at(watcher).feed, @watchers.at(watcher).feed, result)
  claim every other: Id<Watcher> {
    if other != watcher { identical(@watchers.get(other), (old @watchers).get(other)) }
  }

  // What it has read is sound, which `is_step` needs in order to say which notice is due.
  claim is_sound(@watchers.at(watcher).feed.view.passed)

  // `appeared` comes once and first, and `disappeared` at most once and last.
  claim if result is some(:notice(notice)) {
    may_be_told((old @watchers).at(watcher).feed.view.told, notice)
  }

  // A disappearance is true.
  claim if result is some(:notice(:disappeared(number))) { not has_number(@registrations, number) }

  claim if result is none {
    caught_up = @watchers.at(watcher).feed
    identical(caught_up.view.query, caught_up.latest_query())
      and is_up_to_date(caught_up.view, @registrations)
  }

  proof true_account_leaves(
    @journal.story(@watchers.at(watcher).feed),
    @registrations,
    @journal.last_number,
  )
  step = @journal.advance(edit @watchers.at(watcher).feed, @registrations.values)
  spec feed = @watchers.at(watcher).feed
  proof story.start_is_sound(feed.view.passed, @journal.story(feed)[feed.view.passed.size..])
  step
}

// Ends all of a client's watchers, and returns their numbers, lowest first.
pub fn Registry.drop_watchers(edit self, client: Id<Client>) -> List<Int> {
  claim identical(self, Registry { ..old self, watchers: @watchers, opened_by: @opened_by })
  claim every id: Id<Watcher> {
    @watchers.has(id) == ((old @watchers).has(id) and (old @opened_by).owner_of(id) != client)
  }

  claim result.is_sorted() and every number: Int {
    result.has(number) == any id: Id<Watcher> { (old self).owns_watcher(client, id, number) }
  }

  numbers = @opened_by.members_of(client).map(id => @watchers.at(id).number).sorted()
  while @opened_by.members_of(client).last() is some(id) {
    invariant only_drops_from(client, old @opened_by, @opened_by)
    invariant every kept: Id<Watcher> {
      if @watchers.has(kept) { identical(@watchers.get(kept), (old @watchers).get(kept)) }
    }

    _ = @opened_by.remove_member(id)
    _ = @watchers.remove(id)
  }

  // Each watcher that's left is one that was there, though it may have moved.
  prove every at in 0..@watchers.values.size {
    (old @watchers).has(@watchers.id_at(at))
      and identical(
        @watchers.values[at],
        (old @watchers).values[(old @watchers).position_of(@watchers.id_at(at))],
      )
  }

  numbers
}

// Returns the live watchers, oldest first.
pub fn Registry.watcher_ids(self) -> List<Id<Watcher>> {
  claim every id: Id<Watcher> { result.has(id) == @watchers.has(id) }
  claim every at in 1..result.size {
    @watchers.at(result[at - 1]).number < @watchers.at(result[at]).number
  }

  @watchers.ids().sorted_by(id => @watchers.at(id).number)
}

pub fn Registry.watcher(self, id: Id<Watcher>) -> read Watcher? { @watchers.get(id) }

// ## How far the watchers have read

// How many appearances, updates and disappearances there have ever been.
pub fn Registry.change_count(self) -> Size { @journal.end() }

// Whether each of a client's watchers has read its latest query's `synced`, and the first `count`
// changes.
pub fn Registry.has_read(self, client: Id<Client>, count: Int) -> Bool {
  claim result == every id: Id<Watcher> {
    if @opened_by.owner_of(id) == client and @watchers.get(id) is some(watcher) {
      watcher.feed.is_synced
        and watcher.feed.rewatches.is_empty()
        and watcher.feed.position >= count
    }
  }

  @opened_by.members_of(client).all(id => {
    feed = @watchers.at(id).feed
    feed.is_synced and feed.rewatches.is_empty() and feed.position >= count
  })
}

// Returns none if the client has no watchers.
pub fn Registry.rearmost_place(self, client: Id<Client>) -> Int? {
  @opened_by.members_of(client).map(id => @watchers.at(id).feed.place()).min()
}

// Whether this client has a watcher with more than `max_lag` changes left to read.
pub fn Registry.is_lagging(self, client: Id<Client>, max_lag: Int) -> Bool {
  claim result == @has_watcher_behind(client, max_lag)

  @opened_by.members_of(client).any(id => @journal.lag(@watchers.at(id).feed) > max_lag)
}

// Returns the clients that have a watcher with more than `max_lag` changes left to read.
pub fn Registry.lagging_clients(self, max_lag: Int) -> List<Id<Client>> {
  claim every client: Id<Client> { result.has(client) == @has_watcher_behind(client, max_lag) }

  // Naming a client ends its watchers. That never happens to one that only registers, or to one
  // that has been told everything.
  claim every client in result { @clients.has(client) and not @watchers_of(client).is_empty() }
  claim every client in result { max_lag < 0 or not @has_read(client, @change_count()) }

  var lagging = List<Id<Client>>()
  for at, watcher in @watchers.values {
    invariant every id: Id<Watcher> {
      if @opened_by.owner_of(id) is some(client) and @watchers.position_of(id) < at {
        lagging.has(client) or @journal.unread(@watchers.at(id).feed).size <= max_lag
      }
    }

    if @journal.lag(watcher.feed) <= max_lag { continue }
    lagging.push_unique(
      @opened_by.owner_of(@watchers.id_at(at)) else panic("a watcher has a client")
    )
  }

  lagging
}

// Frees the changes that every watcher has read.
pub fn Registry.trim(edit self) {
  var oldest = @journal.end()
  for watcher in @watchers.values { oldest = min(oldest, watcher.feed.position) }

  @journal.forget_before(oldest)
}

// ## Terms for claims

// Whether this client's registration, or its watcher, is the one that has this number.
spec fn Registry.owns_registration(
  self,
  client: Id<Client>,
  id: Id<Registration>,
  number: Int,
) -> Bool {
  @registered_by.owner_of(id) == client and @registrations.get(id)?.number == number
}

spec fn Registry.owns_watcher(self, client: Id<Client>, id: Id<Watcher>, number: Int) -> Bool {
  @opened_by.owner_of(id) == client and @watchers.get(id)?.number == number
}

spec fn Registry.is_out_of_room_for_queries(self, client: Id<Client>) -> Bool {
  @watchers.values.sum(watcher => watcher.feed.rewatches.size) >= max_waiting_queries
    and any id: Id<Watcher> {
      @opened_by.owner_of(id) == client
        and @watchers.get(id) is some(watcher)
        and not watcher.feed.rewatches.is_empty()
    }
}

spec fn Registry.has_watcher_behind(self, client: Id<Client>, max_lag: Int) -> Bool {
  any id: Id<Watcher> {
    @opened_by.owner_of(id) == client
      and @watchers.get(id) is some(watcher)
      and @journal.unread(watcher.feed).size > max_lag
  }
}

spec fn keeps_clients(before: IdMap<Client>, after: IdMap<Client>, leaving: Id<Client>?) -> Bool {
  every id: Id<Client> {
    if before.has(id) and id != leaving { identical(after.get(id), before.get(id)) }
  }
}

spec fn keeps_stories(before: Registry, after: Registry) -> Bool {
  every id: Id<Watcher> {
    if before.watchers.get(id) is some(was) and after.watchers.get(id) is some(now) {
      every change: Change {
        times(after.journal.story(now.feed), change)
          >= times(before.journal.story(was.feed), change)
      }
    }
  }
}

spec fn only_drops_from<T>(
  client: Id<Client>,
  before: Groups<Client, T>,
  after: Groups<Client, T>,
) -> Bool {
  every id: Id<T> {
    after.owner_of(id) == before.owner_of(id)
      or (after.owner_of(id) is none and before.owner_of(id) == client)
  }
}

spec fn has_number(live: IdMap<Registration>, number: Int) -> Bool {
  any id: Id<Registration> { live.has(id) and live.at(id).number == number }
}

// Its client holds exactly the live registrations that match, as they are now. It has been told
// `disappeared` of each one that it ever heard of and that has gone, and the view has forgotten
// them.
spec fn is_up_to_date(view: View, live: IdMap<Registration>) -> Bool {
  every id: Id<Registration> {
    if live.get(id) is some(r) {
      if view.query.matches(r.descriptor) {
        standing(view.told, r.number) is :usable(held) and identical(held, r)
      } else {
        standing(view.told, r.number) is :untold | :set_aside
      }
    }
  }
    and every number: Int {
      has_number(live, number) or standing(view.told, number) is :untold | :forgotten
    }
    and every slot: Int {
      if view.suspended.has(slot) {
        any id: Id<Registration> { live.get(id)?.slot == slot }
      }
    }
}

// The changes are sound, so no two registrations in them share a number. They leave just the live
// registrations, as those are now.
spec fn is_true_account(changes: [Change], live: IdMap<Registration>, last_number: Int) -> Bool {
  is_sound(changes)
    and every id: Id<Registration> {
      if live.has(id) { is_live(changes, live.at(id)) }
    }
    and every number: Int {
      match life(changes, number) {
        :unborn => true
        :live(_) => has_number(live, number)
        :gone => number <= last_number
      }
    }
}

// ## Proofs

proof fn snapshot_is_a_true_account(
  changes: [Change],
  live: IdMap<Registration>,
  last_number: Int,
) {
  require is_snapshot_of(changes, live.values)
  claim is_true_account(changes, live, last_number)

  prove every i in 0..live.values.size { identical(live.values[i], live.at(live.id_at(i))) }
}

proof fn true_account_leaves(changes: [Change], live: IdMap<Registration>, last_number: Int) {
  require is_true_account(changes, live, last_number)
  claim story.leaves(changes, live.values)

  prove every i in 0..live.values.size { identical(live.values[i], live.at(live.id_at(i))) }
}
