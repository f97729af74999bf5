// The changes to the registry, in order, and each watcher's place in them.
//
// A change is stored once, however many watchers there are, and each reads it when its client is
// ready. So a slow client holds no copies, and a costly query only delays its own client.
import bitset { BitSet }
import ./descriptor { Descriptor }
import ./query { Query }
import ./story {
  appearances, are_distinct, is_newest_first, is_snapshot_of, is_sound, leaves, life,
}
import ./view { View }

// `number` is what clients know it by, and is never used again. `slot` is the least number that no
// other live registration had when it was made, so that a set of slots stays small.
pub data Entry { number: Int, slot: Size, address: Text, descriptor: Descriptor }

// A registration as it was at one time. An update makes a new one, with the same number.
pub type Registration = Frozen<Entry>

pub type Change =
  | appeared(Registration)
  | updated(before: Registration, after: Registration)
  | disappeared(Registration)

// What a watcher is told of a change. One that no longer matches is only named by its number.
pub type Notice =
  | appeared(Registration)
  | changed(Registration)
  | resumed(Registration)
  | suspended(Int)
  | disappeared(Int)

// A position counts every change that there has been. Those before `start` have been forgotten.
pub type Journal {
  changes: List<Change> = [],
  pub readonly start: Size = 0,
  pub readonly last_number: Size = 0,
  slot_count: Size = 0,
  free_slots: BitSet = BitSet.new(),
}
  claim every slot: Int {
    if @free_slots.has(slot) { slot < @slot_count }
  }

// A query that takes over once its feed has read the changes before `position`.
pub data Rewatch { position: Size, query: Query }

// What one watcher has yet to read: `present`, from its last item back, and then the journal from
// `position` on. Each of `rewatches` puts its differences, and a `synced`, at its place in that.
pub type Feed {
  pub readonly view: View,
  present: List<Registration>,
  pub readonly is_synced: Bool = false,
  pub readonly position: Size,
  pub readonly rewatches: List<Rewatch> = [],
  // what was there when it was opened, or all that came before its current query
  pub readonly snapshot: ProofOnly<List<Change>>,
}
  // Until `synced`, it reads nothing but its snapshot.
  claim if @is_synced {
    @present.is_empty() and @view.uncompared.is_empty()
  } else {
    identical(@view.passed + appearances(@present.reversed()), @snapshot)
  }
  claim @present.is_empty() or @view.uncompared.is_empty()

  // It never reads past a new query's place, and takes them in order.
  claim every i, rewatch in @rewatches {
    @position <= rewatch.position and every j in 0..i { @rewatches[j].position <= rewatch.position }
  }

// `synced` comes once for each query. That's after the registrations that were there when the feed
// was opened, or after `rewatching` and the differences.
pub type Step = notice(Notice) | no_match | rewatching | synced

// The query that it was last given, which it may not have reached yet.
pub fn Feed.latest_query(self) -> read Query {
  if @rewatches.last() is some(rewatch) { rewatch.query } else { @view.query }
}

// Its position, less the registrations that it has to get through before it reads on from there.
pub fn Feed.place(self) -> Int { @position - @present.size - @view.uncompared.size }

pub fn Journal.new() -> Journal { Journal {} }

pub fn Journal.end(self) -> Size { @start + @changes.size }

// How many changes a feed has left to read.
pub fn Journal.lag(self, feed: Feed) -> Int { @end() - feed.position }

// Makes a registration, and records that it has appeared.
pub fn Journal.add(edit self, address: Str, take descriptor: Descriptor) -> Registration {
  claim result.number == @last_number and @last_number == old @last_number + 1
  claim not (old self).is_taken(result.slot)
  claim every slot: Size {
    @is_taken(slot) == ((old self).is_taken(slot) or slot == result.slot)
  }

  claim every feed: Feed {
    if (old self).holds(feed) {
      @holds(feed) and identical(@story(feed), (old self).story(feed) + [:appeared(result)])
    }
  }

  @last_number += 1
  slot = @free_slots.first_from(0) else @slot_count
  if not @free_slots.remove(slot) { @slot_count += 1 }
  registration = Frozen.of(Entry { number: @last_number, slot, address, descriptor })
  @changes.push(:appeared(registration))
  registration
}

// Returns the registration with its new descriptor, and records the change.
pub fn Journal.update(
  edit self,
  before: Registration,
  take descriptor: Descriptor,
) -> Registration {
  claim every feed: Feed {
    if (old self).holds(feed) {
      @holds(feed) and identical(@story(feed), (old self).story(feed) + [:updated(before, result)])
    }
  }

  after = Frozen.of(Entry {
    number: before.number,
    slot: before.slot,
    address: before.address,
    descriptor,
  })

  @changes.push(:updated(before, after))
  after
}

pub fn Journal.remove(edit self, registration: Registration) {
  proved require @is_taken(registration.slot)
  claim every slot: Size {
    @is_taken(slot) == ((old self).is_taken(slot) and slot != registration.slot)
  }

  claim every feed: Feed {
    if (old self).holds(feed) {
      @holds(feed)
        and identical(@story(feed), (old self).story(feed) + [:disappeared(registration)])
    }
  }

  @free_slots.add(registration.slot)
  @changes.push(:disappeared(registration))
}

// `live` is every registration that has been added and not removed.
pub fn Journal.open_feed(self, take query: Query, live: [Registration]) -> Feed {
  proved require are_distinct(live)
  claim @holds(result) and result.view.passed.size == 0 and result.view.told.size == 0
  claim not result.is_synced and identical(result.snapshot, @story(result))
  claim is_snapshot_of(result.snapshot, live) and result.rewatches.is_empty()

  present = live.sorted_by(registration => -registration.number)
  proof story.appearances_are_a_snapshot(present.reversed())
  spec snapshot = appearances(present.reversed())
  Feed { view: View(query), present, position: @end(), snapshot: proof_only(snapshot) }
}

// Has a feed change to this query, once it has read the changes that there have been so far.
pub fn Journal.rewatch(self, edit feed: Feed, take query: Query) {
  proved require @holds(feed)
  claim @holds(feed) and identical(@story(feed), @story(old feed))
  claim adds_rewatch(old feed, feed, @end(), old query)

  feed.rewatches.push(Rewatch { position: @end(), query })
}

// Moves a feed on by one step, or returns none if it has caught up. `live` is every registration
// that has been added and not removed.
pub fn Journal.advance(self, edit feed: Feed, live: [Registration]) -> Step? {
  proved require @holds(feed) and is_sound(@story(feed)) and leaves(@story(feed), live)
  claim @holds(feed) and identical(@story(feed), @story(old feed))
  claim is_step(old feed, feed, result)
  claim syncs_once(old feed, feed, result)
  claim if result is none {
    identical(feed.view.passed, @story(feed)) and feed.rewatches.is_empty()
  }

  if feed.present.pop() is some(registration) { return feed.view.pass(:appeared(registration)) }

  if not feed.is_synced {
    if feed.view.compare_next() is some(step) { return step }
    feed.is_synced = true
    feed.present = []  // Popping emptied it, but kept its memory.
    return :synced
  }

  if feed.rewatches.first()?.position == feed.position {
    next = feed.rewatches.remove(0)
    feed.rewatches.shrink_to_fit()
    then = undo(@changes[feed.position - @start..], live, feed.view.passed)
    feed.view.replace_query(next.query, then)
    feed.snapshot = feed.view.passed
    feed.is_synced = false
    return :rewatching
  }

  if feed.position == @end() { return none }
  change = @changes[feed.position - @start]
  feed.position += 1
  feed.view.pass(change)
}

// Returns the registrations as they were before the latest changes, newest first. Working that out
// when it's needed spares a feed a list of them for each query that it has yet to reach.
fn undo(
  latest: [Change],
  live: [Registration],
  earlier: ProofOnly<List<Change>>,
) -> List<Registration> {
  proved require is_sound(earlier + latest) and leaves(earlier + latest, live)
  claim leaves(earlier, result) and is_newest_first(result)

  var by_number = Map.of(live, r => (r.number, r))
  for at, change in reverse latest {
    invariant is_sound(earlier + latest[..at])
    invariant every number: Int {
      match life(earlier + latest[..at], number) {
        :live(r) => identical(by_number.get(number), r)
        :unborn | :gone => not by_number.has(number)
      }
    }

    proof story.one_more_change(earlier + latest[..at], change)
    match change {
      :appeared(r) => by_number.swap_remove(r.number)
      :updated(before, _) | :disappeared(before) => by_number[before.number] = before
    }
  }

  by_number.values().sorted_by(r => -r.number)
}

// Drops the changes that only a feed before `position` would need.
pub fn Journal.forget_before(edit self, position: Size) {
  require @start <= position <= @end()
  claim every feed: Feed {
    if (old self).holds(feed) and position <= feed.position {
      @holds(feed) and identical(@story(feed), (old self).story(feed))
    }
  }

  @changes.remove_range(0, position - @start)
  @start = position
}

// ## Terms for claims

pub spec fn Journal.is_taken(self, slot: Size) -> Bool {
  slot < @slot_count and not @free_slots.has(slot)
}

// The journal still has all that this feed has yet to read.
pub spec fn Journal.holds(self, feed: Feed) -> Bool {
  @start <= feed.position <= @start + @changes.size
    and every rewatch in feed.rewatches { rewatch.position <= @start + @changes.size }
}

// The changes since a feed was opened that it has yet to read.
pub spec fn Journal.unread(self, feed: Feed) -> [Change] {
  if @holds(feed) { @changes[feed.position - @start..] } else { [] }
}

// All that a feed has read, and then all that it has yet to read.
pub spec fn Journal.story(self, feed: Feed) -> [Change] {
  feed.view.passed + appearances(feed.present.reversed()) + @unread(feed)
}

pub spec fn times(changes: [Change], change: Change) -> Int {
  changes.count(each => identical(each, change))
}

// A feed has one more query to reach, after any others, and is otherwise as it was.
pub spec fn adds_rewatch(before: Feed, after: Feed, position: Int, query: Query) -> Bool {
  after.rewatches.last() is some(added)
    and added.position == position
    and identical(added.query, query)
    and identical(after.rewatches, before.rewatches + [added])
    and identical(after.view, before.view)
    and identical(after.snapshot, before.snapshot)
    and after.position == before.position
    and after.is_synced == before.is_synced
}

// A step takes the next query at its place, or compares one registration, or passes one change. It
// gives the notice that's due for that, if any.
pub spec fn is_step(before: Feed, after: Feed, step: Step?) -> Bool {
  (step is some(:rewatching) or identical(after.rewatches, before.rewatches)) and match step {
    some(:synced) | none => identical(after.view, before.view)
    some(:rewatching) => before.rewatches.first() is some(next)
      and identical(after.rewatches, before.rewatches[1..])
      and before.position == next.position
      and after.position == next.position
      and view.replaces(before.view, after.view, next.query)
    some(given) if before.view.uncompared.is_empty() => after.view.passed.last() is some(change)
      and view.passes(before.view, after.view, change, given)
    some(given) => view.compares(before.view, after.view, given)
  }
}

// A feed gives `synced` exactly when it hasn't yet for this query, and has read all of its snapshot
// and its differences. It neither catches up nor takes another query without giving it.
pub spec fn syncs_once(before: Feed, after: Feed, step: Step?) -> Bool {
  if step is some(:rewatching) {
    return before.is_synced and not after.is_synced and identical(after.snapshot, after.view.passed)
  }

  identical(after.snapshot, before.snapshot)
    and (step is some(:synced))
      == (not before.is_synced
        and identical(before.view.passed, before.snapshot)
        and before.view.uncompared.is_empty())
    and after.is_synced == (before.is_synced or step is some(:synced))
    and (step is not none or before.is_synced)
}
