// The changes to the registry, in order, and each watcher's place in them.
//
// A change is stored once, however many watchers there are, and each reads it when its client is
// ready. So a slow client holds no copies, and a costly query only delays its own client.
import bitset { BitSet }
import ./descriptor { Descriptor }
import ./query { Query }

// `number` is what clients know it by, and is never used again. `slot` is the least number that no
// other live registration had when it was made, so that a set of slots stays small.
pub data Entry { number: Int, slot: Size, address: Text, descriptor: Descriptor }

// A registration as it was at one time. An update makes a new one, with the same number.
pub type Registration = Frozen<Entry>

pub type Change =
  | appeared(Registration)
  | updated(before: Registration, after: Registration)
  | disappeared(Registration)

// What a watcher is told of a change. One that no longer matches is only named by its number.
pub type Notice =
  | appeared(Registration)
  | changed(Registration)
  | resumed(Registration)
  | suspended(Int)
  | disappeared(Int)

// A position counts every change that there has been. Those before `start` have been forgotten.
pub type Journal {
  changes: List<Change> = [],
  pub readonly start: Size = 0,
  pub readonly last_number: Size = 0,
  slot_count: Size = 0,
  free_slots: BitSet = BitSet.new(),
}

// What one watcher has yet to read: `present`, from its last item back, and then the journal from
// `position` on.
pub type Feed {
  pub readonly query: Query,
  present: List<Registration>,
  pub readonly is_synced: Bool = false,
  pub readonly position: Size,
  // the slots of the registrations that it was told of, and that no longer match
  pub readonly suspended: BitSet = BitSet.new(),
  // all it has read, matching or not
  pub readonly passed: ProofOnly<List<Change>> = proof_only([]),
  // what was there when it was opened
  pub readonly snapshot: ProofOnly<List<Change>>,
}
  // Until `synced`, it reads nothing but its snapshot.
  claim if @is_synced {
    @present.is_empty()
  } else {
    identical(@passed + appearances(@present), @snapshot)
  }

// `synced` comes once, after the registrations that were there when the feed was opened.
pub type Step = notice(Notice) | no_match | synced

pub fn Journal.new() -> Journal { Journal {} }

pub fn Journal.end(self) -> Size { @start + @changes.size }

// Makes a registration, and records that it has appeared.
pub fn Journal.add(edit self, address: Str, take descriptor: Descriptor) -> Registration {
  claim result.number == @last_number and @last_number == old @last_number + 1
  claim every feed: Feed {
    if (old self).holds(feed) {
      @holds(feed) and identical(@story(feed), (old self).story(feed) + [:appeared(result)])
    }
  }

  @last_number += 1
  slot = @free_slots.first_from(0) else @slot_count
  if not @free_slots.remove(slot) { @slot_count += 1 }
  registration = Frozen.of(Entry { number: @last_number, slot, address, descriptor })
  @changes.push(:appeared(registration))
  registration
}

// Returns the registration with its new descriptor, and records the change.
pub fn Journal.update(
  edit self,
  before: Registration,
  take descriptor: Descriptor,
) -> Registration {
  claim every feed: Feed {
    if (old self).holds(feed) {
      @holds(feed) and identical(@story(feed), (old self).story(feed) + [:updated(before, result)])
    }
  }

  after = Frozen.of(Entry {
    number: before.number,
    slot: before.slot,
    address: before.address,
    descriptor,
  })

  @changes.push(:updated(before, after))
  after
}

pub fn Journal.remove(edit self, registration: Registration) {
  claim every feed: Feed {
    if (old self).holds(feed) {
      @holds(feed)
        and identical(@story(feed), (old self).story(feed) + [:disappeared(registration)])
    }
  }

  @free_slots.add(registration.slot)
  @changes.push(:disappeared(registration))
}

// `live` is every registration that has been added and not removed.
pub fn Journal.open_feed(self, take query: Query, live: [Registration]) -> Feed {
  claim @holds(result) and result.passed.size == 0
  claim not result.is_synced and identical(result.snapshot, @story(result))
  claim every r: Registration {
    times(@story(result), :appeared(r)) == live.count(each => identical(each, r))
  }

  claim every change in @story(result) { change is :appeared(_) }

  present = live.sorted_by(registration => -registration.number)
  Feed { query, present, position: @end(), snapshot: proof_only(appearances(present)) }
}

// Moves a feed on by one step, or returns none if it has caught up.
pub fn Journal.advance(self, edit feed: Feed) -> Step? {
  proved require @holds(feed)
  claim @holds(feed) and identical(@story(feed), @story(old feed))
  claim is_step(old feed, feed, result)
  claim syncs_once(old feed, feed, result)
  claim if result is none { identical(feed.passed, @story(feed)) }

  if feed.present.pop() is some(registration) {
    change = Change.appeared(registration)
    feed.passed = proof_only(feed.passed + [change])
    return verdict(feed.query, edit feed.suspended, change)
  }

  if not feed.is_synced {
    feed.is_synced = true
    feed.present = []  // Popping emptied it, but kept its memory.
    return :synced
  }

  if feed.position == @end() { return none }
  change = @changes[feed.position - @start]
  feed.position += 1
  feed.passed = proof_only(feed.passed + [change])
  verdict(feed.query, edit feed.suspended, change)
}

// Drops the changes that only a feed before `position` would need.
pub fn Journal.forget_before(edit self, position: Size) {
  require @start <= position <= @end()
  claim every feed: Feed {
    if (old self).holds(feed) and position <= feed.position {
      @holds(feed) and identical(@story(feed), (old self).story(feed))
    }
  }

  @changes.remove_range(0, position - @start)
  @start = position
}

// A watcher has been told of a registration just when that matches or is suspended. So only the
// suspended ones have to be remembered, and only until they go. A feed reads of that before it
// reads of the next one in the same slot.
fn verdict(query: Query, edit suspended: BitSet, change: Change) -> Step {
  match change {
    :appeared(r) => if query.matches(r.descriptor) { :notice(:appeared(r)) } else { :no_match }
    :updated(before, r) => match (query.matches(before.descriptor), query.matches(r.descriptor)) {
      (false, true) => :notice(if suspended.remove(r.slot) { :resumed(r) } else { :appeared(r) })
      (true, true) => :notice(:changed(r))
      (true, false) => {
        suspended.add(r.slot)
        :notice(:suspended(r.number))
      }
      (false, false) => :no_match
    }
    :disappeared(r) => if suspended.remove(r.slot) or query.matches(r.descriptor) {
      :notice(:disappeared(r.number))
    } else {
      :no_match
    }
  }
}

// ## Terms for claims

// The journal still has all that this feed has yet to read.
pub spec fn Journal.holds(self, feed: Feed) -> Bool {
  @start <= feed.position <= @start + @changes.size
}

// The changes since a feed was opened that it has yet to read.
pub spec fn Journal.unread(self, feed: Feed) -> [Change] {
  if @holds(feed) { @changes[feed.position - @start..] } else { [] }
}

// All that a feed has read, and then all that it has yet to read.
pub spec fn Journal.story(self, feed: Feed) -> [Change] {
  feed.passed + appearances(feed.present) + @unread(feed)
}

spec fn appearances(present: [Registration]) -> [Change] {
  present.reversed().map(registration => Change.appeared(registration))
}

pub spec fn times(changes: [Change], change: Change) -> Int {
  changes.count(each => identical(each, change))
}

// A step passes at most one change, and gives the notice that's due for it, if any.
pub spec fn is_step(before: Feed, after: Feed, step: Step?) -> Bool {
  identical(after.query, before.query) and match step {
    some(:notice(_) | :no_match) => after.passed.last() is some(change)
      and identical(after.passed, before.passed + [change])
      and identical(step, step_due(before, change))
    some(:synced) | none => identical(after.passed, before.passed)
  }
}

spec fn step_due(feed: Feed, change: Change) -> Step {
  match change {
    :appeared(r) if feed.query.matches(r.descriptor) => :notice(:appeared(r))
    :updated(before, r) if feed.query.matches(before.descriptor) =>
      :notice(if feed.query.matches(r.descriptor) { :changed(r) } else { :suspended(r.number) })
    :updated(_, r) if feed.query.matches(r.descriptor) =>
      :notice(if feed.suspended.has(r.slot) { :resumed(r) } else { :appeared(r) })
    :disappeared(r) if feed.query.matches(r.descriptor) or feed.suspended.has(r.slot) =>
      :notice(:disappeared(r.number))
    else => :no_match
  }
}

// A feed gives `synced` exactly when it hasn't yet and has read all of its snapshot, and it doesn't
// catch up without giving it.
pub spec fn syncs_once(before: Feed, after: Feed, step: Step?) -> Bool {
  identical(after.snapshot, before.snapshot)
    and (step is some(:synced))
      == (not before.is_synced and identical(before.passed, before.snapshot))
    and after.is_synced == (before.is_synced or step is some(:synced))
    and (step is not none or before.is_synced)
}
