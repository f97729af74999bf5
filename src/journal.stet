// The changes to the registry, in order, and each watcher's place in them.
//
// A change is stored once, however many watchers there are, and each reads it when its client is
// ready. So a slow client holds no copies, and a costly query only delays its own client.
import ./descriptor { Descriptor }
import ./query { Query }

// `number` is what clients know it by, and is never used again.
pub data Entry { number: Int, address: Text, descriptor: Descriptor }

pub type Registration = Frozen<Entry>
pub type Change = appeared(Registration) | disappeared(Registration)

// A position counts every change that there has been. Those before `start` have been forgotten.
pub type Journal {
  changes: List<Change> = [],
  pub readonly start: Size = 0,
  pub readonly last_number: Size = 0,
}

// What one watcher has yet to read: `present`, from its last item back, and then the journal from
// `position` on.
pub type Feed {
  pub readonly query: Query,
  present: List<Change>,
  pub readonly is_synced: Bool = false,
  pub readonly position: Size,
  // all it has read, matching or not
  pub readonly passed: ProofOnly<List<Change>> = proof_only([]),
  // what was there when it was opened
  pub readonly snapshot: ProofOnly<List<Change>>,
}
  // Until `synced`, it reads nothing but its snapshot.
  claim if @is_synced {
    @present.is_empty()
  } else {
    identical(@passed + @present.reversed(), @snapshot)
  }

// `synced` comes once, after the registrations that were there when the feed was opened.
pub type Step = notice(Change) | no_match | synced

pub fn Journal.new() -> Journal { Journal {} }

pub fn Journal.end(self) -> Size { @start + @changes.size }

// Makes a registration, and records that it has appeared.
pub fn Journal.add(edit self, address: Str, take descriptor: Descriptor) -> Registration {
  claim result.number == @last_number and @last_number == old @last_number + 1
  claim every feed: Feed {
    if (old self).holds(feed) {
      @holds(feed) and identical(@story(feed), (old self).story(feed) + [:appeared(result)])
    }
  }

  @last_number += 1
  registration = Frozen.of(Entry { number: @last_number, address, descriptor })
  @changes.push(:appeared(registration))
  registration
}

pub fn Journal.remove(edit self, registration: Registration) {
  claim every feed: Feed {
    if (old self).holds(feed) {
      @holds(feed)
        and identical(@story(feed), (old self).story(feed) + [:disappeared(registration)])
    }
  }

  @changes.push(:disappeared(registration))
}

// `live` is every registration that has been added and not removed.
pub fn Journal.open_feed(self, take query: Query, live: [Registration]) -> Feed {
  claim @holds(result) and result.passed.size == 0
  claim not result.is_synced and identical(result.snapshot, @story(result))
  claim every r: Registration {
    times(@story(result), :appeared(r)) == live.count(each => identical(each, r))
  }

  claim every change in @story(result) { change is :appeared(_) }

  newest_first = live.sorted_by(registration => -registration.number)
  present = newest_first.map(registration => Change.appeared(registration))
  Feed { query, present, position: @end(), snapshot: proof_only(present.reversed()) }
}

// Moves a feed on by one step, or returns none if it has caught up.
pub fn Journal.advance(self, edit feed: Feed) -> Step? {
  proved require @holds(feed)
  claim @holds(feed) and identical(@story(feed), @story(old feed))
  claim is_step(old feed, feed, result)
  claim syncs_once(old feed, feed, result)
  claim if result is none { identical(feed.passed, @story(feed)) }

  if feed.present.pop() is some(change) {
    feed.passed = proof_only(feed.passed + [change])
    return verdict(feed.query, change)
  }

  if not feed.is_synced {
    feed.is_synced = true
    feed.present = []  // Popping emptied it, but kept its memory.
    return :synced
  }

  if feed.position == @end() { return none }
  change = @changes[feed.position - @start]
  feed.position += 1
  feed.passed = proof_only(feed.passed + [change])
  verdict(feed.query, change)
}

// Drops the changes that only a feed before `position` would need.
pub fn Journal.forget_before(edit self, position: Size) {
  require @start <= position <= @end()
  claim every feed: Feed {
    if (old self).holds(feed) and position <= feed.position {
      @holds(feed) and identical(@story(feed), (old self).story(feed))
    }
  }

  @changes.remove_range(0, position - @start)
  @start = position
}

// Neither a descriptor nor a query ever changes, so a registration's two changes get one verdict.
fn verdict(query: Query, change: Change) -> Step {
  if query.matches(change.registration().descriptor) { :notice(change) } else { :no_match }
}

fn Change.registration(self) -> read Registration {
  match self {
    :appeared(registration) | :disappeared(registration) => registration
  }
}

// ## Terms for claims

// The journal still has all that this feed has yet to read.
pub spec fn Journal.holds(self, feed: Feed) -> Bool {
  @start <= feed.position <= @start + @changes.size
}

// The changes since a feed was opened that it has yet to read.
pub spec fn Journal.unread(self, feed: Feed) -> [Change] {
  if @holds(feed) { @changes[feed.position - @start..] } else { [] }
}

// All that a feed has read, and then all that it has yet to read.
pub spec fn Journal.story(self, feed: Feed) -> [Change] {
  feed.passed + feed.present.reversed() + @unread(feed)
}

pub spec fn times(changes: [Change], change: Change) -> Int {
  changes.count(each => identical(each, change))
}

// A step passes at most one change, and is a notice of it exactly when the query matches.
pub spec fn is_step(before: Feed, after: Feed, step: Step?) -> Bool {
  identical(after.query, before.query) and match step {
    some(:notice(change)) => identical(after.passed, before.passed + [change])
      and after.query.matches(change.registration().descriptor)
    some(:no_match) => after.passed.last() is some(change)
      and identical(after.passed, before.passed + [change])
      and not after.query.matches(change.registration().descriptor)
    some(:synced) | none => identical(after.passed, before.passed)
  }
}

// A feed gives `synced` exactly when it hasn't yet and has read all of its snapshot, and it doesn't
// catch up without giving it.
pub spec fn syncs_once(before: Feed, after: Feed, step: Step?) -> Bool {
  identical(after.snapshot, before.snapshot)
    and (step is some(:synced))
      == (not before.is_synced and identical(before.passed, before.snapshot))
    and after.is_synced == (before.is_synced or step is some(:synced))
    and (step is not none or before.is_synced)
}
