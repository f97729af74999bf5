// The changes to the registry, in order, and each watcher's place in them.
//
// A change is stored once, however many watchers there are, and each reads it when its client is
// ready. So a slow client holds no copies, and a costly query only delays its own client.
import ./descriptor { Descriptor }
import ./query { Query }

// `number` is what clients know it by, and is never used again.
pub data Entry { number: Int, address: Text, descriptor: Descriptor }

pub type Registration = Frozen<Entry>
pub type Change = appeared(Registration) | disappeared(Registration)

// A position counts every change that there has been. Those before `start` have been forgotten.
pub type Journal { changes: List<Change> = [], pub readonly start: Int = 0, last_number: Int = 0 }

// What one watcher has yet to read: `present`, from its last item back, and then the journal from
// `position` on.
pub type Feed {
  pub readonly query: Query,
  present: List<Registration>,
  is_synced: Bool = false,
  pub readonly position: Int,
}

// `synced` comes once, after the registrations that were there when the feed was opened.
pub type Step = notice(Change) | no_match | synced

pub fn Journal.new() -> Journal { Journal {} }

pub fn Journal.end(self) -> Int { @start + @changes.size }

// Makes a registration, and records that it has appeared.
pub fn Journal.add(edit self, address: Str, take descriptor: Descriptor) -> Registration {
  @last_number += 1
  registration = Frozen.of(Entry { number: @last_number, address, descriptor })
  @changes.push(:appeared(registration))
  registration
}

pub fn Journal.remove(edit self, take registration: Registration) {
  @changes.push(:disappeared(registration))
}

// `live` is every registration that has been added and not removed.
pub fn Journal.open_feed(self, take query: Query, live: [Registration]) -> Feed {
  present = live.sorted_by(registration => -registration.number)
  Feed { query, present, position: @end() }
}

// Moves a feed on by one step, or returns none if it has caught up.
pub fn Journal.advance(self, edit feed: Feed) -> Step? {
  if feed.present.pop() is some(registration) { return feed.judge(:appeared(registration)) }
  if not feed.is_synced {
    feed.is_synced = true
    feed.present = []  // Popping emptied it, but kept its memory.
    return :synced
  }

  if feed.position == @end() { return none }
  change = @changes[feed.position - @start]
  feed.position += 1
  feed.judge(change)
}

// No feed may still need the changes that this drops.
pub fn Journal.forget_before(edit self, position: Int) {
  require @start <= position <= @end()

  @changes.remove_range(0, position - @start)
  @start = position
}

// Neither a descriptor nor a query ever changes, so a registration's two changes get one verdict.
fn Feed.judge(self, change: Change) -> Step {
  if @query.matches(change.registration().descriptor) { :notice(change) } else { :no_match }
}

fn Change.registration(self) -> read Registration {
  match self {
    :appeared(registration) | :disappeared(registration) => registration
  }
}
