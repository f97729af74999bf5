// When clients fall behind: who is waited for, and who is given up on.
//
// Each change is kept until every watcher has read it, so a client that's over `max_lag` changes
// behind loses its watchers. That can happen through no fault of its own, when others make changes
// faster than its turns can deliver them. So before it comes to that, registrations and updates are
// held for it, provided that it's reading and isn't slow.
import idmap { Id }
import ./registry { Client, Registry }
import ./session { Progress }
import ./turn { batch_size, turn_length }

// ## Holding changes

// This allows for a full registry to empty and fill again, twice over.
const default_max_lag = 50_000

// Once changes have been held for this long, one round lets them through.
const max_hold = 1s

pub type Backpressure {
  pub readonly max_lag: Size,
  held_since: MonotonicTime? = none,  // when registrations and updates began to wait
}

pub fn Backpressure.new(max_lag: Size = default_max_lag) -> Backpressure {
  Backpressure { max_lag }
}

// Whether changes have to be held for a client that has just had its turn.
pub fn Backpressure.waits_for(
  self,
  client: Id<Client>,
  progress: Progress,
  pace: Pace,
  registry: Registry,
) -> Bool {
  // One that's `idle` has either caught up, or isn't reading and has a full socket.
  if progress is not :busy or pace.is_slow() { return false }

  // The other half is room for the disappearances, which can't be held.
  registry.is_lagging(client, @max_lag / 2)
}

pub fn Backpressure.is_holding(self) -> Bool { @held_since is not none }

// Whether registrations and updates may be run in the round that's starting.
pub fn Backpressure.allows_changes(self) -> Bool {
  if @held_since is some(at) { Clock.monotonic() - at >= max_hold } else { true }
}

// A hold starts afresh after a round that allowed changes, and lasts while anyone is waited for.
pub fn Backpressure.end_round(edit self, allowed_changes: Bool, is_anyone_waited_for: Bool) {
  if not is_anyone_waited_for {
    @held_since = none
  } else if allowed_changes {
    @held_since = Clock.monotonic()
  }
}

// Returns the clients that are too far behind to keep their watchers.
pub fn Backpressure.laggards(self, registry: Registry) -> List<Id<Client>> {
  registry.lagging_clients(@max_lag)
}

// ## Who is slow
//
// All that a client's turns take is set against how far its rearmost watcher moves. So it makes no
// difference whether the time goes on one query, on many or on writing their notices.

// A turn that fills its output may be brief, but sending that and the next round take about this.
const shortest_turn = 100us

// A client only has a budget while it's behind, so one that has caught up is never slow.
pub type Pace { budget: Budget? = none }

pub fn Pace.new() -> Pace { Pace {} }

pub fn Pace.is_slow(self) -> Bool { @budget is some(budget) and budget.is_overspent() }

// Counts a turn in which the client's watchers didn't all catch up.
pub fn Pace.count_turn(edit self, client: Id<Client>, registry: Registry, took: Duration) {
  watchers = registry.watchers_of(client).size
  place = registry.rearmost_place(client) else panic("a client with no watchers has caught up")
  if edit @budget is some(budget) {
    budget.count_turn(took, place, watchers)
  } else {
    @budget = Budget(place, watchers)
  }
}

pub fn Pace.catch_up(edit self) { @budget = none }

// `place` is where the client's rearmost watcher is. `credit` is the time that the client has been
// allowed and hasn't used.
type Budget { place: Int, credit: Duration }

// What one change may take. A query of a range and two comparisons takes about 0.3 µs.
fn time_per_change(watchers: Size) -> Duration { 10us + watchers * 1us }

// The rearmost watcher only moves once all of the others have had a batch, so a client needs this
// much to start with. Its credit and its debt go no further, so that its past soon ceases to count.
fn max_credit(watchers: Size) -> Duration { batch_size * time_per_change(watchers) }

fn Budget.new(place: Int, watchers: Size) -> Budget {
  Budget { place, credit: max_credit(watchers) }
}

fn Budget.count_turn(edit self, took: Duration, place: Int, watchers: Size) {
  // A new query puts a watcher back. A turn may overrun because the whole process was paused.
  earned = max(place - @place, 0) * time_per_change(watchers)
  spent = took.clamp(shortest_turn, turn_length)
  @credit = (@credit + earned - spent).clamp(-max_credit(watchers), max_credit(watchers))
  @place = place
}

fn Budget.is_overspent(self) -> Bool { @credit < 0s }
