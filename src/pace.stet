// Whether a client that's behind gets through the changes quickly enough to be waited for.
//
// All that its turns take is set against how far its rearmost watcher moves. So it makes no
// difference whether the time goes on one query, on many or on writing their notices.
import ./turn { batch_size, turn_length }

// A turn that fills its output may be brief, but sending that and the next round take about this.
const shortest_turn = 100us

// `credit` is the time that the client has been allowed and hasn't used.
pub type Pace { place: Int, credit: Duration }

// What one change may take. A query of a range and two comparisons takes about 0.3 µs.
fn time_per_change(watchers: Size) -> Duration { 10us + watchers * 1us }

// The rearmost watcher only moves once all of the others have had a batch, so a client needs this
// much to start with. Its credit and its debt go no further, so that its past soon ceases to count.
fn max_credit(watchers: Size) -> Duration { batch_size * time_per_change(watchers) }

// `place` is where the client's rearmost watcher is.
pub fn Pace.new(place: Int, watchers: Size) -> Pace { Pace { place, credit: max_credit(watchers) } }

pub fn Pace.count_turn(edit self, took: Duration, place: Int, watchers: Size) {
  // A new query puts a watcher back. A turn may overrun because the whole process was paused.
  earned = max(place - @place, 0) * time_per_change(watchers)
  spent = took.clamp(shortest_turn, turn_length)
  @credit = (@credit + earned - spent).clamp(-max_credit(watchers), max_credit(watchers))
  @place = place
}

pub fn Pace.is_slow(self) -> Bool { @credit < 0s }
