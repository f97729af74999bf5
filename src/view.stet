// What one watcher is told of each change, and of each new query.
import bitset { BitSet }
import ./journal { Change, Notice, Registration, Step }
import ./query { Query }
import ./story {
  Life, Standing, is_live, is_newest_first, is_occupied, is_sound, leaves, lists, life, may_be_told,
  standing,
}

// A watcher's query, and what it has to remember in order to choose its notices.
//
// A watcher has been told of a live registration exactly when that registration matches or is
// suspended. The query says which ones match, so only the suspended ones are remembered, by their
// slots. A slot is reused once its registration has gone, but the two can't be confused: a watcher
// reads the changes in order, so it clears the slot at the old one's disappearance, before it comes
// to the new one's appearance.
pub type View {
  pub readonly query: Query,
  // After a `rewatch`, the registrations that have yet to be tried on both the old query and the
  // new. The oldest is at the end, and is tried first.
  pub readonly uncompared: List<Registration> = [],
  // The query that a `rewatch` replaced, until `uncompared` is empty. `Frozen` puts it behind a
  // pointer, which keeps a View small. That matters since every round visits every watcher.
  pub readonly old_query: Frozen<Query>? = none,
  // the slots of the registrations that it was told of, and that no longer match
  pub readonly suspended: BitSet = BitSet.new(),
  // all it has read, matching or not
  pub readonly passed: ProofOnly<List<Change>> = proof_only([]),
  // all the notices that it has given
  pub readonly told: ProofOnly<List<Notice>> = proof_only([]),
}
  // Its client's idea of each registration agrees with the changes that it has read.
  claim if is_sound(@passed) {
    every number: Int {
      if @old_query is some(query) and lists(@uncompared, number) {
        agrees(query, @suspended, life(@passed, number), standing(@told, number))
      } else {
        agrees(@query, @suspended, life(@passed, number), standing(@told, number))
      }
    }
  }

  claim (@old_query is none) == @uncompared.is_empty() and is_newest_first(@uncompared)
  claim every r in @uncompared { is_live(@passed, r) }

  // It remembers nothing of a registration that has gone.
  claim if is_sound(@passed) {
    every slot: Int {
      if @suspended.has(slot) { is_occupied(@passed, slot) }
    }
  }

pub fn View.new(take query: Query) -> View { View { query } }

// Reads the next change.
pub fn View.pass(edit self, change: Change) -> Step {
  proved require @uncompared.is_empty()
  claim passes(old self, self, change, result)
  claim if is_sound(@passed) and result is :notice(notice) { may_be_told(old @told, notice) }

  proof story.one_more_change(@passed, change)
  prove if is_sound(@passed) { story.has_distinct_slots(@passed) } by {
    story.slots_differ(@passed)
  }

  @passed = proof_only(@passed + [change])
  notice = notice_for(@query, edit @suspended, change) else return :no_match
  proof story.one_more_notice(@told, notice)
  @told = proof_only(@told + [notice])
  :notice(notice)
}

fn notice_for(query: Query, edit suspended: BitSet, change: Change) -> Notice? {
  match change {
    :appeared(r) => if query.matches(r.descriptor) { :appeared(r) } else { none }
    :updated(before, r) => match (query.matches(before.descriptor), query.matches(r.descriptor)) {
      (false, true) => start_matching(edit suspended, r)
      (true, true) => :changed(r)
      (true, false) => stop_matching(edit suspended, r)
      (false, false) => none
    }
    :disappeared(r) => if suspended.remove(r.slot) or query.matches(r.descriptor) {
      :disappeared(r.number)
    } else {
      none
    }
  }
}

// Takes a new query, which has to be compared with the old one before another change is read.
pub fn View.replace_query(edit self, take query: Query, take live: List<Registration>) {
  proved require @uncompared.is_empty() and leaves(@passed, live) and is_newest_first(live)
  claim replaces(old self, self, old query)

  replaced = replace(edit @query, query)
  if not live.is_empty() { @old_query = Frozen.of(replaced) }
  @uncompared = live
}

// Tries the old query and the new on one more registration, or returns none if there are no more.
pub fn View.compare_next(edit self) -> Step? {
  claim match result {
    some(step) => compares(old self, self, step)
    none => @uncompared.is_empty() and identical(self, old self)
  }

  claim if is_sound(@passed) and result is some(:notice(notice)) { may_be_told(old @told, notice) }

  prove if is_sound(@passed) { story.has_distinct_slots(@passed) } by {
    story.slots_differ(@passed)
  }

  old_query = try @old_query
  r = @uncompared.pop() else panic("the old query is cleared with the last of them")
  did_match = old_query.matches(r.descriptor)
  if @uncompared.is_empty() {
    @old_query = none
    @uncompared = []  // Popping emptied it, but kept its memory.
  }

  notice = match (did_match, @query.matches(r.descriptor)) {
    (false, true) => start_matching(edit @suspended, r)
    (true, false) => stop_matching(edit @suspended, r)
    (true, true) | (false, false) => return :no_match
  }

  @told = proof_only(@told + [notice])
  :notice(notice)
}

// A registration only ever appears once, whether it's an update or a new query that brings it back.
fn start_matching(edit suspended: BitSet, r: Registration) -> Notice {
  if suspended.remove(r.slot) { :resumed(r) } else { :appeared(r) }
}

fn stop_matching(edit suspended: BitSet, r: Registration) -> Notice {
  suspended.add(r.slot)
  :suspended(r.number)
}

// ## Terms for claims

pub spec fn agrees(query: Query, suspended: BitSet, actual: Life, believed: Standing) -> Bool {
  match (actual, believed) {
    (:unborn, :untold) | (:gone, :untold | :forgotten) => true
    (:live(r), :usable(held)) =>
      identical(held, r) and query.matches(r.descriptor) and not suspended.has(r.slot)
    (:live(r), :set_aside) => not query.matches(r.descriptor) and suspended.has(r.slot)
    (:live(r), :untold) => not query.matches(r.descriptor) and not suspended.has(r.slot)
    else => false
  }
}

// A view has read just this change, and has given the notice that's due for it, if any.
pub spec fn passes(before: View, after: View, change: Change, step: Step) -> Bool {
  identical(after.query, before.query)
    and after.uncompared.is_empty()
    and identical(after.passed, before.passed + [change])
    and (not is_sound(after.passed) or identical(step, step_due(before.query, before.told, change)))
    and records(before, after, step)
}

spec fn records(before: View, after: View, step: Step) -> Bool {
  match step {
    :notice(notice) => identical(after.told, before.told + [notice])
    :no_match => identical(after.told, before.told)
    :synced | :rewatching => false
  }
}

spec fn step_due(query: Query, told: [Notice], change: Change) -> Step {
  was_told = standing(told, story.changed_number(change)) is not :untold
  match change {
    :appeared(r) if query.matches(r.descriptor) => :notice(:appeared(r))
    :updated(before, r) if query.matches(before.descriptor) =>
      :notice(if query.matches(r.descriptor) { :changed(r) } else { :suspended(r.number) })
    :updated(_, r) if query.matches(r.descriptor) =>
      :notice(if was_told { :resumed(r) } else { :appeared(r) })
    :disappeared(r) if was_told => :notice(:disappeared(r.number))
    else => :no_match
  }
}

// A view has taken this query, and has yet to compare each live registration, oldest first.
pub spec fn replaces(before: View, after: View, query: Query) -> Bool {
  identical(after.query, query)
    and (after.uncompared.is_empty()
      or (after.old_query is some(kept) and identical(kept, before.query)))
    and leaves(after.passed, after.uncompared)
    and is_newest_first(after.uncompared)
    and identical(after.passed, before.passed)
    and identical(after.told, before.told)
}

// A view has compared just its next registration, and has given the difference, if there is one.
pub spec fn compares(before: View, after: View, step: Step) -> Bool {
  before.uncompared.last() is some(r)
    and before.old_query is some(old_query)
    and identical(after.uncompared + [r], before.uncompared)
    and (after.uncompared.is_empty() or identical(after.old_query, before.old_query))
    and identical(after.query, before.query)
    and identical(after.passed, before.passed)
    and (not is_sound(after.passed)
      or identical(step, difference_due(old_query, before.query, before.told, r)))
    and records(before, after, step)
}

spec fn difference_due(old_query: Query, query: Query, told: [Notice], r: Registration) -> Step {
  if old_query.matches(r.descriptor) == query.matches(r.descriptor) { return :no_match }
  if old_query.matches(r.descriptor) { return :notice(:suspended(r.number)) }
  :notice(if standing(told, r.number) is :untold { :appeared(r) } else { :resumed(r) })
}
