// What one watcher is told of each change.
import bitset { BitSet }
import ./journal { Change, Notice, Registration, Step }
import ./query { Query }
import ./story { Life, Standing, is_occupied, is_sound, life, may_be_told, standing }

// A watcher has been told of a registration just when that matches or is suspended. So only the
// suspended ones have to be remembered, and only until they go. It reads of that before it reads of
// the next one in the same slot.
pub type View {
  pub readonly query: Query,
  // the slots of the registrations that it was told of, and that no longer match
  pub readonly suspended: BitSet = BitSet.new(),
  // all it has read, matching or not
  pub readonly passed: ProofOnly<List<Change>> = proof_only([]),
  // all the notices that it has given
  pub readonly told: ProofOnly<List<Notice>> = proof_only([]),
}
  // Its client's idea of each registration agrees with the changes that it has read.
  claim if is_sound(@passed) {
    every number: Int {
      agrees(@query, @suspended, life(@passed, number), standing(@told, number))
    }
  }

  // It remembers nothing of a registration that has gone.
  claim if is_sound(@passed) {
    every slot: Int {
      if @suspended.has(slot) { is_occupied(@passed, slot) }
    }
  }

pub fn View.new(take query: Query) -> View { View { query } }

// Reads the next change.
pub fn View.pass(edit self, change: Change) -> Step {
  claim passes(old self, self, change, result)
  claim if is_sound(@passed) and result is :notice(notice) { may_be_told(old @told, notice) }

  proof story.one_more_change(@passed, change)
  prove if is_sound(@passed) { story.has_distinct_slots(@passed) } by {
    story.slots_differ(@passed)
  }

  @passed = proof_only(@passed + [change])
  notice = notice_for(@query, edit @suspended, change) else return :no_match
  proof story.one_more_notice(@told, notice)
  @told = proof_only(@told + [notice])
  :notice(notice)
}

fn notice_for(query: Query, edit suspended: BitSet, change: Change) -> Notice? {
  match change {
    :appeared(r) => if query.matches(r.descriptor) { :appeared(r) } else { none }
    :updated(before, r) => match (query.matches(before.descriptor), query.matches(r.descriptor)) {
      (false, true) => if suspended.remove(r.slot) { :resumed(r) } else { :appeared(r) }
      (true, true) => :changed(r)
      (true, false) => {
        suspended.add(r.slot)
        :suspended(r.number)
      }
      (false, false) => none
    }
    :disappeared(r) => if suspended.remove(r.slot) or query.matches(r.descriptor) {
      :disappeared(r.number)
    } else {
      none
    }
  }
}

// ## Terms for claims

pub spec fn agrees(query: Query, suspended: BitSet, actual: Life, believed: Standing) -> Bool {
  match (actual, believed) {
    (:unborn, :untold) | (:gone, :untold | :forgotten) => true
    (:live(r), :usable(held)) =>
      identical(held, r) and query.matches(r.descriptor) and not suspended.has(r.slot)
    (:live(r), :set_aside) => not query.matches(r.descriptor) and suspended.has(r.slot)
    (:live(r), :untold) => not query.matches(r.descriptor) and not suspended.has(r.slot)
    else => false
  }
}

// A view has read just this change, and has given the notice that's due for it, if any.
pub spec fn passes(before: View, after: View, change: Change, step: Step) -> Bool {
  identical(after.query, before.query)
    and identical(after.passed, before.passed + [change])
    and (not is_sound(after.passed) or identical(step, step_due(before.query, before.told, change)))
    and match step {
      :notice(notice) => identical(after.told, before.told + [notice])
      :no_match => identical(after.told, before.told)
      :synced => false
    }
}

spec fn step_due(query: Query, told: [Notice], change: Change) -> Step {
  was_told = standing(told, story.changed_number(change)) is not :untold
  match change {
    :appeared(r) if query.matches(r.descriptor) => :notice(:appeared(r))
    :updated(before, r) if query.matches(before.descriptor) =>
      :notice(if query.matches(r.descriptor) { :changed(r) } else { :suspended(r.number) })
    :updated(_, r) if query.matches(r.descriptor) =>
      :notice(if was_told { :resumed(r) } else { :appeared(r) })
    :disappeared(r) if was_told => :notice(:disappeared(r.number))
    else => :no_match
  }
}
