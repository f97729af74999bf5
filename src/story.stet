// Terms for claims: what a run of changes says about a registration, and what a run of notices
// tells a client. Nothing here is built into the program.
import ./journal { Change, Notice, Registration }

// ## Changes

pub spec type Life = unborn | live(Registration) | gone

// What these changes leave of the registration with this number.
pub spec fn life(changes: [Change], number: Int) -> Life {
  claim if result is :live(r) { r.number == number }

  last = changes.last() else return :unborn
  if changed_number(last) == number {
    life_after(last)
  } else {
    life(changes[..changes.size - 1], number)
  }
}

pub spec fn changed_number(change: Change) -> Int {
  match change {
    :appeared(r) | :updated(_, r) | :disappeared(r) => r.number
  }
}

pub spec fn life_after(change: Change) -> Life {
  match change {
    :appeared(r) | :updated(_, r) => :live(r)
    :disappeared(_) => :gone
  }
}

pub spec fn is_live(changes: [Change], r: Registration) -> Bool {
  life(changes, r.number) is :live(current) and identical(current, r)
}

// Each registration appears once, in a free slot. Each later change starts from where the last one
// left it, and none follows its disappearance.
pub spec fn is_sound(changes: [Change]) -> Bool {
  last = changes.last() else return true
  is_sound(changes[..changes.size - 1]) and may_follow(changes[..changes.size - 1], last)
}

pub spec fn may_follow(changes: [Change], change: Change) -> Bool {
  match change {
    :appeared(r) => life(changes, r.number) is :unborn and not is_occupied(changes, r.slot)
    :updated(before, r) =>
      is_live(changes, before) and r.number == before.number and r.slot == before.slot
    :disappeared(r) => is_live(changes, r)
  }
}

pub spec fn is_occupied(changes: [Change], slot: Int) -> Bool {
  any number: Int { life(changes, number) is :live(r) and r.slot == slot }
}

pub spec fn appearances(registrations: [Registration]) -> [Change] {
  registrations.map(r => Change.appeared(r))
}

pub proof fn one_more_change(changes: [Change], change: Change) {
  claim is_sound(changes + [change]) == (is_sound(changes) and may_follow(changes, change))
  claim every number: Int {
    identical(
      life(changes + [change], number),
      if changed_number(change) == number { life_after(change) } else { life(changes, number) },
    )
  }
}

pub proof fn start_is_sound(start: [Change], rest: [Change]) {
  require is_sound(start + rest)
  claim is_sound(start)
  claim every number: Int {
    if life(start, number) is :gone { life(start + rest, number) is :gone }
  }

  if not rest.is_empty() { start_is_sound(start, rest[..rest.size - 1]) }
}

pub spec fn has_distinct_slots(changes: [Change]) -> Bool {
  every a: Int, b: Int {
    if a != b and life(changes, a) is :live(x) and life(changes, b) is :live(y) { x.slot != y.slot }
  }
}

pub proof fn slots_differ(changes: [Change]) {
  require is_sound(changes)
  claim has_distinct_slots(changes)

  if not changes.is_empty() { slots_differ(changes[..changes.size - 1]) }
}

pub spec fn are_distinct(live: [Registration]) -> Bool {
  every i in 0..live.size {
    every j in 0..live.size {
      i == j or (live[i].number != live[j].number and live[i].slot != live[j].slot)
    }
  }
}

pub spec fn is_newest_first(live: [Registration]) -> Bool {
  every i in 0..live.size {
    every j in 0..i { live[j].number > live[i].number }
  }
}

pub spec fn lists(live: [Registration], number: Int) -> Bool {
  any r in live { r.number == number }
}

// The changes leave each of `live` as it is there, and no other registration.
pub spec fn leaves(changes: [Change], live: [Registration]) -> Bool {
  every r in live { is_live(changes, r) } and every number: Int {
    if life(changes, number) is :live(_) { lists(live, number) }
  }
}

// The changes are one appearance of each of `live`, and nothing else.
pub spec fn is_snapshot_of(changes: [Change], live: [Registration]) -> Bool {
  is_sound(changes)
    and changes.all(change => change is :appeared(_))
    and every r in live { is_live(changes, r) }
    and every number: Int {
      life(changes, number) is :unborn or any r in live { r.number == number }
    }
}

pub proof fn appearances_are_a_snapshot(live: [Registration]) {
  require are_distinct(live)
  claim is_snapshot_of(appearances(live), live)

  if not live.is_empty() { appearances_are_a_snapshot(live[..live.size - 1]) }
}

// ## Notices

// What a client makes of one registration, if it follows its notices as README.md says to.
pub spec type Standing = untold | usable(Registration) | set_aside | forgotten

pub spec fn standing(told: [Notice], number: Int) -> Standing {
  claim (result is :untold) == told.all(notice => told_number(notice) != number)

  last = told.last() else return :untold
  if told_number(last) == number {
    standing_after(last)
  } else {
    standing(told[..told.size - 1], number)
  }
}

pub spec fn told_number(notice: Notice) -> Int {
  match notice {
    :appeared(r) | :changed(r) | :resumed(r) => r.number
    :suspended(number) | :disappeared(number) => number
  }
}

pub spec fn standing_after(notice: Notice) -> Standing {
  match notice {
    :appeared(r) | :changed(r) | :resumed(r) => :usable(r)
    :suspended(_) => :set_aside
    :disappeared(_) => :forgotten
  }
}

// `appeared` comes first and only then, and nothing follows `disappeared`. In between, `changed`
// and `suspended` are about a service that the client holds, and `resumed` about one that it
// set aside.
pub spec fn may_be_told(told: [Notice], notice: Notice) -> Bool {
  match standing(told, told_number(notice)) {
    :untold => notice is :appeared(_)
    :usable(_) => notice is :changed(_) | :suspended(_) | :disappeared(_)
    :set_aside => notice is :resumed(_) | :disappeared(_)
    :forgotten => false
  }
}

pub proof fn one_more_notice(told: [Notice], notice: Notice) {
  claim every number: Int {
    identical(
      standing(told + [notice], number),
      if told_number(notice) == number { standing_after(notice) } else { standing(told, number) },
    )
  }
}
