// Where a container has been, worked out from what staff recorded. Events can be entered late and
// in any order, and every list of them has a meaning, even one that a route would now refuse.
import json { Json }
import sql { Row }
import ./period { Period }
import ./place { LocationId }
import ./stock { Condition }

part proofs/history

pub type ContainerId = distinct Int
pub ContainerId is Json
pub ContainerId is Row

pub type Action = delivered | moved | opened | emptied | made_waste | removed
pub Action is Json
pub Action is Row

// Deliveries and moves have a location.
pub data Event { action: Action, at: Moment, location_id: LocationId? = none }
pub Event is Row

pub data Stay { location_id: LocationId, condition: Condition, period: Period }
pub Stay is Row

// ## What one container's events mean

spec fn has_happened(recorded: [Event], action: Action, at: Moment) -> Bool {
  any event in recorded { event.action == action and event.at <= at }
}

// By `at`, there was such an action after the event at `index`. Ties go by the order of entry.
spec fn is_followed(recorded: [Event], index: Int, action: Action, at: Moment) -> Bool {
  recorded.get(index) is some(first) and any later, event in recorded {
    event.action == action
      and event.at <= at
      and (first.at < event.at or (first.at == event.at and index < later))
  }
}

// It's where it was last moved to, unless it has been removed since. Until then it's where it was
// delivered.
spec fn is_at(recorded: [Event], location_id: LocationId, at: Moment) -> Bool {
  placed_by = if has_happened(recorded, :moved, at) or has_happened(recorded, :removed, at) {
    Action.moved
  } else {
    Action.delivered
  }

  any index, event in recorded {
    event.action == placed_by
      and event.at <= at
      and event.location_id == location_id
      and not is_followed(recorded, index, placed_by, at)
      and not is_followed(recorded, index, :removed, at)
  }
}

spec fn still_stands(recorded: [Event], action: Action, undone_by: Action, at: Moment) -> Bool {
  any index, event in recorded {
    event.action == action and event.at <= at and not is_followed(recorded, index, undone_by, at)
  }
}

spec fn condition_at(recorded: [Event], at: Moment) -> Condition {
  if still_stands(recorded, :made_waste, :emptied, at) { return :waste }
  if still_stands(recorded, :opened, :emptied, at) { return :open }
  if has_happened(recorded, :emptied, at) { :empty } else { :sealed }
}

// A stay runs from one event's time to the next, and has the place and the condition of that time.
spec fn is_stay_of(stay: Stay, recorded: [Event]) -> Bool {
  (any event in recorded { event.at == stay.period.from })
    and (stay.period.until is none or any event in recorded { event.at == stay.period.until })
    and (every event in recorded {
      event.at == stay.period.from or not stay.period.covers(event.at)
    })
    and every at: Moment {
      if stay.period.covers(at) {
        is_at(recorded, stay.location_id, at) and stay.condition == condition_at(recorded, at)
      }
    }
}

// Whenever it's on site, it's counted.
spec fn counts_it(found: [Stay], recorded: [Event], at: Moment) -> Bool {
  every location_id: LocationId {
    if is_at(recorded, location_id, at) {
      any stay in found { stay.location_id == location_id and stay.period.covers(at) }
    }
  }
}

// It's never in two places at once.
spec fn never_overlap(found: [Stay]) -> Bool {
  every later in 0..found.size {
    every earlier in 0..later { has_ended(found[earlier], found[later].period.from) }
  }
}

spec fn has_ended(stay: Stay, at: Moment) -> Bool { stay.period.until is some(end) and end <= at }

spec fn is_history(found: [Stay], recorded: [Event]) -> Bool {
  (every stay in found { is_stay_of(stay, recorded) })
    and (every at: Moment { counts_it(found, recorded, at) })
    and never_overlap(found)
}

// ## Working it out

data State {
  location_id: LocationId? = none,
  condition: Condition = :sealed,
  has_moved: Bool = false,
}

fn State.after(self, event: Event) -> State {
  match event.action {
    // A delivery that's dated after a move was booked in late. It doesn't take the container back.
    :delivered => if @has_moved { self } else { State { ..self, location_id: event.location_id } }
    :moved => State { ..self, location_id: event.location_id, has_moved: true }
    :removed => State { ..self, location_id: none, has_moved: true }
    :opened => if @condition == :waste { self } else { State { ..self, condition: :open } }
    :emptied => State { ..self, condition: :empty }
    :made_waste => State { ..self, condition: :waste }
  }
}

// Takes one container's events in the order that they were recorded, which settles ties.
pub fn stays(recorded: [Event]) -> List<Stay> {
  claim is_history(result, recorded)

  var order = List.filled_by(recorded.size, index => index)
  order.sort_by(index => (recorded[index].at.micros(), index))
  events = order.map(index => recorded[index])
  found = stays_in_order(events)
  proof sorting_changes_nothing(found, order, events, recorded)
  found
}

fn stays_in_order(events: [Event]) -> List<Stay> {
  proved require every later in 0..events.size {
    every earlier in 0..later { events[earlier].at <= events[later].at }
  }

  claim is_history(result, events)

  var found = List<Stay>(), state = State {}
  for index, event in events {
    invariant if index < events.size {
      every stay in found { has_ended(stay, events[index].at) }
    }

    invariant never_overlap(found)
    invariant state.follows(events[..index])
    invariant every stay in found { is_stay_of(stay, events) }
    invariant every at: Moment {
      if index == events.size or at < events[index].at { counts_it(found, events, at) }
    }

    state = state.after(event)
    proof holds_until_next(state, events, index)
    until = events.get(index + 1)?.at
    if state.location_id is some(location_id) and Period.between(event.at, until) is some(time) {
      found.push(Stay { location_id, condition: state.condition, period: time })
    }
  }

  found
}

// A new event leaves alone every stay that ended before it, so those needn't be saved again.
pub proof fn earlier_stays_are_final(
  recorded: [Event],
  new: Event,
  before: [Stay],
  after: [Stay],
  stay: Stay,
) {
  require is_history(before, recorded) and is_history(after, recorded + [new])
  require stay.period.ends_before(new.at)
  claim before.has(stay) == after.has(stay)

  prove every at: Moment {
    if at < new.at { mean_the_same(recorded, recorded + [new], at) }
  }

  // The events settle exactly which stays a history has.
  has_every_stay(before, recorded, stay)
  has_every_stay(after, recorded + [new], stay)
}
