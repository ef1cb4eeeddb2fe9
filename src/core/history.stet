// Where a container has been, worked out from what staff recorded. Events can be entered late and
// in any order, and every list of them has a meaning, so none ever has to be refused for clashing.
import json { Json }
import sql { Row }
import ./period { Period }
import ./place { LocationId }
import ./stock { Condition }

pub type ContainerId = distinct Int
pub ContainerId is Json
pub ContainerId is Row

pub type Action = delivered | moved | opened | emptied | made_waste | removed
pub Action is Json
pub Action is Row

// Deliveries and moves have a location.
pub data Event { action: Action, at: Moment, location_id: LocationId? = none }
pub Event is Row

pub data Stay { location_id: LocationId, condition: Condition, period: Period }
pub Stay is Row

data State {
  location_id: LocationId? = none,
  condition: Condition = :sealed,
  has_moved: Bool = false,
}

fn State.apply(edit self, event: Event) {
  match event.action {
    // A delivery that's dated after a move was booked in late. It doesn't take the container back.
    :delivered => if not @has_moved { @location_id = event.location_id }
    :moved | :removed => {
      @location_id = event.location_id
      @has_moved = true
    }
    :opened => if @condition != :waste { @condition = :open }
    :emptied => @condition = :empty
    :made_waste => @condition = :waste
  }
}

// Takes one container's events in the order that they were recorded, which settles ties.
pub fn stays(recorded: [Event]) -> List<Stay> {
  // It's never in two places at once.
  claim every later in 0..result.size {
    every earlier in 0..later { has_ended(result[earlier], result[later].period.from) }
  }

  var events = copy recorded
  events.sort_by_int(event => event.at.micros())

  var found = List<Stay>(), state = State {}
  for index, event in events {
    invariant if index < events.size {
      every stay in found { has_ended(stay, events[index].at) }
    }

    state.apply(event)
    until = events.get(index + 1)?.at
    if state.location_id is some(location_id) and Period.between(event.at, until) is some(time) {
      found.push(Stay { location_id, condition: state.condition, period: time })
    }
  }

  found
}

spec fn has_ended(stay: Stay, at: Moment) -> Bool { stay.period.until is some(end) and end <= at }
