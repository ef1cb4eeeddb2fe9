// Why replaying a container's events in order of time gives what they mean.
part of history

spec fn mean_the_same(one: [Event], other: [Event], at: Moment) -> Bool {
  condition_at(one, at) == condition_at(other, at)
    and (every action: Action {
      has_happened(one, action, at) == has_happened(other, action, at)
    })
    and every id: LocationId { is_at(one, id, at) == is_at(other, id, at) }
}

spec fn State.is_right(self, events: [Event], at: Moment) -> Bool {
  @condition == condition_at(events, at)
    and @has_moved == (has_happened(events, :moved, at) or has_happened(events, :removed, at))
    and every id: LocationId { is_at(events, id, at) == (@location_id == id) }
}

// It's right at any time after all of these events.
spec fn State.follows(self, events: [Event]) -> Bool {
  every at: Moment {
    if every event in events { event.at <= at } { @is_right(events, at) }
  }
}

proof fn holds_until_next(state: State, events: [Event], index: Int) {
  require 0 <= index < events.size, state.follows(events[..index + 1])
  require every later in 0..events.size {
    every earlier in 0..later { events[earlier].at <= events[later].at }
  }

  claim every at: Moment {
    if events[index].at <= at and (index + 1 == events.size or at < events[index + 1].at) {
      state.is_right(events, at)
    }
  }
}

spec fn is_order_of(order: [Int], events: [Event], recorded: [Event]) -> Bool {
  order.size == events.size
    and (every rank, index in order { recorded.get(index) == events[rank] })
    and (every index in 0..recorded.size { order.has(index) })
    and every later in 0..order.size {
      every earlier in 0..later {
        events[earlier].at < events[later].at
          or (events[earlier].at == events[later].at and order[earlier] < order[later])
      }
    }
}

proof fn sorting_keeps_the_meaning(order: [Int], events: [Event], recorded: [Event], at: Moment) {
  require is_order_of(order, events, recorded)
  claim mean_the_same(events, recorded, at)

  prove every action: Action {
    has_happened(events, action, at) == has_happened(recorded, action, at)
  }

  prove every action: Action {
    every rank, index in order {
      is_followed(events, rank, action, at) == is_followed(recorded, index, action, at)
    }
  }
}

proof fn sorting_changes_nothing(found: [Stay], order: [Int], events: [Event], recorded: [Event]) {
  require is_order_of(order, events, recorded), is_history(found, events)
  claim is_history(found, recorded)

  prove every at: Moment { mean_the_same(events, recorded, at) } by {
    sorting_keeps_the_meaning(order, events, recorded, at)
  }
}

proof fn has_every_stay(found: [Stay], recorded: [Event], stay: Stay) {
  require is_history(found, recorded)
  claim found.has(stay) == is_stay_of(stay, recorded)
}
