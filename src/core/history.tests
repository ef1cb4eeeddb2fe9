import ./hours { Hour, during, hour }

const dock = LocationId(1)
const store = LocationId(2)

fn event_at(n: Int, action: Action, location_id: LocationId? = none) -> Event {
  Event { action, at: hour(n), location_id }
}

fn stay_in(location_id: LocationId, condition: Condition, from: Int, until: Int? = none) -> Stay {
  Stay { location_id, condition, period: during(from, until) }
}

test "a move that's entered late takes its place in the history" {
  recorded = [
    event_at(0, :delivered, dock),
    event_at(4, :opened),
    event_at(6, :removed),
    event_at(2, :moved, store),
  ]
  expect stays(recorded)
    == [stay_in(dock, :sealed, 0, 2), stay_in(store, :sealed, 2, 4), stay_in(store, :open, 4, 6)]
}

test "a delivery that's dated after a move doesn't undo it" {
  expect stays([event_at(5, :delivered, dock), event_at(2, :moved, store)])
    == [stay_in(store, :sealed, 2, 5), stay_in(store, :sealed, 5)]
}

test "a container that was taken away can come back" {
  expect stays([event_at(0, :delivered, dock), event_at(1, :removed), event_at(3, :moved, store)])
    == [stay_in(dock, :sealed, 0, 1), stay_in(store, :sealed, 3)]
}

test "waste is still waste with its lid off" {
  expect stays([event_at(0, :delivered, dock), event_at(0, :made_waste), event_at(0, :opened)])
    == [stay_in(dock, :waste, 0)]
}

test "a container is where its latest move put it" (drawn: [(Hour, Action, u8)], now: Hour) {
  recorded = drawn.map(((n, action, to)) => {
    event_at(n, action, if action is :delivered | :moved { LocationId(to) } else { none })
  })

  var latest: Event? = none
  for event in recorded {
    is_move = event.action is :moved | :removed
    if is_move and (latest?.at else hour(0)) <= event.at <= hour(now) { latest = event }
  }

  last_move = latest else return
  found = stays(recorded)
  expect found.first_where(stay => stay.period.covers(hour(now)))?.location_id
    == last_move.location_id
}
