import keys
import sim { FaultKind }
import tasks
import server/scenarios { becomes_true }
import ./scenes {
  aerosol, cabinet_a, cabinet_b, day, deliver, ground, keep_apart, move_to, post_event, set_limit,
  skip, solvent, spray_room, store, table_of, with_limited_rooms, with_workshop,
}

with scenarios
with Keys, keys.KeyChecks = scenes.server_keys()

test "a delivery brings in sealed containers, each with a number" {
  with_workshop(ann => {
    expect deliver(ann, 2, "5 l", solvent, store).json_at("container_ids") == "[1,2]"
    expect deliver(ann, 1, "12 oz", aerosol, cabinet_a).status() == 201
    expect ann.get("/containers?location_id={store}").int_at("items.size") == 2
    expect ann.get("/containers?class_id={aerosol}").json_at("items.0")
      == `{"id":3,"product":"Thinner","class_id":4,"size":"12 oz","location_id":4,"condition":"sealed"}`
  })
}

test "a delivery that can't have happened is refused" {
  with_workshop(ann => {
    expect deliver(ann, 1, "5 kg", solvent, store).text_at("field") == "size"
    expect deliver(ann, 1, "0 l", solvent, store).text_at("field") == "size"
    expect deliver(ann, 0, "5 l", solvent, store).text_at("field") == "count"
    expect deliver(ann, 1, "5 l", 99, store).text_at("field") == "class_id"
    expect deliver(ann, 1, "5 l", solvent, 99).text_at("field") == "location_id"
    for at in ["2027-03-01T09:10:00Z", "1969-12-31T23:59:59Z"] {
      expect deliver(ann, 1, "5 l", solvent, store, at).text_at("field") == "at"
    }

    expect ann.get("/containers").int_at("items.size") == 0
  })
}

test "a retry doesn't deliver twice, even if a reply is lost" {
  with_workshop(ann => {
    retrying = ann.with_header("idempotency-key", "k")
    _ = simulate(only: [:lost_reply], () => deliver(retrying, 1, "5 l", solvent, store))
    expect deliver(retrying, 1, "5 l", solvent, store).status() == 201
    expect ann.get("/containers").int_at("items.size") == 1
  })
}

test "a container is moved, opened, emptied, filled with waste and taken away" {
  with_workshop(ann => {
    _ = deliver(ann, 1, "5 l", solvent, store)
    expect move_to(ann, [1], cabinet_b).status() == 201
    for (path, condition) in [("/openings", "open"), ("/empties", "empty"), ("/waste", "waste")] {
      expect post_event(ann, path, [1]).status() == 201
      expect ann.get("/containers?condition={condition}").int_at("items.0.location_id") == cabinet_b
    }

    expect post_event(ann, "/removals", [1]).status() == 201
    expect ann.get("/containers").int_at("items.size") == 0
    expect ann.get("/containers/1/events").int_at("items.size") == 6
    expect ann.get("/containers/2/events").status() == 404
    expect move_to(ann, [1, 2], store).text_at("field") == "container_ids"
  })
}

test "a removed can that's opened stays off site, and is open when a move brings it back" {
  scenes.with_limited_cabinet(ann => {
    _ = deliver(ann, 1, "5 l", solvent, cabinet_a)
    _ = post_event(ann, "/removals", [1])
    opened_at = post_event(ann, "/openings", [1]).text_at("at")
    expect ann.get("/containers").int_at("items.size") == 0

    _ = move_to(ann, [1], cabinet_b)
    expect table_of(ann.get("/containers"), "items", "location_id condition")
      == ["{cabinet_b} open"]
    expect table_of(ann.get("/events?from={opened_at}"), "items", "id") == ["3", "4"]
  })
}

test "a can that's scanned twice is moved once, and unknown ones are named" {
  with_limited_rooms(ann => {
    _ = deliver(ann, 2, "5 l", solvent, store)
    moved = ann.post("/moves?source=scanner", `{"container_ids":[1,2,1],"location_id":6}`)
    expect moved.status() == 201 and moved.json_at("container_ids") == "[1,2]"
    expect ann.get("/events").json_at("items.1.container_ids") == "[1,2]"
    expect table_of(ann.get("/totals"), "items", "location_id amount").has("{spray_room} 10 l")

    refused = move_to(ann, [1, 998, 999], store)
    expect refused.status() == 400 and refused.text_at("field") == "container_ids"
    expect refused.text_at("error") == "container_ids: has unknown containers: 998, 999"
    expect table_of(ann.get("/containers"), "items", "location_id")
      == ["{spray_room}", "{spray_room}"]
  })
}

test "a record has up to 1,000 ids as they're sent, and its error can name them all" {
  with_limited_rooms(ann => {
    _ = deliver(ann, 1, "5 l", solvent, store)
    expect move_to(ann, List.filled(1_001, 1), spray_room).text_at("field") == "container_ids"
    expect move_to(ann, List.filled(1_000, 1), spray_room).json_at("container_ids") == "[1]"

    unknown = List.filled_by(1_000, index => Int.min_value() + index)
    expect move_to(ann, unknown, spray_room)
      .text_at("error")
      .ends_with(unknown.map(id => "{id}").join(", "))
  })
}

test "a move that's entered late doesn't undo a later one" {
  with_workshop(ann => {
    skip(8h)
    _ = deliver(ann, 1, "5 l", solvent, store, day(0, "10:00"))
    _ = move_to(ann, [1], cabinet_b, day(0, "12:00"))
    expect move_to(ann, [1], cabinet_a, day(0, "11:00")).status() == 201
    expect ann.get("/containers").int_at("items.0.location_id") == cabinet_b
    expect ann.get("/containers/1/events").text_at("items.1.at") == day(0, "11:00")
  })
}

test "a move from a clock that's a little fast is recorded as happening now" {
  with_workshop(ann => {
    _ = deliver(ann, 1, "5 l", solvent, store)
    expect move_to(ann, [1], cabinet_b, day(0, "09:04")).text_at("at") < day(0, "09:01")
  })
}

test "a move from a clock that's over five minutes fast is refused, and told what to do" {
  with_workshop(ann => {
    _ = deliver(ann, 1, "5 l", solvent, store)
    refused = move_to(ann, [1], cabinet_b, day(0, "09:06"))
    expect refused.status() == 400 and refused.text_at("field") == "at"
    expect refused.text_at("error").ends_with("leave out `at` to record it as of now")
  })
}

test "a removal with the wrong year is refused, and its breach stays" {
  with_limited_rooms(ann => {
    delivered_at = deliver(ann, 2, "30 l", solvent, store).text_at("at")
    early = post_event(ann, "/removals", [1, 2], day(-365))
    expect table_of(ann.get("/breaches"), "items", "location_id rule.peak until")
      == ["{store} 60 l null"]
    expect early.status() == 400 and early.text_at("field") == "at"
    expect early.text_at("error")
      == "at: can't be before container 1 was delivered, at {delivered_at}"
    expect table_of(ann.get("/containers"), "items", "id") == ["1", "2"]
    expect table_of(ann.get("/events"), "items", "action") == ["delivered"]

    removal = post_event(ann, "/removals", [1, 2])
    expect removal.status() == 201
    expect table_of(ann.get("/breaches"), "items", "location_id rule.peak until")
      == ["{store} 60 l {removal.text_at("at")}"]
  })
}

test "an emptying, an opening or a waste entry with the wrong year is refused too" {
  with_limited_rooms(ann => {
    delivered_at = deliver(ann, 2, "30 l", solvent, store).text_at("at")
    for path in ["/empties", "/openings", "/waste"] {
      early = post_event(ann, path, [1, 2], day(-365))
      expect early.status() == 400 and early.text_at("field") == "at"
      expect early.text_at("error")
        == "at: can't be before container 1 was delivered, at {delivered_at}"
    }

    expect table_of(ann.get("/breaches"), "items", "rule.peak until") == ["60 l null"]
    for path in ["/empties", "/openings", "/waste"] {
      expect post_event(ann, path, [1, 2], delivered_at).status() == 201
    }
  })
}

test "a removal may be as early as its last delivery, and a move may be earlier" {
  with_workshop(ann => {
    skip(8h)
    for at in ["10:00", "12:00", "11:00"] { _ = deliver(ann, 1, "5 l", solvent, store, day(0, at)) }
    expect move_to(ann, [2], spray_room, day(0, "09:30")).status() == 201
    expect table_of(ann.get("/totals?at={day(0, "09:30")}"), "items", "location_id amount")
      .has("{spray_room} 5 l")

    early = post_event(ann, "/removals", [1, 2, 3], "2027-03-01T11:59:59.999999Z")
    expect early.contains("container 2 was delivered, at {day(0, "12:00")}")
    expect post_event(ann, "/removals", [1, 2, 3], day(0, "12:00")).status() == 201
    expect ann.get("/containers").int_at("items.size") == 0
  })
}

test "when people handle one container at once, nothing that they record is lost" {
  with_workshop(ann => {
    _ = deliver(ann, 1, "5 l", solvent, store)
    statuses = tasks.map_index(4, i => {
      if i == 0 {
        post_event(ann, "/openings", [1]).status()
      } else {
        move_to(ann, [1], cabinet_b).status()
      }
    })

    expect statuses.all(status => status == 201)
    expect ann.get("/containers/1/events").int_at("items.size") == 5
    expect ann.get("/containers?condition=open").int_at("items.0.location_id") == cabinet_b
  })
}

// With no stay to replace, these writes don't wait for each other's locks.
test "when people bring back a removed container at once, every move is recorded" {
  with_workshop(ann => {
    skip(8h)
    _ = deliver(ann, 1, "5 l", solvent, store, day(0, "10:00"))
    _ = post_event(ann, "/removals", [1], day(0, "11:00"))
    places = [cabinet_b, cabinet_a, spray_room]
    statuses = simulate(
      only: [],
      () => tasks.map_index(3, i => move_to(ann, [1], places[i], day(0, "{12 + i}:00")).status()),
    )

    expect statuses == [201, 201, 201]
    for i, place in places {
      totals =
        table_of(ann.get("/totals?at={day(0, "{12 + i}:30")}"), "items", "location_id amount")
      expect totals.first() == "1 5 l" and totals.last() == "{place} 5 l"
    }
  })
}

test "a move that breaks every rule is recorded, and its reply says which" {
  with_workshop(ann => {
    keep_apart("cabinet")
    for location in [cabinet_b, store, ground] { set_limit(location, solvent, "5 l") }
    expect deliver(ann, 1, "400 g", aerosol, cabinet_b).int_at("breaches.size") == 0
    expect table_of(deliver(ann, 1, "20 l", solvent, spray_room), "breaches", "location_id")
      == ["{ground}"]

    moved = move_to(ann, [2], cabinet_b)
    expect moved.status() == 201
    expect table_of(moved, "breaches", "location_id rule.kind until") == [
      "{ground} limit null",
      "{store} limit null",
      "{cabinet_b} limit null",
      "{cabinet_b} separation null",
    ]
    expect ann.get("/containers?location_id={cabinet_b}").int_at("items.size") == 2
  })
}

test "a late entry's reply shows the breach that it brings to light" {
  with_workshop(ann => {
    set_limit(cabinet_a, solvent, "1 l")
    skip(8h)
    _ = deliver(ann, 1, "5 l", solvent, store, day(0, "10:00"))
    _ = move_to(ann, [1], cabinet_b, day(0, "12:00"))
    expect table_of(move_to(ann, [1], cabinet_a, day(0, "11:00")), "breaches", "seconds")
      == ["3600"]
  })
}

// A simulation only tries about 150 faults, so the tests below share the kinds between them.
fn expect_one_move_despite(only: [FaultKind] = FaultKind.all, except: [FaultKind] = []) {
  with_workshop(ann => {
    set_limit(cabinet_b, solvent, "1 l")
    _ = deliver(ann, 1, "5 l", solvent, store)
    retrying = ann.with_header("idempotency-key", "k")
    _ = simulate(only: only, except: except, () => move_to(retrying, [1], cabinet_b))
    expect becomes_true(1m, () => move_to(retrying, [1], cabinet_b).end is :status(201))
    expect table_of(ann.get("/containers/1/events"), "items", "action") == ["delivered", "moved"]
    expect ann.get("/containers").int_at("items.0.location_id") == cabinet_b
    expect table_of(ann.get("/breaches"), "items", "location_id rule.peak") == ["{cabinet_b} 5 l"]
  })
}

test "a move that's sent again after a lost or slow request is recorded once" {
  set_time_limit(5m)
  expect_one_move_despite(only: [:lost_request, :slow])
}

test "a move that's sent again after a lost reply is recorded once" {
  set_time_limit(5m)
  expect_one_move_despite(only: [:lost_reply, :cut_short])
}

test "a move that's sent again after any other failure is recorded once" {
  set_time_limit(5m)
  expect_one_move_despite(except: [:lost_request, :slow, :lost_reply, :cut_short])
}
