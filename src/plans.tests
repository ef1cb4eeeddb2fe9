import keys
import tasks
import server/scenarios { Reply, TestClient }
import ./scenes {
  aerosol, deliver, delivery, ground, keep_apart, plan_for, red_cabinet, set_limit, shop, skip,
  solvent, spray_room, store, table_of, today_at, with_two_rooms, with_workshop, yellow_cabinet,
}

with scenarios
with Keys, keys.KeyChecks = scenes.server_keys()

test "a plan holds its room for its stay, until it's canceled" {
  with_workshop(ann => {
    set_limit(store, solvent, "10 l")
    id = plan_for(ann, "10 l", solvent, red_cabinet, "12:00", "14:00").int_at("id")
    expect plan_for(ann, "1 l", solvent, store, "10:00", "16:00").text_at("code") == "no_room"
    expect table_of(ann.get("/suggestions?class_id=1&size=1l"), "suggested", "name")
      == ["Spray room"]
    expect plan_for(ann, "9 l", solvent, red_cabinet, "14:00", "15:00").status() == 201
    expect ann.get("/totals").text_at("items.0.amount") == "0 l"

    expect ann.delete("/plans/{id}").status() == 204 and ann.delete("/plans/{id}").status() == 404
    expect plan_for(ann, "1 l", solvent, store, "10:00", "16:00").status() == 201
    expect plan_for(ann, "1 l", solvent, ground, "10:00", "16:00").text_at("field") == "location_id"
    expect plan_for(ann, "1 l", solvent, store, "10:00", "10:00").text_at("field") == "until"

    skip(6h)
    expect table_of(ann.get("/plans"), "items", "size until") == ["1 l {today_at("16:00")}"]
  })
}

test "when plans in different places race for a floor's last room, one gets it" {
  with_workshop(ann => {
    set_limit(ground, solvent, "10 l")
    places = [store, red_cabinet, yellow_cabinet, spray_room]
    statuses =
      tasks.map_index(4, i => plan_for(ann, "6 l", solvent, places[i], "12:00", "14:00").status())
    expect statuses.sorted() == [201, 409, 409, 409]
  })
}

test "when classes that must be apart race for a cabinet, one gets it" {
  with_workshop(ann => {
    keep_apart("cabinet")
    statuses = tasks.map_index(2, i => {
      plan_for(ann, ["1 l", "1 kg"][i], [solvent, aerosol][i], red_cabinet, "12:00", "14:00")
        .status()
    })

    expect statuses.sorted() == [201, 409]
  })
}

test "a delivery takes over from its plan, and isn't counted twice" {
  with_workshop(ann => {
    set_limit(store, solvent, "10 l")
    id = plan_for(ann, "6 l", solvent, store, "10:00", "14:00").int_at("id")
    wrong = delivery(1, "6 kg", aerosol, store).put("plan_id", id).finish()
    expect ann.post("/deliveries", wrong).text_at("field") == "plan_id"
    expect ann.post("/deliveries", delivery(1, "6 l", solvent, store).put("plan_id", id).finish())
        .status()
      == 201

    expect ann.get("/plans").int_at("items.size") == 0
    expect plan_for(ann, "4 l", solvent, store, "10:00", "14:00").status() == 201
    expect plan_for(ann, "5 l", solvent, store, "15:00", "16:00").status() == 409
  })
}

test "a delivery that takes a plan's room is recorded, and the forecast shows the clash" {
  with_workshop(ann => {
    set_limit(store, solvent, "10 l")
    _ = plan_for(ann, "6 l", solvent, store, "12:00", "14:00")
    expect ann.get("/forecast").int_at("items.size") == 0
    expect deliver(ann, 1, "5 l", solvent, store).int_at("breaches.size") == 0
    expect table_of(ann.get("/forecast"), "items", "from seconds rule.peak")
      == ["{today_at("12:00")} 7200 11 l"]

    // The planned goods never came, so nothing was ever over.
    skip(8h)
    expect ann.get("/breaches").int_at("items.size") == 0
  })
}

// The plan is for the store, from now, with no end.
fn plan_cans(by: TestClient, count: Int) -> Reply {
  by.post("/plans", delivery(count, "5 l", solvent, store).finish())
}

fn deliver_for(by: TestClient, plan_id: Int, count: Int, size: Str, location_id: Int) -> Reply {
  body = delivery(count, size, solvent, location_id).put("plan_id", plan_id)
  reply = by.post("/deliveries", body.finish())
  expect reply.status() == 201
  reply
}

fn void(record: Reply) {
  path = "/events/{record.int_at("event_id")}/void"
  expect scenes.officer().post(path, `{"reason":"a mistake"}`).status() == 204
}

fn still_to_come(by: TestClient) -> List<Text> {
  table_of(by.get("/plans"), "items", "outstanding")
}

test "a plan holds room for exactly what hasn't come yet" {
  with_two_rooms(ann => {
    id = plan_cans(ann, 10).int_at("id")
    _ = deliver_for(ann, id, 4, "5 l", store)
    another = plan_cans(ann, 1)
    expect another.status() == 409 and another.text_at("code") == "no_room"
    expect table_of(ann.get("/plans"), "items", "outstanding size count") == ["30 l 5 l 10"]
    expect ann.get("/forecast").int_at("items.size") == 0

    _ = deliver_for(ann, id, 1, "5 us_gal", store)
    expect still_to_come(ann) == ["11.07294108 l"]

    expect table_of(deliver_for(ann, id, 3, "5 l", store), "breaches", "location_id rule.peak")
      == ["{store} 53.92705892 l"]
    expect still_to_come(ann).is_empty() and ann.delete("/plans/{id}").status() == 404
  })
}

test "canceling a plan frees the rest, and no delivery or void brings it back" {
  with_two_rooms(ann => {
    id = plan_cans(ann, 10).int_at("id")
    first = deliver_for(ann, id, 4, "5 l", store)
    expect ann.delete("/plans/{id}").status() == 204
    for (size, rooms) in [("30l", "Store Shop"), ("30.000001l", "Shop")] {
      expect table_of(ann.get("/suggestions?class_id=1&size={size}"), "suggested", "name").join(" ")
        == rooms
    }

    void(first)
    expect still_to_come(ann).is_empty()
    void(deliver_for(ann, id, 10, "5 l", store))
    expect still_to_come(ann).is_empty()
  })
}

test "voiding the delivery that completed a plan brings back what was planned, and no more" {
  count = each(10, 12)
  with_two_rooms(ann => {
    void(deliver_for(ann, plan_cans(ann, 10).int_at("id"), count, "5 l", store))
    expect still_to_come(ann) == ["50 l"]
  })
}

test "a void doesn't give a plan room that has been promised to another" {
  with_two_rooms(ann => {
    id = plan_cans(ann, 10).int_at("id")
    first = deliver_for(ann, id, 4, "5 l", shop)
    other = plan_cans(ann, 4).int_at("id")
    void(first)
    expect still_to_come(ann) == ["30 l", "20 l"]
    expect ann.get("/forecast").int_at("items.size") == 0

    // A later void only gives back its own amount.
    expect ann.delete("/plans/{other}").status() == 204
    void(deliver_for(ann, id, 1, "5 l", shop))
    expect still_to_come(ann) == ["30 l"]
  })
}

test "what came on top of a complete plan counts against it, until that's voided too" {
  with_two_rooms(ann => {
    id = plan_cans(ann, 10).int_at("id")
    whole = deliver_for(ann, id, 10, "5 l", store)
    _ = deliver_for(ann, id, 1, "5 l", store)

    // The store is still overfull, but this void asks for no room.
    void(deliver_for(ann, id, 2, "5 l", store))
    expect still_to_come(ann).is_empty()
    void(whole)
    expect still_to_come(ann) == ["45 l"]
  })
}

test "a void checks its plan for the rest of its stay, and for no other time" {
  (wait, no_room, expected) = each(
    (0h, 11, "50 l"),
    (0h, 15, ""),
    (5h, 12, "50 l"),
    (5h, 15, ""),
    (5h, 16, "50 l"),
    (8h, 20, ""),
  )
  with_two_rooms(ann => {
    id = plan_for(ann, "50 l", solvent, store, "12:00", "16:00").int_at("id")
    whole = deliver_for(ann, id, 10, "5 l", shop)
    set_limit(store, solvent, "49 l", from: "{no_room}:00")
    set_limit(store, solvent, "50 l", from: "{no_room + 1}:00")
    skip(wait)
    void(whole)
    expect still_to_come(ann).join(" ") == expected
  })
}

test "parts of a delivery that are entered at once all count against their plan" {
  with_two_rooms(ann => {
    id = plan_cans(ann, 10).int_at("id")
    _ = tasks.map_index(4, _ => deliver_for(ann, id, 2, "5 l", store))
    expect still_to_come(ann) == ["10 l"]
  })
}

test "when a void and a new plan race for the same room, one gets it" {
  with_two_rooms(ann => {
    first = deliver_for(ann, plan_cans(ann, 10).int_at("id"), 4, "5 l", shop)
    (_, status) =
      simulate(only: [], () => tasks.all(() => void(first), () => plan_cans(ann, 4).status()))
    expect (status, still_to_come(ann).join(", ")) is (201, "30 l, 20 l") | (409, "50 l")
  })
}
