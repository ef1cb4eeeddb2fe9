import keys
import tasks
import server/scenarios { Reply, TestClient }
import ./scenes {
  aerosol, cabinet_a, cabinet_b, day, deliver, ground, keep_apart, officer, paint, plan, set_limit,
  skip, solvent, spray_room, store, table_of, void, with_limited_cabinet, with_limited_rooms,
  with_workshop,
}

with scenarios
with Keys, keys.KeyChecks = scenes.server_keys()

fn deliver_for(by: TestClient, plan_id: Int, count: Int, size: Str, location_id: Int) -> Reply {
  reply = deliver(by, count, size, solvent, location_id, plan_id: plan_id)
  expect reply.status() == 201
  reply
}

fn void_record(record: Reply) -> Reply {
  reply = void(officer(), record.int_at("event_id"))
  expect reply.status() == 200
  reply
}

fn still_to_come(by: TestClient) -> List<Text> {
  table_of(by.get("/plans"), "items", "outstanding")
}

fn amounts_of(shown: json.Node) -> Text {
  "{shown.at("outstanding").text()}, {shown.at("held").text()} held"
}

fn amounts_in(reply: Reply) -> Text {
  expect reply.status() == 200
  amounts_of(json.parse(reply.body).root())
}

fn listed_amounts(by: TestClient) -> List<Text> {
  json.parse(by.get("/plans").body).at("items").items().map(amounts_of)
}

fn give_dates(by: TestClient, id: Int, from: Str, until: Str? = none) -> Reply {
  by.post("/plans/{id}/dates", json.object().put("from", from).put("until", until).finish())
}

fn ask_for_room(by: TestClient, size: Str, stay: Str) -> Reply {
  by.get("/suggestions?class_id={solvent}&size={size}&{stay}")
}

fn is_a_suggested(by: TestClient, size: Str) -> Bool {
  table_of(by.get("/suggestions?class_id={solvent}&size={size}"), "suggested", "name").has("A")
}

// ## New plans

test "a plan holds its room for its stay, until it's canceled" {
  (ten, noon, two, four) = (day(0, "10:00"), day(0, "12:00"), day(0, "14:00"), day(0, "16:00"))
  with_workshop(ann => {
    set_limit(store, solvent, "10 l")
    id = plan(ann, 1, "10 l", solvent, cabinet_b, noon, two).int_at("id")
    expect plan(ann, 1, "1 l", solvent, store, ten, four).text_at("code") == "no_room"
    expect table_of(ann.get("/suggestions?class_id=1&size=1l"), "suggested", "name")
      == ["Spray room"]
    expect plan(ann, 1, "9 l", solvent, cabinet_b, two, day(0, "15:00")).status() == 201
    expect ann.get("/totals").text_at("items.0.amount") == "0 l"

    expect ann.delete("/plans/{id}").status() == 204 and ann.delete("/plans/{id}").status() == 404
    expect plan(ann, 1, "1 l", solvent, store, ten, four).status() == 201
    expect plan(ann, 1, "1 l", solvent, ground, ten, four).text_at("field") == "location_id"
    expect plan(ann, 1, "1 l", solvent, store, ten, ten).text_at("field") == "until"

    skip(6h)
    expect table_of(ann.get("/plans"), "items", "size until") == ["1 l {four}"]
  })
}

test "a plan is refused for its size, then its location, then its dates, and last for want of room" {
  with_limited_cabinet(ann => {
    for (size, location_id, field) in [
      ("60 kg", ground, "size"),
      ("60 l", ground, "location_id"),
      ("60 l", cabinet_a, "from"),
    ] {
      refused = plan(ann, 1, size, solvent, location_id, day(-1))
      expect refused.status() == 400 and refused.text_at("field") == field
    }

    expect plan(ann, 1, "60 l", solvent, cabinet_a).status() == 409
    expect give_dates(ann, 999, day(-1)).status() == 404
  })
}

test "when plans in different places race for a floor's last room, one gets it" {
  with_workshop(ann => {
    set_limit(ground, solvent, "10 l")
    places = [store, cabinet_b, cabinet_a, spray_room]
    statuses = tasks.map_index(
      4,
      i => plan(ann, 1, "6 l", solvent, places[i], day(0, "12:00"), day(0, "14:00")).status(),
    )
    expect statuses.sorted() == [201, 409, 409, 409]
  })
}

test "when classes that must be apart race for a cabinet, one gets it" {
  with_workshop(ann => {
    keep_apart("cabinet")
    statuses = tasks.map_index(2, i => {
      plan(
        ann,
        1,
        ["1 l", "1 kg"][i],
        [solvent, aerosol][i],
        cabinet_b,
        day(0, "12:00"),
        day(0, "14:00"),
      ).status()
    })

    expect statuses.sorted() == [201, 409]
  })
}

// ## Deliveries

test "a delivery takes over from its plan, and isn't counted twice" {
  with_workshop(ann => {
    set_limit(store, solvent, "10 l")
    id = plan(ann, 1, "6 l", solvent, store, day(0, "10:00"), day(0, "14:00")).int_at("id")
    expect deliver(ann, 1, "6 kg", aerosol, store, plan_id: id).text_at("field") == "plan_id"
    expect deliver(ann, 1, "6 l", solvent, store, plan_id: id).status() == 201

    expect ann.get("/plans").int_at("items.size") == 0
    expect plan(ann, 1, "4 l", solvent, store, day(0, "10:00"), day(0, "14:00")).status() == 201
    expect plan(ann, 1, "5 l", solvent, store, day(0, "15:00"), day(0, "16:00")).status() == 409
  })
}

test "a delivery that takes a plan's room is recorded, and the forecast shows the clash" {
  with_workshop(ann => {
    set_limit(store, solvent, "10 l")
    _ = plan(ann, 1, "6 l", solvent, store, day(0, "12:00"), day(0, "14:00"))
    expect ann.get("/forecast").int_at("items.size") == 0
    expect deliver(ann, 1, "5 l", solvent, store).int_at("breaches.size") == 0
    expect table_of(ann.get("/forecast"), "items", "from seconds rule.peak")
      == ["{day(0, "12:00")} 7200 11 l"]

    // The planned goods never came, so nothing was ever over.
    skip(8h)
    expect ann.get("/breaches").int_at("items.size") == 0
  })
}

test "a plan holds room for exactly what hasn't come yet" {
  with_limited_rooms(ann => {
    id = plan(ann, 10, "5 l", solvent, store).int_at("id")
    _ = deliver_for(ann, id, 4, "5 l", store)
    another = plan(ann, 1, "5 l", solvent, store)
    expect another.status() == 409 and another.text_at("code") == "no_room"
    expect table_of(ann.get("/plans"), "items", "outstanding size count") == ["30 l 5 l 10"]
    expect ann.get("/forecast").int_at("items.size") == 0

    _ = deliver_for(ann, id, 1, "5 us_gal", store)
    expect still_to_come(ann) == ["11.07294108 l"]

    expect table_of(deliver_for(ann, id, 3, "5 l", store), "breaches", "location_id rule.peak")
      == ["{store} 53.92705892 l"]
    expect still_to_come(ann).is_empty() and ann.delete("/plans/{id}").status() == 404
  })
}

test "parts of a delivery that are entered at once all count against their plan" {
  with_limited_rooms(ann => {
    id = plan(ann, 10, "5 l", solvent, store).int_at("id")
    _ = tasks.map_index(4, _ => deliver_for(ann, id, 2, "5 l", store))
    expect still_to_come(ann) == ["10 l"]
  })
}

// ## New dates

test "new dates free a plan's old stay, and hold its new one" {
  with_limited_cabinet(ann => {
    id = plan(officer(), 8, "5 l", solvent, cabinet_a, day(1), day(10)).int_at("id")
    before = ann.get("/plans").json_at("items.0")
    changed = give_dates(ann, id, day(3), day(12))
    expect changed.status() == 200
    expect changed.int_at("id") == id and changed.text_at("outstanding") == "40 l"
    expect changed.body == before.replace(day(1), day(3)).replace(day(10), day(12))
    expect ann.get("/plans").json_at("items") == "[{changed.body}]"

    last_day = "from={day(11)}&until={day(12)}"
    for (size, stay) in [("50l", "until={day(3)}"), ("50l", "from={day(12)}"), ("10l", last_day)] {
      expect table_of(ask_for_room(ann, size, stay), "suggested", "name").has("A")
    }

    expect table_of(
      ask_for_room(ann, "11l", last_day),
      "ruled_out",
      "location.name breaches.0.rule.peak",
    ) == ["A 51 l"]
  })
}

test "a new stay starts now and has no end, unless it says otherwise" {
  with_limited_cabinet(ann => {
    id = plan(officer(), 8, "5 l", solvent, cabinet_a, day(5), day(10)).int_at("id")
    skip(1h)
    changed = ann.post("/plans/{id}/dates", `{}`)
    expect changed.status() == 200 and changed.text_at("from").starts_with("2027-03-01T10:00:0")
    expect changed.json_at("until") == "null" and changed.int_at("planned_by") == access.admin_id
    expect ann.get("/plans").json_at("items") == "[{changed.body}]"
    for path in ["/events", "/containers"] { expect ann.get(path).int_at("items.size") == 0 }
  })
}

test "a plan with new dates keeps its deliveries, and gets no more dates once it's complete" {
  with_limited_cabinet(ann => {
    id = plan(officer(), 8, "5 l", solvent, cabinet_a, day(1)).int_at("id")
    first = deliver_for(ann, id, 3, "5 l", cabinet_a)
    changed = give_dates(ann, id, day(4))
    expect changed.status() == 200
    expect changed.int_at("count") == 8 and changed.text_at("outstanding") == "25 l"

    _ = void_record(first)
    expect table_of(ann.get("/plans"), "items", "outstanding from") == ["40 l {day(4)}"]
    _ = deliver_for(ann, id, 8, "5 l", cabinet_a)
    expect still_to_come(ann).is_empty() and give_dates(ann, id, day(5)).status() == 404
  })
}

test "a plan whose stay ran out comes back with new dates" {
  with_limited_cabinet(ann => {
    id = plan(officer(), 8, "5 l", solvent, cabinet_a, until: "{Clock.now() + 2s}").int_at("id")
    skip(3s)
    expect still_to_come(ann).is_empty()
    expect give_dates(ann, id, day(1), day(2)).status() == 200
    expect still_to_come(ann) == ["40 l"]
  })
}

test "a plan whose stay ran out can be canceled, and then gets no new dates" {
  with_limited_cabinet(ann => {
    id = plan(officer(), 8, "5 l", solvent, cabinet_a, until: "{Clock.now() + 2s}").int_at("id")
    skip(3s)
    expect still_to_come(ann).is_empty()
    expect ann.delete("/plans/{id}").status() == 204
    expect give_dates(ann, id, day(1)).status() == 404
  })
}

test "new dates that are refused leave the plan as it was" {
  with_limited_cabinet(ann => {
    id = plan(officer(), 8, "5 l", solvent, cabinet_a, day(1), day(10)).int_at("id")
    before = ann.get("/plans").body
    backdated = give_dates(ann, id, day(-1))
    expect backdated.status() == 400 and backdated.text_at("field") == "from"
    empty = give_dates(ann, id, day(3), day(3))
    expect empty.status() == 400 and empty.text_at("field") == "until"
    expect ann.post("/plans/{id}/dates", `{"until":"2027-02-28T09:00:00Z"}`).text_at("field")
      == "until"
    expect give_dates(scenarios.anonymous(), id, day(3)).status() == 401
    expect give_dates(ann, 999, day(3)).status() == 404
    expect ann.get("/plans").body == before

    expect ann.delete("/plans/{id}").status() == 204
    expect give_dates(ann, id, day(3)).status() == 404 and still_to_come(ann).is_empty()
  })
}

test "a new plan and new dates are refused in the same words, however far off the clash is" {
  with_limited_cabinet(ann => {
    id = plan(officer(), 8, "5 l", solvent, cabinet_a, day(1), day(2)).int_at("id")
    set_limit(store, solvent, "30 l", from: "2100-01-01T00:00:00Z")
    another = plan(ann, 8, "5 l", solvent, cabinet_a, day(3))
    for refused in [another, give_dates(ann, id, day(3))] {
      expect refused.status() == 409 and refused.text_at("code") == "no_room"
      expect refused.text_at("error")
        == "location {store} would break a rule from 2100-01-01T00:00:00.000Z"
    }
  })
}

test "new dates that are sent again get their first reply, and don't undo later ones" {
  with_limited_cabinet(ann => {
    id = plan(officer(), 8, "5 l", solvent, cabinet_a, day(1)).int_at("id")
    retrying = ann.with_header("idempotency-key", "first")
    first = give_dates(retrying, id, day(3))
    expect give_dates(ann.with_header("idempotency-key", "second"), id, day(5)).status() == 200
    again = give_dates(retrying, id, day(3))
    expect again.status() == 200 and again.body == first.body
    expect table_of(ann.get("/plans"), "items", "from") == [day(5)]
  })
}

test "new dates can't take room that has been promised to another plan" {
  with_limited_cabinet(ann => {
    id = plan(officer(), 8, "5 l", solvent, cabinet_a, day(1), day(5)).int_at("id")
    later = plan(officer(), 8, "5 l", solvent, cabinet_a, day(10), day(12)).int_at("id")
    before = ann.get("/plans").body
    for refused in [
      give_dates(ann, id, day(1), day(11)),
      give_dates(ann, id, day(1)),
      give_dates(ann, later, day(4), day(12)),
    ] {
      expect refused.status() == 409 and refused.text_at("code") == "no_room"
    }

    expect ann.get("/plans").body == before
    expect give_dates(ann, id, day(1), day(10)).status() == 200
    expect give_dates(ann, id, day(12)).status() == 200
    expect ann.get("/forecast").int_at("items.size") == 0
  })
}

test "a plan that has lost its room can only be shortened to dates that avoid the clash" {
  with_limited_cabinet(ann => {
    id = plan(officer(), 8, "5 l", solvent, cabinet_a, day(0, "10:00")).int_at("id")
    set_limit(ground, solvent, "39 l", from: day(0, "15:00"))
    expect give_dates(ann, id, day(0, "10:00"), day(0, "16:00")).status() == 409
    expect give_dates(ann, id, day(0, "10:00"), day(0, "15:00")).status() == 200
    expect ann.get("/forecast").int_at("items.size") == 0
  })
}

test "when new dates and a new plan race for the same room, one gets it" {
  with_limited_cabinet(ann => {
    ids = [1, 2].map(n => {
      plan(officer(), 8, "5 l", solvent, cabinet_a, day(n), day(n + 1)).int_at("id")
    })

    statuses = tasks.map_index(3, i => {
      reply = if i < 2 {
        give_dates(ann, ids[i], day(5))
      } else {
        plan(ann, 8, "5 l", solvent, cabinet_a, day(5))
      }

      reply.status()
    })

    expect statuses is [200, 409, 409] | [409, 200, 409] | [409, 409, 201]
    expect ann.get("/forecast").int_at("items.size") == 0
  })
}

// ## Voids

test "canceling a plan frees the rest, and no delivery or void brings it back" {
  with_limited_rooms(ann => {
    id = plan(ann, 10, "5 l", solvent, store).int_at("id")
    first = deliver_for(ann, id, 4, "5 l", store)
    expect ann.delete("/plans/{id}").status() == 204
    for (size, rooms) in [("30l", "Store A B Spray room"), ("30.000001l", "Spray room")] {
      expect table_of(ann.get("/suggestions?class_id=1&size={size}"), "suggested", "name").join(" ")
        == rooms
    }

    _ = void_record(first)
    expect still_to_come(ann).is_empty()
    _ = void_record(deliver_for(ann, id, 10, "5 l", store))
    expect still_to_come(ann).is_empty()
  })
}

test "voiding the delivery that completed a plan brings back what was planned, and no more" {
  count = each(10, 12)
  with_limited_rooms(ann => {
    _ = void_record(
      deliver_for(ann, plan(ann, 10, "5 l", solvent, store).int_at("id"), count, "5 l", store)
    )
    expect still_to_come(ann) == ["50 l"]
  })
}

test "a void doesn't give a plan room that has been promised to another" {
  with_limited_rooms(ann => {
    id = plan(ann, 10, "5 l", solvent, store).int_at("id")
    first = deliver_for(ann, id, 4, "5 l", spray_room)
    other = plan(ann, 4, "5 l", solvent, store).int_at("id")
    _ = void_record(first)
    expect listed_amounts(ann) == ["50 l, 30 l held", "20 l, 20 l held"]
    expect table_of(ann.get("/forecast"), "items", "rule.peak") == ["70 l"]

    // Room that comes free isn't held until another void asks for it.
    expect ann.delete("/plans/{other}").status() == 204
    second = deliver_for(ann, id, 1, "5 l", spray_room)
    expect listed_amounts(ann) == ["45 l, 30 l held"]
    _ = void_record(second)
    expect listed_amounts(ann) == ["50 l, 50 l held"]
  })
}

test "what came on top of a complete plan counts against it, until that's voided too" {
  with_limited_rooms(ann => {
    id = plan(ann, 10, "5 l", solvent, store).int_at("id")
    whole = deliver_for(ann, id, 10, "5 l", store)
    _ = deliver_for(ann, id, 1, "5 l", store)

    // The store is still overfull, but this void asks for no room.
    _ = void_record(deliver_for(ann, id, 2, "5 l", store))
    expect still_to_come(ann).is_empty()
    _ = void_record(whole)
    expect still_to_come(ann) == ["45 l"]
  })
}

test "a void checks its plan for the rest of its stay, and for no other time" {
  (wait, no_room, expected) = each(
    (0h, 11, "50 l, 50 l held"),
    (0h, 15, "50 l, 0 l held"),
    (5h, 12, "50 l, 50 l held"),
    (5h, 15, "50 l, 0 l held"),
    (5h, 16, "50 l, 50 l held"),
    (8h, 20, ""),
  )
  with_limited_rooms(ann => {
    id = plan(ann, 1, "50 l", solvent, store, day(0, "12:00"), day(0, "16:00")).int_at("id")
    whole = deliver_for(ann, id, 10, "5 l", spray_room)
    set_limit(store, solvent, "49 l", from: day(0, "{no_room}:00"))
    set_limit(store, solvent, "50 l", from: day(0, "{no_room + 1}:00"))
    skip(wait)
    _ = void_record(whole)
    expect listed_amounts(ann).join(" ") == expected
  })
}

test "a plan that ran out needs room again, including for what was voided meanwhile" {
  with_limited_cabinet(ann => {
    id = plan(officer(), 8, "5 l", solvent, cabinet_a, until: day(0, "10:00")).int_at("id")
    first = deliver_for(ann, id, 3, "5 l", cabinet_a)
    skip(2h)
    _ = void_record(first)
    expect plan(officer(), 8, "5 l", solvent, cabinet_a, day(1), day(3)).status() == 201
    expect give_dates(ann, id, day(2)).status() == 409 and still_to_come(ann) == ["40 l"]
    expect give_dates(ann, id, day(3)).status() == 200
    expect listed_amounts(ann) == ["40 l, 40 l held", "40 l, 40 l held"]
  })
}

test "a late delivery that's voided doesn't count against its plan" {
  is_entered_again = each(true, false)
  with_limited_cabinet(ann => {
    id = plan(officer(), 8, "5 l", solvent, cabinet_a, until: "{Clock.now() + 2s}").int_at("id")
    skip(3s)
    expect void_record(deliver_for(ann, id, 4, "5 l", cabinet_b)).json_at("plan") == "null"
    if is_entered_again { _ = deliver_for(ann, id, 4, "5 l", cabinet_a) }
    expect amounts_in(give_dates(ann, id, day(1), day(10)))
      == if is_entered_again { "20 l, 20 l held" } else { "40 l, 40 l held" }
  })
}

test "a plan that a void found no room for is listed, and can be given dates or canceled" {
  is_canceled = each(false, true)
  with_limited_cabinet(ann => {
    id = plan(officer(), 8, "5 l", solvent, cabinet_a, day(1)).int_at("id")
    whole = deliver_for(ann, id, 8, "5 l", cabinet_a)
    set_limit(scenes.building, paint, "10 l")
    drum = deliver(ann, 1, "15 l", paint, store).int_at("container_ids.0")
    shown = void_record(whole).json_at("plan")
    expect ann.get("/plans").json_at("items") == "[{shown}]"
    expect listed_amounts(ann) == ["40 l, 0 l held"]

    _ = scenes.post_event(ann, "/removals", [drum])
    expect is_a_suggested(ann, "50l")
    if is_canceled {
      expect ann.delete("/plans/{id}").status() == 204 and listed_amounts(ann).is_empty()
    } else {
      expect amounts_in(give_dates(ann, id, day(1))) == "40 l, 40 l held"
      expect is_a_suggested(ann, "10l") and not is_a_suggested(ann, "11l")
    }
  })
}

test "the forecast counts what a plan couldn't hold, and deliveries use that up first" {
  with_limited_cabinet(ann => {
    id = plan(officer(), 8, "5 l", solvent, cabinet_a, day(1)).int_at("id")
    first = deliver_for(ann, id, 4, "5 l", cabinet_b)
    expect plan(ann, 6, "5 l", solvent, cabinet_a, day(1)).status() == 201
    _ = void_record(first)
    expect table_of(ann.get("/forecast"), "items", "location_id from rule.peak")
      == ["{cabinet_a} {day(1)} 70 l"]
    expect listed_amounts(ann) == ["40 l, 20 l held", "30 l, 30 l held"]

    before = ann.get("/plans").body
    refused = give_dates(ann, id, day(2))
    expect refused.status() == 409 and refused.text_at("code") == "no_room"
    expect ann.get("/plans").body == before

    _ = deliver_for(ann, id, 4, "5 l", cabinet_b)
    expect listed_amounts(ann)[0] == "20 l, 20 l held"
    expect ann.get("/forecast").int_at("items.size") == 0
    _ = deliver_for(ann, id, 1, "5 l", cabinet_b)
    expect listed_amounts(ann)[0] == "15 l, 15 l held"
  })
}

test "two voids give a plan everything back, in either order" {
  first = each(0, 1)
  with_limited_cabinet(ann => {
    id = plan(officer(), 8, "5 l", solvent, cabinet_a, day(1)).int_at("id")
    parts = [8, 4].map(count => deliver_for(ann, id, count, "5 l", cabinet_b))
    other = plan(officer(), 8, "5 l", solvent, cabinet_a, day(1)).int_at("id")
    expect (void_record(parts[first]).json_at("plan") == "null") == (first == 1)
    if first == 0 {
      expect listed_amounts(ann) == ["20 l, 0 l held", "40 l, 40 l held"]
    }

    expect ann.delete("/plans/{other}").status() == 204
    _ = void_record(parts[1 - first])
    expect listed_amounts(ann) == ["40 l, 40 l held"]
  })
}

test "a plan that holds nothing keeps no other class out, but the forecast shows them together" {
  with_limited_cabinet(ann => {
    apart = `{"class_id":1,"other_class_id":2,"level":"cabinet"}`
    expect officer().post("/separations", apart).status() == 201
    whole = deliver_for(
      ann,
      plan(officer(), 8, "5 l", solvent, cabinet_a, day(1)).int_at("id"),
      8,
      "5 l",
      cabinet_b,
    )
    expect plan(ann, 1, "5 l", paint, cabinet_a).status() == 201
    _ = void_record(whole)
    expect table_of(ann.get("/forecast"), "items", "location_id from rule.kind")
      == ["{cabinet_a} {day(1)} separation"]
    expect listed_amounts(ann) == ["40 l, 0 l held", "5 l, 5 l held"]
    expect plan(ann, 1, "5 l", paint, cabinet_a).status() == 201
  })
}

test "a plan that goes by mass is left short by exactly what a void found no room for" {
  with_limited_cabinet(ann => {
    set_limit(cabinet_a, aerosol, "3 lb")
    id = plan(ann, 4, "12 oz", aerosol, cabinet_a).int_at("id")
    first = deliver(ann, 1, "400 g", aerosol, cabinet_b, plan_id: id)
    expect plan(ann, 1, "400 g", aerosol, cabinet_a).status() == 201

    voided = void_record(first)
    expect voided.text_at("plan.outstanding") == "1.36077711 kg"
    expect voided.text_at("plan.held") == "0.96077711 kg"
    expect table_of(ann.get("/forecast"), "items", "location_id rule.max rule.peak until seconds")
      == ["{cabinet_a} 3 lb 1.76077711 kg null null"]
  })
}

test "when a void and a new plan race for the same room, one gets it" {
  with_limited_rooms(ann => {
    first =
      deliver_for(ann, plan(ann, 10, "5 l", solvent, store).int_at("id"), 4, "5 l", spray_room)
    (_, status) = simulate(
      only: [],
      () => tasks.all(() => void_record(first), () => plan(ann, 4, "5 l", solvent, store).status()),
    )
    expect (status, listed_amounts(ann).join("; ")) is (201, "50 l, 30 l held; 20 l, 20 l held")
      | (409, "50 l, 50 l held")
  })
}

test "when a plan's new dates race its void, it doesn't outgrow their room" {
  with_limited_cabinet(ann => {
    id = plan(officer(), 8, "5 l", solvent, cabinet_a, day(1), day(2)).int_at("id")
    expect plan(officer(), 8, "5 l", solvent, cabinet_a, day(5)).status() == 201
    first = deliver_for(ann, id, 6, "5 l", store)
    (_, status) = simulate(
      only: [],
      () => tasks.all(() => void_record(first), () => give_dates(ann, id, day(5)).status()),
    )
    expect status is 200 | 409
    expect listed_amounts(ann)
      == [if status == 200 { "40 l, 10 l held" } else { "40 l, 40 l held" }, "40 l, 40 l held"]
  })
}
