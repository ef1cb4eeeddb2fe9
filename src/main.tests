import json
import server/access_test { Customer }
import server/scenarios { TestClient, anonymous }
import server/test_db
import ./model { Booking, Day }
import ./scenes {
  deliver, keep_apart, move_to, new_location, new_staff, officer, plan_for, post_event, set_limit,
  skip, solvent, spray_room, store, table_of, today_at, with_server, with_workshop,
}

with scenarios
with Keys, KeyChecks = scenes.server_keys()

test "only an officer hands out tokens, and a new token ends the last one" {
  with_server(() => {
    ann = new_staff("ann")
    expect ann.get("/locations").status() == 200 and anonymous().get("/locations").status() == 401
    expect officer().get("/accounts").json_at("items.1") == `{"id":2,"name":"ann","role":"staff"}`
    expect ann.get("/accounts").status() == 403
    expect ann.post("/accounts/2/token", "").status() == 403
    expect officer().post("/accounts/2/token", "").status() == 201
    expect ann.get("/locations").status() == 401
  })
}

fn enter_rules(day: Day) {
  for cap in day.caps {
    set_limit(cap.place, solvent, "{cap.liters} l", cap.kind.name, "{cap.hour}:00")
  }

  counting = json.object()
    .put("open_percent", day.recount.open_times * 100)
    .put("waste_percent", day.recount.waste_times * 100)
  body = json.object()
    .put("class_id", solvent)
    .put("from", today_at("{day.recount.hour}:00"))
    .object("counting", counting)
  expect officer().post("/counting-rules", body.finish()).status() == 201
}

fn enter_events(day: Day, by: TestClient) {
  for can in 1..=3 { _ = deliver(by, 1, "{can}000 ml", solvent, store, "10:00") }
  for happening in day.happenings {
    at = "{happening.hour}:00"
    reply = match happening.deed {
      :move(to) => move_to(by, [happening.can], to, at)
      :remove => post_event(by, "/removals", [happening.can], at)
      :open => post_event(by, "/openings", [happening.can], at)
      :empty => post_event(by, "/empties", [happening.can], at)
      :discard => post_event(by, "/waste", [happening.can], at)
    }

    expect reply.status() == 201
  }
}

test "breaches, suggestions and plans agree with a plain model" (day: Day) {
  set_time_limit(10m)
  with_workshop(ann => {
    enter_rules(day)
    skip(8h)
    enter_events(day, ann)

    report = ann.get("/breaches?until={today_at("16:00")}")
    expected = day.breaches().map(((place, kind, hour, length)) => {
      "{place} {kind.name} {today_at("{hour}:00")} {length * 3600}"
    })

    expect table_of(report, "items", "location_id rule.scope from seconds").sorted()
      == expected.sorted()

    var so_far = Day { ..copy day, bookings: [] }
    for booking in day.bookings {
      (size, from, until) = ("{booking.liters}l", "{booking.hour}:00", "{booking.hour + 2}:00")
      reply =
        ann.get("/suggestions?class_id=1&size={size}&from={today_at(from)}&until={today_at(until)}")
      for place in store..=spray_room {
        expect table_of(reply, "suggested", "id").has("{place}")
          == so_far.has_room_for(Booking { ..booking, place })
      }

      has_room = so_far.has_room_for(booking)
      expect plan_for(ann, size, solvent, booking.place, from, until).status()
        == if has_room { 201 } else { 409 }
      if has_room { so_far.bookings.push(booking) }
    }
  })
}

fn set_up_staff(name: Str) -> Customer {
  member = new_staff(name)
  id = deliver(member, 1, "5 l", solvent, store).int_at("container_ids.0")
  mistake = move_to(member, [id], new_location(spray_room, "cabinet", name)).int_at("event_id")
  _ = officer().post("/events/{mistake}/void", `{"reason":"wrong can"}`)
  for path in ["/openings", "/empties", "/waste"] { _ = post_event(member, path, [id]) }
  _ = member.get("/suggestions?class_id={solvent}&size=5l")

  // With two rows in each list, it has a second page to try.
  for _ in 0..2 {
    set_limit(store, solvent, "1000 l")
    keep_apart("cabinet")
    _ = deliver(member, 1, "5 l", solvent, store)
    _ = plan_for(member, "5 l", solvent, store, "18:00", "20:00")
  }

  lists = "locations classes counting-rules limits separations containers events plans"
  for list in "{lists} containers/{id}/events".words() {
    next = member.get("/{list}?limit=1").text_at("next")
    expect member.get("/{list}?after={next}").int_at("items.size") > 0
  }

  Customer {
    people: [member],
    staff: [officer()],
    staff_only: [
      "/accounts/*",
      "POST /locations",
      "POST /classes",
      "POST /counting-rules",
      "POST /limits",
      "POST /separations",
      "POST /events/:id/void",
    ],
    never_changes: [
      ([member], "select id, name, role, token_hash::text from account"),
      ([member], "select * from location"),
      ([member], "select * from class"),
      ([member], "select * from counting_change"),
      ([member], "select * from limit_change"),
      ([member], "select * from separation_change"),
      ([member], "select * from event where voided_at is not null"),
    ],
  }
}

// This finds each route by itself, including any that's added later.
test "no route lets staff change what's the officer's" {
  set_time_limit(10m)
  access_test.run(
    scene => with_workshop(_ => scene()),
    set_up_staff,
    [:shared("/*")],
    read_rows: test_db.rows,
  )
}
