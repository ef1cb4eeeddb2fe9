// Two copies of the server share the database, and their clocks disagree.
import keys
import server/scenarios { TestClient }
import server/test_db
import ./scenes {
  cabinet_a, cabinet_b, day, deliver, move_to, officer, plan, post_counting, post_event, solvent,
  spray_room, store, table_of, with_workshop,
}

with scenarios
with Keys, keys.KeyChecks = scenes.server_keys()

// Starts a second copy, whose clock is this far ahead of the first one's and the database's.
fn start_other_copy(ahead: Duration) {
  other = scenarios.host("other")
  other.move_clock(ahead)
  url = test_db.url.replace("127.0.0.1", scenarios.main_host().address())
  other.start_service("PORT=8090 HOST=0.0.0.0 DATABASE_URL={url}")
}

test "a move counts, though the last one went to a copy whose clock is ahead" {
  with_workshop(ann => {
    start_other_copy(2s)
    _ = deliver(ann, 1, "5 l", solvent, store)
    expect move_to(ann.with_host("other"), [1], cabinet_a).status() == 201
    expect move_to(ann, [1], cabinet_b).status() == 201
    expect ann.get("/containers").int_at("items.0.location_id") == cabinet_b
  })
}

test "records, rules, plans and reports all keep one time, whichever copy they go to" {
  ahead = each(-1h, -2s, 2s, 1h)
  first_is_other = each(false, true)
  with_workshop(ann => {
    start_other_copy(ahead)
    (one, two) = if first_is_other { ("other", "server") } else { ("server", "other") }
    for (copy_name, most, level, percent) in [
      (one, "9 l", "room", 50),
      (two, "5 l", "cabinet", 200),
    ] {
      admin = officer().with_host(copy_name)
      for changed in [
        admin.post("/limits", `{"class_id":1,"location_id":3,"max":"` + most + `"}`),
        admin.post("/separations", `{"class_id":1,"other_class_id":2,"level":"` + level + `"}`),
        post_counting(admin, solvent, open: percent),
      ] {
        expect changed.text_at("from").starts_with("2027-03-01T09:00:0")
      }
    }

    (first, second) = (ann.with_host(one), ann.with_host(two))
    _ = deliver(first, 1, "4 l", solvent, store)
    _ = post_event(first, "/empties", [1])
    expect table_of(post_event(second, "/openings", [1]), "breaches", "rule.peak") == ["8 l"]
    for client in [first, second] {
      for path in ["/totals", "/peaks"] {
        expect table_of(client.get(path), "items", "location_id amount max").has("{store} 8 l 5 l")
      }

      for path in ["/breaches", "/forecast"] {
        expect table_of(client.get(path), "items", "rule.max until") == ["5 l null"]
        expect client.get(path).text_at("items.0.from").starts_with("2027-03-01T09:00:0")
      }

      for path in ["/suggestions?class_id=1&size=1l&", "/containers/1/suggestions?"] {
        expect table_of(client.get("{path}from={day(0, "09:01")}"), "suggested", "name")
          == ["Spray room"]
        expect client.get("{path}from={day(0, "08:59")}").text_at("field") == "from"
      }

      id = plan(client, 1, "1 l", solvent, spray_room, day(0, "09:01"), day(0, "09:02"))
        .int_at("id")
      expect table_of(client.get("/plans"), "items", "id").has("{id}")
    }
  })
}
