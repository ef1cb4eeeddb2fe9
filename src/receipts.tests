import keys
import server/scenarios { Reply, TestClient }
import ./scenes {
  cabinet_a, cabinet_b, day, deliver, move_to, post_event, skip, solvent, store, table_of, void,
  with_limited_rooms,
}

with scenarios
with Keys, keys.KeyChecks = scenes.server_keys()

// It's then just after 09:00 on 2027-06-09, and 31 days before that is 2027-05-09.
fn after_100_days(scene: fn(TestClient)) {
  with_limited_rooms(ann => {
    skip(24h * 100)
    scene(ann)
  })
}

test "a late entry's reply goes back 31 days, and /breaches has the rest" {
  after_100_days(ann => {
    late = deliver(ann, 2, "30 l", solvent, store, "2027-04-10T09:00:00.000Z")
    expect late.text_at("breaches.0.from").starts_with("2027-05-09T09:00:0")
    expect table_of(late, "breaches", "from until seconds")
      == ["{late.text_at("breaches_from")} null {31 * 86_400}"]
    expect late.text_at("at") == "2027-04-10T09:00:00.000Z"
    expect table_of(ann.get("/breaches"), "items", "from") == ["2027-04-10T09:00:00.000Z"]

    yesterday = "2027-06-08T09:00:00.000Z"
    expect deliver(ann, 2, "30 l", solvent, store, yesterday).text_at("breaches_from") == yesterday
  })
}

test "every kind of record's reply says where its breaches start" {
  after_100_days(ann => {
    _ = deliver(ann, 2, "30 l", solvent, store, "2020-01-01T00:00:00Z")
    for path in ["/moves", "/openings", "/empties", "/waste", "/removals"] {
      body = `{"container_ids":[1],"at":null`
        + if path == "/moves" { `,"location_id":6}` } else { "}" }
      current = ann.post(path, body)
      expect current.text_at("breaches_from") == current.text_at("at")
      for (at, start) in [
        ("2021-01-01T00:00:00Z", "2027-05-09T09:00:0"),
        ("2027-05-09T08:59:00Z", "2027-05-09T09:00:0"),
        ("2027-05-09T09:01:00Z", "2027-05-09T09:01:00.000Z"),
      ] {
        late = ann.post(path, body.replace("null", json.quote(at)))
        expect late.text_at("breaches_from").starts_with(start)
      }
    }
  })
}

test "a late reply leaves out an old breach, but not a place that its containers left long ago" {
  after_100_days(ann => {
    _ = deliver(ann, 2, "30 l", solvent, store, "2027-04-01T00:00:00Z")
    _ = post_event(ann, "/removals", [1, 2], "2027-04-03T00:00:00Z")
    _ = deliver(ann, 2, "30 l", solvent, store, "2027-06-01T00:00:00Z")
    late = post_event(ann, "/openings", [1], "2027-04-02T00:00:00Z")
    expect table_of(late, "breaches", "from") == ["2027-06-01T00:00:00.000Z"]
    expect ann.get("/breaches").int_at("items.size") == 2
  })
}

fn out_of_order(reply: Reply) -> Text {
  expect reply.status() == 201
  reply.json_at("out_of_order")
}

test "a move or a removal names its containers that were delivered, moved or removed later" {
  scenes.with_limited_cabinet(ann => {
    expect out_of_order(deliver(ann, 2, "30 l", solvent, cabinet_b, day(-1))) == "[]"
    to_store = move_to(ann, [1], store)
    expect out_of_order(to_store) == "[]"

    expect out_of_order(move_to(ann, [2, 1], cabinet_a, day(0, "08:59"))) == "[1]"
    expect table_of(ann.get("/containers"), "items", "id location_id")
      == ["1 {store}", "2 {cabinet_a}"]
    expect out_of_order(post_event(ann, "/openings", [1, 2], day(0, "08:00"))) == "[]"
    expect out_of_order(move_to(ann, [1], cabinet_b, to_store.text_at("at"))) == "[]"
    expect out_of_order(post_event(ann, "/removals", [2], day(0, "08:50"))) == "[2]"
    expect out_of_order(move_to(ann, [2, 1], store, day(-365))) == "[1,2]"
  })
}

test "a retried move is compared with the records that stand by then" {
  scenes.with_limited_cabinet(ann => {
    _ = deliver(ann, 1, "5 l", solvent, store)
    retrying = ann.with_header("idempotency-key", "k")
    expect out_of_order(move_to(retrying, [1, 1], cabinet_a)) == "[]"
    later = move_to(ann, [1], cabinet_b).int_at("event_id")
    expect out_of_order(move_to(retrying, [1, 1], cabinet_a)) == "[1]"
    expect void(scenes.officer(), later).status() == 200
    expect out_of_order(move_to(retrying, [1, 1], cabinet_a)) == "[]"
  })
}
