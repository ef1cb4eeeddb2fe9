import keys
import server/scenarios { Reply, TestClient }
import ./scenes {
  cabinet_a, cabinet_b, delivery, move_to, post_event, skip, solvent, store, table_of,
  with_limited_rooms,
}

with scenarios
with Keys, keys.KeyChecks = scenes.server_keys()

// It's then just after 09:00 on 2027-06-09, and 31 days before that is 2027-05-09.
fn after_100_days(scene: fn(TestClient)) {
  with_limited_rooms(ann => {
    skip(24h * 100)
    scene(ann)
  })
}

fn overfill_store(by: TestClient, at: Str) -> Reply {
  by.post("/deliveries", delivery(2, "30 l", solvent, store).put("at", at).finish())
}

test "a late entry's reply goes back 31 days, and /breaches has the rest" {
  after_100_days(ann => {
    late = overfill_store(ann, "2027-04-10T09:00:00.000Z")
    expect late.text_at("breaches.0.from").starts_with("2027-05-09T09:00:0")
    expect table_of(late, "breaches", "from until seconds")
      == ["{late.text_at("breaches_from")} null {31 * 86_400}"]
    expect late.text_at("at") == "2027-04-10T09:00:00.000Z"
    expect table_of(ann.get("/breaches"), "items", "from") == ["2027-04-10T09:00:00.000Z"]

    yesterday = "2027-06-08T09:00:00.000Z"
    expect overfill_store(ann, yesterday).text_at("breaches_from") == yesterday
  })
}

test "every kind of record's reply says where its breaches start" {
  after_100_days(ann => {
    _ = overfill_store(ann, "2020-01-01T00:00:00Z")
    for path in ["/moves", "/openings", "/empties", "/waste", "/removals"] {
      body = `{"container_ids":[1],"at":null`
        + if path == "/moves" { `,"location_id":6}` } else { "}" }
      current = ann.post(path, body)
      expect current.text_at("breaches_from") == current.text_at("at")
      for (at, start) in [
        ("2021-01-01T00:00:00Z", "2027-05-09T09:00:0"),
        ("2027-05-09T08:59:00Z", "2027-05-09T09:00:0"),
        ("2027-05-09T09:01:00Z", "2027-05-09T09:01:00.000Z"),
      ] {
        late = ann.post(path, body.replace("null", json.quote(at)))
        expect late.text_at("breaches_from").starts_with(start)
      }
    }
  })
}

test "a late reply leaves out an old breach, but not a place that its containers left long ago" {
  after_100_days(ann => {
    _ = overfill_store(ann, "2027-04-01T00:00:00Z")
    _ = ann.post("/removals", `{"container_ids":[1,2],"at":"2027-04-03T00:00:00Z"}`)
    _ = overfill_store(ann, "2027-06-01T00:00:00Z")
    late = ann.post("/openings", `{"container_ids":[1],"at":"2027-04-02T00:00:00Z"}`)
    expect table_of(late, "breaches", "from") == ["2027-06-01T00:00:00.000Z"]
    expect ann.get("/breaches").int_at("items.size") == 2
  })
}

fn out_of_order(reply: Reply) -> Text {
  expect reply.status() == 201
  reply.json_at("out_of_order")
}

fn move_at(by: TestClient, ids: [Int], location_id: Int, at: Str) -> Reply {
  body = json.object().put("container_ids", ids).put("location_id", location_id).put("at", at)
  by.post("/moves", body.finish())
}

test "a move or a removal names its containers that were delivered, moved or removed later" {
  scenes.with_limited_cabinet(ann => {
    drums = delivery(2, "30 l", solvent, cabinet_b).put("at", "2027-02-28T09:00:00Z")
    expect out_of_order(ann.post("/deliveries", drums.finish())) == "[]"
    to_store = move_to(ann, [1], store)
    expect out_of_order(to_store) == "[]"

    expect out_of_order(move_to(ann, [2, 1], cabinet_a, "08:59")) == "[1]"
    expect table_of(ann.get("/containers"), "items", "id location_id")
      == ["1 {store}", "2 {cabinet_a}"]
    expect out_of_order(post_event(ann, "/openings", [1, 2], "08:00")) == "[]"
    expect out_of_order(move_at(ann, [1], cabinet_b, to_store.text_at("at"))) == "[]"
    expect out_of_order(post_event(ann, "/removals", [2], "08:50")) == "[2]"
    expect out_of_order(move_at(ann, [2, 1], store, "2026-03-01T09:00:00Z")) == "[1,2]"
  })
}

test "a retried move is compared with the records that stand by then" {
  scenes.with_limited_cabinet(ann => {
    _ = scenes.deliver(ann, 1, "5 l", solvent, store)
    retrying = ann.with_header("idempotency-key", "k")
    expect out_of_order(move_to(retrying, [1, 1], cabinet_a)) == "[]"
    later = move_to(ann, [1], cabinet_b).int_at("event_id")
    expect out_of_order(move_to(retrying, [1, 1], cabinet_a)) == "[1]"
    expect scenes.officer().post("/events/{later}/void", `{"reason":"a mistake"}`).status() == 200
    expect out_of_order(move_to(retrying, [1, 1], cabinet_a)) == "[]"
  })
}
