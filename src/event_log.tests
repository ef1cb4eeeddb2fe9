import keys
import server/scenarios
import server/test_db
import ./scenes {
  cabinet_a, cabinet_b, deliver, move_to, officer, plan, post_event, set_limit, solvent, store,
  table_of, void, with_limited_cabinet, with_workshop,
}

with scenarios
with Keys, keys.KeyChecks = scenes.server_keys()

test "an officer voids a move that never happened, and the log keeps it" {
  with_workshop(ann => {
    set_limit(cabinet_b, solvent, "1 l")
    _ = deliver(ann, 2, "5 l", solvent, store)
    id = move_to(ann, [2], cabinet_b).int_at("event_id")
    expect void(ann, id).status() == 403
    expect ann.get("/breaches").int_at("items.size") == 1

    expect void(officer(), id, "wrong label scanned").status() == 200
    expect void(officer(), id).text_at("code") == "already_void"
    expect void(officer(), 99).status() == 404
    expect ann.get("/breaches").int_at("items.size") == 0
    expect ann.get("/containers?location_id={store}").int_at("items.size") == 2

    log = ann.get("/events")
    expect table_of(log, "items", "action container_ids") == ["delivered [1,2]", "moved [2]"]
    expect log.text_at("items.1.void_reason") == "wrong label scanned"
  })
}

test "a void delivery's containers never existed, even if they were moved" {
  with_workshop(ann => {
    id = deliver(ann, 1, "500 l", solvent, store).int_at("event_id")
    _ = move_to(ann, [1], cabinet_b)
    expect void(officer(), id).status() == 200
    expect ann.get("/peaks").int_at("items.size") == 0
    expect move_to(ann, [1], store).text_at("field") == "container_ids"
  })
}

test "voiding a delivery names the other records that it undoes" {
  with_limited_cabinet(ann => {
    set_limit(cabinet_b, solvent, "20 l")
    for count in [9, 1] { _ = deliver(ann, count, "5 l", solvent, cabinet_a) }
    _ = move_to(ann, [1, 2, 3, 4, 5, 6, 7, 8, 10], cabinet_b)
    for (path, can) in [("/openings", 1), ("/empties", 1), ("/openings", 10)] {
      _ = post_event(ann, path, [can])
    }

    emptying = void(officer(), 5)
    expect emptying.status() == 200 and emptying.body == `{"undone":[],"plan":null}`
    delivery = void(officer(), 1)
    expect delivery.status() == 200 and delivery.body == `{"undone":[3,4],"plan":null}`
    expect table_of(ann.get("/containers"), "items", "id location_id") == ["10 {cabinet_b}"]
    expect void(officer(), 1).text_at("code") == "already_void"
  })
}

test "a void needs a reason of up to 1,000 characters, and what it undid can be voided too" {
  with_limited_cabinet(ann => {
    _ = deliver(ann, 1, "5 l", solvent, cabinet_a)
    _ = move_to(ann, [1], cabinet_b)
    for reason in ["", "é".repeat(1_001)] {
      refused = void(officer(), 1, reason)
      expect refused.status() == 400 and refused.text_at("field") == "reason"
    }

    delivery = void(officer(), 1, "é".repeat(1_000))
    expect delivery.status() == 200 and delivery.json_at("undone") == "[2]"
    move = void(officer(), 2)
    expect move.status() == 200 and move.body == `{"undone":[],"plan":null}`
    expect ann.get("/containers").int_at("items.size") == 0
  })
}

test "voiding a delivery shows its plan, and a retry gets the same reply" {
  with_limited_cabinet(ann => {
    id = plan(ann, 8, "5 l", solvent, cabinet_a).int_at("id")
    _ = deliver(ann, 8, "5 l", solvent, cabinet_a, plan_id: id)
    _ = move_to(ann, [1], cabinet_b)

    retrying = officer().with_header("idempotency-key", "k")
    first = void(retrying, 1)
    expect first.status() == 200 and first.json_at("undone") == "[2]"
    expect first.json_at("plan") == ann.get("/plans").json_at("items.0")
    expect ann.delete("/plans/{id}").status() == 204
    expect void(retrying, 1).body == first.body
  })
}

fn saved_history() -> List<List<Text?>> {
  test_db.rows("select * from event order by id")
    + test_db.rows("select * from stay order by container_id, starts_at")
}

// The access test can't compare rows around a request that only works once.
test "only an officer voids an event, whatever it is and whoever recorded it" {
  with_workshop(ann => {
    _ = deliver(ann, 1, "5 l", solvent, store)
    _ = move_to(ann, [1], cabinet_b)
    for path in ["/openings", "/empties", "/waste", "/removals"] { _ = post_event(ann, path, [1]) }

    (bo, deputy) = (scenes.new_staff("bo"), scenes.new_account("cy", "officer"))
    for id in reverse 1..7 {
      before = saved_history()
      expect void(ann, id).status() == 403 and void(bo, id).status() == 403
      expect void(scenarios.anonymous(), id).status() == 401
      expect saved_history() == before

      expect void(deputy, id).status() == 200
      voided = saved_history()
      expect voided != before
      expect void(ann, id, "another").status() == 403
      expect void(officer(), id, "another").status() == 409
      expect saved_history() == voided
    }

    expect table_of(ann.get("/events"), "items", "voided_by") == ["4", "4", "4", "4", "4", "4"]
  })
}
