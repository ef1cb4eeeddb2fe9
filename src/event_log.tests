import keys
import server/scenarios
import server/test_db
import ./scenes {
  deliver, move_to, officer, post_event, red_cabinet, set_limit, solvent, store, table_of,
  with_workshop,
}

with scenarios
with Keys, keys.KeyChecks = scenes.server_keys()

const mistake: Str = `{"reason":"wrong label scanned"}`

test "an officer voids a move that never happened, and the log keeps it" {
  with_workshop(ann => {
    set_limit(red_cabinet, solvent, "1 l")
    _ = deliver(ann, 2, "5 l", solvent, store)
    path = "/events/{move_to(ann, [2], red_cabinet).int_at("event_id")}/void"
    expect ann.post(path, mistake).status() == 403
    expect ann.get("/breaches").int_at("items.size") == 1

    expect officer().post(path, mistake).status() == 204
    expect officer().post(path, mistake).text_at("code") == "already_void"
    expect officer().post("/events/99/void", mistake).status() == 404
    expect ann.get("/breaches").int_at("items.size") == 0
    expect ann.get("/containers?location_id={store}").int_at("items.size") == 2

    log = ann.get("/events")
    expect table_of(log, "items", "action container_ids") == ["delivered [1,2]", "moved [2]"]
    expect log.text_at("items.1.void_reason") == "wrong label scanned"
  })
}

test "a void delivery's containers never existed, even if they were moved" {
  with_workshop(ann => {
    id = deliver(ann, 1, "500 l", solvent, store).int_at("event_id")
    _ = move_to(ann, [1], red_cabinet)
    expect officer().post("/events/{id}/void", mistake).status() == 204
    expect ann.get("/peaks").int_at("items.size") == 0
    expect move_to(ann, [1], store).text_at("field") == "container_ids"
  })
}

fn saved_history() -> List<List<Text?>> {
  test_db.rows("select * from event order by id")
    + test_db.rows("select * from stay order by container_id, starts_at")
}

// The access test can't compare rows around a request that only works once.
test "only an officer voids an event, whatever it is and whoever recorded it" {
  with_workshop(ann => {
    _ = deliver(ann, 1, "5 l", solvent, store)
    _ = move_to(ann, [1], red_cabinet)
    for path in ["/openings", "/empties", "/waste", "/removals"] { _ = post_event(ann, path, [1]) }

    (bo, deputy) = (scenes.new_staff("bo"), scenes.new_account("cy", "officer"))
    for id in reverse 1..7 {
      before = saved_history()
      path = "/events/{id}/void"
      expect ann.post(path, mistake).status() == 403 and bo.post(path, mistake).status() == 403
      expect scenarios.anonymous().post(path, mistake).status() == 401
      expect saved_history() == before

      expect deputy.post(path, mistake).status() == 204
      voided = saved_history()
      expect voided != before
      expect ann.post(path, `{"reason":"another"}`).status() == 403
      expect officer().post(path, `{"reason":"another"}`).status() == 409
      expect saved_history() == voided
    }

    expect table_of(ann.get("/events"), "items", "voided_by") == ["4", "4", "4", "4", "4", "4"]
  })
}
