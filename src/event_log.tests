import keys
import server/scenarios
import ./scenes {
  deliver, move_to, officer, red_cabinet, set_limit, solvent, store, table_of, with_workshop,
}

with scenarios
with Keys, keys.KeyChecks = scenes.server_keys()

const mistake: Str = `{"reason":"wrong label scanned"}`

test "an officer voids a move that never happened, and the log keeps it" {
  with_workshop(ann => {
    set_limit(red_cabinet, solvent, "1 l")
    _ = deliver(ann, 2, "5 l", solvent, store)
    path = "/events/{move_to(ann, [2], red_cabinet).int_at("event_id")}/void"
    expect ann.post(path, mistake).status() == 403
    expect ann.get("/breaches").int_at("items.size") == 1

    expect officer().post(path, mistake).status() == 204
    expect officer().post(path, mistake).text_at("code") == "already_void"
    expect officer().post("/events/99/void", mistake).status() == 404
    expect ann.get("/breaches").int_at("items.size") == 0
    expect ann.get("/containers?location_id={store}").int_at("items.size") == 2

    log = ann.get("/events")
    expect table_of(log, "items", "action container_ids") == ["delivered [1,2]", "moved [2]"]
    expect log.text_at("items.1.void_reason") == "wrong label scanned"
  })
}

test "a void delivery's containers never existed, even if they were moved" {
  with_workshop(ann => {
    id = deliver(ann, 1, "500 l", solvent, store).int_at("event_id")
    _ = move_to(ann, [1], red_cabinet)
    expect officer().post("/events/{id}/void", mistake).status() == 204
    expect ann.get("/peaks").int_at("items.size") == 0
    expect move_to(ann, [1], store).text_at("field") == "container_ids"
  })
}
