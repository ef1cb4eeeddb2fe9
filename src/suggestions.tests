import keys
import server/scenarios
import ./scenes {
  aerosol, cabinet_a, day, deliver, ground, keep_apart, post_event, set_limit, solvent, spray_room,
  store, table_of, with_workshop,
}

with scenarios
with Keys, keys.KeyChecks = scenes.server_keys()

test "a suggestion lists where a delivery fits, and why it doesn't elsewhere" {
  with_workshop(ann => {
    keep_apart("cabinet")
    set_limit(cabinet_a, solvent, "7.57 l")
    set_limit(spray_room, solvent, "0 l", from: day(0, "15:00"))
    _ = deliver(ann, 1, "400 g", aerosol, store)

    path = "/suggestions?class_id={solvent}&size=1us_gal&count=2"
    reply = ann.get(path)
    expect table_of(reply, "suggested", "name") == ["B"]
    expect table_of(reply, "ruled_out", "location.name breaches.0.rule.kind")
      == ["Store separation", "A limit", "Spray room limit"]
    expect table_of(ann.get("{path}&until={day(0, "15:00")}"), "suggested", "name")
      == ["B", "Spray room"]

    expect ann.get("{path}&from={day(0, "08:00")}").text_at("field") == "from"
    expect ann.get(path.replace("us_gal", "kg")).text_at("field") == "size"
  })
}

test "a container that's about to move isn't counted twice" {
  with_workshop(ann => {
    set_limit(ground, solvent, "5 l")
    set_limit(store, solvent, "0 l", "open")
    _ = deliver(ann, 1, "5 l", solvent, spray_room)
    expect ann.get("/containers/1/suggestions").int_at("suggested.size") == 4

    _ = post_event(ann, "/openings", [1])
    expect table_of(ann.get("/containers/1/suggestions"), "suggested", "name") == ["Spray room"]

    _ = post_event(ann, "/removals", [1])
    expect ann.get("/containers/1/suggestions").status() == 404
  })
}
