import keys
import server/scenarios
import ./scenes { aerosol, deliver, delivery, solvent, store, with_workshop, yellow_cabinet }

with scenarios
with Keys, keys.KeyChecks = scenes.server_keys()

test "a delivery brings in sealed containers, each with a number" {
  with_workshop(ann => {
    expect deliver(ann, 2, "5 l", solvent, store).json_at("container_ids") == "[1,2]"
    expect deliver(ann, 1, "12 oz", aerosol, yellow_cabinet).status() == 201
    expect ann.get("/containers?location_id={store}").int_at("items.size") == 2
    expect ann.get("/containers?class_id={aerosol}").json_at("items.0")
      == `{"id":3,"product":"Thinner","class_id":2,"size":"12 oz","location_id":4,"condition":"sealed"}`
  })
}

test "a delivery that can't have happened is refused" {
  with_workshop(ann => {
    expect deliver(ann, 1, "5 kg", solvent, store).text_at("field") == "size"
    expect deliver(ann, 1, "0 l", solvent, store).text_at("field") == "size"
    expect deliver(ann, 0, "5 l", solvent, store).text_at("field") == "count"
    expect deliver(ann, 1, "5 l", 99, store).text_at("field") == "class_id"
    expect deliver(ann, 1, "5 l", solvent, 99).text_at("field") == "location_id"
    for at in ["2027-03-01T09:10:00Z", "1969-12-31T23:59:59Z"] {
      body = delivery(1, "5 l", solvent, store).put("at", at).finish()
      expect ann.post("/deliveries", body).text_at("field") == "at"
    }

    expect ann.get("/containers").int_at("items.size") == 0
  })
}

test "a retry doesn't deliver twice, even if a reply is lost" {
  with_workshop(ann => {
    retrying = ann.with_header("idempotency-key", "k")
    _ = simulate(only: [:lost_reply], () => deliver(retrying, 1, "5 l", solvent, store))
    expect deliver(retrying, 1, "5 l", solvent, store).status() == 201
    expect ann.get("/containers").int_at("items.size") == 1
  })
}
