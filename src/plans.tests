import keys
import tasks
import server/scenarios
import ./scenes {
  aerosol, deliver, delivery, ground, keep_apart, plan_for, red_cabinet, set_limit, skip, solvent,
  spray_room, store, table_of, today_at, with_workshop, yellow_cabinet,
}

with scenarios
with Keys, keys.KeyChecks = scenes.server_keys()

test "a plan holds its room for its stay, until it's canceled" {
  with_workshop(ann => {
    set_limit(store, solvent, "10 l")
    id = plan_for(ann, "10 l", solvent, red_cabinet, "12:00", "14:00").int_at("id")
    expect plan_for(ann, "1 l", solvent, store, "10:00", "16:00").text_at("code") == "no_room"
    expect table_of(ann.get("/suggestions?class_id=1&size=1l"), "suggested", "name")
      == ["Spray room"]
    expect plan_for(ann, "9 l", solvent, red_cabinet, "14:00", "15:00").status() == 201
    expect ann.get("/totals").text_at("items.0.amount") == "0 l"

    expect ann.delete("/plans/{id}").status() == 204 and ann.delete("/plans/{id}").status() == 404
    expect plan_for(ann, "1 l", solvent, store, "10:00", "16:00").status() == 201
    expect plan_for(ann, "1 l", solvent, ground, "10:00", "16:00").text_at("field") == "location_id"
    expect plan_for(ann, "1 l", solvent, store, "10:00", "10:00").text_at("field") == "until"

    skip(6h)
    expect table_of(ann.get("/plans"), "items", "size until") == ["1 l {today_at("16:00")}"]
  })
}

test "when plans in different places race for a floor's last room, one gets it" {
  with_workshop(ann => {
    set_limit(ground, solvent, "10 l")
    places = [store, red_cabinet, yellow_cabinet, spray_room]
    statuses =
      tasks.map_index(4, i => plan_for(ann, "6 l", solvent, places[i], "12:00", "14:00").status())
    expect statuses.sorted() == [201, 409, 409, 409]
  })
}

test "when classes that must be apart race for a cabinet, one gets it" {
  with_workshop(ann => {
    keep_apart("cabinet")
    statuses = tasks.map_index(2, i => {
      plan_for(ann, ["1 l", "1 kg"][i], [solvent, aerosol][i], red_cabinet, "12:00", "14:00")
        .status()
    })

    expect statuses.sorted() == [201, 409]
  })
}

test "a delivery takes over from its plan, and isn't counted twice" {
  with_workshop(ann => {
    set_limit(store, solvent, "10 l")
    id = plan_for(ann, "6 l", solvent, store, "10:00", "14:00").int_at("id")
    wrong = delivery(1, "6 kg", aerosol, store).put("plan_id", id).finish()
    expect ann.post("/deliveries", wrong).text_at("field") == "plan_id"
    expect ann.post("/deliveries", delivery(1, "6 l", solvent, store).put("plan_id", id).finish())
        .status()
      == 201

    expect ann.get("/plans").int_at("items.size") == 0
    expect plan_for(ann, "4 l", solvent, store, "10:00", "14:00").status() == 201
    expect plan_for(ann, "5 l", solvent, store, "15:00", "16:00").status() == 409
  })
}

test "a delivery that takes a plan's room is recorded, and the forecast shows the clash" {
  with_workshop(ann => {
    set_limit(store, solvent, "10 l")
    _ = plan_for(ann, "6 l", solvent, store, "12:00", "14:00")
    expect ann.get("/forecast").int_at("items.size") == 0
    expect deliver(ann, 1, "5 l", solvent, store).int_at("breaches.size") == 0
    expect table_of(ann.get("/forecast"), "items", "from seconds rule.peak")
      == ["{today_at("12:00")} 7200 11 l"]

    // The planned goods never came, so nothing was ever over.
    skip(8h)
    expect ann.get("/breaches").int_at("items.size") == 0
  })
}
