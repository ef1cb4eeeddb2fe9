import keys
import server/scenarios { Reply }
import ./scenes {
  aerosol, building, cabinet_a, cabinet_b, day, deliver, ground, keep_apart, move_to, officer,
  post_counting, post_event, set_limit, skip, solvent, spray_room, store, table_of, with_workshop,
}

with scenarios
with Keys, keys.KeyChecks = scenes.server_keys()

test "each class is totaled exactly, at every level" {
  with_workshop(ann => {
    set_limit(cabinet_b, solvent, "10 us_gal")
    _ = deliver(ann, 2, "1 us_gal", solvent, cabinet_a)
    _ = deliver(ann, 1, "500 ml", solvent, store)
    _ = deliver(ann, 3, "400 g", aerosol, spray_room)
    expect table_of(ann.get("/totals"), "items", "location_id class_id amount max") == [
      "{building} {solvent} 8.070823568 l null",
      "{building} {aerosol} 1.2 kg null",
      "{ground} {solvent} 8.070823568 l null",
      "{ground} {aerosol} 1.2 kg null",
      "{store} {solvent} 8.070823568 l null",
      "{cabinet_a} {solvent} 7.570823568 l null",
      "{cabinet_b} {solvent} 0 l 10 us_gal",
      "{spray_room} {aerosol} 1.2 kg null",
    ]
  })
}

test "open containers, waste and empties count by the rule of the time" {
  with_workshop(ann => {
    _ = deliver(ann, 4, "10 l", solvent, building)
    for index, path in ["/openings", "/waste", "/empties"] {
      _ = post_event(ann, path, [index + 1])
    }

    skip(2h)
    expect post_counting(officer(), solvent, open: 200, waste: 50, empty: 1).status() == 201

    expect table_of(ann.get("/totals"), "items", "scope amount")
      == ["total 35.1 l", "open 10 l", "waste 10 l"]
    expect ann.get("/totals?at={day(0, "10:00")}").text_at("items.0.amount") == "30 l"
    expect ann.get("/peaks?from={day(0, "10:00")}").text_at("items.0.amount") == "35.1 l"
    expect ann.get("/peaks").text_at("items.0.amount") == "40 l"  // They all came sealed.
  })
}

test "a peak shows between two counts that both miss it" {
  with_workshop(ann => {
    skip(8h)
    _ = deliver(ann, 1, "20 l", solvent, store, day(0, "09:30"))
    _ = deliver(ann, 1, "200 l", solvent, spray_room, day(0, "09:30"))
    _ = move_to(ann, [2], store, day(0, "12:00"))
    _ = move_to(ann, [2], spray_room, day(0, "12:01"))

    (morning, evening) = (day(0, "10:00"), day(0, "16:00"))
    for at in [morning, evening] {
      expect table_of(ann.get("/totals?at={at}"), "items", "location_id amount").has("{store} 20 l")
    }

    peaks = ann.get("/peaks?from={morning}&until={evening}")
    expect table_of(peaks, "items", "location_id amount at") == [
      "{building} 220 l {morning}",
      "{ground} 220 l {morning}",
      "{store} 220 l {day(0, "12:00")}",
      "{spray_room} 200 l {morning}",
    ]
    expect ann.get("/peaks?from={evening}&until={morning}").text_at("field") == "until"
    expect ann.get("/peaks?from={day(0, "23:00")}").text_at("field") == "from"
  })
}

test "a breach is reported with its start, its end and its peak" {
  with_workshop(ann => {
    set_limit(store, solvent, "20 l")
    skip(8h)
    _ = deliver(ann, 4, "5 l", solvent, cabinet_a, day(0, "10:00"))
    _ = deliver(ann, 1, "1 us_fl_oz", solvent, cabinet_b, day(0, "11:00"))
    _ = deliver(ann, 1, "1 l", solvent, store, day(0, "11:10"))
    _ = post_event(ann, "/empties", [1], day(0, "12:30"))

    expect ann.get("/breaches").json_at("items")
      == `[{"location_id":3,"from":"2027-03-01T11:00:00.000Z","until":"2027-03-01T12:30:00.000Z",`
        + `"seconds":5400,"rule":{"kind":"limit","class_id":1,"scope":"total","max":"20 l",`
        + `"peak":"21.0295735295625 l"}}]`
    expect table_of(ann.get("/breaches?from={day(0, "12:00")}"), "items", "seconds") == ["1800"]
    expect ann.get("/breaches?until={day(0, "11:00")}").int_at("items.size") == 0
  })
}

test "changing a limit leaves the past as it was" {
  with_workshop(ann => {
    set_limit(store, solvent, "20 l", from: day(0, "12:00"))
    set_limit(store, solvent, "25 l", from: day(0, "11:00"))
    set_limit(store, solvent, "1 l", from: day(0, "13:00"))
    set_limit(store, solvent, "30 l", from: day(0, "13:00"))  // This replaces the line above.
    _ = deliver(ann, 1, "30 l", solvent, store)
    skip(8h)
    expect officer().post("/limits", `{"location_id":3,"class_id":1,"max":null}`).status() == 201
    _ = deliver(ann, 1, "30 l", solvent, store)

    expect table_of(ann.get("/breaches"), "items", "from until rule.max")
      == ["{day(0, "11:00")} {day(0, "13:00")} 20 l"]
  })
}

test "open containers and waste have limits of their own, and a breach may still be going on" {
  with_workshop(ann => {
    set_limit(store, solvent, "5 l", "open")
    set_limit(ground, solvent, "0 l", "waste")
    skip(8h)
    _ = deliver(ann, 9, "5 l", solvent, cabinet_b, day(0, "10:00"))
    _ = post_event(ann, "/openings", [1, 2], day(0, "11:00"))
    _ = post_event(ann, "/waste", [2], day(0, "16:00"))

    report = ann.get("/breaches")
    expect table_of(report, "items", "location_id rule.scope rule.peak until")
      == ["{store} open 10 l {day(0, "16:00")}", "{ground} waste 5 l null"]
    expect report.int_at("items.1.seconds") / 60 == 60
  })
}

test "classes that were together are reported until their separation is lifted" {
  with_workshop(ann => {
    keep_apart("room")
    lifted = `{"class_id":4,"other_class_id":1,"level":null,"from":"2027-03-01T14:00:00Z"}`
    expect officer().post("/separations", lifted).status() == 201
    skip(8h)
    _ = deliver(ann, 1, "5 l", solvent, cabinet_b, day(0, "10:00"))
    _ = deliver(ann, 1, "400 g", aerosol, cabinet_a, day(0, "13:00"))
    expect table_of(ann.get("/breaches"), "items", "location_id rule.kind seconds")
      == ["{store} separation 3600"]
  })
}

test "a breach of a microsecond is reported, and as lasting a second" {
  with_workshop(ann => {
    set_limit(store, solvent, "1 l")
    skip(8h)
    _ = deliver(ann, 1, "5 l", solvent, store, day(0, "10:00"))
    _ = post_event(ann, "/removals", [1], "2027-03-01T10:00:00.000001Z")
    expect table_of(ann.get("/breaches"), "items", "until seconds")
      == ["2027-03-01T10:00:00.000001Z 1"]
  })
}

fn figures_at(location_id: Int, reply: Reply) -> List<Text> {
  table_of(reply, "items", "location_id amount max over_limit")
    .filter_map(row => copy row.strip_prefix("{location_id} "))
}

test "a peak is over its limit if a lower one started after it was reached" {
  scenes.with_limited_cabinet(ann => {
    set_limit(cabinet_a, solvent, "100 l")
    _ = deliver(ann, 2, "30 l", solvent, cabinet_a)
    set_limit(cabinet_a, solvent, "50 l")
    expect figures_at(cabinet_a, ann.get("/peaks")) == ["60 l 100 l true"]
    expect figures_at(store, ann.get("/peaks")) == ["60 l null false"]
    lowered_at = ann.get("/limits").text_at("items.2.from")
    expect figures_at(cabinet_a, ann.get("/peaks?until={lowered_at}")) == ["60 l 100 l false"]
    expect figures_at(cabinet_a, ann.get("/totals")) == ["60 l 50 l true"]

    _ = move_to(ann, [1], cabinet_b)
    expect figures_at(cabinet_a, ann.get("/totals")) == ["30 l 50 l false"]
    expect figures_at(cabinet_a, ann.get("/peaks")) == ["60 l 100 l true"]
  })
}

test "a peak from before any limit has no `max`, and is over the limit that came later" {
  scenes.with_limited_cabinet(ann => {
    _ = deliver(ann, 2, "30 l", solvent, cabinet_a, day(-1))
    expect figures_at(cabinet_a, ann.get("/peaks")) == ["60 l null true"]
    expect table_of(ann.get("/breaches"), "items", "from")
      == [ann.get("/limits").text_at("items.0.from")]
  })
}
