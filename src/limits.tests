import keys
import server/scenarios
import ./scenes { day, officer, post_counting, solvent, with_workshop }

with scenarios
with Keys, keys.KeyChecks = scenes.server_keys()

test "a limit is in its class's measure, and is only lifted on purpose" {
  with_workshop(ann => {
    limit = `{"location_id":3,"class_id":1,"max":"12.50 US_GAL"}`
    expect officer().post("/limits", limit).text_at("max") == "12.5 us_gal"
    expect officer().post("/limits", limit.replace("US_GAL", "kg")).text_at("field") == "max"
    expect officer().post("/limits", `{"location_id":3,"class_id":1}`).text_at("field") == "max"
    expect officer().post("/limits", `{"location_id":3,"class_id":1,"max":null}`).status() == 201

    expect ann.get("/limits?location_id=3").json_at("items.1.max") == "null"
    expect ann.get("/limits?location_id=4").int_at("items.size") == 0
  })
}

test "two classes have one separation, whichever is named first" {
  with_workshop(ann => {
    separation = `{"class_id":2,"other_class_id":1,"level":"room"}`
    expect officer().post("/separations", separation).status() == 201
    expect officer().post("/separations", separation.replace("2", "1")).status() == 400
    expect officer().post("/separations", `{"class_id":2,"other_class_id":1}`).status() == 400
    expect ann.get("/separations").int_at("items.0.class_id") == 1
  })
}

test "only an officer changes a rule, and nobody backdates one" {
  with_workshop(ann => {
    for (path, body) in [
      ("/limits", `{"location_id":3,"class_id":1,"max":"5 l","from":null}`),
      ("/separations", `{"class_id":2,"other_class_id":1,"level":"room","from":null}`),
    ] {
      expect ann.post(path, body).status() == 403
      expect officer().post(path, body.replace("null", `"2027-03-01T08:59:00Z"`)).text_at("field")
        == "from"
      expect officer().post(path, body).status() == 201
    }

    expect post_counting(ann, solvent).status() == 403
    expect post_counting(officer(), solvent, from: day(0, "08:59")).text_at("field") == "from"
    expect post_counting(officer(), solvent).status() == 201

    expect ann.post("/classes", `{"name":"Glue","measure":"mass"}`).status() == 403
    expect ann.post("/locations", `{"parent_id":1,"level":"floor","name":"Top"}`).status() == 403
  })
}

// `from` and `scope` are optional, since they only say which rule is changed, and when.
test "no change to a rule fills in a field that was left out" {
  (path, body, fields) = each(
    ("/limits", `{*}`, `"location_id":3 "class_id":1 "max":"5l"`),
    ("/separations", `{*}`, `"class_id":1 "other_class_id":2 "level":"room"`),
    ("/group-members", `{*}`, `"group_id":1 "class_ids":[1]`),
    (
      "/counting-rules",
      `{*}`,
      `"class_id":1 "counting":{"open_percent":1,"waste_percent":2,"empty_percent":3}`,
    ),
    (
      "/counting-rules",
      `{"class_id":1,"counting":{*}}`,
      `"open_percent":1 "waste_percent":2 "empty_percent":3`,
    ),
  )
  with_workshop(ann => {
    _ = scenes.post_group("Liquids", [1])
    before = ann.get(path).body
    for left_out in fields.words() {
      others = fields.words().filter(field => field != left_out)
      refused = officer().post(path, body.replace("*", others.join(",")))
      name = left_out.cut(':').0.replace(`"`, "")
      expect refused.status() == 400 and refused.text_at("field").trim_prefix("counting.") == name
    }

    expect ann.get(path).body == before
    expect officer().post(path, body.replace("*", fields.replace(" ", ","))).status() == 201
  })
}
