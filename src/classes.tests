import keys
import server/scenarios
import ./scenes { day, officer, post_counting, with_server }

with scenarios
with Keys, keys.KeyChecks = scenes.server_keys()

test "a class starts with a counting rule, and a later one can't be backdated" {
  with_server(() => {
    expect officer().post("/classes", `{"name":"Paint","measure":"volume"}`).status() == 201
    expect officer().post("/classes", `{"name":"paint","measure":"mass"}`).status() == 409
    expect officer().get("/classes").json_at("items")
      == `[{"id":1,"name":"Paint","measure":"volume"}]`

    expect post_counting(officer(), 1, open: 50, from: day(31)).status() == 201
    expect post_counting(officer(), 1, open: 50, from: day(-28)).text_at("field") == "from"
    expect post_counting(officer(), 1, open: -1, from: day(31)).status() == 400

    rules = officer().get("/counting-rules")
    expect rules.int_at("items.size") == 2 and rules.int_at("items.1.counting.open_percent") == 50
    expect rules.json_at("items.0.counting")
      == `{"open_percent":100,"waste_percent":100,"empty_percent":0}`
  })
}

test "a counting rule that leaves out a percentage is refused, but a new class may leave any out" {
  scenes.with_limited_cabinet(ann => {
    expect post_counting(officer(), scenes.solvent, open: 200).status() == 201
    _ = scenes.deliver(ann, 8, "5 l", scenes.solvent, scenes.cabinet_a)
    _ = scenes.post_event(ann, "/openings", [1, 2, 3])

    before = ann.get("/counting-rules").body
    for partial in [`{"waste_percent":100,"empty_percent":10}`, `{}`] {
      refused = officer().post("/counting-rules", `{"class_id":1,"counting":` + partial + "}")
      expect scenes.table_of(ann.get("/breaches"), "items", "rule.peak until") == ["55 l null"]
      expect refused.status() == 400 and refused.text_at("field") == "counting.open_percent"
      expect ann.get("/counting-rules").body == before
    }

    glue = `{"name":"Glue","measure":"mass","counting":{"open_percent":200}}`
    expect officer().post("/classes", glue).status() == 201
    expect ann.get("/counting-rules").json_at("items.5.counting")
      == `{"open_percent":200,"waste_percent":100,"empty_percent":0}`
  })
}
