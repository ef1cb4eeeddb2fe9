import keys
import server/scenarios
import ./scenes { officer, with_server }

with scenarios
with Keys, keys.KeyChecks = scenes.server_keys()

test "a class starts with a counting rule, and a later one can't be backdated" {
  with_server(() => {
    expect officer().post("/classes", `{"name":"Paint","measure":"volume"}`).status() == 201
    expect officer().post("/classes", `{"name":"paint","measure":"mass"}`).status() == 409
    expect officer().get("/classes").json_at("items")
      == `[{"id":1,"name":"Paint","measure":"volume"}]`

    halved = `{"class_id":1,"counting":{"open_percent":50},"from":"2027-04-01T00:00:00Z"}`
    expect officer().post("/counting-rules", halved).status() == 201
    expect officer().post("/counting-rules", halved.replace("04", "02")).text_at("field") == "from"
    expect officer().post("/counting-rules", halved.replace("50", "-1")).status() == 400

    rules = officer().get("/counting-rules")
    expect rules.int_at("items.size") == 2 and rules.int_at("items.1.counting.open_percent") == 50
    expect rules.json_at("items.0.counting")
      == `{"open_percent":100,"waste_percent":100,"empty_percent":0}`
  })
}
