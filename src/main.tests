import server/scenarios { anonymous }
import ./scenes { new_staff, officer, with_server }

with scenarios
with Keys, KeyChecks = scenes.server_keys()

test "only an officer hands out tokens, and a new token ends the last one" {
  with_server(() => {
    ann = new_staff("ann")
    expect ann.get("/locations").status() == 200 and anonymous().get("/locations").status() == 401
    expect officer().get("/accounts").json_at("items.1") == `{"id":2,"name":"ann","role":"staff"}`
    expect ann.get("/accounts").status() == 403
    expect ann.post("/accounts/2/token", "").status() == 403
    expect officer().post("/accounts/2/token", "").status() == 201
    expect ann.get("/locations").status() == 401
  })
}
