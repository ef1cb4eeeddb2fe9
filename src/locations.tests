import keys
import server/scenarios
import ./scenes { building, new_location, officer, post_location, with_server }

with scenarios
with Keys, keys.KeyChecks = scenes.server_keys()

test "a cabinet is in a room, on a floor of the building" {
  with_server(() => {
    floor = new_location(building, "floor", "Ground")
    cabinet = new_location(new_location(floor, "room", "Store"), "cabinet", "Yellow")
    expect officer().get("/locations").json_at("items.3")
      == `{"id":4,"level":"cabinet","name":"Yellow","inside":[1,2,3]}`

    expect post_location(floor, "cabinet", "Red").status() == 400
    expect post_location(cabinet, "cabinet", "Red").status() == 400
    expect post_location(99, "room", "Attic").text_at("field") == "parent_id"
    expect post_location(floor, "room", " ").status() == 400
    expect post_location(floor, "room", "STORE ").text_at("code") == "name_taken"
  })
}
