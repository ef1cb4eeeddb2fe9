import keys
import server/scenarios { Reply, TestClient }
import ./scenes { building, ground, new_location, officer, post_group, store, table_of }

with scenarios
with Keys, keys.KeyChecks = scenes.server_keys()

const cabinet_a = 4
const cabinet_b = 5
const solvent = 1
const paint = 2
const varnish = 3
const aerosol = 4
const flammables = 1

fn set_flammables(class_ids: [Int], from: Str? = none) -> Reply {
  body = json.object().put("group_id", flammables).put("class_ids", class_ids).put("from", from)
  officer().post("/group-members", body.finish())
}

fn new_class(name: Str, measure: Str) -> Int {
  body = json.object().put("name", name).put("measure", measure)
  officer().post("/classes", body.finish()).int_at("id")
}

// Runs a scene in a store with two cabinets, just after 09:00 on 8 March. Flammables are solvent
// and paint.
fn with_flammables(scene: fn(TestClient)) {
  scenes.with_server(() => {
    expect new_location(building, "floor", "Ground") == ground
    expect new_location(ground, "room", "Store") == store
    expect ["A", "B"].map(name => new_location(store, "cabinet", name)) == [cabinet_a, cabinet_b]
    expect ["Solvent", "Paint", "Varnish"].map(name => new_class(name, "volume"))
      == [solvent, paint, varnish]
    expect new_class("Aerosol", "mass") == aerosol
    expect post_group("Flammables", [solvent, paint]).body == `{"id":1}`
    scenes.skip(24h * 7)
    scene(scenes.new_staff("ann"))
  })
}

fn march(day: Int, clock: Str) -> Text { "2027-03-{day.zero_pad(2)}T{clock}:00.000Z" }

fn refused_field(reply: Reply) -> Text {
  expect reply.status() == 400
  reply.text_at("field")
}

// ## Groups and their members

test "a group has a name of its own, and known classes of one measure" {
  with_flammables(ann => {
    unfit: List<List<Int>> = [[solvent, aerosol], [], [solvent, 99]]
    for class_ids in unfit {
      expect refused_field(post_group("Others", class_ids)) == "class_ids"
      expect refused_field(set_flammables(class_ids)) == "class_ids"
    }

    expect refused_field(post_group(" ", [paint])) == "name"
    expect post_group("Paint", [aerosol]).status() == 201
    taken = post_group("FLAMMABLES", [paint])
    expect taken.status() == 409 and taken.text_at("code") == "name_taken"
    expect ann.get("/groups").json_at("items")
      == `[{"id":1,"name":"Flammables","measure":"volume"},{"id":2,"name":"Paint","measure":"mass"}]`
  })
}

test "only an officer changes a group's members, and never its measure or its past" {
  with_flammables(ann => {
    expect refused_field(set_flammables([aerosol])) == "class_ids"
    expect refused_field(set_flammables([paint], march(7, "09:00"))) == "from"
    expect refused_field(officer().post("/group-members", `{"group_id":2,"class_ids":[1]}`))
      == "group_id"
    expect ann.post("/groups", `{"name":"Others","class_ids":[1]}`).status() == 403
    expect ann.post("/group-members", `{"group_id":1,"class_ids":[1]}`).status() == 403
    expect ann.get("/group-members").json_at("items")
      == `[{"id":1,"group_id":1,"class_ids":[1,2],"from":"1970-01-01T00:00:00.000Z","set_by":1}]`
  })
}

test "every change of members is listed, with each class once and in order" {
  with_flammables(ann => {
    changed = set_flammables([varnish, solvent, solvent], march(10, "09:00"))
    expect changed.status() == 201 and changed.body == ann.get("/group-members").json_at("items.1")
    expect table_of(ann.get("/group-members"), "items", "class_ids from")
      == ["[1,2] 1970-01-01T00:00:00.000Z", "[1,3] {march(10, "09:00")}"]
  })
}

test "a group has up to 100 classes, not counting repeats" {
  with_flammables(_ => {
    added = List.filled_by(98, index => new_class("Class {index}", "volume"))
    most = [solvent, paint] + added
    expect set_flammables(most + most).json_at("class_ids") == json.encode(most)
    expect refused_field(set_flammables(most + [varnish])) == "class_ids"
    expect refused_field(post_group("Others", most + [varnish])) == "class_ids"
  })
}
