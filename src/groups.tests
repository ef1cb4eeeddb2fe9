import keys
import server/scenarios { Reply, TestClient }
import ./scenes {
  building, deliver, delivery, ground, new_location, officer, post_group, store, table_of,
}

with scenarios
with Keys, keys.KeyChecks = scenes.server_keys()

const cabinet_a = 4
const cabinet_b = 5
const solvent = 1
const paint = 2
const varnish = 3
const aerosol = 4
const flammables = 1

fn set_flammables(class_ids: [Int], from: Str? = none) -> Reply {
  body = json.object().put("group_id", flammables).put("class_ids", class_ids).put("from", from)
  officer().post("/group-members", body.finish())
}

fn new_class(name: Str, measure: Str) -> Int {
  body = json.object().put("name", name).put("measure", measure)
  officer().post("/classes", body.finish()).int_at("id")
}

// Runs a scene in a store with two cabinets, just after 09:00 on 8 March. Flammables are solvent
// and paint.
fn with_flammables(scene: fn(TestClient)) {
  scenes.with_server(() => {
    expect new_location(building, "floor", "Ground") == ground
    expect new_location(ground, "room", "Store") == store
    expect ["A", "B"].map(name => new_location(store, "cabinet", name)) == [cabinet_a, cabinet_b]
    expect ["Solvent", "Paint", "Varnish"].map(name => new_class(name, "volume"))
      == [solvent, paint, varnish]
    expect new_class("Aerosol", "mass") == aerosol
    expect post_group("Flammables", [solvent, paint]).body == `{"id":1}`
    scenes.skip(24h * 7)
    scene(scenes.new_staff("ann"))
  })
}

fn march(day: Int, clock: Str) -> Text { "2027-03-{day.zero_pad(2)}T{clock}:00.000Z" }

fn refused_field(reply: Reply) -> Text {
  expect reply.status() == 400
  reply.text_at("field")
}

fn deliver_at(by: TestClient, size: Str, class_id: Int, at: Str) -> Reply {
  by.post("/deliveries", delivery(1, size, class_id, cabinet_a).put("at", at).finish())
}

// Cabinet A's rows for a group, from /totals or /peaks.
fn rows_in_a(reply: Reply, group_id: Int = flammables) -> List<Text> {
  json.parse(reply.body).at("items").items().filter_map(item => {
    if item.at("location_id").int() != cabinet_a or item.at("group_id").opt_int() != group_id {
      return none
    }

    "{item.at("scope").text()} {item.at("amount").text()}{scenes.parts_in(item)}"
  })
}

// ## Groups and their members

test "a group has a name of its own, and known classes of one measure" {
  with_flammables(ann => {
    unfit: List<List<Int>> = [[solvent, aerosol], [], [solvent, 99]]
    for class_ids in unfit {
      expect refused_field(post_group("Others", class_ids)) == "class_ids"
      expect refused_field(set_flammables(class_ids)) == "class_ids"
    }

    expect refused_field(post_group(" ", [paint])) == "name"
    expect post_group("Paint", [aerosol]).status() == 201
    taken = post_group("FLAMMABLES", [paint])
    expect taken.status() == 409 and taken.text_at("code") == "name_taken"
    expect ann.get("/groups").json_at("items")
      == `[{"id":1,"name":"Flammables","measure":"volume"},{"id":2,"name":"Paint","measure":"mass"}]`
  })
}

test "only an officer changes a group's members, and never its measure or its past" {
  with_flammables(ann => {
    expect refused_field(set_flammables([aerosol])) == "class_ids"
    expect refused_field(set_flammables([paint], march(7, "09:00"))) == "from"
    expect refused_field(officer().post("/group-members", `{"group_id":2,"class_ids":[1]}`))
      == "group_id"
    expect ann.post("/groups", `{"name":"Others","class_ids":[1]}`).status() == 403
    expect ann.post("/group-members", `{"group_id":1,"class_ids":[1]}`).status() == 403
    expect ann.get("/group-members").json_at("items")
      == `[{"id":1,"group_id":1,"class_ids":[1,2],"from":"1970-01-01T00:00:00.000Z","set_by":1}]`
  })
}

test "every change of members is listed, with each class once and in order" {
  with_flammables(ann => {
    changed = set_flammables([varnish, solvent, solvent], march(10, "09:00"))
    expect changed.status() == 201 and changed.body == ann.get("/group-members").json_at("items.1")
    expect table_of(ann.get("/group-members"), "items", "class_ids from")
      == ["[1,2] 1970-01-01T00:00:00.000Z", "[1,3] {march(10, "09:00")}"]
  })
}

test "a group has up to 100 classes, not counting repeats" {
  with_flammables(_ => {
    added = List.filled_by(98, index => new_class("Class {index}", "volume"))
    most = [solvent, paint] + added
    expect set_flammables(most + most).json_at("class_ids") == json.encode(most)
    expect refused_field(set_flammables(most + [varnish])) == "class_ids"
    expect refused_field(post_group("Others", most + [varnish])) == "class_ids"
  })
}

// ## Totals and peaks

test "a group's total follows the classes', with `group_id` and its parts" {
  with_flammables(ann => {
    for class_id in [varnish, paint] { _ = deliver(ann, 1, "1 us_gal", class_id, building) }
    totals = ann.get("/totals?at={march(8, "10:00")}")
    figures = `"scope":"total","at":"2027-03-08T10:00:00.000Z","amount":"3.785411784 l","max":null`
    expect totals.json_at("items.0") == `{"location_id":1,"class_id":2,` + figures + "}"
    expect totals.json_at("items.2")
      == `{"location_id":1,"group_id":1,`
        + figures
        + `,"parts":[{"class_id":2,"amount":"3.785411784 l"}]}`
  })
}

test "each member counts by its own rule" {
  with_flammables(ann => {
    _ = officer().post("/counting-rules", `{"class_id":2,"counting":{"open_percent":50}}`)
    for class_id in [solvent, paint] { _ = deliver(ann, 1, "10 l", class_id, cabinet_a) }
    _ = scenes.post_event(ann, "/openings", [1, 2])
    expect rows_in_a(ann.get("/totals"))
      == ["total 15 l [1: 10 l, 2: 5 l]", "open 20 l [1: 10 l, 2: 10 l]"]
  })
}

test "a group's peak is at one moment, and a new group has its old peaks" {
  with_flammables(ann => {
    (morning, noon) = (march(7, "09:00"), march(7, "12:00"))
    _ = deliver_at(ann, "40 l", solvent, morning)
    _ = ann.post("/removals", json.object().put("container_ids", [1]).put("at", noon).finish())
    _ = deliver_at(ann, "30 l", paint, noon)
    expect rows_in_a(ann.get("/peaks")) == ["total 40 l [1: 40 l]"]
    expect ann.get("/peaks")
      .contains(`{"location_id":4,"group_id":1,"scope":"total","at":"` + morning)

    _ = deliver_at(ann, "15 l", paint, march(7, "11:00"))
    expect rows_in_a(ann.get("/peaks")) == ["total 55 l [1: 40 l, 2: 15 l]"]

    coatings = post_group("Coatings", [paint, varnish]).int_at("id")
    expect rows_in_a(ann.get("/peaks"), coatings) == ["total 45 l [2: 45 l]"]
    expect ann.get("/peaks").contains(`{"location_id":4,"group_id":2,"scope":"total","at":"` + noon)
  })
}

test "new members count from their start, and the last of two that start together wins" {
  with_flammables(ann => {
    for class_id in [solvent, paint, varnish] {
      _ = deliver_at(ann, "{class_id} l", class_id, march(7, "09:00"))
    }

    for class_id in [paint, varnish] { _ = set_flammables([solvent, class_id], march(9, "09:00")) }
    expect rows_in_a(ann.get("/totals?at=2027-03-09T08:59:59.999999Z"))
      == ["total 3 l [1: 1 l, 2: 2 l]"]
    expect rows_in_a(ann.get("/totals?at={march(9, "09:00")}")) == ["total 4 l [1: 1 l, 3: 3 l]"]
  })
}
