import keys
import tasks
import server/scenarios { Reply, TestClient }
import ./scenes {
  aerosol, building, cabinet_a, cabinet_b, day, deliver, ground, new_class, officer, paint, plan,
  post_counting, post_event, post_group, solvent, store, table_of, varnish, void, with_store,
}

with scenarios
with Keys, keys.KeyChecks = scenes.server_keys()

const flammables = 1

fn set_flammables(class_ids: [Int], from: Str? = none) -> Reply {
  body = json.object().put("group_id", flammables).put("class_ids", class_ids).put("from", from)
  officer().post("/group-members", body.finish())
}

fn limit_group(
  location_id: Int,
  most: Str?,
  scope: Str = "total",
  group_id: Int = flammables,
) -> Reply {
  body = json.object().put("location_id", location_id).put("group_id", group_id)
  officer().post("/limits", body.put("scope", scope).put("max", most).finish())
}

// Runs a scene in the store, just after 09:00 on day 7. Flammables are solvent and paint, and have
// been limited to 50 l in each cabinet for a week.
fn with_flammables(scene: fn(TestClient)) {
  with_store(ann => {
    expect post_group("Flammables", [solvent, paint]).body == `{"id":1}`
    for cabinet in [cabinet_a, cabinet_b] { expect limit_group(cabinet, "50 l").status() == 201 }
    scenes.skip(24h * 7)
    scene(ann)
  })
}

fn refused_field(reply: Reply) -> Text {
  expect reply.status() == 400
  reply.text_at("field")
}

fn suggested(by: TestClient, query: Str) -> Text {
  table_of(by.get("/suggestions?{query}"), "suggested", "name").join(" ")
}

// Cabinet A's rows for a group, from /totals or /peaks.
fn rows_in_a(reply: Reply, group_id: Int = flammables) -> List<Text> {
  json.parse(reply.body).at("items").items().filter_map(item => {
    if item.at("location_id").int() != cabinet_a or item.at("group_id").opt_int() != group_id {
      return none
    }

    "{item.at("scope").text()} {item.at("amount").text()}{scenes.parts_in(item)}"
  })
}

fn broken_in(reply: Reply, list: Str = "items") -> List<Text> {
  json.parse(reply.json_at(list)).root().items().map(item => {
    rule = item.at("rule")
    "{rule.at("scope").text()} {rule.at("peak").text()}{scenes.parts_in(rule)}"
  })
}

// ## Groups and their members

test "a group has a name of its own, and known classes of one measure" {
  with_flammables(ann => {
    unfit: List<List<Int>> = [[solvent, aerosol], [], [solvent, 99]]
    for class_ids in unfit {
      expect refused_field(post_group("Others", class_ids)) == "class_ids"
      expect refused_field(set_flammables(class_ids)) == "class_ids"
    }

    expect refused_field(post_group(" ", [paint])) == "name"
    expect post_group("Paint", [aerosol]).status() == 201
    taken = post_group("FLAMMABLES", [paint])
    expect taken.status() == 409 and taken.text_at("code") == "name_taken"
    expect ann.get("/groups").json_at("items")
      == `[{"id":1,"name":"Flammables","measure":"volume"},{"id":2,"name":"Paint","measure":"mass"}]`
  })
}

test "only an officer changes a group's members, and never its measure or its past" {
  with_flammables(ann => {
    expect refused_field(set_flammables([aerosol])) == "class_ids"
    expect refused_field(set_flammables([paint], day(6))) == "from"
    expect refused_field(officer().post("/group-members", `{"group_id":2,"class_ids":[1]}`))
      == "group_id"
    expect ann.post("/groups", `{"name":"Others","class_ids":[1]}`).status() == 403
    expect ann.post("/group-members", `{"group_id":1,"class_ids":[1]}`).status() == 403
    expect ann.get("/group-members").json_at("items")
      == `[{"id":1,"group_id":1,"class_ids":[1,2],"from":"1970-01-01T00:00:00.000Z","set_by":1}]`
  })
}

test "every change of members is listed, with each class once and in order" {
  with_flammables(ann => {
    changed = set_flammables([varnish, solvent, solvent], day(9))
    expect changed.status() == 201 and changed.body == ann.get("/group-members").json_at("items.1")
    expect table_of(ann.get("/group-members"), "items", "class_ids from")
      == ["[1,2] 1970-01-01T00:00:00.000Z", "[1,3] {day(9)}"]
  })
}

test "a group has up to 100 classes, not counting repeats" {
  with_flammables(ann => {
    expect post_group("Solvents", List.filled(101, solvent)).status() == 201
    expect ann.get("/group-members").json_at("items.1.class_ids") == "[1]"

    added = List.filled_by(98, index => new_class("Class {index}", "volume"))
    most = [solvent, paint] + added
    expect set_flammables(most + most).json_at("class_ids") == json.encode(most)
    expect refused_field(set_flammables(most + [varnish])) == "class_ids"
    expect refused_field(post_group("Others", most + [varnish])) == "class_ids"
  })
}

// ## Totals and peaks

test "a group's total follows the classes', with `group_id` and its parts" {
  with_flammables(ann => {
    for class_id in [varnish, paint] { _ = deliver(ann, 1, "1 us_gal", class_id, building) }
    totals = ann.get("/totals?at={day(7, "10:00")}")
    figures = `"scope":"total","at":"2027-03-08T10:00:00.000Z","amount":"3.785411784 l",`
      + `"max":null,"over_limit":false`
    expect totals.json_at("items.0") == `{"location_id":1,"class_id":2,` + figures + "}"
    expect totals.json_at("items.2")
      == `{"location_id":1,"group_id":1,`
        + figures
        + `,"parts":[{"class_id":2,"amount":"3.785411784 l"}]}`
  })
}

test "each member counts by its own rule, and keeps its own limits" {
  with_flammables(ann => {
    _ = limit_group(cabinet_a, "15 l", "open")
    _ = post_counting(officer(), paint, open: 50)
    for class_id in [solvent, paint] { _ = deliver(ann, 1, "10 l", class_id, cabinet_a) }
    _ = post_event(ann, "/openings", [1, 2])
    expect rows_in_a(ann.get("/totals"))
      == ["total 15 l [1: 10 l, 2: 5 l]", "open 20 l [1: 10 l, 2: 10 l]"]
    expect broken_in(ann.get("/breaches")) == ["open 20 l [1: 10 l, 2: 10 l]"]

    scenes.set_limit(cabinet_a, solvent, "5 l")
    expect ann.get("/breaches").json_at("items.1.rule")
      == `{"kind":"limit","class_id":1,"scope":"total","max":"5 l","peak":"10 l"}`
  })
}

test "a group's peak is at one moment, and a new group has its old peaks" {
  with_flammables(ann => {
    (morning, noon) = (day(6), day(6, "12:00"))
    _ = deliver(ann, 1, "40 l", solvent, cabinet_a, morning)
    _ = post_event(ann, "/removals", [1], noon)
    _ = deliver(ann, 1, "30 l", paint, cabinet_a, noon)
    expect rows_in_a(ann.get("/peaks")) == ["total 40 l [1: 40 l]"]
    expect broken_in(ann.get("/breaches")).is_empty()
    expect ann.get("/peaks")
      .contains(`{"location_id":4,"group_id":1,"scope":"total","at":"` + morning)

    _ = deliver(ann, 1, "15 l", paint, cabinet_a, day(6, "11:00"))
    expect rows_in_a(ann.get("/peaks")) == ["total 55 l [1: 40 l, 2: 15 l]"]
    expect broken_in(ann.get("/breaches")) == ["total 55 l [1: 40 l, 2: 15 l]"]
    expect ann.get("/breaches").int_at("items.0.seconds") == 3_600

    coatings = post_group("Coatings", [paint, varnish]).int_at("id")
    expect rows_in_a(ann.get("/peaks"), coatings) == ["total 45 l [2: 45 l]"]
    expect ann.get("/peaks").contains(`{"location_id":4,"group_id":2,"scope":"total","at":"` + noon)
  })
}

test "new members count from their start, and the last of two that start together wins" {
  with_flammables(ann => {
    for class_id in [solvent, paint, varnish] {
      _ = deliver(ann, 1, "{class_id} l", class_id, cabinet_a, day(6))
    }

    for class_id in [paint, varnish] { _ = set_flammables([solvent, class_id], day(8)) }
    expect rows_in_a(ann.get("/totals?at=2027-03-09T08:59:59.999999Z"))
      == ["total 3 l [1: 1 l, 2: 2 l]"]
    expect rows_in_a(ann.get("/totals?at={day(8)}")) == ["total 4 l [1: 1 l, 3: 3 l]"]
  })
}

// ## Limits

test "a limit is on one class or one known group, in its measure" {
  with_flammables(ann => {
    expect limit_group(store, "50 kg").text_at("error") == "max: must be a volume, as its group is"
    for (ids, problem) in [
      (`"class_id":1,"group_id":1`, "group_id: can't be sent with `class_id`"),
      (`"group_id":2`, "group_id: isn't a group"),
      (`"group_id":null`, "class_id: is needed"),
      (`"class_id":null`, "class_id: is null"),
    ] {
      reply = officer().post("/limits", `{"location_id":3,"max":"5 l",` + ids + "}")
      expect reply.text_at("error") == problem and refused_field(reply) == problem.cut(':').0
    }

    expect ann.get("/limits").int_at("items.size") == 2
    expect ann.get("/limits?location_id={cabinet_b}")
      .json_at("items.0")
      .starts_with(`{"id":2,"location_id":5,"group_id":1,"scope":"total","max":"50 l","from":`)
  })
}

test "an empty group is listed until its limit is lifted, which leaves other limits alone" {
  with_flammables(ann => {
    coatings = post_group("Coatings", [paint, varnish]).int_at("id")
    _ = limit_group(cabinet_a, "20 l", group_id: coatings)
    scenes.set_limit(cabinet_a, solvent, "5 l")
    expect rows_in_a(ann.get("/totals")) == ["total 0 l []"]
    expect limit_group(cabinet_a, none).json_at("max") == "null"
    expect table_of(ann.get("/totals"), "items", "location_id max") == ["4 5 l", "4 20 l", "5 50 l"]
  })
}

test "a cabinet is only suggested for what its group has room for" {
  with_flammables(ann => {
    _ = deliver(ann, 6, "5 l", solvent, cabinet_a)
    expect suggested(ann, "class_id={paint}&size=20l") == "Store A B"
    expect suggested(ann, "class_id={varnish}&size=100l") == "Store A B"
    too_much = ann.get("/suggestions?class_id={paint}&size=20.000001l")
    expect table_of(too_much, "ruled_out", "location.name breaches.0.rule.peak")
      == ["A 50.000001 l"]
    expect broken_in(too_much, "ruled_out.0.breaches")
      == ["total 50.000001 l [1: 30 l, 2: 20.000001 l]"]
  })
}

test "a plan, and what a void gives back to one, has to fit its groups' limits" {
  with_flammables(ann => {
    _ = limit_group(store, "70 l")
    id = plan(ann, 1, "40 l", solvent, cabinet_a).int_at("id")
    refused = plan(ann, 1, "35 l", paint, cabinet_b)
    expect refused.status() == 409 and refused.text_at("code") == "no_room"
    expect plan(ann, 1, "30 l", paint, cabinet_b).status() == 201

    event_id = deliver(ann, 1, "40 l", solvent, ground, plan_id: id).int_at("event_id")
    expect plan(ann, 1, "5 l", paint, cabinet_a).status() == 201
    expect void(officer(), event_id).status() == 200
    expect table_of(ann.get("/plans"), "items", "class_id outstanding held")
      == ["1 40 l 0 l", "2 30 l 30 l", "2 5 l 5 l"]
    expect table_of(ann.get("/forecast"), "items", "location_id rule.peak") == ["{store} 75 l"]
  })
}

test "when plans for different classes race for a group's last room, one gets it" {
  with_flammables(ann => {
    statuses =
      tasks.map_index(4, i => plan(ann, 1, "30 l", [solvent, paint][i % 2], cabinet_a).status())
    expect statuses.sorted() == [201, 409, 409, 409]
  })
}

test "new members can start and end a breach, and one that outlasts them is reported once" {
  with_flammables(ann => {
    for class_id in [solvent, varnish] { _ = deliver(ann, 1, "30 l", class_id, cabinet_a, day(6)) }
    _ = set_flammables([solvent, paint, varnish], day(8))
    _ = set_flammables([varnish, solvent, solvent], day(9))
    _ = set_flammables([solvent], day(10))
    expect table_of(ann.get("/group-members"), "items", "class_ids")
      == ["[1,2]", "[1,2,3]", "[1,3]", "[1]"]
    expect ann.get("/breaches").json_at("items") == "[]"
    forecast = ann.get("/forecast")
    expect table_of(forecast, "items", "seconds rule.peak") == ["172800 60 l"]
    expect suggested(ann, "class_id={paint}&size=1l&until=2027-03-09T09:00:00Z") == "Store A B"
    expect suggested(ann, "class_id={paint}&size=1l&until=2027-03-09T09:00:01Z") == "Store B"

    scenes.skip(24h * 4)
    expect set_flammables([paint]).status() == 201
    expect ann.get("/breaches").body == forecast.body
  })
}

test "plans keep their room when new members make them clash" {
  with_flammables(ann => {
    for class_id in [solvent, varnish] { _ = plan(ann, 1, "30 l", class_id, cabinet_a) }
    expect set_flammables([solvent, varnish]).status() == 201
    expect table_of(ann.get("/plans"), "items", "outstanding") == ["30 l", "30 l"]
    expect table_of(ann.get("/forecast"), "items", "rule.group_id rule.peak") == ["1 60 l"]
  })
}

// ## Broken rules

test "a delivery that overfills a group is told what's there" {
  with_flammables(ann => {
    _ = deliver(ann, 6, "5 l", solvent, cabinet_a)
    reply = deliver(ann, 6, "1 us_gal", paint, cabinet_a)
    expect reply.status() == 201 and reply.int_at("breaches.size") == 1
    expect reply.json_at("breaches.0.rule")
      == `{"kind":"limit","group_id":1,"scope":"total","max":"50 l","peak":"52.712470704 l",`
        + `"parts":[{"class_id":1,"amount":"30 l"},{"class_id":2,"amount":"22.712470704 l"}]}`
  })
}

test "a class counts in each of its groups" {
  with_flammables(ann => {
    coatings = post_group("Coatings", [paint, varnish]).int_at("id")
    _ = limit_group(cabinet_a, "20 l", group_id: coatings)
    _ = deliver(ann, 1, "30 l", solvent, cabinet_a)
    expect table_of(
      deliver(ann, 1, "25 l", paint, cabinet_a),
      "breaches",
      "rule.group_id rule.peak",
    ) == ["{flammables} 55 l", "{coatings} 25 l"]
    expect table_of(ann.get("/containers/2/suggestions"), "suggested", "name") == ["Store", "B"]

    moved_at = scenes.move_to(ann, [2], cabinet_b).text_at("at")
    expect table_of(ann.get("/breaches"), "items", "until") == [moved_at, moved_at]
  })
}

test "a breach has the parts from when it was first furthest over, in the report's window" {
  with_flammables(ann => {
    for (size, class_id, clock) in [
      ("51 l", solvent, "09:00"),
      ("9 l", paint, "10:00"),
      ("51 l", paint, "11:00"),
    ] {
      _ = deliver(ann, 1, size, class_id, cabinet_a, day(6, clock))
    }

    _ = post_event(ann, "/removals", [1], day(6, "11:00"))

    // This is a higher total, but no further over.
    _ = limit_group(cabinet_a, "55 l")
    _ = deliver(ann, 1, "5 l", solvent, cabinet_a)
    expect broken_in(ann.get("/breaches")) == ["total 60 l [1: 51 l, 2: 9 l]"]
    expect broken_in(ann.get("/breaches?from={day(6, "11:00")}")) == ["total 60 l [2: 60 l]"]
    expect broken_in(ann.get("/breaches?until={day(6, "10:00")}")) == ["total 51 l [1: 51 l]"]
    expect broken_in(ann.get("/forecast")) == ["total 65 l [1: 5 l, 2: 60 l]"]
  })
}
