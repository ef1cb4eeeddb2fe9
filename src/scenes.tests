// Steps that the scenes share. A scene runs the real server beside an empty database, on a
// simulated network and a clock that starts just after 09:00 UTC on 2027-03-01.
import json { Json }
import keys { FakeKeys }
import time
import server/db { Schema }
import server/scenarios { Reply, TestClient, as_user, kill, start, wait }
import server/test_db
import ./database
import ./main

const admin_token: Str = "the admin's token for tests"

// The test database accepts any client, so its password is empty.
pub fn server_keys() -> FakeKeys {
  FakeKeys.with_keys([("DATABASE_URL", "".bytes), ("ADMIN_TOKEN", admin_token.bytes)])
}

pub fn with_server(scene: fn()) { test_db.run(main.main, database.Migrations.steps, scene) }

pub fn with_token(name: Str, token: Str) -> TestClient {
  as_user(name).with_header("authorization", "Bearer {token}")
}

pub fn officer() -> TestClient { with_token("admin", admin_token) }

pub fn new_staff(name: Str) -> TestClient { new_account(name, "staff") }

pub fn new_account(name: Str, role: Str) -> TestClient {
  body = json.object().put("name", name).put("role", role).finish()
  id = officer().post("/accounts", body).int_at("id")
  with_token(name, officer().post("/accounts/{id}/token", "").text_at("token"))
}

pub fn post_location(parent_id: Int, level: Str, name: Str) -> Reply {
  body = json.object().put("parent_id", parent_id).put("level", level).put("name", name)
  officer().post("/locations", body.finish())
}

pub fn new_location(parent_id: Int, level: Str, name: Str) -> Int {
  post_location(parent_id, level, name).int_at("id")
}

pub fn new_class(name: Str, measure: Str) -> Int {
  body = json.object().put("name", name).put("measure", measure)
  officer().post("/classes", body.finish()).int_at("id")
}

// An id means the same in every scene. Both rooms are on the ground floor, and both cabinets are in
// the store.
pub const building = 1
pub const ground = 2
pub const store = 3
pub const cabinet_a = 4
pub const cabinet_b = 5
pub const spray_room = 6

pub const solvent = 1
pub const paint = 2
pub const varnish = 3
pub const aerosol = 4

// Runs a scene in a building that has no rules yet, and whose only room is the store. It passes the
// scene a member of staff.
pub fn with_store(scene: fn(TestClient)) {
  with_server(() => {
    expect new_location(building, "floor", "Ground") == ground
    expect new_location(ground, "room", "Store") == store
    expect ["A", "B"].map(name => new_location(store, "cabinet", name)) == [cabinet_a, cabinet_b]
    expect ["Solvent", "Paint", "Varnish"].map(name => new_class(name, "volume"))
      == [solvent, paint, varnish]
    expect new_class("Aerosol", "mass") == aerosol
    scene(new_staff("ann"))
  })
}

// The same, where cabinet A may hold 50 l of solvent.
pub fn with_limited_cabinet(scene: fn(TestClient)) {
  with_store(ann => {
    set_limit(cabinet_a, solvent, "50 l")
    scene(ann)
  })
}

// The store and the spray room, with no rules.
pub fn with_workshop(scene: fn(TestClient)) {
  with_store(ann => {
    expect new_location(ground, "room", "Spray room") == spray_room
    scene(ann)
  })
}

// The same, where each room may hold 50 l of solvent.
pub fn with_limited_rooms(scene: fn(TestClient)) {
  with_workshop(ann => {
    for room in [store, spray_room] { set_limit(room, solvent, "50 l") }
    scene(ann)
  })
}

pub fn delivery(count: Int, size: Str, class_id: Int, location_id: Int) -> json.Writer {
  json.object()
    .put("product", "Thinner")
    .put("class_id", class_id)
    .put("size", size)
    .put("count", count)
    .put("location_id", location_id)
}

pub fn deliver(
  by: TestClient,
  count: Int,
  size: Str,
  class_id: Int,
  location_id: Int,
  at: Str? = none,
  plan_id: Int? = none,
) -> Reply {
  body = put_if_given(delivery(count, size, class_id, location_id), "at", at)
  by.post("/deliveries", put_if_given(body, "plan_id", plan_id).finish())
}

pub fn plan(
  by: TestClient,
  count: Int,
  size: Str,
  class_id: Int,
  location_id: Int,
  from: Str? = none,
  until: Str? = none,
) -> Reply {
  body = delivery(count, size, class_id, location_id).put("from", from).put("until", until)
  by.post("/plans", body.finish())
}

// A time of day, so many days after the scene starts, in the form that replies have.
pub fn day(number: Int, clock: Str = "09:00") -> Text {
  on_first_day = time.parse("2027-03-01T{clock}:00Z") else panic("a clock is written as 10:30")
  "{on_first_day + 24h * number}"
}

// Time passes quickest while the server is off.
pub fn skip(length: Duration) {
  kill()
  wait(length)
  start([])
}

fn put_if_given<T: Json>(take body: json.Writer, name: Str, value: T?) -> json.Writer {
  if value is some(given) { body.put(name, given) } else { body }
}

pub fn move_to(by: TestClient, ids: [Int], location_id: Int, at: Str? = none) -> Reply {
  body = json.object().put("container_ids", ids).put("location_id", location_id)
  by.post("/moves", put_if_given(body, "at", at).finish())
}

pub fn post_event(by: TestClient, path: Str, ids: [Int], at: Str? = none) -> Reply {
  by.post(path, put_if_given(json.object().put("container_ids", ids), "at", at).finish())
}

pub fn void(by: TestClient, event_id: Int, reason: Str = "a mistake") -> Reply {
  by.post("/events/{event_id}/void", json.object().put("reason", reason).finish())
}

pub fn post_group(name: Str, class_ids: [Int]) -> Reply {
  officer().post("/groups", json.object().put("name", name).put("class_ids", class_ids).finish())
}

pub fn set_limit(
  location_id: Int,
  class_id: Int,
  most: Str,
  scope: Str = "total",
  from: Str? = none,
) {
  body = json.object()
    .put("location_id", location_id)
    .put("class_id", class_id)
    .put("scope", scope)
    .put("max", most)
  expect officer().post("/limits", put_if_given(body, "from", from).finish()).status() == 201
}

// The percentages default to a new class's, and all three are always sent.
pub fn post_counting(
  by: TestClient,
  class_id: Int,
  open: Int = 100,
  waste: Int = 100,
  empty: Int = 0,
  from: Str? = none,
) -> Reply {
  counting =
    json.object().put("open_percent", open).put("waste_percent", waste).put("empty_percent", empty)
  body = json.object().put("class_id", class_id).object("counting", counting)
  by.post("/counting-rules", body.put("from", from).finish())
}

// A line for each item of one of the reply's lists, with the values of some of its fields.
pub fn table_of(reply: Reply, list: Str, fields: Str) -> List<Text> {
  List.filled_by(reply.int_at("{list}.size"), index => {
    fields.words().map(field => reply.json_at("{list}.{index}.{field}").replace(`"`, "")).join(" ")
  })
}

// A group's parts, as in " [1: 10 l, 2: 5 l]". A class has no such field.
pub fn parts_in(item: json.Node) -> Text {
  if item.at("group_id").opt_int() is none {
    expect not item.json().contains("parts")
    return ""
  }

  parts =
    item.at("parts").items().map(each => "{each.at("class_id").int()}: {each.at("amount").text()}")
  " [{parts.join(", ")}]"
}

pub fn keep_apart(level: Str) {
  body = json.object().put("class_id", solvent).put("other_class_id", aerosol).put("level", level)
  expect officer().post("/separations", body.finish()).status() == 201
}
