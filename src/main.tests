import json
import tasks
import server/access_test { Customer }
import server/db
import server/scenarios { TestClient, anonymous }
import server/test_db
import ./busy_day
import ./scenes {
  day, deliver, keep_apart, move_to, new_location, new_staff, officer, plan, post_event, set_limit,
  solvent, spray_room, store, void, with_server, with_workshop,
}

with scenarios
with Keys, KeyChecks = scenes.server_keys()

test "only an officer hands out tokens, and a new token ends the last one" {
  with_server(() => {
    ann = new_staff("ann")
    expect ann.get("/locations").status() == 200 and anonymous().get("/locations").status() == 401
    expect officer().get("/accounts").json_at("items.1") == `{"id":2,"name":"ann","role":"staff"}`
    expect ann.get("/accounts").status() == 403
    expect ann.post("/accounts/2/token", "").status() == 403
    expect officer().post("/accounts/2/token", "").status() == 201
    expect ann.get("/locations").status() == 401
  })
}

test "the admin isn't given a second token, since that couldn't end ADMIN_TOKEN" {
  with_server(() => {
    expect scenes.new_account("bo", "officer").post("/accounts/1/token", "").status() == 409
  })
}

test "every account has exactly one token that works, however often it's replaced" {
  id = each(1, 2, 3)
  with_server(() => {
    holders = [officer(), new_staff("ann"), scenes.new_account("bo", "officer")]
    deputy = scenes.new_account("cy", "officer")
    var tokens: List<TestClient> = [holders[id - 1]]
    for _ in 0..2 {
      reply = deputy.post("/accounts/{id}/token", "")
      if reply.status() == 201 {
        tokens.push(scenes.with_token("new", reply.text_at("token")))
      }

      for index, holder in tokens {
        expect holder.get("/locations").status() == if index == tokens.size - 1 { 200 } else { 401 }
      }
    }

    expect id == 1 or tokens.size == 3
  })
}

test "a busy day agrees with a plain model" (seed: u64) {
  set_time_limit(10m)
  with_workshop(ann => busy_day.play(seed, ann))
}

test "a day with groups that change agrees with the model" (seed: u64) {
  set_time_limit(10m)
  with_workshop(ann => busy_day.play(seed, ann, :with_groups))
}

test "a day of part deliveries and voids agrees with the model" (seed: u64) {
  set_time_limit(10m)
  with_workshop(ann => busy_day.play(seed, ann, :mostly_plans))
}

// Sends each request 20 times at once, and keeps them all slow by locking a table that they read.
// A move that's sent meanwhile has to be saved before any of them ends.
fn expect_move_saved_during(paths: [Str]) {
  with_workshop(ann => {
    _ = deliver(ann, 1, "5 l", solvent, store)
    with db.Pool = db.new_pool(), db.Db = test_db.of_scene() {
      (moves_saved, statuses, moved) = tasks.all(
        () => db.transaction_no_retry(tx => {
          _ = tx.execute_and_count(db.unchecked("lock table limit_change"))
          _ = tasks.sleep(2s)
          test_db.rows("select id from event where action = 'moved'").size
        }),
        () => {
          _ = tasks.sleep(500ms)
          tasks.map_index(20 * paths.size, i => officer().get(paths[i % paths.size]).status())
        },
        () => {
          _ = tasks.sleep(1s)
          move_to(ann, [1], spray_room).status()
        },
      )

      expect moves_saved == 1 and moved == 201
      expect statuses.all(status => status == 200)
    }
  })
}

test "a move is recorded while many slow reports of every kind are waiting" {
  expect_move_saved_during([
    "/breaches",
    "/peaks",
    "/totals",
    "/forecast",
    "/suggestions?class_id={solvent}&size=1l",
    "/containers/1/suggestions",
  ])
}

fn set_up_staff(name: Str) -> Customer {
  member = new_staff(name)
  id = deliver(member, 1, "5 l", solvent, store).int_at("container_ids.0")
  room = new_location(new_location(scenes.building, "floor", name), "room", name)
  mistake = move_to(member, [id], new_location(room, "cabinet", name)).int_at("event_id")
  _ = void(officer(), mistake)
  for path in ["/openings", "/empties", "/waste"] { _ = post_event(member, path, [id]) }
  _ = member.get("/suggestions?class_id={solvent}&size=5l")

  // With two rows in each list, it has a second page to try.
  for index in 0..2 {
    _ = scenes.post_group("{name} {index}", [solvent])
    _ = officer().post("/group-members", `{"group_id":1,"class_ids":[1]}`)
    _ = officer().post("/limits", `{"location_id":3,"group_id":1,"max":"1000 l"}`)
    set_limit(store, solvent, "1000 l")
    keep_apart("cabinet")
    _ = deliver(member, 1, "5 l", solvent, store)
    plan_id = plan(member, 1, "5 l", solvent, store, day(0, "18:00"), day(0, "20:00")).int_at("id")
    _ = member.post("/plans/{plan_id}/dates", json.object().put("from", day(0, "19:00")).finish())
  }

  lists = "locations classes counting-rules groups group-members limits separations containers events plans"
  for list in "{lists} containers/{id}/events".words() {
    next = member.get("/{list}?limit=1").text_at("next")
    expect member.get("/{list}?after={next}").int_at("items.size") > 0
  }

  Customer {
    people: [member],
    staff: [officer()],
    staff_only: [
      "/accounts/*",
      "POST /locations",
      "POST /classes",
      "POST /counting-rules",
      "POST /groups",
      "POST /group-members",
      "POST /limits",
      "POST /separations",
      "POST /events/:id/void",
    ],
    never_changes: [
      ([member], "select id, name, role, token_hash::text from account"),
      ([member], "select * from location"),
      ([member], "select * from class"),
      ([member], "select * from counting_change"),
      ([member], "select * from class_group"),
      ([member], "select * from member_change"),
      ([member], "select * from limit_change"),
      ([member], "select * from separation_change"),
      ([member], "select * from event where voided_at is not null"),
    ],
  }
}

// This finds each route by itself, including any that's added later.
test "no route lets staff change what's the officer's" {
  set_time_limit(10m)
  access_test.run(
    scene => with_workshop(_ => scene()),
    set_up_staff,
    [:shared("/*")],
    read_rows: test_db.rows,
  )
}
