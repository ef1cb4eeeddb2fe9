import keys
import sql
import server/scenarios
import server/test_db
import ./main
import ./scenes {
  cabinet_b, day, deliver, ground, move_to, officer, post_counting, skip, solvent, store, table_of,
  void, with_workshop,
}

with scenarios
with Keys, keys.KeyChecks = scenes.server_keys()

// Sends a statement that no route would.
fn execute(statement: Sql) {
  with db.Pool = db.new_pool(), db.Db = test_db.of_scene() {
    db.transaction(tx => tx.execute(db.unchecked(statement)))
  }
}

// Why the database refuses the statement.
fn refusal(statement: Sql) -> Text {
  execute(statement) catch e { return "{e}" }
  panic("the database should have refused this statement")
}

fn new_stay(from: Str, until: Str) -> Sql {
  """
    insert into stay
    values (1, 1, 'sealed', {day(0, from)}::timestamptz, {day(0, until)}::timestamptz)
    """
}

test "the database refuses a stay that overlaps another, however that is" {
  with_workshop(ann => {
    skip(8h)
    _ = deliver(ann, 1, "5 l", solvent, store, day(0, "10:00"))
    _ = move_to(ann, [1], cabinet_b, day(0, "12:00"))
    for (from, until) in [("09:00", "10:01"), ("10:30", "11:00"), ("13:00", "14:00")] {
      expect refusal(new_stay(from, until)).contains("stays_never_overlap_neighbors")
    }

    expect refusal("update stay set ends_at = now() where ends_at is not null")
      .contains("stay_is_never_edited")
    execute(new_stay("09:00", "10:00"))
  })
}

test "the database takes a stay exactly if it fits in a gap between the others" {
  set_time_limit(5m)
  with_workshop(ann => {
    skip(10h)
    _ = deliver(ann, 1, "5 l", solvent, store, day(0, "11:00"))
    _ = scenes.post_event(ann, "/removals", [1], day(0, "13:00"))
    _ = move_to(ann, [1], cabinet_b, day(0, "15:00"))
    _ = move_to(ann, [1], store, day(0, "17:00"))
    for from in [10, 12, 13, 14, 16, 18] {
      for until in from + 1..=19 {
        stay = new_stay("{from}:00", "{until}:00")
        fits = until <= 11 or (13 <= from and until <= 15)
        if fits {
          execute(stay)
          execute("delete from stay where location_id = 1")
        } else {
          expect refusal(stay).contains("stays_never_overlap_neighbors")
        }
      }
    }
  })
}

test "the database refuses what would let a limit go unchecked" {
  with_workshop(_ => {
    expect refusal("insert into location values (9, 'cabinet', 'Lost', 'lost', array[1, 3])")
      .contains("location_lists_all_around")
    expect refusal("update location set inside = array[1] where id = 4")
      .contains("location_never_moves")
    expect refusal("delete from location where id = 3").contains("location_never_goes")
    expect refusal("insert into class values (9, 'Glue', 'glue', 'mass')")
      .contains("class_is_always_counted")
    expect refusal("update counting_change set starts_at = now()")
      .contains("class_is_always_counted")
  })
}

test "the database refuses to edit or delete a change to a rule" {
  with_workshop(_ => {
    scenes.set_limit(store, solvent, "5 l")
    scenes.keep_apart("room")
    expect post_counting(officer(), solvent).status() == 201

    expect refusal("update limit_change set most = null").contains("limit_change_is_final")
    expect refusal("delete from limit_change").contains("limit_change_is_kept")
    expect refusal("update separation_change set level = null")
      .contains("separation_change_is_final")
    expect refusal("delete from separation_change").contains("separation_change_is_kept")
    expect refusal("update counting_change set open_percent = 0")
      .contains("counting_change_is_final")
    expect refusal("delete from counting_change where starts_at > to_timestamp(0)")
      .contains("counting_change_is_kept")
  })
}

test "the database refuses to mix a group's measures, or to edit its past" {
  with_workshop(_ => {
    expect officer().post("/groups", `{"name":"Liquids","class_ids":[1]}`).status() == 201
    for other in [solvent, scenes.aerosol, 99] {
      expect refusal("insert into member_change values (2, 1, array[1, {other}], now(), 1)")
        .contains("members_fit_their_group")
    }

    expect refusal("update class_group set measure = 'mass'").contains("group_keeps_its_measure")
    expect refusal("update member_change set starts_at = now()").contains("member_change_is_final")
    expect refusal("delete from member_change").contains("member_change_is_kept")
  })
}

// ## Upgrades

// Runs a scene on a database that got these rows just before some migration, and was then upgraded
// by the server. A step's name can't be read, so it's found by a piece of its statement.
fn upgraded_from(before: Str, rows: [Sql], scene: fn()) {
  first_missing = Migrations.steps.find_where(
    step => step.statement().text_if_constant() is some(text) and text.contains(before)
  ) else panic("no migration has this text")
  test_db.run(main.main, Migrations.steps[..first_missing], inserts: rows, scene)
}

test "an upgrade ends a token that was saved for the admin, and keeps the others" {
  tokens: Sql = """
    update account set token_hash = 'a';
    insert into account (name, role, token_hash) values ('ann', 'staff', 'b')
    """
  upgraded_from(before: "admin_has_no_saved_token", rows: [tokens], () => {
    expect officer().get("/accounts").int_at("items.size") == 2
    expect test_db.rows("select name from account where token_hash is not null") == [["ann"]]
  })
}

const old_store: Sql = """
  insert into location values (2, 'floor', 'Ground', 'ground', array[1]);
  insert into location values (3, 'room', 'Store', 'store', array[1, 2]);
  with added as (insert into class values (1, 'Solvent', 'solvent', 'volume'))
  insert into counting_change values (1, 1, 100, 100, 0, to_timestamp(0), 1)
  """

test "after an upgrade, a plan that had ended stays ended, and one that was waiting holds it all" {
  old_plans: Sql = """
    insert into plan (product, class_id, size, count, location_id, starts_at, status, planned_by)
    select 'Thinner', 1, '5 us_gal', 2, 3, now(), unnest(array['delivered', 'canceled', 'waiting']), 1
    """
  upgraded_from(before: "add delivered", rows: [old_store, old_plans], () => {
    admin = officer()
    for id in 1..=3 {
      expect admin.post("/plans/{id}/dates", `{}`).status() == if id == 3 { 200 } else { 404 }
      expect table_of(admin.get("/plans"), "items", "id outstanding") == ["3 37.85411784 l"]
      event_id = deliver(admin, 1, "5 l", solvent, store, plan_id: id).int_at("event_id")
      expect table_of(admin.get("/plans"), "items", "id") == ["3"]
      expect void(admin, event_id).status() == 200
    }
  })
}

test "after an upgrade, a plan holds what's outstanding, and a void that finds no room adds nothing" {
  // Its one delivery was of 5 l.
  old_plan: Sql = """
    insert into plan (product, class_id, size, count, location_id, starts_at, delivered, planned_by)
    values ('Thinner', 1, '5 l', 3, 3, now(), 5e19, 1);
    insert into container (product, class_id, size) values ('Thinner', 1, '5 l');
    insert into event (action, at, location_id, plan_id, recorded_by)
    values ('delivered', now(), 2, 1, 1);
    insert into event_container values (1, 1)
    """
  upgraded_from(before: "add most_held", rows: [old_store, old_plan], () => {
    admin = officer()
    expect table_of(admin.get("/plans"), "items", "outstanding held") == ["10 l 10 l"]
    scenes.set_limit(store, solvent, "10 l")
    expect void(admin, 1).status() == 200
    expect table_of(admin.get("/plans"), "items", "outstanding held") == ["15 l 10 l"]
  })
}

test "after an upgrade, a limit is still on its class, and none can be on nothing" {
  old_limit: Sql = "insert into limit_change values (1, 3, 1, 'total', '4 l', now(), 1)"
  upgraded_from(before: "create table class_group", rows: [old_store, old_limit], () => {
    expect deliver(officer(), 1, "5 l", solvent, store).json_at("breaches.0.rule")
      == `{"kind":"limit","class_id":1,"scope":"total","max":"4 l","peak":"5 l"}`
    expect refusal("insert into limit_change values (2, 3, null, 'total', '4 l', now(), 1)")
      == "a value is invalid"
  })
}

test "an old removal that's dated before its delivery still counts, until it's voided" {
  old_removal: Sql = """
    insert into container (product, class_id, size) values ('Thinner', 1, '5 l');
    insert into event (action, at, location_id, recorded_by)
    values ('delivered', now(), 3, 1), ('removed', now() - interval '1 year', null, 1);
    insert into event_container values (1, 1), (2, 1)
    """
  upgraded_from(before: "add delivered", rows: [old_store, old_removal], () => {
    admin = officer()
    expect scenes.post_event(admin, "/openings", [1]).status() == 201
    expect admin.get("/peaks").int_at("items.size") == 0
    expect void(admin, 2).status() == 200
    expect table_of(admin.get("/containers"), "items", "id condition") == ["1 open"]
  })
}

test "an old emptying that's dated before its delivery still counts, until it's voided" {
  old_emptying: Sql = """
    insert into container (product, class_id, size) values ('Thinner', 1, '5 l');
    insert into event (action, at, location_id, recorded_by)
    values ('delivered', now(), 3, 1), ('emptied', now() - interval '1 year', null, 1);
    insert into event_container values (1, 1), (2, 1)
    """
  upgraded_from(before: "create table class_group", rows: [old_store, old_emptying], () => {
    admin = officer()
    expect move_to(admin, [1], store).status() == 201
    expect table_of(admin.get("/containers"), "items", "condition") == ["empty"]
    expect void(admin, 2).status() == 200
    expect table_of(admin.get("/containers"), "items", "condition") == ["sealed"]
  })
}
