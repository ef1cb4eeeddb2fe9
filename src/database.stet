// The tables and the clock. `stet test` checks every statement in the program against the tables.
import server/db { Tx }
import server/db_rules
import server/idempotency_sql
import server/row

// Every copy goes by the database's clock. By their own, a later move could be dated first.
pub fn now(edit tx: Tx) -> Moment { row.required(tx.one<Moment>("select now()")) }

// The same, outside a transaction.
pub fn read_now() -> Moment { row.required(db.one<Moment>("select now()")) }

pub type Migrations {}

// At startup the server runs any of these that it hasn't run before. To change a table, add a step
// at the end, and never edit one that has run. For a rule that spans rows, such as a total, add a
// step from server/db_rules (`stet doc SQL-RULES.checked`).
pub Migrations is db.Schema {
  steps = [
    // Another app has another id, so neither starts on the other's database. Only change it if you
    // copy this project to begin a new app.
    db.app_id("385c27e99feb84f9"),
    idempotency_sql.create_table,
    db.step(
      "create_account",
      """
        create table account (
          id bigserial primary key,
          name text not null,
          role text not null,
          token_hash bytea unique);
        insert into account (name, role) values ('admin', 'officer')
        """,
    ),
    db.step(
      "create_location",
      """
        create table location (
          id bigserial primary key,
          level text not null,
          name text not null,
          name_key text not null,
          inside bigint[] not null,
          unique (inside, name_key));
        insert into location (level, name, name_key, inside)
        values ('building', 'Building', 'building', array[]::bigint[])
        """,
    ),
    // A rule's row is never edited. It holds from `starts_at` until the next change to that rule.
    db.step(
      "create_class",
      """
        create table class (
          id bigserial primary key,
          name text not null,
          name_key text not null unique,
          measure text not null);
        create table counting_change (
          id bigserial primary key,
          class_id bigint not null references class,
          open_percent integer not null,
          waste_percent integer not null,
          empty_percent integer not null,
          starts_at timestamptz not null,
          set_by bigint not null references account)
        """,
    ),
    // A null in `most` or `level` lifts the rule.
    db.step(
      "create_limit_and_separation",
      """
        create table limit_change (
          id bigserial primary key,
          location_id bigint not null references location,
          class_id bigint not null references class,
          scope text not null,
          most text,
          starts_at timestamptz not null,
          set_by bigint not null references account);
        create table separation_change (
          id bigserial primary key,
          class_id bigint not null references class,
          other_class_id bigint not null references class check (class_id < other_class_id),
          level text,
          starts_at timestamptz not null,
          set_by bigint not null references account)
        """,
    ),
    db.step(
      "create_container_and_event",
      """
        create table container (
          id bigserial primary key,
          product text not null,
          class_id bigint not null references class,
          size text not null);
        create table event (
          id bigserial primary key,
          action text not null,
          at timestamptz not null,
          location_id bigint references location,
          recorded_by bigint not null references account,
          recorded_at timestamptz not null default now(),
          check ((action in ('delivered', 'moved')) = (location_id is not null)));
        create table event_container (
          event_id bigint not null references event,
          container_id bigint not null references container,
          primary key (container_id, event_id));
        create index event_container_by_event on event_container (event_id);
        create table stay (
          container_id bigint not null references container,
          location_id bigint not null references location,
          condition text not null,
          starts_at timestamptz not null,
          ends_at timestamptz check (ends_at > starts_at),
          primary key (container_id, starts_at));
        create index stay_by_end on stay (ends_at);
        create unique index in_one_place_now on stay (container_id) where ends_at is null
        """,
    ),
    db.step(
      "create_plan",
      """
        create table plan (
          id bigserial primary key,
          product text not null,
          class_id bigint not null references class,
          size text not null,
          count integer not null check (count > 0),
          location_id bigint not null references location,
          starts_at timestamptz not null,
          ends_at timestamptz check (ends_at > starts_at),
          status text not null default 'waiting' check (status in ('waiting', 'delivered', 'canceled')),
          planned_by bigint not null references account);
        create index waiting_plan on plan (id) where status = 'waiting'
        """,
    ),
    db.step(
      "void_events",
      """
        alter table event
          add voided_by bigint references account,
          add voided_at timestamptz,
          add void_reason text
        """,
    ),
    // Only some of a container's stays are rewritten, so the new ones have to fit those that are
    // kept.
    db_rules.on_insert(
      "stays_never_overlap",
      "stay",
      """
        not exists (
          select 1 from stay other
          where other.container_id = new.container_id and other.starts_at <> new.starts_at
            and tstzrange(other.starts_at, other.ends_at) && tstzrange(new.starts_at, new.ends_at))
        """,
    ).ignorable(),
    db_rules.on_update("stay_is_never_edited", "stay", "false").ignorable(),
    // The proofs take `inside` on trust. A room that it left out wouldn't count its cabinet's
    // stock.
    db_rules.on_insert(
      "location_lists_all_around",
      "location",
      """
        exists (select 1 from location parent where parent.inside || parent.id = new.inside)
        """,
    ).ignorable(),
    db_rules.on_update(
      "location_never_moves",
      "location",
      "new.inside = old.inside and new.id = old.id",
    ).ignorable(),
    db_rules.on_delete("location_never_goes", "location", "false").ignorable(),
    // A limit is only checked while its class has a counting rule.
    db_rules.always(
      "class_is_always_counted",
      "class",
      """
        exists (
          select 1 from counting_change where class_id = class.id and starts_at = to_timestamp(0))
        """,
    ).ignorable(),
    // Editing or deleting a change to a rule would rewrite past breaches.
    db_rules.on_update("counting_change_is_final", "counting_change", "false").ignorable(),
    db_rules.on_delete("counting_change_is_kept", "counting_change", "false").ignorable(),
    db_rules.on_update("limit_change_is_final", "limit_change", "false").ignorable(),
    db_rules.on_delete("limit_change_is_kept", "limit_change", "false").ignorable(),
    db_rules.on_update("separation_change_is_final", "separation_change", "false").ignorable(),
    db_rules.on_delete("separation_change_is_kept", "separation_change", "false").ignorable(),
    // If any two of a container's stays overlap, so do two neighbors. Checking only those takes no
    // longer as its history grows.
    db_rules.on_insert(
      "stays_never_overlap_neighbors",
      "stay",
      """
        new.starts_at >= all (
          select coalesce(other.ends_at, 'infinity') from stay other
          where other.container_id = new.container_id and other.starts_at < new.starts_at
          order by other.starts_at desc limit 1)
        and coalesce(new.ends_at, 'infinity') <= all (
          select other.starts_at from stay other
          where other.container_id = new.container_id and other.starts_at > new.starts_at
          order by other.starts_at limit 1)
        """,
    ).ignorable(),
    db_rules.drop("stays_never_overlap").ignorable(),
    // The admin's only token is ADMIN_TOKEN, so that changing it shuts out whoever had the last.
    db.step(
      "admin_has_no_saved_token",
      """
        update account set token_hash = null where id = 1;
        alter table account add constraint admin_has_no_saved_token check (id <> 1 or token_hash is null)
        """,
    ).ignorable(),
    // `delivered` is a quantity.Bulk, and plans.Status says what each status means.
    db.step(
      "plan_counts_its_deliveries",
      """
        alter table plan
          add delivered numeric(39) not null default 0 check (delivered >= 0),
          drop constraint plan_status_check,
          add check (status in ('waiting', 'complete', 'canceled', 'delivered'))
        """,
    ),
    db.step("delivery_names_its_plan", "alter table event add plan_id bigint references plan"),
    db.step(
      "create_group",
      """
        create table class_group (
          id bigserial primary key,
          name text not null,
          name_key text not null unique,
          measure text not null);
        create table member_change (
          id bigserial primary key,
          group_id bigint not null references class_group,
          class_ids bigint[] not null check (cardinality(class_ids) > 0),
          starts_at timestamptz not null,
          set_by bigint not null references account)
        """,
    ),
    // They're known classes of the group's measure, each once and in order.
    db_rules.on_insert(
      "members_fit_their_group",
      "member_change",
      """
        new.class_ids = array(
          select class.id from class join class_group on class_group.measure = class.measure
          where class_group.id = new.group_id and class.id = any(new.class_ids)
          order by class.id)
        """,
    ).ignorable(),
    db_rules.on_update("group_keeps_its_measure", "class_group", "new.measure = old.measure")
      .ignorable(),
    db_rules.on_update("member_change_is_final", "member_change", "false").ignorable(),
    db_rules.on_delete("member_change_is_kept", "member_change", "false").ignorable(),
    db.step(
      "limit_may_be_on_a_group",
      """
        alter table limit_change
          alter class_id drop not null,
          add group_id bigint references class_group,
          add constraint limit_has_one_subject check ((class_id is null) <> (group_id is null))
        """,
    ),
    // It's a quantity.Bulk, or null if the plan holds all that's outstanding.
    db.step(
      "plan_may_hold_less",
      "alter table plan add most_held numeric(39) check (most_held >= 0)",
    ),
  ]
}
