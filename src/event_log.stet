// Everything that was recorded. An officer can void a mistake, which then stays here but isn't
// counted.
import error
import json { Json }
import sql { Row }
import server/db { Page, Tx }
import server/http
import server/verbs { Verbs }
import ./access { Officer, Paging, User }
import ./containers
import ./core/history { Action, ContainerId }
import ./core/place { LocationId }
import ./core/quantity { Quantity }
import ./inputs { Time }
import ./plans { PlanView }
import ./reads

pub fn add_routes(edit router: http.Router<Text>) {
  reads.add(edit router, "GET /events", list_events)
  reads.add(edit router, "GET /containers/:id/events", list_container_events)
  router.change("POST /events/:id/void", void_event)
}

data Entry {
  id: Int,
  action: Action,
  at: Moment,
  location_id: LocationId?,
  container_ids: List<ContainerId>,
  recorded_by: Int,
  recorded_at: Moment,
  voided_by: Int?,
  voided_at: Moment?,
  void_reason: Text?,
}

Entry is Json
Entry is Row

fn entries() -> sql.Rows<Entry> {
  """
    select event.*, array(
      select link.container_id from {access.event_containers()} link
      where link.event_id = event.id order by 1
    ) as container_ids
    from {access.events()}
    """
}

data Since is http.Query { from: Time = inputs.earliest }

fn list_events(_: User, since: Since, paging: Paging) -> Page<Entry> {
  db.page<Entry>(entries().where("at >= {since.from}"), "at, id", paging.page())
}

fn list_container_events(_: User, id: ContainerId, paging: Paging) -> Page<Entry> {
  _ = error.found(db.one<ContainerId>("select id from {access.containers()} where id = {id}"))
  rows = entries().where("""
    id in (
      select link.event_id from {access.event_containers()} link where link.container_id = {id})
    """)
  db.page<Entry>(rows, "at, id", paging.page())
}

type Reason = Text where 1 <= it.char_count() <= 1_000
data Voiding is Json { reason: Reason }

data Voided { undone: List<Int>, plan: PlanView? }
Voided is Json { writes_null = true }

fn void_event(officer: Officer, edit tx: Tx, id: Int, voiding: Voiding) -> Voided {
  entry = error.found(tx.find<Entry>(entries(), id))
  if entry.voided_at is not none { fail error.conflict(code: "already_void") }

  tx.must_change("""
    update {access.events()}
    set voided_by = {access.account_id(officer.id)}, voided_at = now(), void_reason = {voiding.reason}
    where id = {id}
    """)

  // A void delivery also takes away the stays from any move that's dated before it.
  containers.rebuild_stays(edit tx, entry.container_ids, since: inputs.earliest)
  Voided { undone: undone_with(edit tx, entry), plan: give_back_to_plan(edit tx, entry) }
}

// A void delivery's containers never existed, so the other records of them stop counting too.
// Returns the ids of those that aren't void already.
fn undone_with(edit tx: Tx, voided: Entry) -> List<Int> {
  if voided.action != :delivered { return [] }
  tx.all<Int>("""
    select distinct event_id
    from {access.event_containers()} join {access.events()} on event.id = event_id
    where container_id = any({voided.container_ids})
      and event_id <> {voided.id} and voided_at is null
    order by event_id
    """)
}

// If it's a delivery that named a plan, this takes it off that plan, which it returns if it's
// listed.
fn give_back_to_plan(edit tx: Tx, voided: Entry) -> PlanView? {
  if voided.action != :delivered { return none }
  delivery = try planned_delivery(edit tx, voided.id)
  plans.give_back(edit tx, delivery.plan_id, delivery.size.times(delivery.count))
  plans.as_listed(edit tx, delivery.plan_id)
}

data PlannedDelivery is Row { plan_id: Int, size: Quantity, count: Size }

fn planned_delivery(edit tx: Tx, event_id: Int) -> PlannedDelivery? {
  tx.one<PlannedDelivery>("""
    select plan_id, size, count(*)
    from {access.events()}
    join {access.event_containers()} on event_id = event.id
    join {access.containers()} on container.id = container_id
    where event.id = {event_id} and plan_id is not null
    group by plan_id, size
    """)
}
