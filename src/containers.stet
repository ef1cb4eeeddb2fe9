// Containers, and where each has been. The `stay` table is only ever worked out from the events.
import error
import json { Json }
import sql { Row }
import server/db { Page, Tx }
import server/http
import server/verbs { Verbs }
import ./access { Paging, User }
import ./core/history { Action, ContainerId, Event, Stay }
import ./core/place { LocationId }
import ./core/quantity { Quantity }
import ./core/stock { ClassId, Condition }
import ./inputs

pub fn add_routes(edit router: http.Router<Text>) {
  router.read("GET /containers", list_containers)
  router.query("GET /containers/:id/events", list_events)
}

data OnSite {
  id: ContainerId,
  product: Text,
  class_id: ClassId,
  size: Quantity,
  location_id: LocationId,
  condition: Condition,
}

OnSite is Json
OnSite is Row

data Filter is http.Query { location_id: LocationId?, class_id: ClassId?, condition: Condition? }

fn list_containers(_: User, filter: Filter, paging: Paging) -> Page<OnSite> {
  var rows: sql.Rows<OnSite> = """
    select container.id, product, class_id, size, location_id, condition
    from {access.containers()} join {access.stays()} on stay.container_id = container.id
    where stay.ends_at is null
    """
  if filter.location_id is some(id) { rows = rows.where("location_id = {id}") }
  if filter.class_id is some(id) { rows = rows.where("class_id = {id}") }
  if filter.condition is some(condition) { rows = rows.where("condition = {condition}") }
  db.page<OnSite>(rows, "id", paging.page())
}

data LogEntry {
  id: Int,
  action: Action,
  at: Moment,
  location_id: LocationId?,
  recorded_by: Int,
  recorded_at: Moment,
}

LogEntry is Json
LogEntry is Row

fn list_events(_: User, edit tx: Tx, id: ContainerId, paging: Paging) -> Page<LogEntry> {
  _ = error.found(tx.one<ContainerId>("select id from {access.containers()} where id = {id}"))
  rows = access.events().where("""
    id in (select link.event_id from {access.event_containers()} link where link.container_id = {id})
    """)
  tx.page<LogEntry>(rows, "at, id", paging.page())
}

// Fails with 400, naming the request's `field`, unless each id is a different container's.
pub fn check_ids(edit tx: Tx, field: Str, ids: [ContainerId]) {
  known = tx.all<ContainerId>("select id from {access.containers()} where id = any({ids})")
  if known.size != ids.size {
    fail inputs.invalid(field, "must be containers, each listed once")
  }
}

data ContainerEvent is Row { container_id: ContainerId, event: Event }
data ContainerStay is Row { container_id: ContainerId, stay: Stay }

// Call this in any transaction that changes these containers' events.
pub fn rebuild_stays(user: User, edit tx: Tx, ids: [ContainerId]) {
  recorded = tx.all<ContainerEvent>("""
    select container_id, action, at, location_id
    from {access.event_containers()} join {access.events()} on event.id = event_id
    where container_id = any({ids})
    order by container_id, event_id
    """)

  var stays = List<ContainerStay>()
  for rows in recorded.chunks_by(row => row.container_id) {
    for stay in history.stays(rows.map(row => row.event)) {
      stays.push(ContainerStay { container_id: rows[0].container_id, stay })
    }
  }

  tx.execute("delete from {access.stays_for_user(user)} where container_id = any({ids})")
  _ = tx.insert_all(access.stays_for_user(user), stays)
}
