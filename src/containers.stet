// Containers, and where each has been. The `stay` table is only ever worked out from the events.
import error
import json { Json }
import sql { Row }
import server/db { Page, Tx }
import server/http
import ./access { Paging, User }
import ./core/history { ContainerId, Event, Stay }
import ./core/place { LocationId }
import ./core/quantity { Quantity }
import ./core/stock { ClassId, Condition }
import ./inputs
import ./reads

pub fn add_routes(edit router: http.Router<Text>) {
  reads.add(edit router, "GET /containers", list_containers)
}

data OnSite {
  id: ContainerId,
  product: Text,
  class_id: ClassId,
  size: Quantity,
  location_id: LocationId,
  condition: Condition,
}

OnSite is Json
OnSite is Row

data Filter is http.Query { location_id: LocationId?, class_id: ClassId?, condition: Condition? }

fn list_containers(_: User, filter: Filter, paging: Paging) -> Page<OnSite> {
  var rows: sql.Rows<OnSite> = """
    select container.id, product, class_id, size, location_id, condition
    from {access.containers()} join {access.stays()} on stay.container_id = container.id
    where stay.ends_at is null
    """
  if filter.location_id is some(id) { rows = rows.where("location_id = {id}") }
  if filter.class_id is some(id) { rows = rows.where("class_id = {id}") }
  if filter.condition is some(condition) { rows = rows.where("condition = {condition}") }
  db.page<OnSite>(rows, "id", paging.page())
}

pub data Delivered { container_id: ContainerId, at: Moment }
Delivered is Row

// Returns each container once, in the order that they're first listed. Fails with 400, naming the
// request's `field`, if any of them is unknown.
pub fn named_by(edit tx: Tx, field: Str, ids: [ContainerId]) -> List<Delivered> {
  rows = tx.all<Delivered>("""
    select container_id, at
    from {access.event_containers()} join {access.events()} on event.id = event_id
    where container_id = any({ids}) and action = 'delivered' and voided_at is null
    """)
  known = Map.of(rows, row => (row.container_id, row))
  named = Set.of(ids).keys()
  unknown = named.filter(id => not known.has(id))
  if not unknown.is_empty() {
    fail inputs.invalid(field, "has unknown containers: {listed(unknown)}")
  }

  named.map(id => known[id])
}

fn listed(ids: [ContainerId]) -> error.Sentence {
  require not ids.is_empty()

  var list: error.Sentence = "{Int(ids[0])}"
  for id in ids[1..] { list = "{list}, {Int(id)}" }
  list
}

data ContainerEvent is Row { container_id: ContainerId, event: Event }
data ContainerStay is Row { container_id: ContainerId, stay: Stay }

// Call this in any transaction that changes these containers' events. A stay that ended before the
// changed event, at `since`, can't have changed (history.earlier_stays_are_final).
pub fn rebuild_stays(edit tx: Tx, ids: [ContainerId], since: Moment) {
  // Two entries may write the same stays in different orders, so they take turns, or could
  // deadlock.
  _ = tx.execute_all<ContainerId>(
    "select id from {access.containers()} where id = any({ids}) order by id for no key update"
  )

  recorded = tx.all<ContainerEvent>("""
    select container_id, action, at, location_id
    from {access.event_containers()} join {access.events()} on event.id = event_id
    where container_id = any({ids}) and voided_at is null
    order by container_id, event_id
    """)

  var stays = List<ContainerStay>()
  for rows in recorded.chunks_by(row => row.container_id) {
    // If its delivery is void, there never was such a container.
    if not rows.any(row => row.event.action == :delivered) { continue }
    for stay in history.stays(rows.map(row => row.event)) {
      if stay.period.ends_before(since) { continue }
      stays.push(ContainerStay { container_id: rows[0].container_id, stay })
    }
  }

  saved = tx.all<ContainerStay>("""
    select * from {access.stays()}
    where container_id = any({ids}) and (ends_at is null or ends_at >= {since})
    """)
  replace_stays(edit tx, saved, stays)
}

// A late entry may have years of stays after it, and change only one. So this writes what differs.
fn replace_stays(edit tx: Tx, saved: [ContainerStay], wanted: [ContainerStay]) {
  stale = without(saved, wanted)
  tx.execute("""
    delete from {access.stays()}
    where (container_id, starts_at) in (
      select * from unnest(
        {stale.map(row => row.container_id)}::bigint[],
        {stale.map(row => row.stay.period.from)}::timestamptz[]))
    """)
  _ = tx.insert_all(access.stays(), without(wanted, saved))
}

fn without(rows: [ContainerStay], others: [ContainerStay]) -> List<ContainerStay> {
  left_out = Set.of(others)
  rows.filter(row => not left_out.has(row))
}
