// Staff record what has happened to containers.
import json { Json }
import server/db { Tx }
import server/http
import server/row
import server/verbs { Verbs }
import ./access { User }
import ./classes
import ./containers { Delivered }
import ./core/history { Action, ContainerId, Event }
import ./core/place { LocationId }
import ./core/stock { ClassId }
import ./database
import ./inputs { ContainerSize, Count, Name, Time }
import ./locations
import ./plans
import ./receipts { Saved, receipt }

pub fn add_routes(edit router: http.Router<Text>) {
  router.change_then("POST /deliveries", record_delivery, receipt)
  router.change_then("POST /moves", record_move, receipt)
  router.change_then("POST /openings", record_opening, receipt)
  router.change_then("POST /empties", record_empty, receipt)
  router.change_then("POST /waste", record_waste, receipt)
  router.change_then("POST /removals", record_removal, receipt)
}

// What `change_then` commits, and then passes to `receipt`. The event is its own audit note.
type Outcome = http.Noted<db.NoNote, Saved>

data NewDelivery {
  product: Name,
  class_id: ClassId,
  size: ContainerSize,
  count: Count = 1,
  location_id: LocationId,
  at: Time?,
  plan_id: Int?,
}

NewDelivery is Json

fn record_delivery(user: User, edit tx: Tx, new: NewDelivery) -> Outcome {
  classes.named_by(edit tx, "class_id", new.class_id).check_measure("size", new.size)
  location = locations.named_by(edit tx, "location_id", new.location_id)
  at = inputs.time_of_event(new.at, database.now(edit tx))
  if new.plan_id is some(id) {
    plans.count_delivery(edit tx, id, new.class_id, new.size.times(new.count))
  }

  ids = tx.execute_all<ContainerId>("""
    insert into {access.containers()} (product, class_id, size)
    select {new.product}, {new.class_id}, {new.size} from generate_series(1, {new.count})
    returning id
    """)
  save(user, edit tx, Event { action: :delivered, at, location_id: location.id }, ids, new.plan_id)
}

type Selection = List<ContainerId> where 1 <= it.size <= inputs.max_containers

fn ids_of(named: [Delivered]) -> List<ContainerId> { named.map(each => each.container_id) }

data NewMove is Json { container_ids: Selection, location_id: LocationId, at: Time? }

fn record_move(user: User, edit tx: Tx, new: NewMove) -> Outcome {
  named = containers.named_by(edit tx, "container_ids", new.container_ids)
  location = locations.named_by(edit tx, "location_id", new.location_id)
  at = inputs.time_of_event(new.at, database.now(edit tx))
  save(user, edit tx, Event { action: :moved, at, location_id: location.id }, ids_of(named))
}

// An opening, an emptying, a waste entry or a removal.
data NewWithoutLocation is Json { container_ids: Selection, at: Time? }

fn record_opening(user: User, edit tx: Tx, new: NewWithoutLocation) -> Outcome {
  record_without_location(user, edit tx, :opened, new)
}

fn record_empty(user: User, edit tx: Tx, new: NewWithoutLocation) -> Outcome {
  record_without_location(user, edit tx, :emptied, new)
}

fn record_waste(user: User, edit tx: Tx, new: NewWithoutLocation) -> Outcome {
  record_without_location(user, edit tx, :made_waste, new)
}

fn record_removal(user: User, edit tx: Tx, new: NewWithoutLocation) -> Outcome {
  record_without_location(user, edit tx, :removed, new)
}

fn record_without_location(
  user: User,
  edit tx: Tx,
  action: Action,
  new: NewWithoutLocation,
) -> Outcome {
  // One that came before a delivery would hide that container's breaches, since it would never
  // arrive, or arrive counting for less. A move has no such check, since it's always recorded.
  claim before save(_, _, event, handled, _) {
    any containers.named_by returned found {
      handled == found.map(each => each.container_id)
        and every delivery in found { delivery.at <= event.at }
    }
  }

  named = containers.named_by(edit tx, "container_ids", new.container_ids)
  at = inputs.time_of_event(new.at, database.now(edit tx))
  if named.max_by(each => each.at) is some(last) and at < last.at {
    fail inputs.invalid(
      "at",
      "can't be before container {Int(last.container_id)} was delivered, at {last.at}",
    )
  }

  save(user, edit tx, Event { action, at }, ids_of(named))
}

fn save(
  user: User,
  edit tx: Tx,
  event: Event,
  ids: [ContainerId],
  plan_id: Int? = none,
) -> Outcome {
  // The saved stays are worked out again, from no later than the event.
  claim if succeeds {
    any containers.rebuild_stays(_, rebuilt, since) returned _ {
      rebuilt == ids and since <= event.at
    }
  }

  event_id = row.required(tx.execute_one<Int>("""
    insert into {access.events()} (action, at, location_id, plan_id, recorded_by)
    values ({event.action}, {event.at}, {event.location_id}, {plan_id},
      {access.account_id(user.id)})
    returning id
    """))
  tx.execute("""
    insert into {access.event_containers()} (event_id, container_id)
    select {event_id}, unnest({ids}::bigint[])
    """)
  containers.rebuild_stays(edit tx, ids, since: event.at)
  http.Noted { note: (), reply: Saved { event_id, at: event.at, container_ids: copy ids } }
}
