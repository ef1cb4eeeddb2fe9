// A plan holds room for what's still to come of a delivery, until it's canceled or its stay ends.
// Only a void that finds no room leaves it holding less.
import error
import json { Json }
import sql { Row }
import server/db { Page, Tx }
import server/http { Created }
import server/row
import server/row_ids { Id }
import server/verbs { Verbs }
import ./access { Paging, Plans, User }
import ./classes
import ./core/compliance { Breach }
import ./core/order { Order }
import ./core/period { Period }
import ./core/place { LocationId }
import ./core/placement { Load }
import ./core/quantity { Bulk, Measure, Quantity }
import ./core/stock { ClassId }
import ./database
import ./inputs { ContainerSize, Count, Name, Time }
import ./locations
import ./reads
import ./sites

pub fn add_routes(edit router: http.Router<Text>) {
  reads.add(edit router, "GET /plans", list_plans)
  router.change("POST /plans", add_plan)
  router.change("POST /plans/:id/dates", change_dates)
  router.change("DELETE /plans/:id", cancel_plan)
}

// Only old rows are `closed_by_old_build`. That build ended a plan at its first delivery, and
// didn't count what came, so no void can bring one back.
type Status =
  | waiting
  | complete  // Nothing is outstanding, unless a delivery is voided.
  | canceled
  | closed_by_old_build

Status is Row { closed_by_old_build as "delivered" }

data Plan is Row {
  id: Int,
  product: Text,
  class_id: ClassId,
  measure: Measure,
  order: Order,
  location_id: LocationId,
  period: Period,
  status: Status,
  planned_by: Int,
}

fn all_plans() -> sql.Rows<Plan> {
  "select plan.*, measure from {access.plans()} join {access.classes()} on class.id = class_id"
}

fn find_plan(edit tx: Tx, id: Int) -> Plan? { tx.find<Plan>(all_plans(), id) }

pub data PlanView {
  id: Id<Plans>,
  product: Text,
  class_id: ClassId,
  size: Quantity,
  count: Int,
  outstanding: Text,
  held: Text,
  location_id: LocationId,
  from: Moment,
  until: Moment?,
  planned_by: Int,
}

pub PlanView is Json { writes_null = true }

fn PlanView.of(plan: Plan) -> PlanView {
  claim plan.measure.is_shown(plan.order.outstanding().amount(), result.outstanding)
  claim plan.measure.is_shown(plan.order.held().amount(), result.held)

  PlanView {
    id: Id<Plans>(plan.id),
    product: plan.product,
    class_id: plan.class_id,
    size: plan.order.size,
    count: plan.order.count,
    outstanding: plan.measure.show(plan.order.outstanding().amount()),
    held: plan.measure.show(plan.order.held().amount()),
    location_id: plan.location_id,
    from: plan.period.from,
    until: plan.period.until,
    planned_by: plan.planned_by,
  }
}

fn listed_plans() -> sql.Rows<Plan> {
  all_plans().where("status = 'waiting' and (ends_at is null or ends_at > now())")
}

fn list_plans(_: User, paging: Paging) -> Page<PlanView> {
  page = db.page<Plan>(listed_plans(), "id", paging.page())
  Page { items: page.items.map(PlanView.of), next: page.next }
}

pub fn as_listed(edit tx: Tx, id: Int) -> PlanView? {
  tx.find<Plan>(listed_plans(), id).map(PlanView.of)
}

// ## The check for room

// What a plan asks to have room for. Its goods are always judged as sealed.
data Need { class_id: ClassId, bulk: Bulk, location_id: LocationId }

fn Plan.need(self) -> Need {
  Need { class_id: @class_id, bulk: @order.outstanding(), location_id: @location_id }
}

// This much of a class was found to fit in that location, sealed, beside all of the stock and what
// the plans other than `own_id` hold, as they were read for the whole stay.
spec fn found_room(
  class_id: ClassId,
  units: Int,
  location_id: LocationId,
  stay: Period,
  own_id: Int?,
) -> Bool {
  any placement.obstacles(building, load, location) returned _ {
    placement.fits(building, load, location)
      and sites.was_read_with_held_room(building, stay, none, own_id)
      and (load.class_id, load.condition, load.period) == (class_id, :sealed, stay)
      and load.bulk.units == units
      and building.locations.has(location)
      and location.id == location_id
  }
}

// A plan that's saved already passes its `own_id`, or what it holds would be in its own way.
// Transactions are serializable, so of two plans that race for the same room, one sees the other.
fn obstacles(edit tx: Tx, need: Need, stay: Period, own_id: Int?) -> List<Breach> {
  building = sites.with_plans(edit tx, stay, :held, without_plan: own_id)
  location = building.locations.first_where(each => each.id == need.location_id)
    else panic("a location is never deleted")
  load = Load { class_id: need.class_id, condition: :sealed, bulk: need.bulk, period: stay }
  placement.obstacles(building, load, location)
}

fn check_room(edit tx: Tx, need: Need, stay: Period, own_id: Int?) {
  if obstacles(edit tx, need, stay, own_id).first() is some(breach) {
    fail error.conflict(
      "location {Int(breach.location_id)} would break a rule from {breach.period.from}",
      code: "no_room",
    )
  }
}

// ## Adding and canceling a plan

data NewPlan {
  product: Name,
  class_id: ClassId,
  size: ContainerSize,
  count: Count = 1,
  location_id: LocationId,
  from: Time?,
  until: Time?,
}

NewPlan is Json

data Added is Json, Row { id: Int }

fn add_plan(user: User, edit tx: Tx, new: NewPlan) -> Created<Added> {
  // It fits for its whole stay.
  claim before save_plan(_, _, _, saved_stay) {
    found_room(new.class_id, new.size.times(new.count).units, new.location_id, saved_stay, none)
  }

  // What's saved is what was asked for.
  claim before save_plan(_, _, saved, saved_stay) {
    saved == new and any database.now(_) returned now {
      inputs.is_stay_asked_for(saved_stay, new.from, new.until, now)
    }
  }

  claim if succeeds { save_plan returned _ }

  classes.named_by(edit tx, "class_id", new.class_id).check_measure("size", new.size)
  location = locations.named_by(edit tx, "location_id", new.location_id)
  if not location.is_for_storage() {
    fail inputs.invalid("location_id", "must be a room or a cabinet")
  }

  stay = inputs.planned_stay(new.from, new.until, database.now(edit tx))
  need = Need {
    class_id: new.class_id,
    bulk: new.size.times(new.count),
    location_id: new.location_id,
  }

  check_room(edit tx, need, stay, own_id: none)
  Created(save_plan(user, edit tx, new, stay))
}

fn save_plan(user: User, edit tx: Tx, new: NewPlan, stay: Period) -> Added {
  row.required(tx.execute_one<Added>("""
    insert into {access.plans()}
      (product, class_id, size, count, location_id, starts_at, ends_at, planned_by)
    values ({new.product}, {new.class_id}, {new.size}, {new.count}, {new.location_id},
      {stay.from}, {stay.until}, {access.account_id(user.id)})
    returning id
    """))
}

fn cancel_plan(_: User, edit tx: Tx, id: Int) {
  tx.must_change("""
    update {access.plans()} set status = 'canceled'
    where id = {id} and status = 'waiting'
    """)
}

// ## New dates

data NewDates is Json { from: Time?, until: Time? }

// New dates promise room, as a new plan does.
fn change_dates(_: User, edit tx: Tx, id: Int, new: NewDates) -> PlanView {
  // All that's still to come fits for the whole new stay.
  claim before save_dates_and_hold_all(_, saved_id, saved_stay) {
    saved_id == id and any find_plan(_, asked) returned some(found) {
      asked == id
        and found_room(found.class_id, found.order.to_come(), found.location_id, saved_stay, id)
    }
  }

  // The stay is the one that was asked for, and doesn't start in the past.
  claim before save_dates_and_hold_all(_, _, saved_stay) {
    any database.now(_) returned now {
      inputs.is_stay_asked_for(saved_stay, new.from, new.until, now) and saved_stay.from >= now
    }
  }

  // Only a waiting plan gets new dates, and the reply has those that were saved.
  claim before save_dates_and_hold_all(_, _, _) {
    any find_plan(_, asked) returned some(found) { asked == id and found.status == :waiting }
  }

  claim if succeeds {
    any save_dates_and_hold_all(_, _, saved_stay) returned _ {
      (result.from, result.until) == (saved_stay.from, saved_stay.until)
    }
  }

  plan = error.found(find_plan(edit tx, id))
  if plan.status != :waiting { fail error.not_found() }

  stay = inputs.planned_stay(new.from, new.until, database.now(edit tx))
  check_room(edit tx, plan.need(), stay, own_id: id)
  save_dates_and_hold_all(edit tx, id, stay)
  PlanView.of(Plan { ..plan, order: plan.order.held_in_full(), period: stay })
}

fn save_dates_and_hold_all(edit tx: Tx, id: Int, stay: Period) {
  tx.must_change("""
    update {access.plans()} set starts_at = {stay.from}, ends_at = {stay.until}, most_held = null
    where id = {id}
    """)
}

// ## Deliveries that name a plan

fn Plan.has_ended_for_good(self) -> Bool { @status is :canceled | :closed_by_old_build }

// Unless the plan had ended for good, what it counts as delivered was changed by exactly this much.
spec fn was_counted(id: Int, change: Int) -> Bool {
  any find_plan(_, asked) returned some(found) {
    asked == id
      and (found.status is :canceled | :closed_by_old_build
        or any save_order(_, saved_id, saved) returned _ {
          saved_id == id and saved.delivered.units == found.order.delivered.units + change
        })
  }
}

// Goods may turn up for a plan that has already ended, so that's no reason to refuse them.
pub fn count_delivery(edit tx: Tx, id: Int, class_id: ClassId, brought: Bulk) {
  claim if succeeds { was_counted(id, brought.units) }

  // The plan gives up the room for what came, and no more.
  claim before save_order(_, saved_id, saved) {
    saved_id == id and any find_plan(_, asked) returned some(found) {
      asked == id
        and saved.to_come() == max(found.order.to_come() - brought.units, 0)
        and saved.room_kept() == min(found.order.room_kept(), saved.to_come())
    }
  }

  if find_plan(edit tx, id) is some(plan) and plan.class_id == class_id {
    if not plan.has_ended_for_good() { save_order(edit tx, id, plan.order.after_delivery(brought)) }
  } else {
    fail inputs.invalid("plan_id", "isn't a plan for this class")
  }
}

// Call this once a void delivery has left the stock, or it would be in its own plan's way.
pub fn give_back(edit tx: Tx, id: Int, brought: Bulk) {
  // A void delivery never counts against its plan, whether or not there's room for it.
  claim if succeeds { was_counted(id, -brought.units) }

  // The plan holds what it did, or else all that's to come, and then that fits for the rest of its
  // stay.
  claim before save_order(_, saved_id, saved) {
    saved_id == id and any find_plan(_, asked) returned some(found) {
      asked == id
        and saved.delivered.units == found.order.delivered.units - brought.units
        and (saved.room_kept() == found.order.room_kept()
          or (saved.room_kept() == saved.to_come() and any has_room(_, checked) returned true {
            checked == Plan { ..found, order: checked.order }
              and checked.order.to_come() == saved.to_come()
          }))
    }
  }

  // It's only left short if room was looked for, and refused.
  claim before save_order(_, _, saved) {
    saved.room_kept() == saved.to_come()
      or any has_room(_, checked) returned false { checked.order.to_come() == saved.to_come() }
  }

  var plan = find_plan(edit tx, id) else panic("a delivery's plan is never deleted")
  if plan.has_ended_for_good() { return }

  plan.order = plan.order.after_void(brought)
  holds_all = plan.order.outstanding().units == 0 or has_room(edit tx, plan)
  save_order(edit tx, id, if holds_all { plan.order.held_in_full() } else { plan.order })
}

// Whether all that's outstanding fits for the rest of the plan's stay.
fn has_room(edit tx: Tx, plan: Plan) -> Bool {
  claim if succeeds and result {
    any obstacles(_, _, stay, _) returned _ {
      found_room(plan.class_id, plan.order.to_come(), plan.location_id, stay, plan.id)
        and stay.until == plan.period.until
        and any database.now(_) returned now { stay.from == max(plan.period.from, now) }
    }
  }

  rest = plan.period.overlap(Period { from: database.now(edit tx) }) else return false
  obstacles(edit tx, plan.need(), rest, own_id: plan.id).is_empty()
}

fn save_order(edit tx: Tx, id: Int, saved: Order) {
  status: Status = if saved.outstanding().units > 0 { :waiting } else { :complete }
  tx.must_change("""
    update {access.plans()}
    set delivered = {saved.delivered}, most_held = {saved.most_held}, status = {status}
    where id = {id}
    """)
}
