// A plan holds room for a delivery, until that arrives, the plan is canceled or its stay ends.
import error
import json { Json }
import sql { Row }
import server/db { Page, Tx }
import server/http { Created }
import server/row
import server/verbs { Verbs }
import ./access { Paging, User }
import ./classes
import ./core/place { Location, LocationId }
import ./core/placement { Load }
import ./core/quantity { Quantity }
import ./core/stock { ClassId }
import ./database
import ./inputs { ContainerSize, Count, Name, Time }
import ./locations
import ./sites

pub fn add_routes(edit router: http.Router<Text>) {
  router.read("GET /plans", list_plans)
  router.change("POST /plans", add_plan)
  router.change("DELETE /plans/:id", cancel_plan)
}

data Plan {
  id: Int,
  product: Text,
  class_id: ClassId,
  size: Quantity,
  count: Int,
  location_id: LocationId,
  from: Moment,
  until: Moment?,
  planned_by: Int,
}

Plan is Json { writes_null = true }

Plan is Row {
  from as "starts_at"
  until as "ends_at"
}

fn list_plans(_: User, paging: Paging) -> Page<Plan> {
  holding = access.plans().where("status = 'waiting' and (ends_at is null or ends_at > now())")
  db.page<Plan>(holding, "id", paging.page())
}

data NewPlan {
  product: Name,
  class_id: ClassId,
  size: ContainerSize,
  count: Count = 1,
  location_id: LocationId,
  from: Time?,
  until: Time?,
}

NewPlan is Json

data Added is Json, Row { id: Int }

// Transactions are serializable, so of two plans that race for the same room, one sees the other.
fn add_plan(user: User, edit tx: Tx, new: NewPlan) -> Created<Added> {
  // It fits beside all of the stock and the other plans, as they were read for its whole stay.
  claim before save_plan(_, _, _, held, held_in) {
    any sites.expected(_, window, without) returned building {
      window == held.period and without is none and placement.fits(building, held, held_in)
    }
  }

  // What's checked and held is what was asked for.
  claim before save_plan(_, _, asked, held, held_in) {
    asked == new
      and (held.class_id, held.bulk) == (new.class_id, new.size.times(new.count))
      and held.condition == :sealed
      and (any database.now(_) returned now {
        inputs.is_stay_asked_for(held.period, new.from, new.until, now)
      })
      and any locations.named_by(_, _, id) returned named {
        id == new.location_id and named == held_in
      }
  }

  claim if succeeds { save_plan returned _ }

  classes.named_by(edit tx, "class_id", new.class_id).check_measure("size", new.size)
  location = locations.named_by(edit tx, "location_id", new.location_id)
  if not location.is_for_storage() {
    fail inputs.invalid("location_id", "must be a room or a cabinet")
  }

  stay = inputs.planned_stay(new.from, new.until, database.now(edit tx))
  load = Load {
    class_id: new.class_id,
    condition: :sealed,
    bulk: new.size.times(new.count),
    period: stay,
  }

  if placement.obstacles(sites.expected(edit tx, stay), load, location).first() is some(breach) {
    fail error.conflict(
      "location {Int(breach.location_id)} would break a rule from {breach.period.from}",
      code: "no_room",
    )
  }

  Created(save_plan(user, edit tx, new, load, location))
}

fn save_plan(user: User, edit tx: Tx, new: NewPlan, load: Load, location: Location) -> Added {
  row.required(tx.execute_one<Added>("""
    insert into {access.plans()}
      (product, class_id, size, count, location_id, starts_at, ends_at, planned_by)
    values ({new.product}, {load.class_id}, {new.size}, {new.count}, {location.id},
      {load.period.from}, {load.period.until}, {access.account_id(user.id)})
    returning id
    """))
}

fn cancel_plan(_: User, edit tx: Tx, id: Int) {
  tx.must_change("""
    update {access.plans()} set status = 'canceled'
    where id = {id} and status = 'waiting'
    """)
}

// Goods may turn up for a plan that has already ended, so that's no reason to refuse them.
pub fn mark_delivered(edit tx: Tx, id: Int, class_id: ClassId) {
  planned = tx.one<ClassId>("select class_id from {access.plans()} where id = {id}")
  if planned != class_id {
    fail inputs.invalid("plan_id", "isn't a plan for this class")
  }

  tx.execute("update {access.plans()} set status = 'delivered' where id = {id}")
}
