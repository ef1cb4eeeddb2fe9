// Reads the rules and the stock for a window of time, for core/ to work on.
import sql { Row }
import server/db { Tx }
import ./access
import ./core/history { ContainerId }
import ./core/order { Order }
import ./core/period { Period }
import ./core/place { Location, LocationId }
import ./core/quantity { Bulk, Quantity }
import ./core/rules { ClassRule, GroupRule, Limit, Rulebook, Separation }
import ./core/site { Site }
import ./core/stock { ClassId, Condition, Lot }

// What was recorded. Whatever is on site now has no end.
pub fn recorded(edit tx: Tx, window: Period, without_container: ContainerId? = none) -> Site {
  claim if succeeds {
    (any class_rules(_, asked) returned rows { asked == window and result.book.classes == rows })
      and (any group_rules(_, asked) returned rows {
        asked == window and result.book.groups == rows
      })
      and (any limits(_, asked) returned rows { asked == window and result.book.limits == rows })
      and (any separations(_, asked) returned rows {
        asked == window and result.book.separations == rows
      })
      and any stored_lots(_, asked, left_out, _) returned rows {
        asked == window and left_out == without_container and result.lots == rows
      }
  }

  book = Rulebook {
    classes: class_rules(edit tx, window),
    groups: group_rules(edit tx, window),
    limits: limits(edit tx, window),
    separations: separations(edit tx, window),
  }

  // Where empties count for nothing, nobody need record their removal, so they pile up for years.
  with_empties = book.classes.any(class => class.counting.empty_percent > 0)
  Site {
    locations: tx.all<Location>("select * from {access.locations()} order by id"),
    book,
    lots: stored_lots(edit tx, window, without_container, with_empties),
  }
}

// How much of each plan is counted. Room is judged by what's held, and the forecast by all that's
// outstanding.
pub type PlanAmount = held | outstanding

// What there would be if all of today's stock stayed, and that amount of every plan came.
pub fn with_plans(
  edit tx: Tx,
  window: Period,
  amount: PlanAmount,
  without_container: ContainerId? = none,
  without_plan: Int? = none,
) -> Site {
  claim if succeeds {
    any recorded(_, asked, container_id) returned today {
      (asked, container_id) == (window, without_container)
        and result.locations == today.locations
        and result.book == today.book
        and any planned_lots(_, during, counted, plan_id) returned planned {
          (during, counted, plan_id) == (window, amount, without_plan)
            and result.lots == today.lots + planned
        }
    }
  }

  var building = recorded(edit tx, window, without_container)
  building.lots += planned_lots(edit tx, window, amount, without_plan)
  building
}

// For a handler's claims: this is the very site that it read for this window, with what plans hold.
pub spec fn was_read_with_held_room(
  building: Site,
  window: Period,
  without_container: ContainerId?,
  without_plan: Int?,
) -> Bool {
  any with_plans(_, asked, amount, container_id, plan_id) returned loaded {
    (loaded, asked, amount) == (building, window, :held)
      and (container_id, plan_id) == (without_container, without_plan)
  }
}

// The row's period has some moment in the window.
fn overlaps(window: Period) -> sql.Fragment<Period> {
  "tstzrange(starts_at, ends_at) && tstzrange({window.from}, {window.until})"
}

// ## Plans

data WaitingPlan is Row {
  location_id: LocationId,
  inside: List<LocationId>,
  class_id: ClassId,
  order: Order,
  period: Period,
}

fn WaitingPlan.lot_of(self, bulk: Bulk) -> Lot {
  Lot {
    location_id: @location_id,
    inside: @inside,
    class_id: @class_id,
    condition: :sealed,
    bulk,
    period: @period,
  }
}

fn planned_lots(edit tx: Tx, window: Period, amount: PlanAmount, without_plan: Int?) -> List<Lot> {
  plans = tx.all<WaitingPlan>("""
    select location_id, inside, class_id, size, count, delivered, most_held, starts_at, ends_at
    from {access.plans()} join {access.locations()} on location.id = plan.location_id
    where status = 'waiting'
      and plan.id is distinct from {without_plan}
      and {overlaps(window)}
    """)

  match amount {
    // A plan that holds nothing is left out, since even a lot of size zero keeps other classes
    // away.
    :held => plans.map(plan => plan.lot_of(plan.order.held())).filter(lot => lot.bulk.units > 0)
    :outstanding => plans.map(plan => plan.lot_of(plan.order.outstanding()))
  }
}

// ## Rules

// A rule ends where the next change to it starts. Of two that start together, the later entry wins,
// since the other is left with an empty range, which overlaps nothing. Each query says which
// changes are to the `same_rule`.
const end_of_rule: Sql = "lead(starts_at) over (same_rule order by starts_at, id) as ends_at"

fn class_rules(edit tx: Tx, window: Period) -> List<ClassRule> {
  tx.all<ClassRule>("""
    select version.*, class.measure
    from (
      select *, {end_of_rule} from {access.counting_changes()}
      window same_rule as (partition by class_id)
    ) version
    join {access.classes()} on class.id = version.class_id
    where {overlaps(window)}
    order by class_id, starts_at
    """)
}

fn group_rules(edit tx: Tx, window: Period) -> List<GroupRule> {
  tx.all<GroupRule>("""
    select version.*, class_group.measure
    from (
      select *, {end_of_rule} from {access.member_changes()}
      window same_rule as (partition by group_id)
    ) version
    join {access.groups()} on class_group.id = version.group_id
    where {overlaps(window)}
    order by group_id, starts_at
    """)
}

fn limits(edit tx: Tx, window: Period) -> List<Limit> {
  tx.all<Limit>("""
    select * from (
      select *, {end_of_rule} from {access.limit_changes()}
      window same_rule as (partition by location_id, class_id, group_id, scope)
    ) version
    where most is not null and {overlaps(window)}
    order by class_id, group_id, scope, starts_at
    """)
}

fn separations(edit tx: Tx, window: Period) -> List<Separation> {
  tx.all<Separation>("""
    select * from (
      select *, {end_of_rule} from {access.separation_changes()}
      window same_rule as (partition by class_id, other_class_id)
    ) version
    where level is not null and {overlaps(window)}
    order by class_id, other_class_id, starts_at
    """)
}

// ## Stock

data StoredLot is Row {
  location_id: LocationId,
  inside: List<LocationId>,
  class_id: ClassId,
  condition: Condition,
  size: Quantity,
  count: Size,
  period: Period,
}

fn stored_lots(
  edit tx: Tx,
  window: Period,
  without_container: ContainerId?,
  with_empties: Bool,
) -> List<Lot> {
  rows = tx.all<StoredLot>("""
    select lot.*, location.inside
    from (
      select location_id, class_id, condition, size,
        greatest(starts_at, {window.from}) as starts_at, least(ends_at, {window.until}) as ends_at,
        count(*)
      from {access.stays()} join {access.containers()} on container.id = container_id
      where (ends_at is null or ends_at > {window.from})
        and starts_at < coalesce({window.until}::timestamptz, 'infinity')
        and container_id is distinct from {without_container}
        and (condition <> 'empty' or {with_empties})
      group by 1, 2, 3, 4, 5, 6
    ) lot
    join {access.locations()} on location.id = lot.location_id
    """)

  // There may be years of these, and `map` would copy each one's `inside`.
  var lots = List<Lot>()
  lots.reserve(rows.size)
  for row in take rows {
    lots.push(Lot {
      location_id: row.location_id,
      inside: take row.inside,
      class_id: row.class_id,
      condition: row.condition,
      bulk: row.size.times(row.count),
      period: row.period,
    })
  }

  lots
}
