// Where there's room for something.
import ./compliance { Breach }
import ./period { Period }
import ./place { Location, LocationId }
import ./quantity { Bulk }
import ./rules { ClassRule, GroupRule, Limit, Rulebook, Separation }
import ./site { Site }
import ./stock { ClassId, Condition, Lot }
import ./sums { Sum }

// Containers that need somewhere to stay.
pub data Load { class_id: ClassId, condition: Condition, bulk: Bulk, period: Period }

pub fn Load.put_in(self, location: Location) -> Lot {
  Lot {
    location_id: location.id,
    inside: location.inside,
    class_id: @class_id,
    condition: @condition,
    bulk: @bulk,
    period: @period,
  }
}

// With the load added, the location and each one around it comply at every moment of the stay.
pub spec fn fits(building: Site, load: Load, location: Location) -> Bool {
  knows_all_around(building, location) and every around in building.locations {
    every at: Moment {
      if location.is_in(around.id) and load.period.covers(at) {
        compliance.complies(building.book, building.lots + [load.put_in(location)], around, at)
      }
    }
  }
}

// A room that was missing from the site would have its limits skipped.
spec fn knows_all_around(building: Site, location: Location) -> Bool {
  every id in location.inside + [location.id] {
    any around in building.locations { around.id == id }
  }
}

// The breaches that there would be during the stay, whether or not the load is their cause.
pub fn obstacles(building: Site, load: Load, location: Location) -> List<Breach> {
  claim result.is_empty() == fits(building, load, location)

  lots = building.lots + [load.put_in(location)]
  enclosing = building.locations.filter(around => location.is_in(around.id))
  is_whole = (location.inside + [location.id]).all(id => enclosing.any(around => around.id == id))
  if not is_whole {
    panic("a site has every location that's around one of its own")
  }

  found =
    enclosing.flat_map(around => compliance.breaches(building.book, lots, around, load.period))

  // A breach's first moment shows that the load doesn't fit.
  prove if found.size > 0 {
    load.period.covers(found[0].period.from) and any around in enclosing {
      not compliance.complies(building.book, lots, around, found[0].period.from)
    }
  }

  found
}

pub data Verdict { location: Location, obstacles: List<Breach> }

// Tries the load in every room and cabinet.
pub fn survey(building: Site, load: Load) -> List<Verdict> {
  claim every verdict in result {
    verdict.location.level is :room | :cabinet
      and verdict.obstacles.is_empty() == fits(building, load, verdict.location)
  }

  claim every location in building.locations {
    if location.level is :room | :cabinet {
      any verdict in result { verdict.location == location }
    }
  }

  building.locations
    .filter(location => location.is_for_storage())
    .map(location => Verdict { location, obstacles: obstacles(building, load, location) })
}

// ## The harm that a fit rules out

// However the officer counts other containers, a delivery never takes the sealed stock over a
// limit.
pub proof fn never_overfills(
  building: Site,
  load: Load,
  location: Location,
  limit: Limit,
  class: ClassRule,
  at: Moment,
) {
  require fits(building, load, location) and load.condition == :sealed and load.period.covers(at)
  require building.book.classes.has(class)
    and class.class_id == load.class_id
    and class.period.covers(at)
  require building.book.limits.has(limit) and limit.subject == :class(load.class_id)
  require limit.scope == :total and limit.period.covers(at)
  require limit.location_id == location.id or location.inside.has(limit.location_id)
  claim sealed_in(limit.location_id, [load.class_id], building.lots, at) + load.bulk.amount()
    <= limit.most.amount()

  spec tally = class.tally(limit.location_id, :total)
  prove stock.counted(tally, building.lots + [load.put_in(location)], at) <= limit.most.amount()
}

spec fn sealed_in(location_id: LocationId, class_ids: [ClassId], lots: [Lot], at: Moment) -> Int {
  lots.sum(lot => {
    is_there = lot.location_id == location_id or lot.inside.has(location_id)
    if is_there
        and class_ids.has(lot.class_id)
        and lot.condition == :sealed
        and lot.period.covers(at) {
      lot.bulk.units * 100
    } else {
      0
    }
  })
}

// Nor does it take a group's sealed stock over a limit, whichever of its members is there already.
pub proof fn never_overfills_a_group(
  building: Site,
  load: Load,
  location: Location,
  limit: Limit,
  group: GroupRule,
  at: Moment,
) {
  require fits(building, load, location) and load.period.covers(at)
  require building.book.groups.has(group) and group.period.covers(at)
  require are_counted(group, building.book, at)
  require building.book.limits.has(limit) and limit.subject == :group(group.group_id)
  require limit.scope == :total and limit.period.covers(at)
  require limit.location_id == location.id or location.inside.has(limit.location_id)
  claim sealed_in(limit.location_id, group.class_ids, building.lots + [load.put_in(location)], at)
    <= limit.most.amount()

  sealed_stock_counts(limit, group, building.book, building.lots + [load.put_in(location)], at)
}

spec fn are_counted(group: GroupRule, book: Rulebook, at: Moment) -> Bool {
  every id in group.class_ids {
    any class in book.classes { class.class_id == id and class.period.covers(at) }
  }
}

proof fn sealed_stock_counts(
  limit: Limit,
  group: GroupRule,
  book: Rulebook,
  lots: [Lot],
  at: Moment,
) {
  require book.groups.has(group) and group.period.covers(at) and are_counted(group, book, at)
  require limit.subject == :group(group.group_id) and limit.scope == :total
  claim sealed_in(limit.location_id, group.class_ids, lots, at)
    <= Sum.under(limit).amount(book, lots, at)

  if lots.last() is some(last) {
    sealed_stock_counts(limit, group, book, lots[..lots.size - 1], at)

    // The last lot adds to the group what it adds to its class, which is all of it if it's sealed.
    sums.counts_each_lot_once(Sum.under(limit), book, lots[..lots.size - 1], last, at)
  }
}

// Nothing is sent to a cabinet that holds a class that it may not share one with.
pub proof fn never_mixes(
  building: Site,
  load: Load,
  cabinet: Location,
  rule: Separation,
  other: Lot,
  at: Moment,
) {
  require fits(building, load, cabinet) and building.locations.has(cabinet)
  require building.book.separations.has(rule) and rule.level == :cabinet and rule.period.covers(at)
  require (rule.class_id == load.class_id and rule.other_class_id == other.class_id)
    or (rule.class_id == other.class_id and rule.other_class_id == load.class_id)
  require load.condition != :empty and load.period.covers(at)
  require building.lots.has(other) and other.condition != :empty and other.period.covers(at)
  claim other.location_id != cabinet.id
}
