// When a location breaks the officer's rules.
import ./period { Period }
import ./place { Level, Location, LocationId }
import ./quantity { Amount, Quantity }
import ./rules { ClassRule, Limit, Rulebook, Separation }
import ./stock { ClassId, Lot, Scope }
import ./timeline

pub data Breach { location_id: LocationId, period: Period, cause: Cause }
pub type Cause = over_limit(Excess) | not_apart(Pair)
pub data Excess { class_id: ClassId, scope: Scope, most: Quantity, peak: Amount }
pub data Pair { class_id: ClassId, other_class_id: ClassId }

// ## What it means to comply

pub spec fn complies(book: Rulebook, lots: [Lot], location: Location, at: Moment) -> Bool {
  (every limit in book.limits {
    every class in book.classes { not is_exceeded(limit, class, lots, location, at) }
  }) and (every separation in book.separations { not is_mixed(separation, lots, location, at) })
}

pub spec fn is_exceeded(
  limit: Limit,
  class: ClassRule,
  lots: [Lot],
  location: Location,
  at: Moment,
) -> Bool {
  limit.location_id == location.id
    and limit.class_id == class.class_id
    and limit.period.covers(at)
    and class.period.covers(at)
    and stock.counted(class.tally(location.id, limit.scope), lots, at) > limit.most.amount()
}

pub spec fn is_mixed(separation: Separation, lots: [Lot], location: Location, at: Moment) -> Bool {
  separation.period.covers(at)
    and is_present(separation.class_id, separation.level, lots, location, at)
    and is_present(separation.other_class_id, separation.level, lots, location, at)
}

spec fn is_present(
  class_id: ClassId,
  level: Level,
  lots: [Lot],
  location: Location,
  at: Moment,
) -> Bool {
  any lot in lots {
    lot.class_id == class_id and shares(lot, location, level) and lot.period.covers(at)
  }
}

// Classes that may not share a room may not have a cabinet each in it. Those that may not share a
// cabinet may not both stand loose in a room either.
fn shares(lot: Lot, location: Location, level: Level) -> Bool {
  if lot.condition == :empty { return false }
  if location.level == level { return lot.is_in(location.id) }
  Int(location.level) < Int(level) and lot.location_id == location.id
}

pub spec fn in_breach(found: [Breach], at: Moment) -> Bool {
  any breach in found { breach.period.covers(at) }
}

// ## Finding the breaches

// The breaches of this location's own rules, cut to the window. One also ends when its rule
// changes.
pub fn breaches(book: Rulebook, lots: [Lot], location: Location, window: Period) -> List<Breach> {
  claim every at: Moment {
    in_breach(result, at) == (window.covers(at) and not complies(book, lots, location, at))
  }

  claim every breach in result {
    window.covers(breach.period.from) and not complies(book, lots, location, breach.period.from)
  }

  // Each rule goes through the lots, so first drop those that are elsewhere.
  here = lots_in(lots, location)
  over = book.limits.flat_map(limit => excesses(limit, book.classes, here, location, window))
  mixed = book.separations.flat_map(separation => mixings(separation, here, location, window))
  prove every at: Moment {
    in_breach(over + mixed, at) == (window.covers(at) and not complies(book, here, location, at))
  }

  over + mixed
}

fn lots_in(lots: [Lot], location: Location) -> List<Lot> {
  claim every book: Rulebook {
    every at: Moment {
      complies(book, result, location, at) == complies(book, lots, location, at)
    }
  }

  lots.filter(lot => lot.is_in(location.id))
}

fn excesses(
  limit: Limit,
  classes: [ClassRule],
  lots: [Lot],
  location: Location,
  window: Period,
) -> List<Breach> {
  claim every at: Moment {
    in_breach(result, at)
      == (window.covers(at)
        and any class in classes { is_exceeded(limit, class, lots, location, at) })
  }

  if limit.location_id != location.id { return [] }
  classes.flat_map(class => excesses_under(limit, class, lots, location, window))
}

fn excesses_under(
  limit: Limit,
  class: ClassRule,
  lots: [Lot],
  location: Location,
  window: Period,
) -> List<Breach> {
  require limit.location_id == location.id
  claim every at: Moment {
    in_breach(result, at) == (window.covers(at) and is_exceeded(limit, class, lots, location, at))
  }

  if limit.class_id != class.class_id { return [] }
  in_force = limit.period.overlap(class.period) else return []
  checked = in_force.overlap(window) else return []
  spans = class.tally(location.id, limit.scope).spans(lots)
  timeline.spells_over(spans, checked, limit.most.amount()).map(spell => Breach {
    location_id: location.id,
    period: spell.period,
    cause: :over_limit(Excess {
      class_id: limit.class_id,
      scope: limit.scope,
      most: limit.most,
      peak: spell.peak,
    }),
  })
}

fn mixings(
  separation: Separation,
  lots: [Lot],
  location: Location,
  window: Period,
) -> List<Breach> {
  claim every at: Moment {
    in_breach(result, at) == (window.covers(at) and is_mixed(separation, lots, location, at))
  }

  checked = separation.period.overlap(window) else return []
  one = times_present(separation.class_id, separation.level, lots, location)
  other = times_present(separation.other_class_id, separation.level, lots, location)
  timeline.times_in_both(one, other, checked).map(time => Breach {
    location_id: location.id,
    period: time,
    cause: :not_apart(Pair {
      class_id: separation.class_id,
      other_class_id: separation.other_class_id,
    }),
  })
}

fn times_present(class_id: ClassId, level: Level, lots: [Lot], location: Location) -> List<Period> {
  claim every at: Moment {
    timeline.is_in_any(result, at) == is_present(class_id, level, lots, location, at)
  }

  lots.filter_map(lot => if lot.class_id == class_id and shares(lot, location, level) {
    lot.period
  } else {
    none
  })
}
