// When a location breaks the officer's rules.
import ./period { Period }
import ./place { Level, Location, LocationId }
import ./quantity { Quantity }
import ./rules { Limit, Rulebook, Separation, Subject }
import ./stock { ClassId, Lot, Scope, Tally }
import ./sums { Part, Sum }
import ./timeline { Peak, Spell }

part proofs/compliance

pub data Breach { location_id: LocationId, period: Period, cause: Cause }
pub type Cause = over_limit(Excess) | not_apart(Pair)
pub data Excess { subject: Subject, scope: Scope, most: Quantity, peak: Peak, parts: List<Part> }
pub data Pair { class_id: ClassId, other_class_id: ClassId }

// A limit or a separation at one location, through all of the changes to it.
pub type Rule = limit(LocationId, Subject, Scope) | separation(LocationId, ClassId, ClassId)

pub fn Breach.rule(self) -> Rule {
  match @cause {
    :over_limit(excess) => :limit(@location_id, excess.subject, excess.scope)
    :not_apart(pair) => :separation(@location_id, pair.class_id, pair.other_class_id)
  }
}

// ## What it means to comply

pub spec fn complies(book: Rulebook, lots: [Lot], location: Location, at: Moment) -> Bool {
  (every limit in book.limits { not is_exceeded(limit, book, lots, location, at) })
    and (every separation in book.separations { not is_mixed(separation, lots, location, at) })
}

pub spec fn is_exceeded(
  limit: Limit,
  book: Rulebook,
  lots: [Lot],
  location: Location,
  at: Moment,
) -> Bool {
  limit.location_id == location.id
    and limit.period.covers(at)
    and Sum.under(limit).amount(book, lots, at) > limit.most.amount()
}

pub spec fn is_mixed(separation: Separation, lots: [Lot], location: Location, at: Moment) -> Bool {
  separation.period.covers(at)
    and is_present(separation.class_id, separation.level, lots, location, at)
    and is_present(separation.other_class_id, separation.level, lots, location, at)
}

spec fn is_present(
  class_id: ClassId,
  level: Level,
  lots: [Lot],
  location: Location,
  at: Moment,
) -> Bool {
  any lot in lots {
    lot.class_id == class_id and shares(lot, location, level) and lot.period.covers(at)
  }
}

// Classes that may not share a room may not have a cabinet each in it. Those that may not share a
// cabinet may not both stand loose in a room either.
fn shares(lot: Lot, location: Location, level: Level) -> Bool {
  if lot.condition == :empty { return false }
  if location.level == level { return lot.is_in(location.id) }
  Int(location.level) < Int(level) and lot.location_id == location.id
}

// ## What it means for a list of breaches to be right

pub spec fn in_breach(found: [Breach], at: Moment) -> Bool {
  any breach in found { breach.period.covers(at) }
}

pub spec fn is_broken(
  rule: Rule,
  book: Rulebook,
  lots: [Lot],
  location: Location,
  at: Moment,
) -> Bool {
  (any limit in book.limits {
    rule == :limit(location.id, limit.subject, limit.scope)
      and is_exceeded(limit, book, lots, location, at)
  })
    or (any separation in book.separations {
      rule == :separation(location.id, separation.class_id, separation.other_class_id)
        and is_mixed(separation, lots, location, at)
    })
}

// At its peak, the limit was the excess's `most`, and the total had that amount and those parts.
pub spec fn is_reached(excess: Excess, book: Rulebook, lots: [Lot], location: Location) -> Bool {
  any limit in book.limits { is_reached_under(excess, limit, book, lots, location) }
}

spec fn is_reached_under(
  excess: Excess,
  limit: Limit,
  book: Rulebook,
  lots: [Lot],
  location: Location,
) -> Bool {
  is_exceeded(limit, book, lots, location, excess.peak.at)
    and (excess.subject, excess.scope, excess.most) == (limit.subject, limit.scope, limit.most)
    and excess.peak.amount == Sum.under(limit).amount(book, lots, excess.peak.at)
    and Sum.under(limit).has_parts(excess.parts, book, lots, excess.peak.at)
}

// Its rule was broken for the whole of its period, and its peak was reached in that time.
pub spec fn is_real(breach: Breach, book: Rulebook, lots: [Lot], locations: [Location]) -> Bool {
  (every at: Moment {
    if breach.period.covers(at) {
      any location in locations { is_broken(breach.rule(), book, lots, location, at) }
    }
  })
    and if breach.cause is :over_limit(excess) {
      any location in locations {
        location.id == breach.location_id
          and breach.period.covers(excess.peak.at)
          and is_reached(excess, book, lots, location)
      }
    } else {
      true
    }
}

// Each rule that's broken at this moment has a breach in the list, whose peak is further over, or
// as far and no later.
pub spec fn misses_nothing(
  found: [Breach],
  book: Rulebook,
  lots: [Lot],
  location: Location,
  at: Moment,
) -> Bool {
  has_excesses(found, book, lots, location, at) and has_mixings(found, book, lots, location, at)
}

spec fn has_excesses(
  found: [Breach],
  book: Rulebook,
  lots: [Lot],
  location: Location,
  at: Moment,
) -> Bool {
  every limit in book.limits { has_excess(found, limit, book, lots, location, at) }
}

spec fn has_mixings(
  found: [Breach],
  book: Rulebook,
  lots: [Lot],
  location: Location,
  at: Moment,
) -> Bool {
  every separation in book.separations { has_mixing(found, separation, lots, location, at) }
}

spec fn has_excess(
  found: [Breach],
  limit: Limit,
  book: Rulebook,
  lots: [Lot],
  location: Location,
  at: Moment,
) -> Bool {
  over_by = Sum.under(limit).amount(book, lots, at) - limit.most.amount()
  not is_exceeded(limit, book, lots, location, at)
    or is_listed(found, :limit(location.id, limit.subject, limit.scope), over_by, at)
}

spec fn has_mixing(
  found: [Breach],
  separation: Separation,
  lots: [Lot],
  location: Location,
  at: Moment,
) -> Bool {
  not is_mixed(separation, lots, location, at)
    or is_listed(
      found,
      :separation(location.id, separation.class_id, separation.other_class_id),
      0,
      at,
    )
}

pub spec fn is_listed(found: [Breach], rule: Rule, over_by: Int, at: Moment) -> Bool {
  any breach in found {
    breach.rule() == rule and breach.period.covers(at) and breach.cause.tops(over_by, at)
  }
}

pub spec fn Excess.over_by(self) -> Int { @peak.amount - @most.amount() }

pub spec fn Cause.tops(self, over_by: Int, at: Moment) -> Bool {
  :over_limit(excess) = self else return over_by <= 0
  excess.over_by() > over_by or (excess.over_by() == over_by and excess.peak.at <= at)
}

// ## Finding the breaches

// The breaches of this location's own rules, cut to the window. One also ends when its rule
// changes.
pub fn breaches(book: Rulebook, lots: [Lot], location: Location, window: Period) -> List<Breach> {
  claim every at: Moment {
    in_breach(result, at) == (window.covers(at) and not complies(book, lots, location, at))
  }

  claim every breach in result {
    window.covers(breach.period.from) and not complies(book, lots, location, breach.period.from)
  }

  claim every breach in result { is_real(breach, book, lots, [location]) }
  claim every at: Moment {
    if window.covers(at) { misses_nothing(result, book, lots, location, at) }
  }

  // Each rule goes through the lots, so first drop those that are elsewhere.
  here = lots_in(lots, location)
  over = all_excesses(book, here, location, window)
  mixed = all_mixings(book, here, location, window)

  proof real_among_all(over + mixed, book, here, lots, location)
  over + mixed
}

fn all_excesses(book: Rulebook, lots: [Lot], location: Location, window: Period) -> List<Breach> {
  claim every at: Moment {
    in_breach(result, at)
      == (window.covers(at)
        and any limit in book.limits { is_exceeded(limit, book, lots, location, at) })
  }

  claim every breach in result { is_real(breach, book, lots, [location]) }
  claim every at: Moment {
    if window.covers(at) { has_excesses(result, book, lots, location, at) }
  }

  book.limits.flat_map(limit => excesses(limit, book, lots, location, window))
}

fn all_mixings(book: Rulebook, lots: [Lot], location: Location, window: Period) -> List<Breach> {
  claim every at: Moment {
    in_breach(result, at)
      == (window.covers(at)
        and any separation in book.separations { is_mixed(separation, lots, location, at) })
  }

  claim every breach in result { is_real(breach, book, lots, [location]) }
  claim every at: Moment {
    if window.covers(at) { has_mixings(result, book, lots, location, at) }
  }

  book.separations.flat_map(separation => mixings(separation, lots, location, window))
}

fn lots_in(lots: [Lot], location: Location) -> List<Lot> {
  claim every book: Rulebook {
    every at: Moment {
      complies(book, result, location, at) == complies(book, lots, location, at)
    }
  }

  claim look_the_same(result, lots, location)

  lots.filter(lot => lot.is_in(location.id))
}

spec fn is_excess_under(
  breach: Breach,
  limit: Limit,
  book: Rulebook,
  lots: [Lot],
  location: Location,
) -> Bool {
  breach.rule() == :limit(location.id, limit.subject, limit.scope)
    and (every at: Moment {
      if breach.period.covers(at) { is_exceeded(limit, book, lots, location, at) }
    })
    and breach.cause is :over_limit(excess)
    and breach.period.covers(excess.peak.at)
    and is_reached_under(excess, limit, book, lots, location)
}

fn excesses(
  limit: Limit,
  book: Rulebook,
  lots: [Lot],
  location: Location,
  window: Period,
) -> List<Breach> {
  claim every at: Moment {
    in_breach(result, at) == (window.covers(at) and is_exceeded(limit, book, lots, location, at))
  }

  claim every breach in result { is_excess_under(breach, limit, book, lots, location) }

  claim every at: Moment {
    if window.covers(at) { has_excess(result, limit, book, lots, location, at) }
  }

  if limit.location_id != location.id { return [] }
  checked = limit.period.overlap(window) else return []
  sum = Sum.under(limit)
  spells = timeline.spells_over(sum.spans(book, lots, checked), checked, limit.most.amount())
  parts = sum.parts_at(spells.map(spell => spell.peak.at), book, lots, checked)
  List.filled_by(spells.size, index => Breach.of(limit, spells[index], parts[index]))
}

fn Breach.of(limit: Limit, spell: Spell, take parts: List<Part>) -> Breach {
  Breach {
    location_id: limit.location_id,
    period: spell.period,
    cause: :over_limit(Excess {
      subject: limit.subject,
      scope: limit.scope,
      most: limit.most,
      peak: spell.peak,
      parts,
    }),
  }
}

fn mixings(
  separation: Separation,
  lots: [Lot],
  location: Location,
  window: Period,
) -> List<Breach> {
  claim every at: Moment {
    in_breach(result, at) == (window.covers(at) and is_mixed(separation, lots, location, at))
  }

  claim every breach in result {
    breach.rule() == :separation(location.id, separation.class_id, separation.other_class_id)
  }

  claim every at: Moment {
    if window.covers(at) { has_mixing(result, separation, lots, location, at) }
  }

  checked = separation.period.overlap(window) else return []
  one = times_present(separation.class_id, separation.level, lots, location)
  other = times_present(separation.other_class_id, separation.level, lots, location)
  timeline.times_in_both(one, other, checked).map(time => Breach {
    location_id: location.id,
    period: time,
    cause: :not_apart(Pair {
      class_id: separation.class_id,
      other_class_id: separation.other_class_id,
    }),
  })
}

fn times_present(class_id: ClassId, level: Level, lots: [Lot], location: Location) -> List<Period> {
  claim every at: Moment {
    timeline.is_in_any(result, at) == is_present(class_id, level, lots, location, at)
  }

  lots.filter_map(lot => if lot.class_id == class_id and shares(lot, location, level) {
    lot.period
  } else {
    none
  })
}
