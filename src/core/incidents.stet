// Breaches as a person counts them. One that outlasts a change to its rule is still one breach.
import ./compliance { Breach, Cause, Rule }
import ./period { Period }
import ./place { Location }
import ./rules { Limit }
import ./site { Site }
import ./sums { Sum }

part proofs/incidents

// Nothing is left out, nothing is made up, and nothing is split. So each breach starts when its
// rule was first broken and ends when it was next kept, and its peak is the furthest that it went
// over.
pub spec fn is_report(
  found: [Breach],
  building: Site,
  locations: [Location],
  window: Period,
) -> Bool {
  (every location in locations {
    every at: Moment {
      if window.covers(at) {
        compliance.misses_nothing(found, building.book, building.lots, location, at)
      }
    }
  })
    and (every breach in found {
      compliance.is_real(breach, building.book, building.lots, locations)
    })
    and (every at: Moment {
      if compliance.in_breach(found, at) { window.covers(at) }
    })
    and are_whole(found)
}

// The earliest comes first, and there's a gap between any two of the same rule.
pub spec fn are_whole(found: [Breach]) -> Bool {
  every later in 0..found.size {
    every earlier in 0..later {
      found[earlier].period.from <= found[later].period.from
        and (found[earlier].rule() != found[later].rule()
          or found[earlier].period.ends_before(found[later].period.from))
    }
  }
}

pub fn at_locations(building: Site, locations: [Location], window: Period) -> List<Breach> {
  claim is_report(result, building, locations, window)

  pieces = locations.flat_map(
    location => compliance.breaches(building.book, building.lots, location, window)
  )
  found = joined(pieces)
  prove every piece in pieces {
    compliance.is_real(piece, building.book, building.lots, locations)
  }

  prove every breach in found {
    compliance.is_real(breach, building.book, building.lots, locations)
  } by {
    real_pieces_make_a_real_breach(breach, pieces, building, locations)
  }

  prove every location in locations {
    every at: Moment {
      if window.covers(at) {
        compliance.misses_nothing(found, building.book, building.lots, location, at)
      }
    }
  } by {
    joining_loses_nothing(
      compliance.breaches(building.book, building.lots, location, window),
      found,
      building,
      location,
    )
  }

  prove every at: Moment {
    if compliance.in_breach(pieces, at) { window.covers(at) }
  }

  prove every at: Moment {
    if compliance.in_breach(found, at) { compliance.in_breach(pieces, at) }
  }

  found
}

spec fn is_part_of(piece: Breach, breach: Breach) -> Bool {
  piece.rule() == breach.rule()
    and breach.period.includes(piece.period)
    and if piece.cause is :over_limit(excess) {
      breach.cause.tops(excess.over_by(), excess.peak.at)
    } else {
      true
    }
}

spec fn is_made_of(breach: Breach, pieces: [Breach]) -> Bool {
  (any piece in pieces { is_part_of(piece, breach) and piece.cause == breach.cause })
    and every at: Moment {
      if breach.period.covers(at) {
        any piece in pieces { piece.rule() == breach.rule() and piece.period.covers(at) }
      }
    }
}

// Joins the breaches of one rule that have no gap between them.
pub fn joined(pieces: [Breach]) -> List<Breach> {
  claim every piece in pieces {
    any breach in result { is_part_of(piece, breach) }
  }

  claim every breach in result { is_made_of(breach, pieces) }
  claim are_whole(result)

  in_order = pieces.sorted_by(each => each.period.from)
  var whole = List<Breach>(), latest = Map<Rule, Int>()
  for done, piece in in_order {
    invariant every rule, index in latest {
      0 <= index < whole.size and whole[index].rule() == rule
    }

    invariant every index, breach in whole {
      latest.get(breach.rule()) is some(last) and index <= last
    }

    invariant if done < in_order.size {
      every breach in whole { breach.period.from <= in_order[done].period.from }
    }

    invariant every i in 0..done {
      any breach in whole { is_part_of(in_order[i], breach) }
    }

    invariant every breach in whole { is_made_of(breach, pieces) }
    invariant are_whole(whole)

    if latest.get(piece.rule()) is some(index)
        and not whole[index].period.ends_before(piece.period.from) {
      whole[index] = extended(whole[index], piece)
    } else {
      latest[piece.rule()] = whole.size
      whole.push(piece)
    }
  }

  whole
}

fn extended(breach: Breach, piece: Breach) -> Breach {
  is_longer = breach.period.until is some(end) and period.is_before(end, piece.period.until)
  Breach {
    location_id: breach.location_id,
    period: if is_longer {
      Period { from: breach.period.from, until: piece.period.until }
    } else {
      breach.period
    },
    cause: if is_worse(piece.cause, breach.cause) { piece.cause } else { breach.cause },
  }
}

// Of two peaks that are equally far over, the earlier counts as the worse.
fn is_worse(cause: Cause, than: Cause) -> Bool {
  :over_limit(one) = cause else return false
  :over_limit(other) = than else return false
  further_by = (one.peak.amount - one.most.amount()) - (other.peak.amount - other.most.amount())
  further_by > 0 or (further_by == 0 and one.peak.at < other.peak.at)
}

// ## The harm that a report rules out

// No breach is made to look shorter than it was: its rule was kept just before it, and at its end.
pub proof fn never_cut_short(
  found: [Breach],
  building: Site,
  locations: [Location],
  window: Period,
  index: Size,
  location: Location,
  at: Moment,
) {
  require is_report(found, building, locations, window) and index < found.size
  require locations.has(location) and window.covers(at)
  require at.micros() == found[index].period.from.micros() - 1 or at == found[index].period.until
  claim not compliance.is_broken(found[index].rule(), building.book, building.lots, location, at)
}

// Nor is one made to look milder: at no moment of it was the total further over than its peak.
pub proof fn never_played_down(
  found: [Breach],
  building: Site,
  locations: [Location],
  window: Period,
  index: Size,
  location: Location,
  limit: Limit,
  at: Moment,
) {
  require is_report(found, building, locations, window) and index < found.size
  require locations.has(location) and building.book.limits.has(limit)
  require found[index].rule() == :limit(location.id, limit.subject, limit.scope)
    and found[index].period.covers(at)
  require compliance.is_exceeded(limit, building.book, building.lots, location, at)
  claim found[index].cause is :over_limit(excess)
    and Sum.under(limit).amount(building.book, building.lots, at) - limit.most.amount()
      <= excess.peak.amount - excess.most.amount()

  prove compliance.misses_nothing(found, building.book, building.lots, location, at)
  prove every other in 0..found.size {
    other == index
      or found[other].rule() != found[index].rule()
      or not found[other].period.covers(at)
  }
}

// Nor can a peak look safe beside a report: a sum was over its limit exactly if there's a breach of
// that.
pub proof fn agrees_with_peaks(
  found: [Breach],
  building: Site,
  window: Period,
  location: Location,
  sum: Sum,
) {
  require is_report(found, building, building.locations, window)
  require building.locations.has(location) and sum.location_id == location.id
  claim sum.was_over_limit(building.book, building.lots, window)
    == any breach in found { breach.rule() == :limit(location.id, sum.subject, sum.scope) }
}
