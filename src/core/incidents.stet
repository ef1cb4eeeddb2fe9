// Breaches as a person counts them. One that outlasts a change to its rule is still one breach.
import ./compliance { Breach, Cause }
import ./period { Period }
import ./place { Location, LocationId }
import ./site { Site }
import ./stock { ClassId, Scope }

pub fn at_locations(building: Site, locations: [Location], window: Period) -> List<Breach> {
  joined(
    locations.flat_map(
      location => compliance.breaches(building.book, building.lots, location, window)
    )
  )
}

// Joins the breaches of one rule that follow each other with no gap. The earliest comes first.
pub fn joined(pieces: [Breach]) -> List<Breach> {
  var whole = List<Breach>(), latest = Map<(LocationId, Subject), Int>()
  for piece in pieces.sorted_by(each => each.period.from) {
    rule = (piece.location_id, subject_of(piece.cause))
    if latest.get(rule) is some(index) and whole[index].period.until == piece.period.from {
      edit breach = whole[index]
      breach.period = Period { from: breach.period.from, until: piece.period.until }
      if is_worse(piece.cause, breach.cause) { breach.cause = piece.cause }
    } else {
      latest[rule] = whole.size
      whole.push(piece)
    }
  }

  whole
}

type Subject = limit(ClassId, Scope) | separation(ClassId, ClassId)

fn subject_of(cause: Cause) -> Subject {
  match cause {
    :over_limit(excess) => :limit(excess.class_id, excess.scope)
    :not_apart(pair) => :separation(pair.class_id, pair.other_class_id)
  }
}

fn is_worse(cause: Cause, than: Cause) -> Bool {
  cause is :over_limit(one)
    and than is :over_limit(other)
    and one.peak - one.most.amount() > other.peak - other.most.amount()
}
