// Breaches, as replies show them.
import json { Json }
import ./core/compliance { Breach }
import ./core/place { LocationId }
import ./core/quantity { Quantity }
import ./core/stock { ClassId, Scope }

pub data BreachView {
  location_id: LocationId,
  from: Moment,
  until: Moment?,
  seconds: Int?,
  rule: BrokenRule,
}

pub BreachView is Json { writes_null = true }

pub type BrokenRule = limit(BrokenLimit) | separation(BrokenSeparation)
pub BrokenRule is Json { tag = :member("kind") }

pub data BrokenLimit { class_id: ClassId, scope: Scope, most: Quantity, peak: Text }
pub BrokenLimit is Json { most as "max" }

pub data BrokenSeparation { class_id: ClassId, other_class_id: ClassId }

pub fn BreachView.of(breach: Breach) -> BreachView {
  BreachView {
    location_id: breach.location_id,
    from: breach.period.from,
    until: breach.period.until,
    seconds: breach.period.until.map(end => whole_seconds(end - breach.period.from)),
    rule: match breach.cause {
      :over_limit(excess) => :limit(BrokenLimit {
        class_id: excess.class_id,
        scope: excess.scope,
        most: excess.most,
        peak: excess.most.unit.measure.show(excess.peak),
      })
      :not_apart(pair) => :separation(BrokenSeparation {
        class_id: pair.class_id,
        other_class_id: pair.other_class_id,
      })
    },
  }
}

// A breach that's still going on has no `until`, and its `seconds` are those up to now.
pub fn BreachView.so_far(breach: Breach, now: Moment) -> BreachView {
  view = BreachView.of(breach)
  if not breach.period.covers(now) { return view }
  BreachView { ..view, until: none, seconds: whole_seconds(now - breach.period.from) }
}

// This rounds up, so that a brief breach doesn't look like none.
fn whole_seconds(time: Duration) -> Int { time.micros().ceil_div(1_000_000) }
