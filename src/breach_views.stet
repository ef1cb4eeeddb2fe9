// Breaches, as replies show them.
import format { Flat }
import json { Json }
import ./core/compliance { Breach }
import ./core/incidents
import ./core/period { Period }
import ./core/place { Location, LocationId }
import ./core/quantity { Quantity }
import ./core/rules { SubjectIds }
import ./core/site { Site }
import ./core/stock { ClassId, Scope }
import ./part_views { PartView }

pub data BreachView {
  location_id: LocationId,
  from: Moment,
  until: Moment?,
  seconds: Int?,
  rule: BrokenRule,
}

pub BreachView is Json { writes_null = true }

pub type BrokenRule = limit(BrokenLimit) | separation(BrokenSeparation)
pub BrokenRule is Json { tag = :member("kind") }

pub data BrokenLimit {
  subject: Flat<SubjectIds>,
  scope: Scope,
  most: Quantity,
  peak: Text,
  parts: List<PartView>?,
}

pub BrokenLimit is Json { most as "max" }

pub data BrokenSeparation { class_id: ClassId, other_class_id: ClassId }

// It has the breach's place, start, rule, peak and parts.
spec fn BreachView.describes(self, breach: Breach) -> Bool {
  @location_id == breach.location_id and @from == breach.period.from and match breach.cause {
    :over_limit(excess) => @rule is :limit(shown)
      and shown.subject.value == excess.subject.ids()
      and (shown.scope, shown.most) == (excess.scope, excess.most)
      and excess.most.unit.measure.is_shown(excess.peak.amount, shown.peak)
      and part_views.are_shown(shown.parts, excess.subject, excess.parts, excess.most.unit.measure)
    :not_apart(pair) => @rule is :separation(shown)
      and (shown.class_id, shown.other_class_id) == (pair.class_id, pair.other_class_id)
  }
}

// Its `seconds` are never too few, and never a whole second too many.
spec fn BreachView.lasts_until(self, end: Moment) -> Bool {
  @seconds is some(seconds)
    and 0 <= seconds * 1_000_000 - (end.micros() - @from.micros()) < 1_000_000
}

pub spec fn BreachView.shows(self, breach: Breach) -> Bool {
  @describes(breach)
    and @until == breach.period.until
    and if breach.period.until is some(end) { @lasts_until(end) } else { @seconds is none }
}

pub spec fn BreachView.shows_so_far(self, breach: Breach, now: Moment) -> Bool {
  if not breach.period.covers(now) { return @shows(breach) }
  @describes(breach) and @until is none and @lasts_until(now)
}

// The breaches in these locations during a window that has happened.
pub fn report(
  building: Site,
  locations: [Location],
  window: Period,
  now: Moment,
) -> List<BreachView> {
  spec found = incidents.at_locations(building, locations, window)
  claim incidents.is_report(found, building, locations, window)
  claim result.size == found.size
    and every index, view in result { view.shows_so_far(found[index], now) }

  incidents.at_locations(building, locations, window).map(breach => BreachView.so_far(breach, now))
}

pub fn BreachView.of(breach: Breach) -> BreachView {
  claim result.shows(breach)

  BreachView {
    location_id: breach.location_id,
    from: breach.period.from,
    until: breach.period.until,
    seconds: breach.period.until.map(end => whole_seconds(end - breach.period.from)),
    rule: match breach.cause {
      :over_limit(excess) => :limit(BrokenLimit {
        subject: Flat(excess.subject.ids()),
        scope: excess.scope,
        most: excess.most,
        peak: excess.most.unit.measure.show(excess.peak.amount),
        parts: part_views.show(excess.subject, excess.parts, excess.most.unit.measure),
      })
      :not_apart(pair) => :separation(BrokenSeparation {
        class_id: pair.class_id,
        other_class_id: pair.other_class_id,
      })
    },
  }
}

// A breach that's still going on has no `until`, and its `seconds` are those up to now.
fn BreachView.so_far(breach: Breach, now: Moment) -> BreachView {
  claim result.shows_so_far(breach, now)

  view = BreachView.of(breach)
  if not breach.period.covers(now) { return view }
  BreachView { ..view, until: none, seconds: whole_seconds(now - breach.period.from) }
}

// This rounds up, so that a brief breach doesn't look like none.
fn whole_seconds(time: Duration) -> Int { time.micros().ceil_div(1_000_000) }
