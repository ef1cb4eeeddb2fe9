// The building, its rules and its stock, over some window of time.
import ./period { Period }
import ./place { Location }
import ./quantity { Measure, Quantity }
import ./rules { Rulebook }
import ./stock { Lot, Scope, Tally }
import ./timeline { Peak }

pub data Site { locations: List<Location>, book: Rulebook, lots: List<Lot> }

// `most` is the limit that applied at the peak.
pub data Reading { tally: Tally, measure: Measure, peak: Peak, most: Quantity? }

// The highest that each class came to at every location. Zeros are left out, unless there's a
// limit.
pub fn Site.peaks(self, window: Period) -> List<Reading> {
  var readings = List<Reading>()
  for location in @locations {
    lots = @lots.filter(lot => lot.is_in(location.id))
    for versions in @book.classes.chunks_by(class => class.class_id) {
      for scope in Scope.all {
        peaks = versions.filter_map(class => {
          tally = class.tally(location.id, scope)
          peak = timeline.peak(tally.spans(lots), try class.period.overlap(window))
          Reading { tally, measure: class.measure, peak, most: @limit_on(tally, peak.at) }
        })

        highest = peaks.max_by(reading => reading.peak.amount)
          else panic("a class always has a counting rule")
        if highest.peak.amount > 0 or highest.most is not none { readings.push(highest) }
      }
    }
  }

  readings
}

fn Site.limit_on(self, tally: Tally, at: Moment) -> Quantity? {
  @book.limits.first_where(limit => {
    limit.location_id == tally.location_id
      and limit.class_id == tally.class_id
      and limit.scope == tally.scope
      and limit.period.covers(at)
  })?.most
}
