// The building, its rules and its stock, over some window of time.
import ./period { Period }
import ./place { Location }
import ./quantity { Measure, Quantity }
import ./rules { Rulebook, Subject }
import ./stock { Lot, Scope }
import ./sums { Part, Sum }
import ./timeline { Ceiling, Peak }

pub data Site { locations: List<Location>, book: Rulebook, lots: List<Lot> }

// `most` is the limit that applied at the peak, and `parts` are as of then too. `is_over_limit`
// is about the whole window, since a lower limit may have stood at some other time.
pub data Reading {
  sum: Sum,
  measure: Measure,
  peak: Peak,
  parts: List<Part>,
  most: Quantity?,
  is_over_limit: Bool,
}

spec fn Reading.adds_up(self) -> Bool {
  @sum.subject is :class(_) or @parts.sum(each => each.amount) == @peak.amount
}

// The highest that each class, and then each group, came to at every location. Zeros are left out,
// unless there's a limit.
pub fn Site.peaks(self, window: Period) -> List<Reading> {
  claim every reading in result { reading.adds_up() }
  claim every reading in result {
    reading.is_over_limit == reading.sum.was_over_limit(@book, @lots, window)
  }

  var subjects = @book.classes.map(class => (Subject.class(class.class_id), class.measure))
    + @book.groups.map(group => (Subject.group(group.group_id), group.measure))
  subjects.dedup()
  books = subjects.map(((subject, _)) => @book.about(subject))

  var readings = List<Reading>()
  for location in @locations {
    lots = @lots.filter(lot => lot.is_in(location.id))
    for index, (subject, measure) in subjects {
      for scope in Scope.all {
        sum = Sum { location_id: location.id, subject, scope }
        highest = Reading.of(sum, measure, books[index], lots, window)
        proof needs_nothing_else(sum, @book, @lots, window)
        prove highest.is_over_limit == sum.was_over_limit(@book, @lots, window)
        if highest.peak.amount > 0 or highest.most is not none { readings.push(highest) }
      }
    }
  }

  readings
}

fn Reading.of(sum: Sum, measure: Measure, book: Rulebook, lots: [Lot], window: Period) -> Reading {
  claim result.adds_up()
  claim result.sum == sum and result.is_over_limit == sum.was_over_limit(book, lots, window)

  spans = sum.spans(book, lots, window)
  peak = timeline.peak(spans, window)
  parts = sum.parts_at([peak.at], book, lots, window)[0]
  limits = book.limits.filter(each => Sum.under(each) == sum)

  // Only a limit that's below the peak can have been exceeded. Leaving out the rest is just for
  // speed: there's usually none left, and then the spans aren't added up again.
  below_peak = limits
    .map(each => Ceiling { period: each.period, most: each.most.amount() })
    .filter(ceiling => ceiling.most < peak.amount)
  Reading {
    sum,
    measure,
    peak,
    parts,
    most: limits.first_where(each => each.period.covers(peak.at))?.most,
    is_over_limit: timeline.is_ever_over(spans, window, below_peak),
  }
}

// A sum only depends on its own subject's rules, and its own location's lots.
proof fn needs_nothing_else(sum: Sum, book: Rulebook, lots: [Lot], window: Period) {
  spec own = book.about(sum.subject)
  spec here = lots.filter(lot => lot.is_in(sum.location_id))
  claim sum.was_over_limit(own, here, window) == sum.was_over_limit(book, lots, window)

  prove every at: Moment { sum.amount(own, here, at) == sum.amount(own, lots, at) }
  prove every at: Moment { sum.amount(own, lots, at) == sum.amount(book, lots, at) }
}
