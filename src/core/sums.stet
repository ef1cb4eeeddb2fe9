// How much of a class or a group is in a location, and which classes make that up.
import ./period { Period }
import ./place { LocationId }
import ./quantity { Amount }
import ./rules { ClassRule, Limit, Rulebook, Subject }
import ./stock { ClassId, Lot, Scope }
import ./timeline { Span }

// One sum that a limit can be put on.
pub data Sum { location_id: LocationId, subject: Subject, scope: Scope }

pub fn Sum.under(limit: Limit) -> Sum {
  Sum { location_id: limit.location_id, subject: limit.subject, scope: limit.scope }
}

pub data Part { class_id: ClassId, amount: Amount }

// ## What a sum comes to

// It adds up the classes that it includes at that moment, each by its own counting rule.
pub spec fn Sum.amount(self, book: Rulebook, lots: [Lot], at: Moment) -> Int {
  book.classes.sum(class => @share(class, book, lots, at))
}

spec fn Sum.share(self, class: ClassRule, book: Rulebook, lots: [Lot], at: Moment) -> Int {
  claim result >= 0

  if class.period.covers(at) and book.includes(@subject, class.class_id, at) {
    stock.counted(class.tally(@location_id, @scope), lots, at)
  } else {
    0
  }
}

// A group's parts add up to its amount, and are just those members that count for more than zero. A
// class has none.
pub spec fn Sum.has_parts(self, parts: [Part], book: Rulebook, lots: [Lot], at: Moment) -> Bool {
  if @subject is :class(_) { return parts.size == 0 }
  parts.sum(each => each.amount) == @amount(book, lots, at)
    and (every each in parts {
      each.amount > 0 and any class in book.classes {
        each.class_id == class.class_id and each.amount == @share(class, book, lots, at)
      }
    })
    and every class in book.classes {
      @share(class, book, lots, at) <= 0 or any each in parts { each.class_id == class.class_id }
    }
}

// At some moment of the window, it was above the limit that was then in force.
pub spec fn Sum.was_over_limit(self, book: Rulebook, lots: [Lot], window: Period) -> Bool {
  any limit in book.limits {
    Sum.under(limit) == self and any at: Moment {
      window.covers(at)
        and limit.period.covers(at)
        and @amount(book, lots, at) > limit.most.amount()
    }
  }
}

// ## Working it out

pub fn Sum.spans(self, book: Rulebook, lots: [Lot], window: Period) -> List<Span> {
  claim every at: Moment {
    if window.covers(at) { timeline.total_at(result, at) == @amount(book, lots, at) }
  }

  book.classes.flat_map(class => @spans_of(class, book, lots, window))
}

fn Sum.spans_of(self, class: ClassRule, book: Rulebook, lots: [Lot], window: Period) -> List<Span> {
  claim every at: Moment {
    if window.covers(at) {
      timeline.total_at(result, at) == @share(class, book, lots, at)
    }
  }

  times = book.times_including(@subject, class)
  if times.is_empty() { return [] }
  in_force = class.period.overlap(window) else return []
  timeline.cut_to(class.tally(@location_id, @scope).spans(lots), times, in_force)
}

data Member { class_id: ClassId, steps: List<Span> }

// The parts at each of these moments. A report may have thousands of breaches, so this doesn't go
// through the lots again for each.
pub fn Sum.parts_at(
  self,
  moments: [Moment],
  book: Rulebook,
  lots: [Lot],
  window: Period,
) -> List<List<Part>> {
  proved require every at in moments { window.covers(at) }
  claim result.size == moments.size
  claim every index, at in moments { @has_parts(result[index], book, lots, at) }

  if @subject is :class(_) or moments.is_empty() { return List.filled(moments.size, List<Part>()) }
  members = book.classes.map(class => Member {
    class_id: class.class_id,
    steps: timeline.steps(@spans_of(class, book, lots, window), window),
  })

  moments.map(at => {
    shares = members.map(member => Part {
      class_id: member.class_id,
      amount: timeline.step_at(member.steps, at).amount,
    })

    proof shares_make_parts(self, shares, book, lots, at)
    shares.filter(each => each.amount > 0)
  })
}

proof fn shares_make_parts(sum: Sum, shares: [Part], book: Rulebook, lots: [Lot], at: Moment) {
  require shares.size == book.classes.size
  require every index, class in book.classes {
    shares[index].class_id == class.class_id
      and shares[index].amount == sum.share(class, book, lots, at)
  }

  require sum.subject is :group(_)
  claim sum.has_parts(shares.filter(each => each.amount > 0), book, lots, at)
}

// ## The harm that a sum rules out

// Each lot adds to a group exactly what it adds to its own class if that's a member, and otherwise
// nothing, however many groups or lists of members have that class.
pub proof fn counts_each_lot_once(sum: Sum, book: Rulebook, lots: [Lot], lot: Lot, at: Moment) {
  spec own = Sum { ..sum, subject: :class(lot.class_id) }
  claim sum.amount(book, [], at) == 0
  claim sum.amount(book, lots + [lot], at) - sum.amount(book, lots, at)
    == if book.includes(sum.subject, lot.class_id, at) { own.amount(book, [lot], at) } else { 0 }
}

// A class that has one counting rule at a time is counted by just that rule.
pub proof fn counts_by_its_rule(sum: Sum, book: Rulebook, index: Size, lots: [Lot], at: Moment) {
  require index < book.classes.size
  require every other, class in book.classes {
    (sum.subject == :class(class.class_id) and class.period.covers(at)) == (other == index)
  }

  claim sum.amount(book, lots, at)
    == stock.counted(book.classes[index].tally(sum.location_id, sum.scope), lots, at)
}
