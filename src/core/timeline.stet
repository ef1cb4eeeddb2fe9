// How a total rises and falls over time, and when it's over a limit.
import ./period { Period, is_before }
import ./quantity { Amount }

// An amount that's there for a period.
pub data Span { period: Period, amount: Amount }

pub spec fn total_at(spans: [Span], at: Moment) -> Int {
  spans.sum(span => if span.period.covers(at) { span.amount } else { 0 })
}

data Change { at: Moment, by_amount: Amount }

spec fn changed_by(changes: [Change], at: Moment) -> Int {
  changes.sum(change => if change.at <= at { change.by_amount } else { 0 })
}

fn changes_in_order(spans: [Span]) -> List<Change> {
  claim every at: Moment { changed_by(result, at) == total_at(spans, at) }
  claim every i in 0..result.size {
    every j in i..result.size { result[i].at <= result[j].at }
  }

  var changes = List<Change>()
  for span in spans {
    changes.push(Change { at: span.period.from, by_amount: span.amount })
    if span.period.until is some(end) { changes.push(Change { at: end, by_amount: -span.amount }) }
  }

  changes.sort_by_int(change => change.at.micros())
  changes
}

spec fn is_total(step: Span, spans: [Span], window: Period) -> Bool {
  every at: Moment {
    if step.period.covers(at) { window.covers(at) and step.amount == total_at(spans, at) }
  }
}

pub spec fn are_in_order(pieces: [Span]) -> Bool {
  every later in 0..pieces.size {
    every earlier in 0..later { pieces[earlier].period.precedes(pieces[later].period) }
  }
}

// Cuts the window wherever a span starts or ends, and returns the total in each piece, in order.
pub fn steps(spans: [Span], window: Period) -> List<Span> {
  claim are_in_order(result)
  claim every step in result { is_total(step, spans, window) }
  claim every at: Moment {
    if window.covers(at) {
      any step in result { step.period.covers(at) }
    }
  }

  changes = changes_in_order(spans)
  var done = List<Span>(), from = window.from, total: Amount = 0
  var next = 0
  while next < changes.size and is_before(changes[next].at, window.until) {
    invariant 0 <= next <= changes.size and window.covers(from)
    invariant total == changes[..next].sum(change => change.by_amount)
    invariant every i in 0..next { changes[i].at <= from }

    change = changes[next]
    if change.at > from {
      prove every at: Moment {
        if from <= at < change.at { total == total_at(spans, at) }
      } by {
        only_earlier_changes_count(changes, next, at)
      }

      done.push(Span { period: Period { from, until: change.at }, amount: total })
      from = change.at
    }

    total += change.by_amount
    next += 1
  }

  rest = Period { from, until: window.until }
  prove every at: Moment {
    if rest.covers(at) { total == total_at(spans, at) }
  } by {
    only_earlier_changes_count(changes, next, at)
  }

  done.push(Span { period: rest, amount: total })
  done
}

proof fn only_earlier_changes_count(changes: [Change], count: Int, at: Moment) {
  require 0 <= count <= changes.size
  claim if every i in 0..changes.size { (changes[i].at <= at) == (i < count) } {
    changed_by(changes, at) == changes[..count].sum(change => change.by_amount)
  }
}

pub fn step_at(totals: [Span], at: Moment) -> Span {
  proved require are_in_order(totals) and any step in totals { step.period.covers(at) }
  claim totals.has(result) and result.period.covers(at)

  totals[totals.partition_point(step => step.period.from <= at) - 1]
}

pub data Peak { at: Moment, amount: Amount }

// It's higher than a total at that moment, or as high and no later.
pub spec fn Peak.tops(self, total: Int, at: Moment) -> Bool {
  @amount > total or (@amount == total and @at <= at)
}

fn Span.peak(self) -> Peak { Peak { at: @period.from, amount: @amount } }

// The highest total in the window, and when it was first reached.
pub fn peak(spans: [Span], window: Period) -> Peak {
  claim window.covers(result.at) and result.amount == total_at(spans, result.at)
  claim every at: Moment {
    if window.covers(at) { result.tops(total_at(spans, at), at) }
  }

  totals = steps(spans, window)
  highest = totals.max_by(step => step.amount) else panic("a window has at least one step")
  highest.peak()
}

// The most that the total may be during a period.
pub data Ceiling { period: Period, most: Amount }

// A limit may change every day, so this adds up the spans just once for all of the ceilings.
pub fn is_ever_over(spans: [Span], window: Period, ceilings: [Ceiling]) -> Bool {
  claim result == any ceiling in ceilings {
    any at: Moment {
      window.covers(at) and ceiling.period.covers(at) and total_at(spans, at) > ceiling.most
    }
  }

  if ceilings.is_empty() { return false }
  totals = steps(spans, window)
  ceilings.any(ceiling => totals.any(step => step.is_over(ceiling)))
}

fn Span.is_over(self, ceiling: Ceiling) -> Bool {
  claim result
    == (@amount > ceiling.most
      and any at: Moment { @period.covers(at) and ceiling.period.covers(at) })

  @amount > ceiling.most and @period.overlap(ceiling.period) is not none
}

// An unbroken time over a limit, and the highest total in it.
pub data Spell { period: Period, peak: Peak }

spec fn never_overlap(spells: [Spell]) -> Bool {
  every later in 0..spells.size {
    every earlier in 0..later { spells[earlier].period.precedes(spells[later].period) }
  }
}

pub fn spells_over(spans: [Span], window: Period, most: Amount) -> List<Spell> {
  claim never_overlap(result)
  claim every at: Moment {
    (any spell in result { spell.period.covers(at) })
      == (window.covers(at) and total_at(spans, at) > most)
  }

  // Each peak was reached during its spell, and no higher or earlier one goes unmentioned.
  claim every spell in result {
    spell.period.covers(spell.peak.at) and total_at(spans, spell.peak.at) == spell.peak.amount
  }

  claim every at: Moment {
    if window.covers(at) and total_at(spans, at) > most {
      any spell in result {
        spell.period.covers(at) and spell.peak.tops(total_at(spans, at), at)
      }
    }
  }

  join_touching(steps(spans, window).filter(step => step.amount > most))
}

fn join_touching(pieces: [Span]) -> List<Spell> {
  claim if are_in_order(pieces) { never_overlap(result) }
  claim every at: Moment {
    (any spell in result { spell.period.covers(at) })
      == (any piece in pieces { piece.period.covers(at) })
  }

  claim every spell in result {
    any piece in pieces {
      spell.period.includes(piece.period) and spell.peak == piece.peak()
    }
  }

  claim every piece in pieces {
    any spell in result {
      spell.period.includes(piece.period) and spell.peak.tops(piece.amount, piece.period.from)
    }
  }

  var spells = List<Spell>()
  for piece in pieces {
    if spells.last() is some(last) and last.period.until == piece.period.from {
      spells[spells.size - 1] = Spell {
        period: Period { from: last.period.from, until: piece.period.until },
        peak: if piece.amount > last.peak.amount { piece.peak() } else { last.peak },
      }
    } else {
      spells.push(Spell { period: piece.period, peak: piece.peak() })
    }
  }

  spells
}

pub spec fn is_in_any(periods: [Period], at: Moment) -> Bool {
  any time in periods { time.covers(at) }
}

// What's left of the spans at the times in the window that are in any of these periods.
pub fn cut_to(spans: [Span], periods: [Period], window: Period) -> List<Span> {
  claim every at: Moment {
    total_at(result, at)
      == if window.covers(at) and is_in_any(periods, at) { total_at(spans, at) } else { 0 }
  }

  if spans.is_empty() { return [] }

  unbroken = union(periods, window)
  var cut = List<Span>()
  for index, spell in unbroken {
    invariant every at: Moment {
      total_at(cut, at)
        == if any done in 0..index { unbroken[done].period.covers(at) } {
          total_at(spans, at)
        } else {
          0
        }
    }

    cut.append(cut_to_one(spans, spell.period))
  }

  cut
}

// Joins periods that touch or overlap, so that no moment is in two.
fn union(periods: [Period], window: Period) -> List<Spell> {
  claim never_overlap(result)
  claim every at: Moment {
    (any spell in result { spell.period.covers(at) })
      == (window.covers(at) and is_in_any(periods, at))
  }

  spells_over(periods.map(time => Span { period: time, amount: 1 }), window, 0)
}

fn cut_to_one(spans: [Span], time: Period) -> List<Span> {
  claim every at: Moment {
    total_at(result, at) == if time.covers(at) { total_at(spans, at) } else { 0 }
  }

  spans.filter_map(span => Span { period: try span.period.overlap(time), amount: span.amount })
}

// The unbroken times in the window that are in a period from each list.
pub fn times_in_both(one: [Period], other: [Period], window: Period) -> List<Period> {
  claim every at: Moment {
    is_in_any(result, at) == (window.covers(at) and is_in_any(one, at) and is_in_any(other, at))
  }

  gaps(gaps(one, window) + gaps(other, window), window)
}

fn gaps(periods: [Period], window: Period) -> List<Period> {
  claim every at: Moment {
    is_in_any(result, at) == (window.covers(at) and not is_in_any(periods, at))
  }

  // Each period takes 1 from the total, so it's only over -1 where there are none.
  spans = periods.map(time => Span { period: time, amount: -1 })
  spells_over(spans, window, -1).map(spell => spell.period)
}
