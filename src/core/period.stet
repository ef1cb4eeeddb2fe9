import sql { Row }

// It includes `from` and not `until`, so what leaves a cabinet at noon never meets what arrives at
// noon. With no `until`, it never ends.
pub data Period { from: Moment, until: Moment? = none } where is_before(from, until)

pub Period is Row {
  from as "starts_at"
  until as "ends_at"
}

pub fn is_before(at: Moment, until: Moment?) -> Bool {
  if until is some(end) { at < end } else { true }
}

pub fn Period.covers(self, at: Moment) -> Bool { @from <= at and is_before(at, @until) }

// There's some time between its end and `at`.
pub fn Period.ends_before(self, at: Moment) -> Bool { @until is some(end) and end < at }

pub spec fn Period.precedes(self, other: Period) -> Bool { not is_before(other.from, @until) }

pub spec fn Period.includes(self, other: Period) -> Bool {
  @from <= other.from and if @until is some(end) { not is_before(end, other.until) } else { true }
}

// Returns none if there's no time between the two.
pub fn Period.between(from: Moment, until: Moment?) -> Period? {
  if is_before(from, until) { Period { from, until } } else { none }
}

pub fn Period.overlap(self, other: Period) -> Period? {
  claim every at: Moment {
    (result is some(both) and both.covers(at)) == (@covers(at) and other.covers(at))
  }

  until = if @until is some(end) and is_before(end, other.until) { @until } else { other.until }
  Period.between(max(@from, other.from), until)
}
