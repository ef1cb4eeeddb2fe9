// The names, sizes and times that requests carry.
import error
import unicode
import ./core/period { Period }
import ./core/quantity { Measure, Quantity }
import ./core/rules { Subject }

pub type Name = Text
  where it.char_count() <= 100 and not unicode.trim(it).is_empty(), "must have 1 to 100 characters"

pub const max_containers = 1_000  // in one request
pub type Count = Int where 1 <= it <= max_containers
pub type ContainerSize = Quantity where it.value > 0, "must be more than 0"

pub fn check_measure(field: Str, given: Quantity, measure: Measure, subject: Subject) {
  if given.unit.measure == measure { return }
  match subject {
    :class(_) => fail invalid(field, "must be a {measure}, as its class is")
    :group(_) => fail invalid(field, "must be a {measure}, as its group is")
  }
}

pub const earliest = Moment.epoch()
const year_10000 = Moment.from_seconds(253_402_300_800)

pub type Time = Moment where earliest <= it < year_10000, "must be in the years 1970 to 9999"

pub fn period_of(from: Moment, until: Moment?) -> Period {
  Period.between(from, until) else fail invalid("until", "must be after the start")
}

// A rule or a plan starts now or later. So a new rule can't hide a past breach, or invent one.
pub fn not_backdated(requested: Moment?, now: Moment) -> Moment {
  claim if succeeds { result >= now and result == (requested else now) }

  from = requested else now
  if from < now { fail invalid("from", "can't be in the past") }
  from
}

pub spec fn is_stay_asked_for(stay: Period, from: Moment?, until: Moment?, now: Moment) -> Bool {
  stay.from == (from else now) and stay.until == until
}

pub fn planned_stay(from: Moment?, until: Moment?, now: Moment) -> Period {
  claim if succeeds { result.from == (from else now) and result.until == until }

  period_of(not_backdated(from, now), until)
}

// How far ahead a scanner's or a phone's clock may be, before its record is taken for a mistake.
const clock_tolerance = 5m

pub fn time_of_event(given: Moment?, now: Moment) -> Moment {
  at = given else now
  if at > now + clock_tolerance {
    fail invalid("at", "can't be in the future; leave out `at` to record it as of now")
  }

  min(at, now)
}

// A 400 that names one of the request's fields.
pub fn invalid(field: Str, take problem: error.Sentence) -> error.Error {
  error.with_field(error.bad_request(problem), field)
}
