// Times for the core's tests, in whole hours.
import ./period { Period }

// Few enough that generated times often tie.
pub type Hour = Int where 0 <= it <= 8

pub fn hour(n: Int) -> Moment { Moment.epoch() + 1h * n }

pub fn during(from: Int, until: Int? = none) -> Period {
  Period { from: hour(from), until: until.map(n => hour(n)) }
}
