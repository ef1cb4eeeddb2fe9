// What a plan is waiting for, and how much of that has room kept for it.
import sql { Row }
import ./quantity { Bulk, Quantity }

// `delivered` may be more than was planned, and then voiding the excess leaves nothing to come.
// There's only a `most_held` after a void that room wasn't found for.
pub data Order { size: Quantity, count: Size, delivered: Bulk, most_held: Bulk? }
pub Order is Row

// What was planned and hasn't been delivered, in a Bulk's units.
pub spec fn Order.to_come(self) -> Int { max(@size.percent(1) * @count - @delivered.units, 0) }

pub fn Order.outstanding(self) -> Bulk {
  claim result.units == @to_come()
  claim result.amount() == max(@size.amount() * @count - @delivered.amount(), 0)

  Bulk { units: max(@size.times(@count).units - @delivered.units, 0) }
}

// How much of what's to come has room kept for it, in the same units.
pub spec fn Order.room_kept(self) -> Int {
  if @most_held is some(most) { min(most.units, @to_come()) } else { @to_come() }
}

pub fn Order.held(self) -> Bulk {
  claim result.units == @room_kept()

  if @most_held is some(most) and most.units < @outstanding().units { most } else { @outstanding() }
}

pub fn Order.held_in_full(self) -> Order {
  claim result.to_come() == @to_come() and result.room_kept() == @to_come()

  Order { ..self, most_held: none }
}

pub fn Order.after_delivery(self, brought: Bulk) -> Order {
  claim result.to_come() == max(@to_come() - brought.units, 0)
  claim result.room_kept() == min(@room_kept(), result.to_come())

  Order { ..self, delivered: Bulk { units: @delivered.units + brought.units } }
}

// It holds no more than before, since the room may have been promised to another.
pub fn Order.after_void(self, brought: Bulk) -> Order {
  claim result.after_delivery(brought).held_in_full() == @held_in_full()
  claim result.room_kept() == @room_kept()

  Order { ..self, delivered: Bulk { units: @delivered.units - brought.units }, most_held: @held() }
}
