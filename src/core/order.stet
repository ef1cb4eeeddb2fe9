// What a plan is waiting for.
import sql { Row }
import ./quantity { Bulk, Quantity }

// `delivered` may be more than was planned, and then voiding the excess leaves nothing to come.
pub data Order { size: Quantity, count: Size, delivered: Bulk }
pub Order is Row

// What was planned and hasn't been delivered, in a Bulk's units.
pub spec fn Order.to_come(self) -> Int { max(@size.percent(1) * @count - @delivered.units, 0) }

pub fn Order.outstanding(self) -> Bulk {
  claim result.units == @to_come()
  claim result.amount() == max(@size.amount() * @count - @delivered.amount(), 0)

  Bulk { units: max(@size.times(@count).units - @delivered.units, 0) }
}

pub fn Order.after_delivery(self, brought: Bulk) -> Order {
  claim result.to_come() == max(@to_come() - brought.units, 0)

  Order { ..self, delivered: Bulk { units: @delivered.units + brought.units } }
}

pub fn Order.after_void(self, brought: Bulk) -> Order {
  claim result.after_delivery(brought) == self

  Order { ..self, delivered: Bulk { units: @delivered.units - brought.units } }
}
