// A room with two cabinets, for the core's tests.
import ./hours { during }
import ./period { Period }
import ./place { Level, Location, LocationId }
import ./quantity { Quantity, Value }
import ./rules { ClassRule, GroupRule, Limit, Rulebook, Separation }
import ./site { Site }
import ./stock { ClassId, Counting, Lot }

pub const floor = Location { id: LocationId(1), level: :floor, name: "Ground", inside: [] }
pub const room = Location { id: LocationId(2), level: :room, name: "Store", inside: [floor.id] }

pub const left = Location {
  id: LocationId(3),
  level: :cabinet,
  name: "Left",
  inside: [floor.id, room.id],
}

pub const right = Location {
  id: LocationId(4),
  level: :cabinet,
  name: "Right",
  inside: [floor.id, room.id],
}

pub const paint = ClassId(1)
pub const hardener = ClassId(2)

pub fn site_with(
  limits: List<Limit> = [],
  separations: List<Separation> = [],
  lots: List<Lot> = [],
  groups: List<GroupRule> = [],
) -> Site {
  counting = Counting { open_percent: 100, waste_percent: 100, empty_percent: 0 }
  classes = [paint, hardener].map(class_id => {
    ClassRule { class_id, measure: :volume, counting, period: during(0) }
  })

  Site {
    locations: [floor, room, left, right],
    book: Rulebook { classes, groups, limits, separations },
    lots,
  }
}

pub fn liters(value: Value) -> Quantity { Quantity { value, unit: :l } }

pub fn can(class_id: ClassId, size: Value, location: Location, time: Period) -> Lot {
  Lot {
    location_id: location.id,
    inside: location.inside,
    class_id,
    condition: :sealed,
    bulk: liters(size).times(1),
    period: time,
  }
}

pub fn paint_limit(most: Value, location: Location, time: Period) -> Limit {
  Limit {
    location_id: location.id,
    subject: :class(paint),
    scope: :total,
    most: liters(most),
    period: time,
  }
}

pub fn apart_by(level: Level) -> Separation {
  Separation { class_id: paint, other_class_id: hardener, level, period: during(0) }
}
