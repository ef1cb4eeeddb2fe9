import ./hours { during }
import ./samples {
  apart_by, can, floor, hardener, left, liters, paint, paint_limit, right, room, site_with,
}
import ./site { Site }

fn times_in_breach(building: Site, location: Location) -> List<Period> {
  breaches(building.book, building.lots, location, during(0)).map(breach => breach.period)
}

test "a room is over its limit though each of its cabinets is within its own" {
  building = site_with(
    limits: [paint_limit(10, left, during(0)), paint_limit(15, room, during(0))],
    lots: [
      can(paint, 10, left, during(0, 5)),
      can(paint, 6, right, during(3)),
      can(hardener, 99, left, during(0)),
    ],
  )

  excess = Excess {
    subject: :class(paint),
    scope: :total,
    most: liters(15),
    peak: Peak { at: hours.hour(3), amount: liters(16).amount() },
    parts: [],
  }

  expect breaches(building.book, building.lots, room, during(0))
    == [Breach { location_id: room.id, period: during(3, 5), cause: :over_limit(excess) }]
  expect times_in_breach(building, left).is_empty()
}

test "a limit is only broken while it stands" {
  building = site_with(limits: [paint_limit(0, floor, during(2, 4))], lots: [
    can(paint, 0.000001, left, during(0)),
  ])

  expect times_in_breach(building, floor) == [during(2, 4)]
}

// Where it's a breach to have paint in one location and hardener in another.
fn mixed_in(level: Level, of_paint: Location, of_hardener: Location) -> List<Text> {
  building = site_with(separations: [apart_by(level)], lots: [
    can(paint, 1, of_paint, during(0)),
    can(hardener, 1, of_hardener, during(0)),
  ])

  building.locations
    .filter(location => not times_in_breach(building, location).is_empty())
    .map(location => location.name)
}

expect mixed_in(:cabinet, left, left) == ["Left"]
expect mixed_in(:cabinet, room, room) == ["Store"]
expect mixed_in(:cabinet, left, right).is_empty() and mixed_in(:cabinet, left, room).is_empty()
expect mixed_in(:room, left, right) == ["Store"] and mixed_in(:room, left, left) == ["Store"]
expect mixed_in(:room, left, floor).is_empty()
expect mixed_in(:floor, left, floor) == ["Ground"]

test "waste has to be kept apart too, but an empty doesn't" {
  building = site_with(separations: [apart_by(:cabinet)], lots: [
    can(paint, 1, left, during(1)),
    can(hardener, 1, left, during(0, 2)),
    Lot { ..can(hardener, 1, left, during(2, 3)), condition: :waste },
    Lot { ..can(hardener, 1, left, during(3)), condition: :empty },
  ])

  expect times_in_breach(building, left) == [during(1, 3)]
}
