import sim
import tasks
import ./hours { during }
import ./samples {
  apart_by, can, floor, hardener, left, liters, paint, paint_limit, right, room, site_with,
}

// Where two 5 l cans of paint could go.
fn room_for(building: Site, stay: Period) -> List<Text> {
  load = Load { class_id: paint, condition: :sealed, bulk: liters(5).times(2), period: stay }
  survey(building, load).filter(each => each.obstacles.is_empty()).map(each => each.location.name)
}

test "a load may fill a cabinet exactly" {
  building =
    site_with(limits: [paint_limit(10, left, during(0)), paint_limit(9.999999, right, during(0))])
  expect room_for(building, during(0)) == ["Store", "Left"]
}

test "a peak on the floor in the middle of the stay rules out an empty cabinet" {
  building = site_with(limits: [paint_limit(15, floor, during(0))], lots: [
    can(paint, 6, right, during(3, 4)),
  ])
  expect room_for(building, during(0, 8)).is_empty()
  expect room_for(building, during(0, 3)).size == 3 and room_for(building, during(4)).size == 3
}

test "a stay with no end has to fit a limit that starts far in the future" {
  building = site_with(limits: [paint_limit(5, room, during(1_000_000))])
  expect room_for(building, during(0)).is_empty()
  expect room_for(building, during(0, 1_000_000)).size == 3
}

test "a load isn't sent to where another class will be" {
  building = site_with(separations: [apart_by(:cabinet)], lots: [can(hardener, 1, left, during(5))])
  expect room_for(building, during(0, 6)) == ["Store", "Right"]
}

test "a cabinet isn't judged if its room is missing from the site" {
  building = Site {
    ..site_with(limits: [paint_limit(1, room, during(0))]),
    locations: [floor, left],
  }

  sim.allow_panics(1)
  expect tasks.isolated(() => room_for(building, during(0))) fails tasks.StopReport { .. }
}
