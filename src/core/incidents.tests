import ./compliance { Excess }
import ./hours { during }
import ./quantity { Value }
import ./samples { can, left, liters, paint, paint_limit, right, site_with }
import ./timeline { Peak }

fn over(
  location: Location,
  most: Value,
  peak: Value,
  time: Period,
  peak_at: Moment? = none,
) -> Breach {
  excess = Excess {
    subject: :class(paint),
    scope: :total,
    most: liters(most),
    peak: Peak { at: peak_at else time.from, amount: liters(peak).amount() },
    parts: [],
  }

  Breach { location_id: location.id, period: time, cause: :over_limit(excess) }
}

test "a breach that outlasts changes to its limit is one, and shows when it was furthest over" {
  building = site_with(
    limits: [
      paint_limit(15, left, during(4)),
      paint_limit(9, left, during(0, 2)),
      paint_limit(2, left, during(2, 4)),
    ],
    lots: [can(paint, 10, left, during(1)), can(paint, 10, left, during(4, 6))],
  )

  expect at_locations(building, building.locations, during(0))
    == [over(left, 2, 10, during(1, 6), peak_at: hours.hour(2))]
}

test "a microsecond within the limit makes it two breaches, and so does another location" {
  first = over(left, 1, 2, during(0, 3))
  second =
    each(over(left, 1, 2, Period { from: hours.hour(3) + 1us }), over(right, 1, 2, during(3)))
  expect joined([second, first]) == [first, second]
}

test "of two times that were equally far over, the first is shown" {
  expect joined([over(left, 5, 6, during(3)), over(left, 1, 2, during(0, 3))])
    == [over(left, 1, 2, during(0))]
}
