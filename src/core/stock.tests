import ./hours { during }
import ./quantity { Measure, Quantity }

test "a tally counts its own class, inside its own location, by its scope" {
  (room, cabinet, paint) = (LocationId(1), LocationId(2), ClassId(1))
  lot = Lot {
    location_id: cabinet,
    inside: [room],
    class_id: paint,
    condition: :open,
    bulk: Quantity { value: 5, unit: :l }.times(3),
    period: during(0),
  }

  tally = Tally {
    location_id: room,
    class_id: paint,
    scope: :total,
    counting: Counting { open_percent: 50, waste_percent: 100, empty_percent: 0 },
  }

  expect Measure.volume.show(tally.spans([lot])[0].amount) == "7.5 l"
  expect Measure.volume.show(Tally { ..tally, scope: :open }.spans([lot])[0].amount) == "15 l"
  expect Tally { ..tally, scope: :waste }.spans([lot]).is_empty()
  expect Tally { ..tally, class_id: ClassId(2) }.spans([lot]).is_empty()
  expect Tally { ..tally, location_id: LocationId(3) }.spans([lot]).is_empty()
}
