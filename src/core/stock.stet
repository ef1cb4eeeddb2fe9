// What's stored, and how much each container counts for.
import json { Json }
import sql { Row }
import ./period { Period }
import ./place { LocationId }
import ./quantity { Bulk, Percent }
import ./timeline { Span }

pub type ClassId = distinct Int
pub ClassId is Json
pub ClassId is Row

pub type Condition = sealed | open | waste | empty
pub Condition is Json
pub Condition is Row

// How much of its size a container adds to its class's total, once it's no longer sealed.
pub data Counting { open_percent: Percent, waste_percent: Percent, empty_percent: Percent }
pub Counting is Json
pub Counting is Row

// Containers of one class and condition, which are in one place for the same period.
pub data Lot {
  location_id: LocationId,
  inside: List<LocationId>,  // The locations around that one.
  class_id: ClassId,
  condition: Condition,
  bulk: Bulk,
  period: Period,
}

pub fn Lot.is_in(self, location_id: LocationId) -> Bool {
  @location_id == location_id or @inside.has(location_id)
}

// Which of a class's containers are added up.
pub type Scope = total | open | waste
pub Scope is Json
pub Scope is Row

// One class in one location, under one counting rule.
pub data Tally { location_id: LocationId, class_id: ClassId, scope: Scope, counting: Counting }

// A class's Counting only applies to its total. A sum of what's open, or of waste, takes full
// sizes.
fn Tally.percent(self, condition: Condition) -> Percent {
  match (@scope, condition) {
    (:total, :sealed) | (:open, :open) | (:waste, :waste) => 100
    (:total, :open) => @counting.open_percent
    (:total, :waste) => @counting.waste_percent
    (:total, :empty) => @counting.empty_percent
    (:open | :waste, _) => 0
  }
}

pub spec fn counted(tally: Tally, lots: [Lot], at: Moment) -> Int {
  lots.sum(lot => {
    if lot.class_id == tally.class_id and lot.is_in(tally.location_id) and lot.period.covers(at) {
      lot.bulk.units * tally.percent(lot.condition)
    } else {
      0
    }
  })
}

pub fn Tally.spans(self, lots: [Lot]) -> List<Span> {
  claim every at: Moment { timeline.total_at(result, at) == counted(self, lots, at) }

  var spans = List<Span>()
  for index, lot in lots {
    invariant every at: Moment {
      timeline.total_at(spans, at) == counted(self, lots[..index], at)
    }

    if lot.class_id != @class_id or not lot.is_in(@location_id) { continue }
    amount = lot.bulk.percent(@percent(lot.condition))
    if amount != 0 { spans.push(Span { period: lot.period, amount }) }
  }

  spans
}
