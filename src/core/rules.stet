// The officer's rules. Each has the period for which it stood unchanged.
import json { Json }
import sql { Row }
import ./period { Period }
import ./place { Level, LocationId }
import ./quantity { Measure, Quantity }
import ./stock { ClassId, Counting, Scope, Tally }

pub data ClassRule { class_id: ClassId, measure: Measure, counting: Counting, period: Period }
pub ClassRule is Row

pub fn ClassRule.tally(self, location_id: LocationId, scope: Scope) -> Tally {
  Tally { location_id, class_id: @class_id, scope, counting: @counting }
}

pub type GroupId = distinct Int
pub GroupId is Json
pub GroupId is Row

pub data Limit {
  location_id: LocationId,
  class_id: ClassId,
  scope: Scope,
  most: Quantity,
  period: Period,
}

pub Limit is Row

// The two classes may not share a location of this level, anywhere in the building.
pub data Separation { class_id: ClassId, other_class_id: ClassId, level: Level, period: Period }
pub Separation is Row

pub data Rulebook {
  classes: List<ClassRule>,  // By class, and then by time.
  limits: List<Limit>,
  separations: List<Separation>,
}
