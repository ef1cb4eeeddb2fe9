// The building, and the floors, rooms and cabinets inside it.
import json { Json }
import sql { Row }

pub type LocationId = distinct Int
pub LocationId is Json
pub LocationId is Row

// From the outside in.
pub type Level = building | floor | room | cabinet
pub Level is Json
pub Level is Row

pub table level_inside(level: Level) -> Level? {
  :building => :floor
  :floor    => :room
  :room     => :cabinet
  :cabinet  => none
}

pub data Location {
  id: LocationId,
  level: Level,
  name: Text,
  inside: List<LocationId>,  // The locations around this one, starting with the building.
}

pub Location is Json
pub Location is Row

pub fn Location.is_in(self, id: LocationId) -> Bool { @id == id or @inside.has(id) }

// Something can be recorded anywhere, such as in a floor's corridor, but is never sent there.
pub fn Location.is_for_storage(self) -> Bool { @level is :room | :cabinet }
