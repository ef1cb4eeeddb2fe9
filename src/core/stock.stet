// What's stored, and how much each container counts for.
import json { Json }
import sql { Row }
import ./quantity { Percent }

pub type ClassId = distinct Int
pub ClassId is Json
pub ClassId is Row

pub type Condition = sealed | open | waste | empty
pub Condition is Json
pub Condition is Row

// How much of its size a container adds to its class's total, once it's no longer sealed.
pub data Counting {
  open_percent: Percent = 100,
  waste_percent: Percent = 100,
  empty_percent: Percent = 0,
}

pub Counting is Json
pub Counting is Row
