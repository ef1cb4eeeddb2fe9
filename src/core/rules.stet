// The officer's rules. Each has the period for which it stood unchanged.
import json { Json }
import sql { Row }
import ./period { Period }
import ./place { Level, LocationId }
import ./quantity { Measure, Quantity }
import ./stock { ClassId, Counting, Scope, Tally }
import ./timeline

pub data ClassRule { class_id: ClassId, measure: Measure, counting: Counting, period: Period }
pub ClassRule is Row

pub fn ClassRule.tally(self, location_id: LocationId, scope: Scope) -> Tally {
  Tally { location_id, class_id: @class_id, scope, counting: @counting }
}

pub type GroupId = distinct Int
pub GroupId is Json
pub GroupId is Row

pub data GroupRule { group_id: GroupId, measure: Measure, class_ids: List<ClassId>, period: Period }
pub GroupRule is Row

// What's added up, and may be limited.
pub type Subject = class(ClassId) | group(GroupId)

// A row or a reply has just one of these.
pub data SubjectIds { class_id: ClassId? = none, group_id: GroupId? = none }
pub SubjectIds is Json
pub SubjectIds is Row

pub fn Subject.ids(self) -> SubjectIds {
  match self {
    :class(class_id) => SubjectIds { class_id }
    :group(group_id) => SubjectIds { group_id }
  }
}

pub Subject is StandIn {
  fn stand_in(self) -> SubjectIds { @ids() }
  fn from_stand_in(take ids: SubjectIds) -> Subject? {
    match (ids.class_id, ids.group_id) {
      (some(id), none) => :class(id)
      (none, some(id)) => :group(id)
      else => none
    }
  }
}

pub data Limit {
  location_id: LocationId,
  subject: Subject,
  scope: Scope,
  most: Quantity,
  period: Period,
}

pub Limit is Row

// The two classes may not share a location of this level, anywhere in the building.
pub data Separation { class_id: ClassId, other_class_id: ClassId, level: Level, period: Period }
pub Separation is Row

pub data Rulebook {
  classes: List<ClassRule>,  // By class, and then by time.
  groups: List<GroupRule>,   // By group, and then by time.
  limits: List<Limit>,
  separations: List<Separation>,
}

pub spec fn Rulebook.includes(self, subject: Subject, class_id: ClassId, at: Moment) -> Bool {
  match subject {
    :class(id) => id == class_id
    :group(id) => any group in @groups {
      group.group_id == id and group.class_ids.has(class_id) and group.period.covers(at)
    }
  }
}

// When the subject includes this class, for as long as its counting rule stands.
pub fn Rulebook.times_including(self, subject: Subject, class: ClassRule) -> List<Period> {
  claim every at: Moment {
    if class.period.covers(at) {
      timeline.is_in_any(result, at) == @includes(subject, class.class_id, at)
    }
  }

  match subject {
    :class(id) => if id == class.class_id { [class.period] } else { [] }
    :group(id) => @groups.filter_map(group => {
      if group.group_id == id and group.class_ids.has(class.class_id) { group.period } else { none }
    })
  }
}

// Just what's needed to add up one subject, and to find its limits.
pub fn Rulebook.about(self, subject: Subject) -> Rulebook {
  Rulebook {
    classes: @classes.filter(class => not @times_including(subject, class).is_empty()),
    groups: @groups.filter(group => subject == :group(group.group_id)),
    limits: @limits.filter(limit => limit.subject == subject),
    separations: [],
  }
}
