// The safety officer sets limits, and says which classes must be kept apart.
import error
import format { Flat }
import json { Json }
import sql { Row }
import server/db { Page, Tx }
import server/http { Created }
import server/row
import server/verbs { Verbs }
import ./access { Officer, Paging, User }
import ./classes
import ./core/place { Level, LocationId }
import ./core/quantity { Quantity }
import ./core/rules { GroupId, Subject, SubjectIds }
import ./core/stock { ClassId, Scope }
import ./database
import ./groups
import ./inputs { Time }
import ./locations
import ./reads

pub fn add_routes(edit router: http.Router<Text>) {
  reads.add(edit router, "GET /limits", list_limit_changes)
  router.change("POST /limits", change_limit)
  reads.add(edit router, "GET /separations", list_separation_changes)
  router.change("POST /separations", change_separation)
}

data LimitChange {
  id: Int,
  location_id: LocationId,
  subject: Flat<SubjectIds>,
  scope: Scope,
  most: Quantity?,
  from: Moment,
  set_by: Int,
}

LimitChange is Json {
  writes_null = true
  most as "max"
}

LimitChange is Row { from as "starts_at" }

data LimitFilter is http.Query { location_id: LocationId? }

fn list_limit_changes(_: User, filter: LimitFilter, paging: Paging) -> Page<LimitChange> {
  var rows = access.limit_changes()
  if filter.location_id is some(id) { rows = rows.where("location_id = {id}") }
  db.page<LimitChange>(rows, "id", paging.page())
}

// A null `max` lifts the limit. It has to be sent, so that forgetting it doesn't.
//
// A null `class_id` or `group_id` names nothing. A limit that names neither is refused on
// `class_id`, in the words that any required field gets. Those tell a null from a field that was
// left out, which is why only that id is doubly optional.
data NewLimit {
  location_id: LocationId,
  class_id: ClassId??,
  group_id: GroupId?,
  scope: Scope = :total,
  most: Quantity??,
  from: Time?,
}

NewLimit is Json { most as "max" }

fn NewLimit.subject(self) -> Subject {
  match (@class_id, @group_id) {
    (some(some(id)), none) => :class(id)
    (some(some(_)), some(_)) => fail inputs.invalid("group_id", "can't be sent with `class_id`")
    (_, some(id)) => :group(id)
    (some(none), none) => fail inputs.invalid("class_id", "is null")
    (none, none) => fail inputs.invalid("class_id", "is needed")
  }
}

fn change_limit(officer: Officer, edit tx: Tx, new: NewLimit) -> Created<LimitChange> {
  subject = new.subject()
  location = locations.named_by(edit tx, "location_id", new.location_id)
  measure = match subject {
    :class(id) => classes.named_by(edit tx, "class_id", id).measure
    :group(id) => groups.named_by(edit tx, "group_id", id).measure
  }

  most = error.check_field("max", new.most, "is needed")
  if most is some(given) { inputs.check_measure("max", given, measure, subject) }
  from = inputs.not_backdated(new.from, database.now(edit tx))

  ids = subject.ids()
  Created(row.required(tx.execute_one<LimitChange>("""
    insert into {access.limit_changes_for_officer(officer)}
      (location_id, class_id, group_id, scope, most, starts_at, set_by)
    values ({location.id}, {ids.class_id}, {ids.group_id}, {new.scope}, {most}, {from},
      {access.account_id(officer.id)})
    returning *
    """)))
}

data SeparationChange {
  id: Int,
  class_id: ClassId,
  other_class_id: ClassId,
  level: Level?,
  from: Moment,
  set_by: Int,
}

SeparationChange is Json { writes_null = true }
SeparationChange is Row { from as "starts_at" }

fn list_separation_changes(_: User, paging: Paging) -> Page<SeparationChange> {
  db.page<SeparationChange>(access.separation_changes(), "id", paging.page())
}

// The two classes may not share a location of this `level`. A null lifts the rule.
data NewSeparation is Json {
  class_id: ClassId,
  other_class_id: ClassId,
  level: Level??,
  from: Time?,
}

fn change_separation(
  officer: Officer,
  edit tx: Tx,
  new: NewSeparation,
) -> Created<SeparationChange> {
  one = classes.named_by(edit tx, "class_id", new.class_id).id
  other = classes.named_by(edit tx, "other_class_id", new.other_class_id).id
  if one == other {
    fail inputs.invalid("other_class_id", "must be a different class")
  }

  level = error.check_field("level", new.level, "is needed")
  from = inputs.not_backdated(new.from, database.now(edit tx))

  // The lower id goes first, so that a pair has one rule whichever way round it's given.
  Created(row.required(tx.execute_one<SeparationChange>("""
    insert into {access.separation_changes_for_officer(officer)}
      (class_id, other_class_id, level, starts_at, set_by)
    values ({min(one, other)}, {max(one, other)}, {level}, {from}, {access.account_id(officer.id)})
    returning *
    """)))
}
