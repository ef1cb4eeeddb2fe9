// Groups of classes, such as flammables, which can be limited together.
import error
import json { Json }
import sql { Row }
import unicode
import server/db { Page, Tx }
import server/http { Created }
import server/row
import server/verbs { Verbs }
import ./access { Officer, Paging, User }
import ./classes
import ./core/quantity { Measure }
import ./core/rules { GroupId }
import ./core/stock { ClassId }
import ./database
import ./inputs { Name, Time }
import ./reads

pub fn add_routes(edit router: http.Router<Text>) {
  reads.add(edit router, "GET /groups", list_groups)
  router.change("POST /groups", add_group)
  reads.add(edit router, "GET /group-members", list_member_changes)
  router.change("POST /group-members", change_members)
}

pub data Group is Json, Row { id: GroupId, name: Text, measure: Measure }

fn list_groups(_: User, paging: Paging) -> Page<Group> {
  db.page<Group>(access.groups(), "id", paging.page())
}

// Fails with 400, naming the request's `field`, if there's no such group.
pub fn named_by(edit tx: Tx, field: Str, id: GroupId) -> Group {
  error.check_field(field, tx.find<Group>(access.groups(), id), "isn't a group")
}

const max_members = 100

data Members { class_ids: List<ClassId>, measure: Measure }

// Returns each class once, in ascending order.
fn members_named_by(edit tx: Tx, ids: [ClassId]) -> Members {
  class_ids = Set.of(ids).keys().sorted()
  if not 1 <= class_ids.size <= max_members {
    fail inputs.invalid("class_ids", "must have 1 to {max_members} classes")
  }

  measures = class_ids.map(id => classes.named_by(edit tx, "class_ids", id).measure)
  if measures.any(measure => measure != measures[0]) {
    fail inputs.invalid("class_ids", "must all have the same measure")
  }

  Members { class_ids, measure: measures[0] }
}

data NewGroup is Json { name: Name, class_ids: List<ClassId> }
data Added is Json, Row { id: GroupId }

fn add_group(officer: Officer, edit tx: Tx, new: NewGroup) -> Created<Added> {
  members = members_named_by(edit tx, new.class_ids)
  added = tx.execute_one<Added>("""
    insert into {access.groups_for_officer(officer)} (name, name_key, measure)
    values ({new.name}, {unicode.name_key(new.name)}, {members.measure})
    on conflict (name_key) do nothing returning id
    """)
    else fail error.conflict(code: "name_taken")

  // The first members cover the past, so that old peaks can be seen before a limit is chosen.
  _ = save_members(officer, edit tx, added.id, members.class_ids, inputs.earliest)
  Created(added)
}

data MemberChange is Json {
  id: Int,
  group_id: GroupId,
  class_ids: List<ClassId>,
  from: Moment,
  set_by: Int,
}

MemberChange is Row { from as "starts_at" }

fn list_member_changes(_: User, paging: Paging) -> Page<MemberChange> {
  db.page<MemberChange>(access.member_changes(), "id", paging.page())
}

data NewMembers is Json { group_id: GroupId, class_ids: List<ClassId>, from: Time? }

fn change_members(officer: Officer, edit tx: Tx, new: NewMembers) -> Created<MemberChange> {
  // It never rewrites the past.
  claim before save_members(_, _, _, _, start) {
    any database.now(_) returned now { start >= now }
  }

  group = named_by(edit tx, "group_id", new.group_id)
  members = members_named_by(edit tx, new.class_ids)
  if members.measure != group.measure {
    fail inputs.invalid("class_ids", "must go by {group.measure}, as their group does")
  }

  from = inputs.not_backdated(new.from, database.now(edit tx))
  Created(save_members(officer, edit tx, group.id, members.class_ids, from))
}

fn save_members(
  officer: Officer,
  edit tx: Tx,
  group_id: GroupId,
  class_ids: [ClassId],
  from: Moment,
) -> MemberChange {
  row.required(tx.execute_one<MemberChange>("""
    insert into {access.member_changes_for_officer(officer)} (group_id, class_ids, starts_at, set_by)
    values ({group_id}, {class_ids}::bigint[], {from}, {access.account_id(officer.id)})
    returning *
    """))
}
