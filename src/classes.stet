// The classes of material, such as solvents or aerosols, and how their containers are counted.
import error
import json { Json }
import sql { Row }
import unicode
import server/db { Page, Tx }
import server/http { Created }
import server/row
import server/verbs { Verbs }
import ./access { Officer, Paging, User }
import ./core/quantity { Measure, Percent, Quantity }
import ./core/stock { ClassId, Counting }
import ./database
import ./inputs { Name, Time }
import ./reads

pub fn add_routes(edit router: http.Router<Text>) {
  reads.add(edit router, "GET /classes", list_classes)
  router.change("POST /classes", add_class)
  reads.add(edit router, "GET /counting-rules", list_counting_changes)
  router.change("POST /counting-rules", change_counting)
}

pub data Class is Json, Row { id: ClassId, name: Text, measure: Measure }

pub fn Class.check_measure(self, field: Str, given: Quantity) {
  inputs.check_measure(field, given, @measure, :class(@id))
}

fn list_classes(_: User, paging: Paging) -> Page<Class> {
  db.page<Class>(access.classes(), "id", paging.page())
}

// Fails with 400, naming the request's `field`, if there's no such class.
pub fn named_by(edit tx: Tx, field: Str, id: ClassId) -> Class {
  error.check_field(field, tx.find<Class>(access.classes(), id), "isn't a class")
}

// Only a new class has defaults. In a later rule, they'd reset what the officer had chosen.
data FirstCounting {
  open_percent: Percent = 100,
  waste_percent: Percent = 100,
  empty_percent: Percent = 0,
}

fn FirstCounting.rule(self) -> Counting {
  Counting {
    open_percent: @open_percent,
    waste_percent: @waste_percent,
    empty_percent: @empty_percent,
  }
}

data NewClass is Json { name: Name, measure: Measure, counting: FirstCounting = FirstCounting {} }
data Added is Json, Row { id: ClassId }

fn add_class(officer: Officer, edit tx: Tx, new: NewClass) -> Created<Added> {
  added = tx.execute_one<Added>("""
    insert into {access.classes_for_officer(officer)} (name, name_key, measure)
    values ({new.name}, {unicode.name_key(new.name)}, {new.measure})
    on conflict (name_key) do nothing returning id
    """)
    else fail error.conflict(code: "name_taken")

  // The first rule has always applied, so that a delivery of any date can be counted.
  _ = save_counting(officer, edit tx, added.id, new.counting.rule(), inputs.earliest)
  Created(added)
}

data CountingChange is Json {
  id: Int,
  class_id: ClassId,
  counting: Counting,
  from: Moment,
  set_by: Int,
}

CountingChange is Row { from as "starts_at" }

fn list_counting_changes(_: User, paging: Paging) -> Page<CountingChange> {
  db.page<CountingChange>(access.counting_changes(), "id", paging.page())
}

data NewCounting is Json { class_id: ClassId, counting: Counting, from: Time? }

fn change_counting(officer: Officer, edit tx: Tx, new: NewCounting) -> Created<CountingChange> {
  class = named_by(edit tx, "class_id", new.class_id)
  from = inputs.not_backdated(new.from, database.now(edit tx))
  Created(save_counting(officer, edit tx, class.id, new.counting, from))
}

fn save_counting(
  officer: Officer,
  edit tx: Tx,
  class_id: ClassId,
  counting: Counting,
  from: Moment,
) -> CountingChange {
  row.required(tx.execute_one<CountingChange>("""
    insert into {access.counting_changes_for_officer(officer)}
      (class_id, open_percent, waste_percent, empty_percent, starts_at, set_by)
    values ({class_id}, {counting.open_percent}, {counting.waste_percent}, {counting.empty_percent},
      {from}, {access.account_id(officer.id)})
    returning *
    """))
}
