// The safety officer lays out the building. Locations never move or go, since history refers to
// them.
import error
import json { Json }
import sql { Row }
import unicode
import server/db { Page, Tx }
import server/http { Created }
import server/verbs { Verbs }
import ./access { Officer, Paging, User }
import ./core/place { Level, Location, LocationId }
import ./inputs { Name }
import ./reads

pub fn add_routes(edit router: http.Router<Text>) {
  reads.add(edit router, "GET /locations", list_locations)
  router.change("POST /locations", add_location)
}

fn list_locations(_: User, paging: Paging) -> Page<Location> {
  db.page<Location>(access.locations(), "id", paging.page())
}

// Fails with 400, naming the request's `field`, if there's no such location.
pub fn named_by(edit tx: Tx, field: Str, id: LocationId) -> Location {
  error.check_field(field, tx.find<Location>(access.locations(), id), "isn't a location")
}

data NewLocation is Json { parent_id: LocationId, level: Level, name: Name }
data Added is Json, Row { id: LocationId }

fn add_location(officer: Officer, edit tx: Tx, new: NewLocation) -> Created<Added> {
  parent = named_by(edit tx, "parent_id", new.parent_id)
  error.check(
    place.level_inside(parent.level) == new.level,
    "a {new.level} can't be directly inside a {parent.level}",
  )

  inside = parent.inside + [parent.id]
  added = tx.execute_one<Added>("""
    insert into {access.locations_for_officer(officer)} (level, name, name_key, inside)
    values ({new.level}, {new.name}, {unicode.name_key(new.name)}, {inside}::bigint[])
    on conflict (inside, name_key) do nothing returning id
    """)
  Created(added else fail error.conflict(code: "name_taken"))
}
