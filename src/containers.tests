import keys
import server/db
import server/scenarios { TestClient }
import server/test_db
import ./scenes {
  day, deliver, move_to, officer, post_event, skip, solvent, store, void, with_workshop,
}

with scenarios
with Keys, keys.KeyChecks = scenes.server_keys()

type Hour = Int where 10 <= it <= 15
type Place = Int where 3 <= it <= 5
type Step = move(Place, Hour) | open(Hour) | empty(Hour) | discard(Hour) | remove(Hour) | void(u8)
type Steps = List<Step> where it.size <= 12

fn Step.send(self, by: TestClient) {
  _ = match self {
    :move(place, hour) => move_to(by, [1], place, day(0, "{hour}:00"))
    :open(hour) => post_event(by, "/openings", [1], day(0, "{hour}:00"))
    :empty(hour) => post_event(by, "/empties", [1], day(0, "{hour}:00"))
    :discard(hour) => post_event(by, "/waste", [1], day(0, "{hour}:00"))
    :remove(hour) => post_event(by, "/removals", [1], day(0, "{hour}:00"))
    :void(n) => void(officer(), n % 8)
  }
}

// `writer` is the transaction that wrote the row.
data SavedStay is Row { stay: Stay, writer: Text }

fn saved_and_recorded() -> (List<SavedStay>, List<Event>) {
  with db.Pool = db.new_pool(), db.Db = test_db.of_scene() {
    (
      db.all<SavedStay>(
        db.unchecked("select *, xmin::text as writer from stay order by starts_at")
      ),
      db.all<Event>(db.unchecked("select * from event where voided_at is null order by id")),
    )
  }
}

test "each record or void leaves the right stays, and only writes those that it changes" (
  steps: Steps,
) {
  set_time_limit(5m)
  with_workshop(ann => {
    skip(8h)
    _ = deliver(ann, 1, "5 l", solvent, store, day(0, "11:00"))
    var before = saved_and_recorded().0
    for step in steps {
      step.send(ann)
      (after, events) = saved_and_recorded()
      exists = events.any(event => event.action == :delivered)
      expect after.map(row => row.stay) == if exists { history.stays(events) } else { [] }
      for row in before {
        expect after.has(row) or not after.any(new => new.stay == row.stay)
      }

      before = after
    }
  })
}
