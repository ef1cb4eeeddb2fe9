// Two copies of the server share the database, and their clocks disagree.
import keys
import server/scenarios { TestClient }
import server/test_db
import ./scenes { deliver, move_to, red_cabinet, solvent, store, with_workshop, yellow_cabinet }

with scenarios
with Keys, keys.KeyChecks = scenes.server_keys()

// Starts a second copy, whose clock is this far ahead of the first one's and the database's.
fn start_other_copy(ahead: Duration) {
  other = scenarios.host("other")
  other.move_clock(ahead)
  url = test_db.url.replace("127.0.0.1", scenarios.main_host().address())
  other.start_service("PORT=8090 HOST=0.0.0.0 DATABASE_URL={url}")
}

test "a move counts, though the last one went to a copy whose clock is ahead" {
  with_workshop(ann => {
    start_other_copy(2s)
    _ = deliver(ann, 1, "5 l", solvent, store)
    expect move_to(ann.with_host("other"), [1], yellow_cabinet).status() == 201
    expect move_to(ann, [1], red_cabinet).status() == 201
    expect ann.get("/containers").int_at("items.0.location_id") == red_cabinet
  })
}
