import keys
import server/scenarios
import ./scenes { deliver, officer, shop, solvent, store, table_of, with_two_rooms }

with scenarios
with Keys, keys.KeyChecks = scenes.server_keys()

test "a misspelled query field is refused, and not taken for one that's left out" {
  with_two_rooms(ann => {
    for (path, field) in [
      ("/suggestions?class_id=1&size=5l&counts=200", "counts"),
      ("/suggestions?clas_id=1&size=5l", "clas_id"),
      ("/totals?time=2020-01-01T00:00:00Z", "time"),
      ("/forecast?until=2030-01-01T00:00:00Z", "until"),
    ] {
      expect ann.get(path).status() == 400 and ann.get(path).text_at("field") == field
    }

    for count in ["count", "%63ount"] {
      expect ann.get("/suggestions?class_id=1&size=5l&{count}=200&").json_at("suggested") == "[]"
    }
  })
}

test "a list's next page keeps its filters, and a write ignores its query" {
  with_two_rooms(ann => {
    _ = deliver(ann, 102, "1 ml", solvent, store)
    expect ann.post("/moves?source=scanner", `{"container_ids":[101],"location_id":4}`).status()
      == 201
    path = "/containers?location_id={store}&class_id={solvent}&condition=sealed"
    expect table_of(ann.get("{path}&after={ann.get(path).text_at("next")}"), "items", "id")
      == ["102"]
  })
}
