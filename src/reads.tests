import keys
import server/scenarios
import ./scenes { deliver, solvent, store, table_of, with_limited_rooms }

with scenarios
with Keys, keys.KeyChecks = scenes.server_keys()

test "a misspelled query field is refused, and not taken for one that's left out" {
  with_limited_rooms(ann => {
    for (path, field) in [
      ("/suggestions?class_id=1&size=5l&counts=200", "counts"),
      ("/suggestions?clas_id=1&size=5l", "clas_id"),
      ("/totals?time=2020-01-01T00:00:00Z", "time"),
      ("/forecast?until=2030-01-01T00:00:00Z", "until"),
    ] {
      expect ann.get(path).status() == 400 and ann.get(path).text_at("field") == field
    }

    for count in ["count", "%63ount"] {
      expect ann.get("/suggestions?class_id=1&size=5l&{count}=200&").json_at("suggested") == "[]"
    }
  })
}

test "a list's next page keeps its filters, and a write ignores its query" {
  with_limited_rooms(ann => {
    _ = deliver(ann, 102, "1 ml", solvent, store)
    expect ann.post("/moves?source=scanner", `{"container_ids":[101],"location_id":6}`).status()
      == 201
    path = "/containers?location_id={store}&class_id={solvent}&condition=sealed"
    expect table_of(ann.get("{path}&after={ann.get(path).text_at("next")}"), "items", "id")
      == ["102"]
  })
}

const fields_taken: List<(Text, Text)> = [
  ("/totals", "at"),
  ("/peaks", "from until"),
  ("/breaches", "from until"),
  ("/forecast", ""),
  ("/suggestions", "class_id size count from until"),
  ("/containers/1/suggestions", "from until"),
  ("/containers", "location_id class_id condition after limit"),
  ("/events", "from after limit"),
  ("/containers/1/events", "after limit"),
  ("/plans", "after limit"),
  ("/locations", "after limit"),
  ("/classes", "after limit"),
  ("/counting-rules", "after limit"),
  ("/groups", "after limit"),
  ("/group-members", "after limit"),
  ("/limits", "location_id after limit"),
  ("/separations", "after limit"),
  ("/accounts", "after limit"),
]

test "every GET takes its own fields, and refuses any other by its name" {
  with_limited_rooms(ann => {
    _ = deliver(ann, 1, "5 l", solvent, store)
    for (path, names) in fields_taken {
      from = scenes.day(0, if path.ends_with("suggestions") { "10:00" } else { "08:00" })
      pairs = """
        at={from} from={from} until=2030-01-01T00:00:00Z class_id=1 size=5l count=2 location_id=3
        condition=open after= limit=5 id=1 Count=2 count[]=2 counts= counts paging=1 größe=5l
        """
      is_taken = pairs.words().list().group_by(pair => names.words().has(pair.cut('=').0))
      own = is_taken.get(true)?.join("&") else ""
      expect scenes.officer().get("{path}?{own}").status() == 200
      for pair in is_taken[false] {
        sent = pair.replace("öß", "öß".percent_encode())
        for query in ["{own}&{sent}", "{sent}&{own}"] {
          reply = scenes.officer().get("{path}?{query}")
          expect reply.status() == 400 and reply.text_at("field") == pair.cut('=').0
        }
      }

      expect scenarios.anonymous().get("{path}?counts=2").status() == 401
    }

    expect ann.get("/accounts?counts=2").status() == 403
  })
}
