# How Much One Room Holds

A workshop building may keep only so much paint, solvent and aerosol in each cabinet, room and floor. This HTTP service keeps count, in a Postgres database. The safety officer enters the limits, and staff enter what happens to each container. The service finds room for a delivery before it comes, and reports when a limit was exceeded and for how long.

## The words that it uses
- A **location** is the building, or a floor, room or cabinet in it. Whatever is in a cabinet also counts in its room, its floor and the building.
- A **class** is a kind of material, such as solvent, that's measured either by volume or by mass. Every container belongs to one. The class's **counting rule** says how much of its size an open, waste or empty container counts for. A **group** is several classes that are added up together.
- A **limit** is the most of a class or a group that a location may hold. A **separation** keeps two classes apart. A **breach** is a time when a location broke one of those rules.
- A **record** says what happened to some containers, and when. It's a delivery, a move, an opening, an emptying, a waste entry or a removal. The routes call it an event. A record is accepted even if it causes a breach.
- A **void** is how an officer takes back a mistaken record. The record remains in the log, but no longer counts.
- A **stay** is the time that goods spend in one location. It runs `from` one moment `until` another, or has no end.
- A **plan** holds room in one room or cabinet for the stay of a delivery that's yet to come. The part that hasn't been delivered is **outstanding**.

## Trying it
You need Stet, Postgres 14 or later, and curl 7.82 or later. Run these commands in one shell, from the project's top folder. They build the server, start it on a new development database, and define `call`, which sends a request as the first officer.

```sh
stet build
export ADMIN_TOKEN=$(openssl rand -hex 16)
DATA=$(mktemp -d) kit/bin/with-database tmp/main > server.log 2>&1 &
curl -s -o /dev/null --retry 30 --retry-delay 1 --retry-connrefused 127.0.0.1:8080/healthz
call() { curl -s "127.0.0.1:8080$1" -H "Authorization: Bearer $ADMIN_TOKEN" ${2:+--json} ${2:+"$2"}; echo; }
```

The replies below have had line breaks added, and your times will differ.

**Enter the limits.** The building is location 1. This adds a floor (2), a store (3) and a cabinet (4). The store may hold 50 l of solvent, and the cabinet in it may hold 20 l.

```sh
call /locations '{"parent_id":1,"level":"floor","name":"Ground"}'
call /locations '{"parent_id":2,"level":"room","name":"Store"}'
call /locations '{"parent_id":3,"level":"cabinet","name":"A"}'
call /classes '{"name":"Solvent","measure":"volume"}'
call /limits '{"location_id":3,"class_id":1,"max":"50 l"}'
call /limits '{"location_id":4,"class_id":1,"max":"20 l"}'
```

**Find room** for eight cans of 5 l. They fit in the store, but not in the cabinet.

```sh
call '/suggestions?class_id=1&size=5l&count=8'
```
```json
{"suggested":[{"id":3,"level":"room","name":"Store","inside":[1,2]}],
 "ruled_out":[{"location":{"id":4,"level":"cabinet","name":"A","inside":[1,2,3]},
  "breaches":[{"location_id":4,"from":"2027-01-08T07:09:03.674501Z","until":null,"seconds":null,
   "rule":{"kind":"limit","class_id":1,"scope":"total","max":"20 l","peak":"40 l"}}]}]}
```

**Plan the delivery.** That holds 40 l of the store, so a second plan, for a drum of 5 US gallons, is refused.

```sh
call /plans '{"product":"Thinner","class_id":1,"size":"5 l","count":8,"location_id":3}'
call /plans '{"product":"Acetone","class_id":1,"size":"5 us_gal","location_id":3}'
```
```json
{"id":1}
{"error":"location 3 would break a rule from 2027-01-08T07:09:03.709614Z","code":"no_room"}
```

**Deliver the cans,** and name their plan so that they aren't counted twice. Each can gets an id.

```sh
call /deliveries '{"product":"Thinner","class_id":1,"size":"5 l","count":8,"location_id":3,"plan_id":1}'
```
```json
{"event_id":1,"at":"2027-01-08T07:09:03.720243Z","container_ids":[1,2,3,4,5,6,7,8],
 "out_of_order":[],"breaches_from":"2027-01-08T07:09:03.720243Z","breaches":[]}
```

**Overfill the store.** The drum comes anyway. It's recorded, since it's really there, and the reply warns of the breach.

```sh
call /deliveries '{"product":"Acetone","class_id":1,"size":"5 us_gal","location_id":3}'
```
```json
{"event_id":2,"at":"2027-01-08T07:09:03.746293Z","container_ids":[9],
 "out_of_order":[],"breaches_from":"2027-01-08T07:09:03.746293Z",
 "breaches":[{"location_id":3,"from":"2027-01-08T07:09:03.746293Z","until":null,"seconds":1,
  "rule":{"kind":"limit","class_id":1,"scope":"total","max":"50 l","peak":"58.92705892 l"}}]}
```

**Read the breach** once the drum has been taken away. The report says when it began and ended, and how high the total got. Its `seconds` are rounded up.

```sh
sleep 2
call /removals '{"container_ids":[9]}' > /dev/null
call /breaches
```
```json
{"items":[{"location_id":3,
  "from":"2027-01-08T07:09:03.746293Z","until":"2027-01-08T07:09:05.766570Z","seconds":3,
  "rule":{"kind":"limit","class_id":1,"scope":"total","max":"50 l","peak":"58.92705892 l"}}]}
```

When you're done, stop the server with `kill $!`.

## Running it on your own database
Give the server a database, and a token of at least 16 bytes for the first officer:

    ADMIN_TOKEN=… DATABASE_URL=postgres://user:password@localhost/rooms tmp/main

It creates or upgrades its tables as it starts. It listens on HOST and PORT, or else on 127.0.0.1:8080. Several copies can share a database, and they all go by its clock. Read "Known limits" below before you rely on it.

## Routes
Send a bearer token and JSON. Fields in brackets are optional, and times are RFC 3339. A size is a number with up to six places and a unit: `ml`, `l`, `us_fl_oz`, `us_pt`, `us_qt`, `us_gal`, `imp_fl_oz`, `imp_pt`, `imp_qt`, `imp_gal`, `g`, `kg`, `oz` or `lb`. Give a write an `Idempotency-Key` header, and it's safe to retry for a day. A GET refuses a query field that it doesn't take, with 400 and that name as `field`. A write ignores its query string.

| An officer posts to | With | |
|-|-|-|
| `/accounts` | name, role | The role is `staff` or `officer`. |
| `/accounts/:id/token` | | This returns a new token, and ends the last. Account 1 is refused, since its token is ADMIN_TOKEN. |
| `/locations` | parent_id, level, name | The level is `floor`, `room` or `cabinet`. |
| `/classes` | name, measure, [counting] | The measure is `volume` or `mass`. Whatever `counting` leaves out is taken from `{"open_percent":100,"waste_percent":100,"empty_percent":0}`. |
| `/counting-rules` | class_id, counting, [from] | A new counting rule needs all three percentages. |
| `/groups` | name, class_ids | A group has 1 to 100 classes of one measure. These first members also cover the past. |
| `/group-members` | group_id, class_ids, [from] | This replaces the members with others of the same measure. |
| `/limits` | location_id, class_id or group_id, max, [scope, from] | The scope is `total` (the default), `open` or `waste`. A null max lifts the limit. |
| `/separations` | class_id, other_class_id, level, [from] | The two may not share a `cabinet`, `room`, `floor` or `building`. A null level lifts the rule. |
| `/events/:id/void` | reason | This voids a record. For a delivery, the reply's `undone` has the ids of the other records that name its containers and aren't void, so enter those again for the corrected ones. Its `plan` is the delivery's plan as `/plans` now lists it, or null. |

| Anyone signed in posts to | With | |
|-|-|-|
| `/deliveries` | product, class_id, size, location_id, [count, at, plan_id] | A delivery brings in sealed containers. |
| `/moves` | container_ids, location_id, [at] | |
| `/openings`, `/empties`, `/waste`, `/removals` | container_ids, [at] | A removal takes the containers out of the building. |
| `/plans` | product, class_id, size, location_id, [count, from, until] | This holds the room, or gets 409 `no_room`. `DELETE /plans/:id` cancels the plan. |
| `/plans/:id/dates` | [from, until] | This replaces the plan's stay, even one that has run out, holds all that's outstanding, and replies with the plan. The stay starts now and has no end, unless you say otherwise. It gets 409 `no_room` if what's outstanding doesn't fit for all of it, and 404 if the plan was canceled or has all been delivered. |

The reply to a record has the containers' ids, and any `breaches` since `breaches_from`. That's its `at`, or 31 days ago if that's later.

That reply also has `out_of_order`. For a move or a removal, that lists those of its containers with a delivery, move or removal that's dated later and isn't void. For the other records it's empty. The record counts at its `at` anyway, so check that, and have an officer void it if it's wrong. Other wrong dates go unnoticed, unless they're refused as being in the future or before a delivery.

| Anyone signed in gets | With | |
|-|-|-|
| `/totals` | [at] | This totals each class and group at every location, in liters or kilograms, beside its limit and whether it's `over_limit`. |
| `/peaks` | [from, until] | This gives the highest of each total, and when it was first reached. `max` is the limit at that `at`. `over_limit` says whether the total was above the limit then in force at any moment of the window. |
| `/breaches` | [from, until] | This lists each past breach, with its `seconds`. Its `until` is null if it's still going on. |
| `/forecast` | | This lists the breaches to come, if all stock stays and all that's outstanding arrives, whether or not it's held. |
| `/suggestions` | class_id, size, [count, from, until] | This lists the rooms and cabinets where a delivery fits beside the stock and what plans hold, and says why the others don't. |
| `/containers/:id/suggestions` | [from, until] | This does the same for one container, to check a move before it's made. |
| `/containers` | [location_id, class_id, condition] | This lists the containers that are on site. |
| `/events`, `/containers/:id/events` | [from], for the first | These list what was recorded, and by whom. |
| `/plans` | | This lists the plans with something `outstanding`, until their stay ends. `held` is how much of that has room kept for it. It's only less after a void that found no room, and new dates ask for it again. `size` and `count` are as planned. |
| `/locations`, `/classes`, `/groups`, `/counting-rules`, `/group-members`, `/limits`, `/separations` | [location_id], for `/limits` | The last four list every change. An officer also gets `/accounts`. |

The lists in the last four rows come 100 at a time, or fewer with `limit`. Pass a reply's `next` as `after` for more, beside the same filters.

A group's limit, total, peak or broken rule has `group_id` in place of `class_id`. The last three also have `parts`, with the `class_id` and `amount` of each member that counts for more than zero, by ascending class. They're as of the row's `at`, or the first moment when the reported breach was furthest over.

## What's proved
`stet prove --thorough` proves these, for any rules, stock, plans and records that are read from the database. No proof covers the SQL that reads and saves them.
- **Room.** Goods *fit* a room or cabinet if, with them added, it and every location around it keep all of their limits and separations for the whole stay that was asked for. It's suggested exactly when they fit, and a plan is only saved if they do. So a suggested delivery never takes a class's or a group's sealed stock over a limit, or joins a class that it may not share a cabinet with.
- **Plans.** What's outstanding is what was planned less what the plan has counted as delivered, and never less than nothing. A plan that's told of a delivery counts it in full, and one that's told of its void takes all of that off again, whether or not there's room. That leaves out a plan that has *ended for good*, because it was canceled, or was closed by an old build that didn't count deliveries. After a delivery, a plan holds the lesser of what it held and what's outstanding. After a void it holds what it did, or else all that's outstanding, but only if that fits for the rest of the stay. Both amounts are shown exactly.
- **New dates.** They're only saved if all that's outstanding fits for the whole new stay, and never for a plan that's marked as complete or has ended for good. They're the dates that were asked for, never start in the past, and are the ones in the reply.
- **Breaches.** `/breaches` has every moment in its window when a rule was broken, rule by rule, and no other. Within that window, no breach is split in two or cut short. Its peak was really reached, and is the furthest that it went over. Its `seconds` are its length, rounded up. A record's reply finds the same breaches in the locations that it covers, from its `at` or 31 days ago until now.
- **Peaks.** A row of `/peaks` or `/totals` is `over_limit` exactly when its total was above the limit then in force at some moment of the window. That's exactly when a report on the same rules, stock and window has a breach of that limit.
- **Groups.** Each container adds to a group exactly what it adds to its own class, while that class is a member, and otherwise nothing. In `/totals`, `/peaks` and `/breaches`, the `parts` add up exactly to the amount beside them. A breach's parts are the members that counted for more than zero when it was first furthest over, with their amounts then. A change of members never starts in the past.
- **Containers.** Whatever order its records were entered in, a container is counted in exactly one place whenever it's on site, and nowhere otherwise. That place and its condition are the ones that the records give it. The check on a removal, emptying, opening or waste entry lets none through that's dated before the deliveries that were found for its containers. A move has no such check.
- **Sizes.** Each unit has the size that its legal definition gives. Reading, converting, counting and adding sizes rounds nothing, and a total is printed with exactly its value. Stet's own decimal reader is trusted to read a size's digits.

## What's checked as it runs
A request that would break one of these fails with 500:
- A location isn't judged unless every location around it was read too.
- The database refuses to have a container in two places at once. It refuses a location that doesn't list all those around it, a class with no counting rule for some time, and a group's members that are repeated, unknown or of another measure.
- It also refuses to edit or delete a change to a rule or to a group's members, to change a group's measure, or to move or delete a location.

## What's only tested
`stet test --thorough --scripts` tests the rest by examples, on random days against a plain model, with simulated failures, and on two real servers.

**Suggestions, plans and the forecast**
- A plan or new dates that fit are accepted.
- Suggestions and checks for room count just what other plans hold, and leave a plan out of the check on itself.
- A new plan holds all of its amount, is in `/plans` even if it comes to hold nothing, and ends when nothing is outstanding.
- The right plan is told of every delivery and void, and of the right amount. After a void, a plan that fits holds all that's outstanding.
- New dates hold all that's outstanding and change nothing else, and a refusal changes nothing.
- `/forecast` lists the right breaches, and counts all that's outstanding.

**Records and voids**
- A move is recorded whatever it breaks, and any other record is accepted if it's rightly dated.
- All four routes for removals, empties, openings and waste check the date, and find the right deliveries to check it against.
- A record counts a repeated container once, and names the unknown ones.
- A record's reply covers the right locations, and shows the right `until`, `seconds` and `out_of_order`.
- A void record stops counting, and the void's reply has the right `undone` and `plan`.

**Reports and replies**
- `/totals` and `/peaks` list the right rows, and each amount and part is the right one for its row.
- `/peaks` reads the same rules, stock and window as `/breaches`.
- A group's parts are in order, and a suggestion gives the right reasons and parts for ruling a location out.
- Replies are written correctly as JSON, and every GET refuses a query field that it doesn't take.

**Rules and accounts**
- Only an officer changes a rule or voids a record, and a new rule can't start in the past.
- A change to a rule is refused if it leaves out a percentage, or another field that it needs.
- A class has one counting rule at a time, and a group has one list of members.
- Each account has one token that works.

**The database, races and failures**
- The SQL reads the right rules, stock, plans and records, and saves the right rows, including where each container has been.
- A size, a limit, and a plan's delivered or held amount read back as they were saved.
- A move is recorded even beside many slow reports, and only once if it's sent again with its key after any single failure.
- Copies whose clocks disagree keep records in order.
- Plans, new dates and voids that race can't share the same room.

**The terms that the proofs share with the code**
- The proofs take the code's word for what's inside a location, what a period includes, and what it is to share a room.
- They also take its word for which percentage a container counts for, which sum a limit is on, whether a reply calls that a class or a group, and whether a unit is a volume or a mass.

## Known limits
- An `Idempotency-Key` lasts a day. A delivery that's sent again after that counts twice.
- No account can be closed. To shut an officer out, replace their token, and also every token that they may have issued.
- Stop the old copies of the server before an upgrade, or they would go on applying their old rules.
- A record that takes a plan's room doesn't say so. Only `/forecast` does.
- Records go by the database's clock, so setting that back can put them in the wrong order.
- Many separations slow suggestions and `/breaches`, and many changes to limits or counting rules slow `/breaches`. The next section has the figures.

## Speed
slow/late_entries.py measured these, with one server and its database on four cores. The building has 205 locations, 2,460 limits and five years of containers, each of which stays for three months.

| Containers | 100,000 | 300,000 |
|-|-|-|
| A move, even one that's years late | 0.05 s | 0.1 s |
| A suggestion | 0.1 s | 0.3 s |
| New dates for a plan | 0.02 s | 0.05 s |
| `/breaches` for the whole history | 1.5 s | 5 s |
| 150 moves at once that are years late, which all got 201 | 1.4 s | 5.4 s |
| The slowest of today's moves meanwhile | 0.7 s | 4.4 s |

- Every record's reply reads all of the stock that's on site, so it's slower if more is kept. When none of those containers was ever emptied or removed, the 150 held up today's moves for 5 s with 100,000, and 26 s with 300,000. All still got 201.
- A group's cost grows with its members. With 100,000 containers, slow/large_groups.py found that each group of 100 classes that's limited everywhere adds 0.1 s to a suggestion, 1.6 s to `/peaks` for the whole history, 1.2 s to `/breaches` with 24,000 of its own, and nothing that shows to a move. Five such groups and 300,000 containers had too many breaches for one reply, which got 507, so ask for a shorter window.
- A very late entry or a void rewrites every stay that it changes, so one that changes tens of thousands is slow. Opening fifty cans that have each been moved 1,500 times since took 7 s, and got 503 while other moves came every second. A late move changes few stays, and took 0.3 s.

The rest were measured by hand, in other buildings:
- With 1,087 locations, 30 classes and 10,800 cans, 300 separations took a suggestion from 2.5 s to 18 s. Eight at once took up to 39 s, and `/totals` got 503 `busy` meanwhile. With 205 locations, 1,600 cans and 100 separations, one took 0.2 s.
- With 300,000 containers over five years, 20 classes and 120 separations, `/breaches` took 15 s. It took 36 s once each class's counting rule had changed twice a year. Moves stayed under 0.3 s, both here and beside the 300 separations.
- With 100,000 containers over five years, 120 separations, 520 plans, and room limits that change twice a day for a year, a suggestion took 2 s at most.
- With 730 changes to each limit outside the cabinets, `/breaches` took about 19 s.
- With 1,087 locations, 65,000 limits and 4,000 deliveries, a suggestion took 3 s and a move 0.2 s.
- Moving 1,000 cans that had each been moved 1,800 times took 2.6 s.
