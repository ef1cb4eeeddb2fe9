# Notes

## Rules that must always hold
1. A location that's suggested, or held for a plan, is within every class's and group's limit of its cabinet, room, floor and building for the whole stay, and puts nothing beside a class that it must be kept from.
2. Room stays held for whatever part of a plan is still to come, except where a void couldn't give it back, and then the plan shows it. The same room is never promised twice. A void delivery never counts against its plan, whatever the order of the voids.
3. Container sizes are converted exactly before they're added. Nothing is ever rounded.
4. A move of known containers that has really happened is always recorded, once, and even when it breaks a limit. A container that any record lists twice counts once, and is listed once in the reply and the log.
5. Every time that a limit was exceeded is reported, with how long it lasted, however brief it was. A row of `/peaks` is `over_limit` exactly when `/breaches` has a breach of that limit in the same window.
6. A container that's on site is counted in exactly one place at a time, and at every level above that place.
7. Only a safety officer changes the rules, which include a group's members, and changing one never rewrites the past.
8. A group's amount counts everything in its member classes exactly once, and nothing else. Its `parts` add up exactly to the `amount` or `peak` beside them.
9. New dates hold all that's outstanding and change nothing else about a plan, and the deliveries that named it still belong to it. If they're refused, the plan is exactly as it was.

## Other rules that a user would notice

### Locations, classes and groups
- Locations, classes and groups can't be renamed, moved or deleted. Their names are unique whatever their case, a location's within its parent. A group may have a class's name.
- A size or a limit that isn't in the measure of its class or group is refused.
- A group's classes are counted after repeats are dropped. A class may be in several groups, and keeps its own counting rule, limits and separations.
- A size or a limit is at most 1,000,000 of its unit, a percentage at most 1,000, and a request has at most 1,000 containers, counting repeats.

### The officer's rules
- A total that equals its limit is allowed. What leaves at noon is never added to what arrives at noon.
- A class may go where it has no limit. To keep it out of a location, the officer sets a limit of 0.
- A limit that names both a class and a group gets 400 on `group_id`, and one that names neither gets 400 on `class_id`. A null names nothing.
- Limits on what's open and on waste take containers at their full size. The counting rule only applies to the total.
- Classes that may not share a cabinet may not both stand loose in one room or corridor either. Empties needn't be kept apart, but waste must.
- A new rule starts now or later, and lasts until the next change to it. Of two that start together, the one entered last wins. A class's first counting rule also covers the past. It's listed as from 1970, and so are a group's first members.
- A change of members is accepted even if it starts a breach or takes a plan's room. The plan stays, and `/forecast` shows the clash.

### Records and voids
- Records can be entered late, back to 1970, and in any order. They count by their `at`, and then by the order of entry. One that's dated up to five minutes ahead is taken as now, and one further ahead is refused, with an error that says to leave out `at`.
- A record with unknown containers is refused whole, and its error names them.
- Containers can be recorded directly on a floor or in the building.
- Moving a removed container brings it back. A move that's dated before its delivery counts, and the delivery doesn't undo it.
- A removal, emptying, opening or waste entry that's dated before the delivery of any of its containers gets 400 on `at`, which gives the one that came last, and when. One at that very time is accepted.
- Opening waste leaves it waste. An empty that's opened or made waste counts again, as if it had been refilled. A removed container that's opened stays off site, and is open if it comes back.
- A record's reply lists breaches whatever caused them, and cuts them to its window as a report does. It covers the places where its containers have been since its `at`, however long ago, and those around them.
- A reply's `breaches` and `out_of_order` are worked out once the record is saved, and again for a retry, so they may show what someone else has done since. A void that's retried with its key gets its first reply.
- A void needs a `reason` of 1 to 1,000 characters. The containers of a void delivery never existed, so they're unknown to later records. The records in its `undone` aren't void, and still count for their other containers.

### Suggestions and plans
- A suggestion supposes that all of today's stock stays, even if it came under a plan with an end.
- A plan is checked and counted as sealed, even if its cans would count for more once they're open. It holds room even if it's late.
- A plan's `outstanding` is its planned amount, less that of the deliveries that name it and aren't void, whatever their size and wherever they're put. Its `held` follows that:
  - After a delivery, `held` is the lesser of what it was and `outstanding`.
  - After a void, it's all that's outstanding if that passes a new plan's check for the rest of the stay. If it doesn't, or the stay is over, `held` is unchanged, and the void still succeeds.
  - Room that comes free isn't given to a plan that's short of it, until it gets new dates or another void. A plan that holds nothing keeps no other class away.
- A plan is complete when nothing is outstanding, so a short delivery leaves it waiting until it's canceled or its stay is over. It can still be canceled once its stay is over. A void brings back a complete plan, but not a canceled one. A delivery is recorded even if it brings too much, or its plan has ended.
- New dates have to pass a new plan's check, with the plan's old stay left out, even if they only shorten it.

### Reports
- Stock counts aren't entered. "The peaks between counts" are worked out from the records, between any two moments.
- A breach is cut to the report's window. One that outlasts a change to its rule, or to its group's members, is reported once. Its `max`, `peak` and `parts` are from when it was first furthest over in that window.
- A location's totals and peaks list its classes and then its groups, each by id. So do its broken limits that start together.
- Totals and peaks leave out a zero that has no limit, and a group's zero has an empty `parts`.
- `/containers?location_id=` lists only what's directly in that location.
- Reports take turns, so that they can't hold up a move. Each copy works on four requests for `/breaches` or `/peaks` at a time, and four for totals, forecasts or suggestions. One that has waited 25 s gets 503 `busy`.
