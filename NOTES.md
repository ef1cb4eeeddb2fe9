# Notes

## Open questions for the owner
None.

## Rules that must always hold
1. A location that's suggested, or held for a plan, is within every class's and group's limit of its cabinet, room, floor and building for the whole stay, and puts nothing beside a class that it must be kept from.
2. Room stays held for whatever part of a plan is still to come, except where a void couldn't give it back, and then the plan shows it. The same room is never promised twice.
3. Container sizes are converted exactly before they're added. Nothing is ever rounded.
4. A move of known containers that has really happened is always recorded, once, however often they were scanned, and even when it breaks a limit.
5. Every time that a limit was exceeded is reported, with how long it lasted, however brief it was.
6. A container that's on site is counted in exactly one place at a time, and at every level above that place.
7. Only a safety officer changes the rules, which include a group's members, and changing one never rewrites the past.
8. A group's amount counts everything in its member classes exactly once, and nothing else. Its `parts` add up exactly to the `amount` or `peak` beside them.
9. New dates hold all that's outstanding and change nothing else about a plan, and the deliveries that named it still belong to it. If they're refused, the plan is exactly as it was.
10. A void delivery never counts against its plan, whatever the order of the voids.
11. A row of `/peaks` is `over_limit` exactly when `/breaches` has a breach of that limit in the same window.

## Other rules that a user would notice
- A total that equals its limit is allowed. What leaves at noon is never added to what arrives at noon.
- A class is measured by volume or by mass, and a size in the other measure is refused.
- The officer enters the "own rules" of open containers and waste: for each class, the percentage of its size that an open, waste or empty container counts for, and for each location, separate limits on what's open and on waste. Until then, open and waste containers count in full, and empties not at all.
- Limits on what's open and on waste take containers at their full size. The counting rule only applies to the total.
- A class may go where it has no limit. To keep it out of a location, the officer sets a limit of 0.
- Classes that may not share a cabinet may not both stand loose in one room or corridor either. Empties needn't be kept apart, but waste must.
- A new rule starts now or later, and lasts until the next change to it. Of two that start together, the one entered last wins. A class's first counting rule also covers the past, and so do a group's first members. Both are listed as from 1970.
- A group has 1 to 100 classes, counted after repeats are dropped. They're of one measure, which never changes. A class may be in several groups, and keeps its own counting rule, limits and separations.
- A limit is on a class or a group. One that names both gets 400 on `group_id`, and one that names neither gets 400 on `class_id`. A null counts as left out.
- A change of members is accepted even if it starts a breach or takes a plan's room. The plan stays, and `/forecast` shows the clash.
- A location's totals and peaks list its classes and then its groups, each by id. So do its broken limits that start together.
- A group's total of zero has an empty `parts`. A breach that's cut to a window has the parts from when it was first furthest over in that window.
- Stock counts aren't entered. "The peaks between counts" are worked out from the records, between any two moments.
- Events can be entered late, back to 1970, and in any order. They count by their `at`, and then by the order of entry. One that's dated up to five minutes ahead is taken as now, and one further ahead is refused, with an error that says to leave out `at`.
- A container that a record lists twice counts once, and is listed once in the reply and the log. A record with unknown containers is refused whole, and its error names them. Those of a void delivery are unknown.
- Containers can be recorded directly on a floor or in the building, but are only suggested or planned for rooms and cabinets.
- Moving a removed container brings it back. A move that's dated before its delivery counts, and the delivery doesn't undo it.
- A removal, emptying, opening or waste entry that's dated before the delivery of any of its containers gets 400 on `at`, which gives the one that came last, and when. One at that very time is accepted. An earlier one that's already saved counts until it's voided.
- Opening waste leaves it waste. An empty that's opened or made waste counts again, as if it had been refilled.
- A record's reply lists all breaches from its `breaches_from` on, whatever caused them, and cuts them to that window as a report does. It covers the places where its containers have been since its `at`, however long ago, and those around them.
- A move or a removal that's `out_of_order` still counts at its `at`. Like `breaches`, that list is worked out once the record is saved, and again for a retry, so it may name a container that someone else has moved since.
- A void event stays in the log, but leaves every report. Voiding a delivery means that its containers never existed. The records in its `undone` aren't void, and still count for their other containers. A void that's retried with its key gets its first reply.
- A suggestion supposes that all of today's stock stays, even if it came under a plan with an end.
- A location is only suggested if every rule of its cabinet, room, floor and building holds, whatever the class.
- A plan is checked and counted as sealed, even if its cans would count for more once they're open. It holds room even if it's late.
- A plan's `outstanding` is its planned amount, less that of the deliveries that name it and aren't void, whatever their size and wherever they're put. It ends when nothing is outstanding, so a short delivery leaves it waiting until it's canceled or its stay is over. A delivery is recorded even if it brings too much, or its plan has ended.
- After a delivery, `held` is the lesser of what it was and `outstanding`.
- After its delivery is voided, a plan holds all that's outstanding if that passes a new plan's check for the rest of its stay. If it doesn't, or the stay is over, `held` is unchanged. The void succeeds either way, and brings back a complete plan, but not a canceled one.
- Room that comes free isn't given to a plan that's short of it, until it gets new dates or another void. A plan that holds nothing keeps no other class away.
- New dates have to pass a new plan's check, for what's outstanding and with the plan's old stay left out. That goes for the whole new stay, even a shorter one.
- A plan that ended before plans had an `outstanding` stays ended. What a void didn't give back before they had a `held` still counts as delivered.
- A breach is cut to the report's window, and its `seconds` are rounded up. One that outlasts a change to its rule, or to its group's members, is reported once, with the `max` and `peak` from when it was furthest over.
- Totals and peaks leave out a zero that has no limit. `/containers?location_id=` lists only what's directly in that location.
- Reports take turns, so that they can't hold up a move. Each copy works on four requests for `/breaches` or `/peaks` at a time, and four for totals, forecasts or suggestions. One that has waited 25 s gets 503 `busy`.
- A size or a limit is at most 1,000,000 of its unit, a percentage at most 1,000, and a request has at most 1,000 containers, counting repeats.
- Locations, classes and groups can't be renamed, moved or deleted. Their names are unique whatever their case, a location's within its parent. A group may have a class's name.
