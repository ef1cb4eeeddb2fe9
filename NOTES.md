# Notes

## Open questions for the owner
- **What are the "own rules" of open containers and waste?** Fire codes differ, so the officer enters them: for each class, the percentage of its size that an open, waste or empty container counts for, and for each location, separate limits on what's open and on waste. Until then, open and waste containers count in full, and empties not at all.
- **Are stock counts entered?** SPEC.md doesn't list them among what staff record, so they aren't. "The peaks between counts" are worked out from the records, between any two moments.
- **When will today's stock be gone?** Nobody can know, so a suggestion supposes that it all stays, even if it came under a plan with an end. That may miss room that will be free, but never counts on room that won't be.
- **Does another class's breach rule a location out?** Yes. A location is only suggested if every rule of its cabinet, room, floor and building holds, whatever the class.
- **May a class go where it has no limit?** Yes. To keep a class out of a location, the officer sets a limit of 0.

## Rules that must always hold
1. A location that's suggested, or held for a plan, is within the limits of its cabinet, room, floor and building for the whole stay, and puts nothing beside a class that it must be kept from.
2. The same room is never promised to two planned deliveries.
3. Container sizes are converted exactly before they're added. Nothing is ever rounded.
4. A move that has really happened is always recorded, once, even when it breaks a limit.
5. Every time that a limit was exceeded is reported, with how long it lasted, however brief it was.
6. A container is counted in one place at a time, and at every level above that place.
7. Only a safety officer changes the rules, and changing one never rewrites the past.
