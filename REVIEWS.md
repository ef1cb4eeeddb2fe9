# Reviews

## 2027-01-08, at 05fe291
**No bug found.** The gaps below could hurt a user, so they're for the owner to decide.

### What was tried
All of it ran against the built server, on Postgres.
- 6,000 random steps against a separate model with exact fractions: rules and groups that change on future days, records, plans, new dates, voids, both kinds of suggestion and the forecast. Every answer agreed.
- Odd sizes, names, times, query strings and bodies, and 1,000 unknown containers. Strangers and staff on the officer's routes. A key sent again, for another plan, by another account, and after a void or a cancellation.
- On two copies, up to 150 callers at once for one plan, one can or one key, and 30 plans racing for the same dates, of which one won.
- Killing a copy four times during 300 retried deliveries, with the database in an odd time zone. Each was recorded once.
- Size. With 1,087 locations, 65,000 limits and 4,000 deliveries, a suggestion took 3 s and a move 0.2 s. Moving 1,000 cans that had each been moved 1,800 times took 2.6 s.

### Gaps for the owner to decide, worst first
Each was seen. Solvent is limited to 50 l in cabinet A, and the plan is for 8 of 5 l there.

1. **A void can lose a plan's room for good, with no warning.** NOTES.md allows it, but its rule 2 says that room stays held for what's still to come. Should the void's reply say so, or new dates bring the amount back?
   - *The delivery is late.* The plan's stay runs out. Four cans come, naming it, and are entered in the wrong cabinet. The officer voids that, and they're entered again. The plan has now counted them twice, so new dates get 404, although 20 l has yet to come.
   - *Another class is over its limit.* All 8 cans are entered by mistake, and voided while the building has too much Paint. The void gets 204, and A is empty. Once the Paint has gone, the plan still isn't in `/plans`, new dates get 404, and another plan gets all 50 l of A.
   - *The order of voids matters.* Deliveries of 40 l and 20 l to another cabinet name the plan, and a second plan takes 40 l of A. Void one, cancel the second plan, and void the other. If the 20 l is voided first, the plan comes back with 40 l. If the 40 l is, it never comes back.
2. **A move with the wrong year erases a breach.** Deliver 2 of 30 l to A, and `/breaches` has it. Move them elsewhere, dated a year earlier: 201, and `/breaches` is empty. `/peaks` also has 60 l on site for the year before they came. The owner chose to keep such moves, but any member of staff can do this, while only an officer can void. Should the reply warn of it?
3. **An `Idempotency-Key` only lasts a day.** README.md says that a write with one is safe to retry, and gives no limit. With its saved key aged by 25 hours, a repeated delivery got 201 and made a second container. A scanner that loses its reply on Friday and retries on Monday would count the goods twice. The day is the server library's.
4. **A slow clock can put a can in the wrong place.** Move two drums to the room with no `at`. Then move them to A from a scanner that's a minute slow. That gets 201, but `/containers` has them in the room, and A's real breach isn't shown as going on. NOTES.md says that events count by their `at`.
5. **A plan that has lost its room can't give any back by ending sooner.** The plan is from day 1 until day 10, and 15 l of other Solvent comes to A. Day 1 until day 5 gets 409 `no_room`, so it goes on holding days 5 to 10. This is the open question in NOTES.md.
