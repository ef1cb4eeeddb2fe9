# Reviews

## 2027-01-08, at 05fe291
**No bug found.** The gaps below could hurt a user, so they're for the owner to decide.

### What was tried
All of it ran against the built server, on Postgres.
- 6,000 random steps against a separate model with exact fractions: rules and groups that change on future days, records, plans, new dates, voids, both kinds of suggestion and the forecast. Every answer agreed.
- Odd sizes, names, times, query strings and bodies, and 1,000 unknown containers. Strangers and staff on the officer's routes. A key sent again, for another plan, by another account, and after a void or a cancellation.
- On two copies, up to 150 callers at once for one plan, one can or one key, and 30 plans racing for the same dates, of which one won.
- Killing a copy four times during 300 retried deliveries, with the database in an odd time zone. Each was recorded once.
- Size. With 1,087 locations, 65,000 limits and 4,000 deliveries, a suggestion took 3 s and a move 0.2 s. Moving 1,000 cans that had each been moved 1,800 times took 2.6 s.

### Gaps for the owner to decide, worst first
Each was seen. Solvent is limited to 50 l in cabinet A, and the plan is for 8 of 5 l there.

1. **A void can lose a plan's room for good, with no warning.** NOTES.md allows it, but its rule 2 says that room stays held for what's still to come. Should the void's reply say so, or new dates bring the amount back?
   - *The delivery is late.* The plan's stay runs out. Four cans come, naming it, and are entered in the wrong cabinet. The officer voids that, and they're entered again. The plan has now counted them twice, so new dates get 404, although 20 l has yet to come.
   - *Another class is over its limit.* All 8 cans are entered by mistake, and voided while the building has too much Paint. The void gets 204, and A is empty. Once the Paint has gone, the plan still isn't in `/plans`, new dates get 404, and another plan gets all 50 l of A.
   - *The order of voids matters.* Deliveries of 40 l and 20 l to another cabinet name the plan, and a second plan takes 40 l of A. Void one, cancel the second plan, and void the other. If the 20 l is voided first, the plan comes back with 40 l. If the 40 l is, it never comes back.
2. **A move with the wrong year erases a breach.** Deliver 2 of 30 l to A, and `/breaches` has it. Move them elsewhere, dated a year earlier: 201, and `/breaches` is empty. `/peaks` also has 60 l on site for the year before they came. The owner chose to keep such moves, but any member of staff can do this, while only an officer can void. Should the reply warn of it?
3. **An `Idempotency-Key` only lasts a day.** README.md says that a write with one is safe to retry, and gives no limit. With its saved key aged by 25 hours, a repeated delivery got 201 and made a second container. A scanner that loses its reply on Friday and retries on Monday would count the goods twice. The day is the server library's.
4. **A slow clock can put a can in the wrong place.** Move two drums to the room with no `at`. Then move them to A from a scanner that's a minute slow. That gets 201, but `/containers` has them in the room, and A's real breach isn't shown as going on. NOTES.md says that events count by their `at`.
5. **A plan that has lost its room can't give any back by ending sooner.** The plan is from day 1 until day 10, and 15 l of other Solvent comes to A. Day 1 until day 5 gets 409 `no_room`, so it goes on holding days 5 to 10. This is the open question in NOTES.md.

## 2027-01-08, a second review, at 4ab995b
**No bug found.** This one looked where the first didn't, and has eight more gaps for the owner.

### What was tried
All of it ran against the built server, on Postgres.
- Cutting the database's connections 23 times during 500 retried deliveries for one plan. Each was recorded, and taken off the plan, once. A dump and a restore then kept the answers and a saved key.
- Upgrading a database that the build at cb81df7 had filled. Its records, plans, keys and early removal all behaved as NOTES.md says.
- Paging through 260 events with tied times, and with another list's or copy's `next`. A replaced token on the other copy. A leap second, parts of a microsecond, and rules that start in the last moment of 9999.
- Callers who share no can: 60 moves, 40 plans or 50 new dates at once, and moves of 1,000 cans beside a stream of small ones. All were accepted, and so were 12 moves of 1,000 cans at once. Of 30 such moves, four got 503.
- Five years of 100,000 containers, with 120 separations, 520 plans, and room limits that change twice a day for a year. A suggestion took 2 s at most. Gap 8 has the slower cases.
- Opening planned cans that count double once they're open. They overfill the cabinet, as the owner has accepted, and the reply says so.

### Gaps for the owner to decide, worst first
Each was seen. A and B are cabinets.

1. **Correcting a delivery erases what its cans did since, with no warning.** Eight cans of 5 l come to A, are entered as nine, and the eight are moved to B, which may hold 20 l. The officer voids the delivery, and it's entered again as eight, with the same `at`. B's real breach has now left `/breaches`, and `/containers` has the cans in A, under new ids. `/events` still shows the move, and not as void. NOTES.md says that those containers never existed. Should the void name the later records that it undoes?
2. **Changing one percentage resets the other two.** Open Solvent counts 200 percent, and A is over its 50 l with 3 open and 5 sealed cans of 5 l. Post a `counting` of just `{"empty_percent":10}`: 201, open cans count 100 percent again, and the breach ends. The reply does show all three. A limit's `max` has to be sent, so should these?
3. **`/peaks` can make a total that's over its limit look safe.** Deliver 60 l to A under a limit of 100 l, and then lower that to 50 l. `/peaks` shows "60 l" beside a `max` of "100 l". If the stock was entered before any limit, as on a first day, `max` is null. It's the limit from when the peak was first reached, which neither README.md nor NOTES.md says.
4. **Two kinds of opening get 201 and count for nothing.** Open a 30 l drum of waste in A, which may have 10 l open: no breach, since waste is never counted as open. Open a can that was recorded as removed: it stays uncounted, and the reply doesn't say that it's off site, so a mistaken removal goes unnoticed.
5. **A record that takes a plan's room doesn't say so.** A may hold 50 l, and 40 l is planned there. Another 20 l delivered to A gets `"breaches": []`. Only someone who asks for `/forecast` learns of the clash.
6. **Replacing an officer's token may not shut them out.** An officer posts to another person's `/accounts/:id/token`, and keeps the token. It works after their own is replaced, and `/events` gives their records the other person's id. No route shows who issued a token, or closes an account.
7. **A complete plan can't be canceled, but can come back.** Enter all of its delivery by mistake. The order is then called off, and `DELETE /plans/:id` gets 404, as if the plan were gone. Once the officer voids the delivery, the plan holds its 40 l again, with no end.
8. **Separations and counting rules cost time that README.md doesn't mention.**
   - With 1,087 locations, 30 classes and 10,800 cans, 300 separations took a suggestion from 2.5 s to 18 s. Eight at once took up to 39 s, and `/totals` got 503 `busy` meanwhile. With 205 locations, 1,600 cans and 100 separations, one took 0.2 s.
   - With 300,000 containers over five years, 20 classes and 120 separations, `/breaches` took 15 s. It took 36 s once each class's counting rule had changed twice a year. Moves stayed under 0.3 s in both buildings.
