#!/usr/bin/env python3
"""Times today's moves while 150 entries that are years late are sent at once, for README.md.

    stet build
    DATA=$(mktemp -d) PORT=8080 PROGRAM=$PWD/tmp/main kit/bin/with-database slow/late_entries.py 100000
"""
import os
import sys
import time
from collections import Counter
from concurrent.futures import ThreadPoolExecutor
from contextlib import ExitStack
from pathlib import Path

sys.path.append(str(Path(__file__).resolve().parent.parent / "test"))
from busy_building import PORTS, add_inside, post, send, sql, start


def add_five_years(count, cabinets):
    """Each can comes alone, and is moved, opened, emptied and removed over the next three months."""
    sql(f"""
        insert into limit_change (location_id, class_id, scope, most, starts_at, set_by)
        select location.id, class.id, scope, '1000000 l', now() - interval '5 years', 1
        from location, class, unnest(array['total', 'open', 'waste']) scope;
        insert into container (product, class_id, size)
        select 'Paint', n % 4 + 1, n % 7 + 1 || ' l' from generate_series(1, {count}) n;

        create temporary table step as select * from (
          select id * 5 + n as id, id as container_id, action, condition,
            now() - interval '1825 days' * (1 - id / {count}.0) + days * interval '1 day' as at,
            (array{cabinets})[(id / 4 + least(n, 1) * 37) % {len(cabinets)} + 1] as location_id
          from container, (values
            (0, 'delivered', 'sealed', 0), (1, 'moved', 'sealed', 20), (2, 'opened', 'open', 40),
            (3, 'emptied', 'empty', 60), (4, 'removed', null, 90)) life (n, action, condition, days)
        ) all_steps where at <= now();
        insert into event (id, action, at, location_id, recorded_by)
        select id, action, at, case when condition = 'sealed' then location_id end, 1 from step;
        select setval('event_id_seq', (select max(id) from event));
        insert into event_container select id, container_id from step;
        alter table stay disable trigger user;
        insert into stay select * from (
          select container_id, location_id, condition, at, lead(at) over (partition by container_id order by at)
          from step
        ) stays where condition is not null;
        alter table stay enable trigger user;
        analyze event, event_container, container, stay, limit_change""")


def timed(path, body=None):
    began = time.monotonic()
    status, reply = send(path, body)
    return time.monotonic() - began, status, reply


def show(what, path, body=None):
    seconds, status, reply = timed(path, body)
    print(f"{what}: {seconds:.2f} s")
    assert status < 300, (path, status, reply)
    return reply


def main(count):
    os.chdir(os.environ["DATA"])
    del PORTS[1:]
    with ExitStack() as cleanup:
        start(PORTS[0], cleanup)
        cabinets = add_inside(add_inside(add_inside([1], "floor", 4), "room", 10), "cabinet", 4)
        for n in range(4):
            post("/classes", name=f"Class {n}", measure="volume")
        add_five_years(count, cabinets)

        years_ago = time.strftime("%Y-%m-%dT%H:%M:%SZ", time.gmtime(time.time() - 1815 * 86400))
        late = [dict(container_ids=[n], location_id=cabinets[n], at=years_ago) for n in range(1, 152)]
        today = dict(container_ids=[count], location_id=cabinets[0])
        goods = dict(product="Paint", class_id=1, size="5 l", count=1000, location_id=cabinets[0])
        show("a move", "/moves", today)
        show("a move that's years late", "/moves", late.pop())
        show("a suggestion", "/suggestions?class_id=1&size=5l")
        show("all breaches", "/breaches")
        plan = show("a plan", "/plans", goods)
        show("its new dates", f"/plans/{plan['id']}/dates", {})
        delivery = show("its delivery", "/deliveries", {**goods, "plan_id": plan["id"]})
        show("voiding that", f"/events/{delivery['event_id']}/void", {"reason": "a mistake"})

        with ThreadPoolExecutor(len(late)) as pool:
            entries = [pool.submit(timed, "/moves", body) for body in late]
            moves = []
            while not all(entry.done() for entry in entries):
                moves.append(timed("/moves", today))
        results = {"late entries": [entry.result() for entry in entries], "today's moves": moves}
        for what, replies in results.items():
            statuses = Counter(status for _, status, _ in replies)
            print(f"{what}: {dict(statuses)}, the slowest in {max(reply[0] for reply in replies):.2f} s")
        assert all(status == 201 for replies in results.values() for _, status, _ in replies)


if __name__ == "__main__":
    main(int(sys.argv[1]))
