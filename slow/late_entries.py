#!/usr/bin/env python3
"""Times today's moves while 150 entries that are years late are sent at once, for README.md.

    stet build
    DATA=$(mktemp -d) PORT=8080 PROGRAM=$PWD/tmp/main kit/bin/with-database slow/late_entries.py 100000
"""
import os
import sys
import time
from collections import Counter
from concurrent.futures import ThreadPoolExecutor
from pathlib import Path

sys.path.append(str(Path(__file__).resolve().parent.parent / "test"))
from harness import add_old_building, servers, show, timed


def main(count):
    os.chdir(os.environ["DATA"])
    with servers(1):
        cabinets, _ = add_old_building(count)

        years_ago = time.strftime("%Y-%m-%dT%H:%M:%SZ", time.gmtime(time.time() - 1815 * 86400))
        late = [dict(container_ids=[n], location_id=cabinets[n], at=years_ago) for n in range(1, 152)]
        today = dict(container_ids=[count], location_id=cabinets[0])
        goods = dict(product="Paint", class_id=1, size="5 l", count=1000, location_id=cabinets[0])
        show("a move", "/moves", today)
        show("a move that's years late", "/moves", late.pop())
        show("a suggestion", "/suggestions?class_id=1&size=5l")
        show("all breaches", "/breaches")
        plan = show("a plan", "/plans", goods)
        show("its new dates", f"/plans/{plan['id']}/dates", {})
        delivery = show("its delivery", "/deliveries", {**goods, "plan_id": plan["id"]})
        show("voiding that", f"/events/{delivery['event_id']}/void", {"reason": "a mistake"})

        with ThreadPoolExecutor(len(late)) as pool:
            entries = [pool.submit(timed, "/moves", body) for body in late]
            moves = []
            while not all(entry.done() for entry in entries):
                moves.append(timed("/moves", today))
        results = {"late entries": [entry.result() for entry in entries], "today's moves": moves}
        for what, replies in results.items():
            statuses = Counter(status for _, status, _ in replies)
            print(f"{what}: {dict(statuses)}, the slowest in {max(reply[0] for reply in replies):.2f} s")
        assert all(status == 201 for replies in results.values() for _, status, _ in replies)


if __name__ == "__main__":
    main(int(sys.argv[1]))
