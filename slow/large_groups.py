#!/usr/bin/env python3
"""Times the reports beside groups of 100 classes that have often been over their limits, for README.md.

    stet build
    DATA=$(mktemp -d) PORT=8080 PROGRAM=$PWD/tmp/main kit/bin/with-database slow/large_groups.py 100000
"""
import os
import sys
from pathlib import Path

sys.path.append(str(Path(__file__).resolve().parent.parent / "test"))
from harness import add_class, add_old_building, post, servers, show, sql


def add_group(name, classes, cabinet_limit):
    """It's limited everywhere, and one of its classes has been left out every other month."""
    group = post("/groups", name=name, class_ids=classes)["id"]
    sql(f"""
        insert into limit_change (location_id, group_id, scope, most, starts_at, set_by)
        select id, {group}, 'total', case level when 'cabinet' then '{cabinet_limit}' else '1000000 l' end,
          now() - interval '5 years', 1
        from location;
        insert into member_change (group_id, class_ids, starts_at, set_by)
        select {group}, array_remove(array{classes}, n * (n % 2)), now() - n * interval '1 month', 1
        from generate_series(0, 59) n""")


def time_requests(container, cabinet):
    show("  a move", "/moves", dict(container_ids=[container], location_id=cabinet))
    show("  a suggestion", "/suggestions?class_id=1&size=5l")
    for path in ["/totals", "/forecast", "/peaks", "/breaches"]:
        print(f"    with {len(show('  ' + path, path)['items'])} items")


def main(count):
    os.chdir(os.environ["DATA"])
    with servers(1):
        cabinets, classes = add_old_building(count)
        classes += [add_class(f"Class {n}") for n in range(4, 100)]
        sql("update container set class_id = id % 101 % 100 + 1; analyze container")

        print("no groups")
        time_requests(count, cabinets[0])

        # A cabinet holds about this much: 60 days of cans, at 4 l each.
        usual = count * 60 * 4 // 1825 // len(cabinets)
        for groups in range(1, 6):
            add_group(f"Group {groups}", classes, f"{usual} l")
            if groups in (1, 5):
                print(f"groups: {groups}")
                time_requests(count, cabinets[0])


if __name__ == "__main__":
    main(int(sys.argv[1]))
