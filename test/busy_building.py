#!/usr/bin/env python3
"""Runs two copies of the built server on one database, with a large building and many callers."""
import random
from fractions import Fraction

from harness import add_building, add_class, at_once, get, liters, post, send, servers, sql, void

LITERS_PER = {"l": Fraction(1), "us_fl_oz": Fraction("3.785411784") / 128, "imp_gal": Fraction("4.54609")}

# ## Helpers


def count_deadlocks():
    return int(sql("select deadlocks from pg_stat_database where datname = current_database()"))


def no_deadlocks_since(count):
    """A deadlock is retried, but it holds everyone up for a second, and some may then be refused."""
    assert count_deadlocks() == count, "two requests locked rows in different orders"


def building_total(class_id):
    for total in get("/totals")["items"]:
        if (total["location_id"], total["class_id"], total["scope"]) == (1, class_id, "total"):
            return liters(total["amount"])


def planned(class_id, amount):
    plans = [plan for plan in get("/plans")["items"] if plan["class_id"] == class_id]
    return sum(liters(plan[amount]) for plan in plans)


def outstanding(class_id):
    """For plans that hold all of it."""
    assert planned(class_id, "held") == planned(class_id, "outstanding")
    return planned(class_id, "outstanding")


def well_used_trolley(class_id, cabinets):
    """Fifty cans, moved twice a day for two years. Sending each move would take minutes."""
    goods = dict(product="Paint", class_id=class_id, size="1 l", count=50)
    delivery = post("/deliveries", **goods, location_id=cabinets[0], at="2020-01-01T00:00:00Z")
    first, ids = delivery["event_id"], delivery["container_ids"]
    history = f"""
        insert into event (action, at, location_id, recorded_by)
        select 'moved', timestamptz '2020-01-01Z' + n * interval '12h', (array{cabinets[:2]})[n % 2 + 1], 1
        from generate_series(1, 1500) n;
        insert into event_container select id, unnest(array{ids}) from event where id > {first};
        alter table stay disable trigger user;
        delete from stay where container_id = any(array{ids});
        insert into stay
        select unnest(array{ids}), location_id, 'sealed', at, lead(at) over (order by at)
        from event where id >= {first};
        alter table stay enable trigger user;
        analyze event, event_container, stay"""
    sql(history)
    return delivery


# ## Checks


def mixed_units_add_up_exactly(class_id, cabinets):
    draw = random.Random(1)
    loads = [
        (f"{draw.randint(1, 20)}.{draw.randrange(10**6):06}", draw.choice(list(LITERS_PER)), cabinet)
        for cabinet in cabinets * 2
    ]

    def deliver(load):
        value, unit, cabinet = load
        goods = dict(product="Paint", class_id=class_id, size=f"{value} {unit}", count=10)
        return post("/deliveries", **goods, location_id=cabinet)["container_ids"][0]

    containers = at_once(deliver, loads)
    assert building_total(class_id) == sum(10 * Fraction(value) * LITERS_PER[unit] for value, unit, _ in loads)
    return containers


def racing_moves_are_all_recorded(container, cabinets):
    at_once(lambda cabinet: post("/moves", container_ids=[container], location_id=cabinet), cabinets)
    assert len(get(f"/containers/{container}/events")["items"]) == len(cabinets) + 1


def racing_returns_are_all_recorded(class_id, containers, cabinets):
    """A removed container has no stay to lock, so only a retry keeps its new ones from overlapping."""
    total = building_total(class_id)
    post("/removals", container_ids=containers)
    for container in containers:
        at_once(lambda cabinet: post("/moves", container_ids=[container], location_id=cabinet), cabinets)
        assert len(get(f"/containers/{container}/events")["items"]) == len(cabinets) + 2
    assert building_total(class_id) == total


def racing_plans_never_share_room(class_id, cabinets):
    post("/limits", location_id=1, class_id=class_id, max="50 l")
    goods = dict(product="Thinner", class_id=class_id, size="10 l")
    statuses = at_once(lambda cabinet: send("/plans", {**goods, "location_id": cabinet})[0], cabinets)
    assert sorted(statuses) == [201] * 5 + [409] * (len(cabinets) - 5), statuses


def the_largest_requests_work(class_id, cabinets):
    goods = dict(product="é" * 100, class_id=class_id, size="1000000 imp_gal", count=1000)
    ids = post("/deliveries", **goods, location_id=cabinets[0], at="1970-01-01T00:00:00Z")["container_ids"]
    assert len(post("/moves", container_ids=ids, location_id=cabinets[1])["breaches"]) == 3
    assert post("/moves", container_ids=ids, location_id=cabinets[0], at="1970-01-01T00:00:00Z")["out_of_order"] == ids
    post("/counting-rules", class_id=class_id, counting=dict(open_percent=1000, waste_percent=100, empty_percent=0))
    post("/openings", container_ids=ids)
    assert building_total(class_id) == 10**10 * LITERS_PER["imp_gal"]

    end = "9999-12-31T23:59:59.999999Z"
    assert get(f"/suggestions?class_id={class_id}&size=1000000imp_gal&count=1000&until={end}")["suggested"] == []
    assert get(f"/containers/{ids[0]}/suggestions")["suggested"] == []
    assert send("/plans", {**goods, "location_id": cabinets[-1], "until": end})[0] == 409
    for path in ["/breaches", "/peaks", "/forecast", f"/totals?at={end}"]:
        assert get(path)["items"]
    for path in ["/waste", "/empties", "/removals"]:
        post(path, container_ids=ids)
    assert get("/forecast")["items"] == []


def racing_voids_and_plans_never_share_room(class_id, cabinet, elsewhere):
    post("/limits", location_id=cabinet, class_id=class_id, max="20 l")
    goods = dict(product="Thinner", class_id=class_id, size="1 l")
    plan = post("/plans", **goods, count=20, location_id=cabinet)["id"]
    parts = at_once(lambda _: post("/deliveries", **goods, location_id=elsewhere, plan_id=plan), range(16))
    assert outstanding(class_id) == 4

    def ask_for_a_liter(n):
        if n % 2:
            return void(parts[n // 2]["event_id"])
        status = send("/plans", {**goods, "location_id": cabinet})[0]
        assert status in (201, 409)
        return status

    new_plans = at_once(ask_for_a_liter, range(32)).count(201)
    assert planned(class_id, "outstanding") == 20 + new_plans

    # A void holds all that's outstanding or nothing more, so some room may be left.
    spare = 20 - planned(class_id, "held")
    assert spare >= 0
    assert [ask_for_a_liter(0) for _ in range(int(spare) + 1)] == [201] * int(spare) + [409]
    assert planned(class_id, "held") == 20

    coming = planned(class_id, "outstanding")
    assert [liters(clash["rule"]["peak"]) for clash in get("/forecast")["items"]] == ([coming] if coming > 20 else [])
    post("/deliveries", **goods, count=20, location_id=elsewhere, plan_id=plan)
    assert get("/forecast")["items"] == []


def racing_dates_never_share_room(class_id, cabinet, elsewhere):
    post("/limits", location_id=cabinet, class_id=class_id, max="50 l")
    goods = dict(product="Thinner", class_id=class_id, size="1 l")

    def during(year):
        return {"from": f"{year}-01-01T00:00:00Z", "until": f"{year + 1}-01-01T00:00:00Z"}

    plans = [post("/plans", **goods, count=10, location_id=cabinet, **during(3001 + n))["id"] for n in range(16)]
    statuses = at_once(lambda plan: send(f"/plans/{plan}/dates", during(3000))[0], plans)
    assert sorted(statuses) == [200] * 5 + [409] * 11, statuses

    # These all change the same row, and none may undo another.
    def deliver_or_postpone(n):
        if n % 2:
            return post("/deliveries", **goods, location_id=elsewhere, plan_id=plans[0])
        assert send(f"/plans/{plans[0]}/dates", during(4000 + n))[0] == 200

    at_once(deliver_or_postpone, range(16))
    assert outstanding(class_id) == 160 - 8


def the_largest_plan_is_counted_exactly(class_id, cabinet):
    goods = dict(product="Paint", class_id=class_id, size="1000000 imp_gal", count=1000, location_id=cabinet)
    plan = post("/plans", **goods)["id"]
    post("/deliveries", **{**goods, "size": "0.000001 us_fl_oz", "count": 1}, plan_id=plan)
    whole = post("/deliveries", **goods, plan_id=plan)
    assert outstanding(class_id) == 0
    void(whole["event_id"])
    last_moment = {"from": "9999-12-31T23:59:59.999998Z", "until": "9999-12-31T23:59:59.999999Z"}
    status, changed = send(f"/plans/{plan}/dates", last_moment)
    assert status == 200 and last_moment.items() <= changed.items() and changed in get("/plans")["items"], changed
    assert outstanding(class_id) == 10**9 * LITERS_PER["imp_gal"] - LITERS_PER["us_fl_oz"] / 10**6


def the_largest_mistakes_are_named(cabinet):
    unknown = [2**63 - 1 - n for n in range(1000)]
    status, reply = send("/moves", dict(container_ids=unknown, location_id=cabinet))
    assert status == 400 and reply["error"].endswith(", ".join(map(str, unknown))), reply
    for query, field in [("at=&" * 2000 + "x", "x"), ("x" * 8000, "x" * 8000)]:
        status, reply = send(f"/totals?{query}")
        assert (status, reply["field"]) == (400, field), reply


def the_largest_group_adds_up(cabinets):
    classes = [add_class(f"Member {n}") for n in range(100)]
    group = post("/groups", name="é" * 100, class_ids=classes[:1])["id"]
    assert post("/group-members", group_id=group, class_ids=classes[::-1] * 100)["class_ids"] == classes
    post("/limits", location_id=1, group_id=group, max="50 l")

    # Each plan is for another class and another cabinet.
    places = [dict(product="Paint", class_id=each, location_id=cabinet) for each, cabinet in zip(classes, cabinets)]
    statuses = at_once(lambda place: send("/plans", {**place, "size": "10 l"})[0], places[:32])
    assert sorted(statuses) == [201] * 5 + [409] * 27, statuses

    replies = [post("/deliveries", **place, size="1000000 imp_gal", count=100) for place in places]
    each = 10**8 * LITERS_PER["imp_gal"]
    totals = get("/totals")["items"] + get("/peaks")["items"]
    breaches = replies[-1]["breaches"] + get("/breaches")["items"]
    rows = [row for row in totals if row["location_id"] == 1] + [breach["rule"] for breach in breaches]
    parts = [[(part["class_id"], liters(part["amount"])) for part in row["parts"]] for row in rows if "parts" in row]
    assert parts == [[(class_id, each) for class_id in classes]] * 4

    refused = get(f"/suggestions?class_id={classes[0]}&size=1l")["ruled_out"][0]["breaches"]
    for (breach,), more in [(get("/forecast")["items"], 50), (refused, 51)]:
        rule = breach["rule"]
        assert liters(rule["peak"]) == sum(liters(part["amount"]) for part in rule["parts"]) == 100 * each + more


def racing_late_entries_are_all_recorded(class_id, cabinets, seeds):
    """Each batch overlaps the others, and changes different stays of the containers that they share."""
    goods = dict(product="Paint", class_id=class_id, size="1 l", count=6)
    ids = post("/deliveries", **goods, location_id=cabinets[0], at="2020-01-01T00:00:00Z")["container_ids"]

    def enter(seed):
        draw = random.Random(seed)
        at = f"2021-01-{draw.randint(1, 28):02}T0{seed % 4}:00:00Z"
        entry = dict(container_ids=draw.sample(ids, draw.randint(1, 4)), at=at)
        if seed % 2:
            return post("/moves", **entry, location_id=draw.choice(cabinets))
        reply = post(draw.choice(["/openings", "/empties", "/waste", "/removals"]), **entry)
        if seed % 3 == 0:
            void(reply["event_id"])

    at_once(enter, seeds)
    post("/removals", container_ids=ids)


def a_long_history_can_be_corrected(class_id, cabinets):
    delivery = well_used_trolley(class_id, cabinets)
    ids = delivery["container_ids"]
    late = post("/moves", container_ids=ids[::-1], location_id=cabinets[2], at="2020-01-01T01:00:00Z")
    assert late["out_of_order"] == ids
    void(post("/moves", container_ids=ids, location_id=cabinets[2])["event_id"])
    assert len(get(f"/containers?class_id={class_id}&location_id={cabinets[0]}")["items"]) == 50

    # These change every stay that follows them, or just one.
    for path, condition in [("/openings", "open"), ("/empties", "empty"), ("/waste", "waste"), ("/removals", "waste")]:
        post(path, container_ids=ids, at="2020-01-01T02:00:00Z")
        assert len(get(f"/containers?class_id={class_id}&condition={condition}")["items"]) == 50
    assert len(void(delivery["event_id"])["undone"]) == 1500 + 5
    assert get(f"/containers?class_id={class_id}")["items"] == []


def check_everything():
    floors, rooms, cabinets = add_building()
    classes = [add_class(f"Class {n}") for n in range(4)]
    for class_id in classes:
        for location in floors + rooms + cabinets:
            post("/limits", location_id=location, class_id=class_id, max="1000000 l")

    containers = mixed_units_add_up_exactly(classes[0], cabinets)
    racing_moves_are_all_recorded(containers[0], cabinets[:64])
    racing_returns_are_all_recorded(classes[0], containers[1:21], cabinets[:8])
    racing_plans_never_share_room(classes[1], cabinets[:32])
    the_largest_requests_work(classes[2], cabinets)
    scarce, unlimited = [add_class(name) for name in ["Scarce", "Unlimited"]]
    racing_voids_and_plans_never_share_room(scarce, *cabinets[:2])
    racing_dates_never_share_room(add_class("Late"), *cabinets[:2])
    the_largest_plan_is_counted_exactly(unlimited, cabinets[0])
    the_largest_mistakes_are_named(cabinets[0])
    for first in range(0, 2000, 100):
        racing_late_entries_are_all_recorded(classes[3], cabinets, range(first, first + 100))
    a_long_history_can_be_corrected(classes[3], cabinets)
    the_largest_group_adds_up(cabinets)


def main():
    deadlocks = count_deadlocks()
    try:
        with servers(2):
            check_everything()
    finally:
        no_deadlocks_since(deadlocks)


if __name__ == "__main__":
    main()
