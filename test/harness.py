"""What the scripts in test/ and slow/ share. It has no #! line, so stet doesn't run it as a test."""
import json
import os
import random
import subprocess
import time
import urllib.error
import urllib.request
from concurrent.futures import ThreadPoolExecutor
from contextlib import ExitStack, contextmanager
from fractions import Fraction

TOKEN = "the-admin-token-for-this-script"
running_ports = []

# ## Servers


@contextmanager
def servers(count):
    """Runs this many copies of PROGRAM on one database. Each request goes to any one of them."""
    with ExitStack() as cleanup:
        cleanup.callback(running_ports.clear)
        for n in range(count):
            port = int(os.environ["PORT"]) + n
            start(port, cleanup)
            running_ports.append(port)
        yield


def start(port, cleanup):
    log = cleanup.enter_context(open(f"{port}.log", "w"))
    settings = {**os.environ, "PORT": str(port), "ADMIN_TOKEN": TOKEN}
    server = cleanup.enter_context(subprocess.Popen([os.environ["PROGRAM"]], env=settings, stderr=log))
    cleanup.callback(server.terminate)
    for _ in range(300):
        try:
            return urllib.request.urlopen(f"http://127.0.0.1:{port}/healthz", timeout=5).close()
        except OSError:
            time.sleep(0.1)
    raise AssertionError("the server didn't start")


def sql(statements):
    return subprocess.check_output(["psql", os.environ["DATABASE_URL"], "-Atqc", statements], text=True)


# ## Requests


def send(path, body=None):
    request = urllib.request.Request(
        f"http://127.0.0.1:{random.choice(running_ports)}{path}",
        data=None if body is None else json.dumps(body).encode(),
        headers={"authorization": f"Bearer {TOKEN}", "content-type": "application/json"},
    )
    try:
        with urllib.request.urlopen(request, timeout=60) as reply:
            return reply.status, json.loads(reply.read() or "null")
    except urllib.error.HTTPError as refusal:
        return refusal.code, json.load(refusal)


def get(path):
    status, reply = send(path)
    assert status == 200, (path, status, reply)
    return reply


def post(path, **body):
    status, reply = send(path, body)
    assert status == 201, (path, status, reply)
    return reply


def void(event_id):
    status, reply = send(f"/events/{event_id}/void", {"reason": "a mistake"})
    assert status == 200, (event_id, status, reply)
    return reply


def at_once(call, items):
    with ThreadPoolExecutor(16) as pool:
        return list(pool.map(call, items))


def liters(amount):
    return Fraction(amount.removesuffix(" l"))


def timed(path, body=None):
    began = time.monotonic()
    status, reply = send(path, body)
    return time.monotonic() - began, status, reply


def show(what, path, body=None):
    seconds, status, reply = timed(path, body)
    print(f"{what}: {seconds:.2f} s")
    assert status < 300, (path, status, reply)
    return reply


# ## The building


def add_inside(parents, level, count):
    return [
        post("/locations", parent_id=parent, level=level, name=f"{level} {n}")["id"]
        for parent in parents
        for n in range(count)
    ]


def add_building():
    """It has 205 locations. Returns the ids of its floors, its rooms and its cabinets."""
    floors = add_inside([1], "floor", 4)
    rooms = add_inside(floors, "room", 10)
    return floors, rooms, add_inside(rooms, "cabinet", 4)


def add_class(name):
    return post("/classes", name=name, measure="volume")["id"]


def add_old_building(count):
    """The same building, after five years with this many cans. Returns its cabinets and its four classes."""
    _, _, cabinets = add_building()
    classes = [add_class(f"Class {n}") for n in range(4)]
    add_five_years(count, cabinets)
    return cabinets, classes


def add_five_years(count, cabinets):
    """Each can comes alone, and is moved, opened, emptied and removed over the next three months."""
    sql(f"""
        insert into limit_change (location_id, class_id, scope, most, starts_at, set_by)
        select location.id, class.id, scope, '1000000 l', now() - interval '5 years', 1
        from location, class, unnest(array['total', 'open', 'waste']) scope;
        insert into container (product, class_id, size)
        select 'Paint', n % 4 + 1, n % 7 + 1 || ' l' from generate_series(1, {count}) n;

        create temporary table step as select * from (
          select id * 5 + n as id, id as container_id, action, condition,
            now() - interval '1825 days' * (1 - id / {count}.0) + days * interval '1 day' as at,
            (array{cabinets})[(id / 4 + least(n, 1) * 37) % {len(cabinets)} + 1] as location_id
          from container, (values
            (0, 'delivered', 'sealed', 0), (1, 'moved', 'sealed', 20), (2, 'opened', 'open', 40),
            (3, 'emptied', 'empty', 60), (4, 'removed', null, 90)) life (n, action, condition, days)
        ) all_steps where at <= now();
        insert into event (id, action, at, location_id, recorded_by)
        select id, action, at, case when condition = 'sealed' then location_id end, 1 from step;
        select setval('event_id_seq', (select max(id) from event));
        insert into event_container select id, container_id from step;
        alter table stay disable trigger user;
        insert into stay select * from (
          select container_id, location_id, condition, at, lead(at) over (partition by container_id order by at)
          from step
        ) stays where condition is not null;
        alter table stay enable trigger user;
        analyze event, event_container, container, stay, limit_change""")
