#!/usr/bin/env python3
# Hands the office over between real copies of the built server, which share one database.
import os
import subprocess
from concurrent.futures import ThreadPoolExecutor

from service import MANAGER, PORTS, call, send, sql, start, stop_all, wait_for
from steps import add_school, join, log_in, order


def person(name):
    return MANAGER | {"email": f"{name}@district.example"}


def take_office(port, manager):
    """A copy accepts connections before its handover, and only answers them after it."""
    start(port, manager)
    call(200, "GET", "/healthz", port=port)


def count_connections(condition):
    return int(sql(f"""
        select count(*) from pg_stat_activity where datname = current_database() and {condition}
        """))


try:
    start(PORTS[0])
    former = log_in()
    oak = add_school(former, "Oak")
    ann = join(former, "ann@oak.example", oak)

    # An order that's being saved holds up the handover, so it can't be saved afterward.
    psql = ["psql", "-Xq", os.environ["DATABASE_URL"]]
    with ThreadPoolExecutor(2) as pool:
        with subprocess.Popen(psql, stdin=subprocess.PIPE, text=True) as lock_holder:
            print("begin; lock tag_counter;", file=lock_holder.stdin, flush=True)
            wait_for(lambda: count_connections("query like 'lock%' and state <> 'active'"), "the lock")
            ordering = pool.submit(order, former, oak, 1)
            wait_for(lambda: count_connections("wait_event_type = 'Lock'") == 1, "the order to wait")
            handover = pool.submit(take_office, PORTS[1], person("new"))
            wait_for(lambda: count_connections("wait_event_type = 'Lock'") == 2, "the handover to wait")
        tag = ordering.result()["first_tag"]
        handover.result()

    for port in PORTS:
        call(401, "GET", f"/lookup?tag={tag}", former, port=port)
        call(403, "POST", "/login", body=MANAGER, port=port)
        call(200, "GET", f"/lookup?tag={tag}", ann, port=port)

    # Two copies start at once, with addresses that are new, known, the same or different.
    known = {"office", "new"}
    for names in [("a", "a"), ("b", "c"), ("a", "office"), ("new", "new"), ("new", "d"), ("b", "c")]:
        stop_all()
        with ThreadPoolExecutor(2) as pool:
            list(pool.map(take_office, PORTS, map(person, names)))
        known |= set(names)
        managers = [name for name in known if send("POST", "/login", body=person(name))[0] == 200]
        assert len(managers) == 1 and managers[0] in names, (names, managers)
finally:
    stop_all()
