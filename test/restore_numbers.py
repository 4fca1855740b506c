#!/usr/bin/env python3
# Checks where the numbers go on from after a restore, when the log is short or lost.
from backups import back_up, restore, whole_log
from service import MANAGER, PORTS, call, join, start, stop_all


def log_in():
    return call(200, "POST", "/login", body=MANAGER)["token"]


def order(token, school, count):
    return call(201, "POST", "/batches", token, {"school_id": school, "count": count})


try:
    start(PORTS[0])
    manager = log_in()
    names = ["Oak High", "Elm Middle"]
    oak, elm = (call(201, "POST", "/schools", manager, {"name": name})["id"] for name in names)
    ann = join(manager, "ann@oak.example", oak)
    assert order(ann, oak, 3)["last_tag"] == "10000020"

    back_up()
    assert [order(ann, oak, 1000) for _ in range(12)][-1]["last_tag"] == "10120023"
    for log, reported in [("", "10120023"), (whole_log(), "10000020")]:
        restore(log, [reported])
        first = order(log_in(), elm, 1000)["first_tag"]
        assert first > "10120023", f"Elm was given {first}, which Oak already has"
finally:
    stop_all()
