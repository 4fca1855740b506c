#!/usr/bin/env python3
# Runs two copies of the built server on one database, and orders the largest batches from both at
# once.
from concurrent.futures import ThreadPoolExecutor

from service import PORTS, call, start, stop_all
from steps import add_school, join, log_in, look_up, order, sheet

LONGEST_NAME = "É" * 100

DAMM = """0317598642 7092154863 4206871359 1750983426 6123045978
          3674209581 5869720134 8945362017 9438617205 2581436790""".split()


def passes(tag):
    interim = 0
    for digit in tag:
        interim = int(DAMM[interim][int(digit)])
    return interim == 0


def slips(tag):
    changes = {tag[:i] + digit + tag[i + 1:] for i in range(8) for digit in "0123456789"}
    swaps = {tag[:i] + tag[i + 1] + tag[i] + tag[i + 2:] for i in range(7)}
    return (changes | swaps) - {tag}


def labels(token, school, count, port):
    """Orders a batch, and returns the tags on its sheet."""
    batch = order(token, school, count, port)
    rows = sheet(token, f"/batches/{batch['id']}", port)
    assert len(rows) == count and all(row["school"] == LONGEST_NAME for row in rows)
    return [row["tag"] for row in rows]


try:
    for port in PORTS:
        start(port)
    manager = log_in()
    school = add_school(manager, LONGEST_NAME)
    people = [join(manager, f"{name}@oak.example", school) for name in ["ann", "bo", "cy"]]

    with ThreadPoolExecutor(24) as pool:
        batches = pool.map(lambda i: labels(people[i % 3], school, 1000, PORTS[i % 2]), range(48))
        issued = sorted(tag for batch in batches for tag in batch)
    assert [int(tag[:7]) for tag in issued] == list(range(1_000_000, 1_048_000))
    assert all(passes(tag) for tag in issued)

    # The numbers go on from there after a crash.
    stop_all()
    start(PORTS[0])
    issued += labels(manager, school, 1, PORTS[0])
    assert issued[-1][:7] == "1048000"

    meant = issued[12_345]
    asset = {field: "é" * 200 for field in ["description", "serial_number", "location"]}
    call(204, "PUT", f"/assets/{meant}", people[0], asset)
    assert look_up(people[1], meant)["asset"] == asset
    for typed in slips(meant):
        suggestions = look_up(people[1], typed)["suggestions"]
        assert [entry["tag"] for entry in suggestions] == sorted(slips(typed).intersection(issued))
finally:
    stop_all()
