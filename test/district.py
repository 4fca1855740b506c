#!/usr/bin/env python3
# Runs two copies of the built server on one database, and orders the largest batches from both at
# once.
import csv
import io
from concurrent.futures import ThreadPoolExecutor

from service import MANAGER, PORTS, call, join, start, stop_all

DAMM = """0317598642 7092154863 4206871359 1750983426 6123045978
          3674209581 5869720134 8945362017 9438617205 2581436790""".split()


def passes(tag):
    interim = 0
    for digit in tag:
        interim = int(DAMM[interim][int(digit)])
    return interim == 0


def slips(tag):
    changes = {tag[:i] + digit + tag[i + 1:] for i in range(8) for digit in "0123456789"}
    swaps = {tag[:i] + tag[i + 1] + tag[i] + tag[i + 2:] for i in range(7)}
    return (changes | swaps) - {tag}


def labels(token, school, count, port):
    """Orders a batch, and returns the tags on its sheet."""
    batch = call(201, "POST", "/batches", token, {"school_id": school["id"], "count": count}, port)
    sheet = call(200, "GET", f"/batches/{batch['id']}/sheet", token, port=port)
    rows = list(csv.DictReader(io.StringIO(sheet)))
    assert len(rows) == count and all(row["school"] == school["name"] for row in rows)
    return [row["tag"] for row in rows]


try:
    for port in PORTS:
        start(port)
    manager = call(200, "POST", "/login", body=MANAGER)["token"]
    school = call(201, "POST", "/schools", manager, {"name": "É" * 100})
    people = [join(manager, f"{name}@oak.example", school["id"]) for name in ["ann", "bo", "cy"]]

    with ThreadPoolExecutor(24) as pool:
        batches = pool.map(lambda i: labels(people[i % 3], school, 1000, PORTS[i % 2]), range(48))
        issued = sorted(tag for batch in batches for tag in batch)
    assert [int(tag[:7]) for tag in issued] == list(range(1_000_000, 1_048_000))
    assert all(passes(tag) for tag in issued)

    # The numbers go on from there after a crash.
    stop_all()
    start(PORTS[0])
    issued += labels(manager, school, 1, PORTS[0])
    assert issued[-1][:7] == "1048000"

    meant = issued[12_345]
    asset = {field: "é" * 200 for field in ["description", "serial_number", "location"]}
    call(204, "PUT", f"/assets/{meant}", people[0], asset)
    assert call(200, "GET", f"/lookup?tag={meant}", people[1])["asset"] == asset
    for typed in slips(meant):
        suggestions = call(200, "GET", f"/lookup?tag={typed}", people[1])["suggestions"]
        assert [entry["tag"] for entry in suggestions] == sorted(slips(typed).intersection(issued))
finally:
    stop_all()
