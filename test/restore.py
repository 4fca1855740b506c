#!/usr/bin/env python3
# Restores a backup with the statements in README.md, as an operator would, and checks that nothing
# which was used up after the backup can be used again.
import os
import re
import subprocess
from pathlib import Path

from service import MANAGER, PASSWORD, PORTS, call, invite, join, mailed_code, send, sql, start, stop_all


def back_up():
    subprocess.run(["pg_dump", "-Fc", "-f", "backup", os.environ["DATABASE_URL"]], check=True)


def restore(manager=MANAGER):
    stop_all()
    sql("set client_min_messages = warning; drop schema public cascade; create schema public")
    subprocess.run(["pg_restore", "-d", os.environ["DATABASE_URL"], "backup"], check=True)

    readme = (Path(__file__).parent.parent / "README.md").read_text()
    statements = "\n".join(re.findall(r"^ +((?:update|select) .*;)$", readme, re.MULTILINE))
    log = Path("servers.log").read_text()
    logged = re.findall(r"issued batch (\d+), with tags \d+ to (\d+)", log)
    batch, tag = max(logged, key=lambda line: line[1], default=("0", "0"))
    transfer = max(re.findall(r"sent transfer (\d+), of \d+ tags from school", log), key=int, default="0")
    sql(statements.replace("LAST_BATCH", batch).replace("LAST_TAG", tag).replace("LAST_TRANSFER", transfer))
    start(PORTS[0], manager)


def log_in():
    return call(200, "POST", "/login", body=MANAGER)["token"]


def choose_password(code):
    return send("POST", "/password", body={"code": code, "password": PASSWORD + " again"})[0]


def send_tag(tag, sender, receiver):
    body = {"from_school_id": sender, "to_school_id": receiver, "tags": [tag]}
    return call(201, "POST", "/transfers", manager, body)


try:
    start(PORTS[0])
    manager, logged_out = log_in(), log_in()
    oak = call(201, "POST", "/schools", manager, {"name": "Oak"})["id"]
    ann, bo = join(manager, "ann@oak.example", oak), join(manager, "bo@oak.example", oak)
    reset = mailed_code(lambda: call(202, "POST", "/forgot", body={"email": "ann@oak.example"}))
    accepted, withdrawn = invite(manager, "cy@oak.example", oak), invite(manager, "di@oak.example", oak)
    order = {"school_id": oak, "count": 1000}
    kept = call(201, "POST", "/batches", manager, order)
    elm = call(201, "POST", "/schools", manager, {"name": "Elm"})["id"]
    laptop = kept["first_tag"]
    call(204, "PUT", f"/assets/{laptop}", manager, {"description": "Laptop", "location": "Room 12"})
    pending = send_tag(laptop, oak, elm)

    back_up()
    call(204, "POST", "/logout", logged_out)
    assert [choose_password(reset), choose_password(accepted)] == [204, 204]
    for technician in call(200, "GET", "/technicians", manager)["items"]:
        if technician["email"] in ["bo@oak.example", "di@oak.example"]:
            call(204, "POST", f"/technicians/{technician['id']}/disable", manager)

    # No label of these has been printed yet, though their sheets may have been fetched.
    lost = [call(201, "POST", "/batches", manager, order) for _ in range(15)][-1]

    # These are more than the gap that the statements leave.
    call(200, "POST", f"/transfers/{pending['id']}/accept", manager)
    for _ in range(110):
        lost_transfer = send_tag(laptop, elm, oak)
        call(200, "POST", f"/transfers/{lost_transfer['id']}/cancel", manager)

    restore()
    assert f"accepted transfer {pending['id']}" in Path("servers.log").read_text()
    manager = log_in()
    assert call(200, "GET", "/transfers", manager)["items"] == [pending]
    found = call(200, "GET", f"/lookup?tag={laptop}", manager)
    assert (found["school"]["id"], found["asset"]["location"]) == (oak, "Room 12")
    call(200, "POST", f"/transfers/{pending['id']}/accept", manager)
    assert call(200, "GET", "/batches", manager)["items"] == [kept]
    new = call(201, "POST", "/batches", manager, order)
    is_back = {
        "a session that was logged out": send("GET", "/schools", logged_out)[0] != 401,
        "a session that a reset ended": send("GET", "/schools", ann)[0] != 401,
        "a disabled technician's session": send("GET", "/schools", bo)[0] != 401,
        "a used reset code": choose_password(reset) != 403,
        "a used invitation": choose_password(accepted) != 403,
        "a withdrawn invitation": choose_password(withdrawn) != 403,
        "an issued tag": new["first_tag"] <= lost["last_tag"],
        "a batch's id": new["id"] <= lost["id"],
        "a transfer's id": send_tag(laptop, elm, oak)["id"] <= lost_transfer["id"],
    }
    assert not any(is_back.values()), [what for what in is_back if is_back[what]]

    # Someone whose invitation the restore ended can be invited again.
    join(manager, "cy@oak.example", oak)

    # The start after a restore repeats a handover that the backup lacks.
    successor = MANAGER | {"email": "new@district.example"}
    stop_all()
    start(PORTS[0], successor)
    call(403, "POST", "/login", body=MANAGER)
    restore(successor)
    call(403, "POST", "/login", body=MANAGER)
    call(200, "POST", "/login", body=successor)
finally:
    stop_all()
