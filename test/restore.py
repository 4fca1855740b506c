#!/usr/bin/env python3
# Restores a backup with the statements in README.md, as an operator would, and checks that nothing
# which was used up after the backup can be used again.
from backups import back_up, restore, whole_log
from service import MANAGER, PASSWORD, PORTS, call, invite, join, mailed_code, send, start, stop_all


def log_in():
    return call(200, "POST", "/login", body=MANAGER)["token"]


def choose_password(code):
    return send("POST", "/password", body={"code": code, "password": PASSWORD + " again"})[0]


def send_tag(tag, sender, receiver):
    body = {"from_school_id": sender, "to_school_id": receiver, "tags": [tag]}
    return call(201, "POST", "/transfers", manager, body)


try:
    start(PORTS[0])
    manager, logged_out = log_in(), log_in()
    oak = call(201, "POST", "/schools", manager, {"name": "Oak"})["id"]
    ann, bo = join(manager, "ann@oak.example", oak), join(manager, "bo@oak.example", oak)
    reset = mailed_code(lambda: call(202, "POST", "/forgot", body={"email": "ann@oak.example"}))
    accepted, withdrawn = invite(manager, "cy@oak.example", oak), invite(manager, "di@oak.example", oak)
    order = {"school_id": oak, "count": 1000}
    kept = call(201, "POST", "/batches", manager, order)
    elm = call(201, "POST", "/schools", manager, {"name": "Elm"})["id"]
    laptop = kept["first_tag"]
    call(204, "PUT", f"/assets/{laptop}", manager, {"description": "Laptop", "location": "Room 12"})
    pending = send_tag(laptop, oak, elm)

    back_up()
    call(204, "POST", "/logout", logged_out)
    assert [choose_password(reset), choose_password(accepted)] == [204, 204]
    for technician in call(200, "GET", "/technicians", manager)["items"]:
        if technician["email"] in ["bo@oak.example", "di@oak.example"]:
            call(204, "POST", f"/technicians/{technician['id']}/disable", manager)

    # No label of these has been printed yet, though their sheets may have been fetched.
    lost = [call(201, "POST", "/batches", manager, order) for _ in range(15)][-1]

    # These are more than the gap that the statements leave.
    call(200, "POST", f"/transfers/{pending['id']}/accept", manager)
    for _ in range(110):
        lost_transfer = send_tag(laptop, elm, oak)
        call(200, "POST", f"/transfers/{lost_transfer['id']}/cancel", manager)

    restore(whole_log())
    assert f"accepted transfer {pending['id']}" in whole_log()
    manager = log_in()
    assert call(200, "GET", "/transfers", manager)["items"] == [pending]
    found = call(200, "GET", f"/lookup?tag={laptop}", manager)
    assert (found["school"]["id"], found["asset"]["location"]) == (oak, "Room 12")
    call(200, "POST", f"/transfers/{pending['id']}/accept", manager)
    assert call(200, "GET", "/batches", manager)["items"] == [kept]
    new = call(201, "POST", "/batches", manager, order)
    is_back = {
        "a session that was logged out": send("GET", "/schools", logged_out)[0] != 401,
        "a session that a reset ended": send("GET", "/schools", ann)[0] != 401,
        "a disabled technician's session": send("GET", "/schools", bo)[0] != 401,
        "a used reset code": choose_password(reset) != 403,
        "a used invitation": choose_password(accepted) != 403,
        "a withdrawn invitation": choose_password(withdrawn) != 403,
        "an issued tag": new["first_tag"] <= lost["last_tag"],
        "a batch's id": new["id"] <= lost["id"],
        "a transfer's id": send_tag(laptop, elm, oak)["id"] <= lost_transfer["id"],
    }
    assert not any(is_back.values()), [what for what in is_back if is_back[what]]

    # Someone whose invitation the restore ended can be invited again.
    join(manager, "cy@oak.example", oak)

    # The start after a restore repeats a handover that the backup lacks.
    successor = MANAGER | {"email": "new@district.example"}
    stop_all()
    start(PORTS[0], successor)
    call(403, "POST", "/login", body=MANAGER)
    restore(whole_log(), manager=successor)
    call(403, "POST", "/login", body=MANAGER)
    call(200, "POST", "/login", body=successor)
finally:
    stop_all()
