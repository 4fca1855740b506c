#!/usr/bin/env python3
# Restores a backup with the statements in README.md, as an operator would, and checks that nothing
# which was used up after the backup can be used again.
from backups import back_up, restore
from service import MANAGER, PORTS, SUCCESSOR, call, send, start, stop_all, whole_log
from steps import PASSWORD, accept, add_school, cancel, invite, join, log_in, look_up, order, record_laptop, reset_code, send_transfer


def choose_password(code):
    return send("POST", "/password", body={"code": code, "password": PASSWORD + " again"})[0]


try:
    start(PORTS[0])
    manager, logged_out = log_in(), log_in()
    oak = add_school(manager, "Oak")
    ann, bo = join(manager, "ann@oak.example", oak), join(manager, "bo@oak.example", oak)
    reset = reset_code("ann@oak.example")
    accepted, withdrawn = invite(manager, "cy@oak.example", oak), invite(manager, "di@oak.example", oak)
    kept = order(manager, oak, 1000)
    elm = add_school(manager, "Elm")
    laptop = kept["first_tag"]
    record_laptop(manager, laptop)
    pending = send_transfer(manager, oak, elm, [laptop])

    back_up()
    call(204, "POST", "/logout", logged_out)
    assert [choose_password(reset), choose_password(accepted)] == [204, 204]
    for technician in call(200, "GET", "/technicians", manager)["items"]:
        if technician["email"] in ["bo@oak.example", "di@oak.example"]:
            call(204, "POST", f"/technicians/{technician['id']}/disable", manager)

    # No label of these has been printed yet, though their sheets may have been fetched.
    lost = [order(manager, oak, 1000) for _ in range(15)][-1]

    # These are more than the gap that the statements leave.
    accept(manager, pending)
    for _ in range(110):
        lost_transfer = send_transfer(manager, elm, oak, [laptop])
        cancel(manager, lost_transfer)

    restore(whole_log())
    assert f"accepted transfer {pending['id']}" in whole_log()
    manager = log_in()
    assert call(200, "GET", "/transfers", manager)["items"] == [pending]
    found = look_up(manager, laptop)
    assert (found["school"]["id"], found["asset"]["location"]) == (oak, "Room 12")
    accept(manager, pending)
    assert call(200, "GET", "/batches", manager)["items"] == [kept]
    new = order(manager, oak, 1000)
    is_back = {
        "a session that was logged out": send("GET", "/schools", logged_out)[0] != 401,
        "a session that a reset ended": send("GET", "/schools", ann)[0] != 401,
        "a disabled technician's session": send("GET", "/schools", bo)[0] != 401,
        "a used reset code": choose_password(reset) != 403,
        "a used invitation": choose_password(accepted) != 403,
        "a withdrawn invitation": choose_password(withdrawn) != 403,
        "an issued tag": new["first_tag"] <= lost["last_tag"],
        "a batch's id": new["id"] <= lost["id"],
        "a transfer's id": send_transfer(manager, elm, oak, [laptop])["id"] <= lost_transfer["id"],
    }
    assert not any(is_back.values()), [what for what in is_back if is_back[what]]

    # Someone whose invitation the restore ended can be invited again.
    join(manager, "cy@oak.example", oak)

    # The start after a restore repeats a handover that the backup lacks.
    stop_all()
    start(PORTS[0], SUCCESSOR)
    call(403, "POST", "/login", body=MANAGER)
    restore(whole_log(), manager=SUCCESSOR)
    call(403, "POST", "/login", body=MANAGER)
    log_in(SUCCESSOR)
finally:
    stop_all()
