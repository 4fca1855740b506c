#!/usr/bin/env python3
# Restores a backup with the statements in README.md, as an operator would, and checks that nothing
# which was used up after the backup can be used again.
from backups import back_up, restore
from service import MANAGER, PORTS, SUCCESSOR, call, start, stop_all, whole_log
from steps import (
    accept, add_school, cancel, invite, join, log_in, look_up, order,
    record_laptop, reset_code, send_transfer, use_code,
)

NEW_PASSWORD = "a brand new password"


def check_sessions_and_codes_stay_ended(oak):
    manager, logged_out = log_in(), log_in()
    ended_by_reset = join(manager, "ann@oak.example", oak)
    disabled = join(manager, "bo@oak.example", oak)
    reset = reset_code("ann@oak.example")
    accepted, withdrawn = invite(manager, "cy@oak.example", oak), invite(manager, "di@oak.example", oak)

    back_up()
    call(204, "POST", "/logout", logged_out)
    use_code(204, reset, NEW_PASSWORD)
    use_code(204, accepted, NEW_PASSWORD)
    for technician in call(200, "GET", "/technicians", manager)["items"]:
        if technician["email"] in ["bo@oak.example", "di@oak.example"]:
            call(204, "POST", f"/technicians/{technician['id']}/disable", manager)

    restore(whole_log())
    call(401, "GET", "/schools", logged_out)
    call(401, "GET", "/schools", ended_by_reset)
    call(401, "GET", "/schools", disabled)
    use_code(403, reset, NEW_PASSWORD)
    use_code(403, accepted, NEW_PASSWORD)
    use_code(403, withdrawn, NEW_PASSWORD)

    # Someone whose invitation the restore ended can be invited again.
    join(log_in(), "cy@oak.example", oak)


def check_batches_go_on_above_lost_ones(oak):
    manager = log_in()
    kept = order(manager, oak, 1000)
    back_up()

    # No label of these has been printed yet, though their sheets may have been fetched.
    for _ in range(15):
        lost = order(manager, oak, 1000)

    restore(whole_log())
    manager = log_in()
    assert call(200, "GET", "/batches", manager)["items"] == [kept]
    new = order(manager, oak, 1000)
    assert new["first_tag"] > lost["last_tag"], "a tag was issued again"
    assert new["id"] > lost["id"], "a batch's id was given out again"


def check_transfers_go_back_to_the_backup(oak, elm):
    manager = log_in()
    laptop = order(manager, oak, 1)["first_tag"]
    record_laptop(manager, laptop)
    pending = send_transfer(manager, oak, elm, [laptop])

    back_up()
    accept(manager, pending)

    # These are more than the gap that the statements leave.
    for _ in range(110):
        lost = cancel(manager, send_transfer(manager, elm, oak, [laptop]))

    restore(whole_log())
    assert f"accepted transfer {pending['id']}" in whole_log()
    manager = log_in()
    assert call(200, "GET", "/transfers", manager)["items"] == [pending]
    found = look_up(manager, laptop)
    assert (found["school"]["id"], found["asset"]["location"]) == (oak, "Room 12")
    accept(manager, pending)
    new = send_transfer(manager, elm, oak, [laptop])
    assert new["id"] > lost["id"], "a transfer's id was given out again"


def check_a_lost_handover_is_repeated():
    back_up()
    stop_all()
    start(PORTS[0], SUCCESSOR)
    call(403, "POST", "/login", body=MANAGER)

    restore(whole_log(), manager=SUCCESSOR)
    call(403, "POST", "/login", body=MANAGER)
    log_in(SUCCESSOR)


def main():
    start(PORTS[0])
    manager = log_in()
    oak, elm = add_school(manager, "Oak"), add_school(manager, "Elm")

    # Each check takes its own backup, of what those before it left.
    check_sessions_and_codes_stay_ended(oak)
    check_batches_go_on_above_lost_ones(oak)
    check_transfers_go_back_to_the_backup(oak, elm)
    check_a_lost_handover_is_repeated()


try:
    main()
finally:
    stop_all()
