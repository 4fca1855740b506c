#!/usr/bin/env python3
# Restores a backup that was taken while an invitation was waiting for the relay.
from backups import back_up, restore
from service import PORTS, call, sql, start, stop_all, wait_for, whole_log
from steps import PASSWORD, add_school, codes_since, join, log_in, reset_code, use_code

CY = "cy@oak.example"

try:
    start(PORTS[0])
    manager = log_in()
    oak = add_school(manager, "Oak High")
    join(manager, "ann@oak.example", oak)
    stop_all()

    # Nothing listens at the other port.
    start(PORTS[0], relay=f"127.0.0.1:{PORTS[1]}")
    cy = call(201, "POST", "/technicians", manager, {"email": CY, "school_id": oak})["id"]
    wait_for(lambda: "will be retried" in whole_log(), "the mail to fail")
    back_up()
    call(204, "POST", f"/technicians/{cy}/disable", manager)

    earlier = whole_log()
    restore(earlier)
    for _ in range(2):
        wait_for(lambda: int(sql("select count(*) from st_call")) == 0, "the mails to be tried")
        for code in codes_since(earlier):
            use_code(403, code)
        call(202, "POST", "/forgot", body={"email": CY})

    join(log_in(), CY, oak)
    use_code(204, reset_code("ann@oak.example"), PASSWORD + " again")
finally:
    stop_all()
