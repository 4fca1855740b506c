#!/usr/bin/env python3
# Restores a backup that was taken while an invitation was waiting for the relay.
import re

from backups import back_up, restore, whole_log
from service import MANAGER, PASSWORD, PORTS, call, join, mailed_code, sql, start, stop_all, wait_for

CY = "cy@oak.example"


def log_in():
    return call(200, "POST", "/login", body=MANAGER)["token"]


try:
    start(PORTS[0])
    manager = log_in()
    oak = call(201, "POST", "/schools", manager, {"name": "Oak High"})["id"]
    join(manager, "ann@oak.example", oak)
    stop_all()

    # Nothing listens at the other port.
    start(PORTS[0], relay=f"127.0.0.1:{PORTS[1]}")
    cy = call(201, "POST", "/technicians", manager, {"email": CY, "school_id": oak})["id"]
    wait_for(lambda: "will be retried" in whole_log(), "the mail to fail")
    back_up()
    call(204, "POST", f"/technicians/{cy}/disable", manager)

    earlier = whole_log()
    restore(earlier)
    for _ in range(2):
        wait_for(lambda: int(sql("select count(*) from st_call")) == 0, "the mails to be tried")
        for code in re.findall(r"Code: ([\w.-]+)", whole_log()[len(earlier):]):
            call(403, "POST", "/password", body={"code": code, "password": PASSWORD})
        call(202, "POST", "/forgot", body={"email": CY})

    join(log_in(), CY, oak)
    reset = mailed_code(lambda: call(202, "POST", "/forgot", body={"email": "ann@oak.example"}))
    call(204, "POST", "/password", body={"code": reset, "password": PASSWORD + " again"})
finally:
    stop_all()
