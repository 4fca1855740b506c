#!/usr/bin/env python3
# Restores a backup with the statements in README.md, as an operator would.
import os
import re
import subprocess
from pathlib import Path

from service import MANAGER, PORTS, call, join, mailed_code, sql, start, stop_all


def back_up():
    subprocess.run(["pg_dump", "-Fc", "-f", "backup", os.environ["DATABASE_URL"]], check=True)


def restore():
    stop_all()
    sql("set client_min_messages = warning; drop schema public cascade; create schema public")
    subprocess.run(["pg_restore", "-d", os.environ["DATABASE_URL"], "backup"], check=True)

    readme = (Path(__file__).parent.parent / "README.md").read_text()
    sql("\n".join(re.findall(r"^ +((?:update|select) .*;)$", readme, re.MULTILINE)))
    start(PORTS[0])


try:
    start(PORTS[0])
    manager = call(200, "POST", "/login", body=MANAGER)["token"]
    oak = call(201, "POST", "/schools", manager, {"name": "Oak"})["id"]
    join(manager, "ann@oak.example", oak)
    reset = mailed_code(lambda: call(202, "POST", "/forgot", body={"email": "ann@oak.example"}))

    back_up()
    call(204, "POST", "/password", body={"code": reset, "password": "Ann's new password"})
    restore()
    call(403, "POST", "/password", body={"code": reset, "password": "a thief's password"})
finally:
    stop_all()
