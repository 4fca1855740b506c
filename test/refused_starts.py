#!/usr/bin/env python3
# Starts second copies that name the former manager, and have a wrong setting. Only the built program
# reads the runtime's own settings.
import os
import subprocess

from service import MANAGER, PORTS, call, send, settings, start, stop_all

SUCCESSOR = MANAGER | {"email": "new@district.example"}


def hand_over():
    """Returns the new manager's token."""
    stop_all()
    start(PORTS[0], SUCCESSOR)
    return call(200, "POST", "/login", body=SUCCESSOR)["token"]


def try_start(changes):
    """Returns the copy's exit code and its log, or None if it began to serve."""
    env = settings(PORTS[1], relay=f"127.0.0.1:{PORTS[1] + 1}") | changes
    output = {"stdout": subprocess.PIPE, "stderr": subprocess.PIPE, "text": True}
    with subprocess.Popen([os.environ["PROGRAM"]], env=env, **output) as copy:
        if copy.stdout.readline().startswith("ready"):
            copy.kill()
            return None
        log = copy.stderr.read()
    return copy.returncode, log


def has_office(token):
    return send("GET", "/technicians", token)[0] == 200 and send("POST", "/login", body=MANAGER)[0] == 403


try:
    start(PORTS[0])
    call(200, "POST", "/login", body=MANAGER)
    token = hand_over()

    for value in ["auto", "1.5", "500m"]:
        code, log = try_start({"STET_CORES": value})
        assert code == 2 and "STET_CORES" in log, (code, log)
        assert has_office(token), f"STET_CORES={value} handed the office back"
finally:
    stop_all()
