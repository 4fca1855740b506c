#!/usr/bin/env python3
# Starts second copies that name the former manager, and have a wrong setting. Only the built program
# reads the runtime's own settings.
import os
import subprocess
from itertools import product

from service import MANAGER, PORTS, SUCCESSOR, send, settings, start, stop_all
from steps import log_in

# README.md's settings, the others that `stet needs -v` lists, and the runtime's.
NAMES = """
    DATABASE_URL MANAGER_EMAIL MANAGER_PASSWORD MAIL_FROM SMTP SMTP_LOGIN HOST PORT HOSTS STET_BEHIND_PROXY
    SQL_POOL STET_AUDIT STET_LINGER STET_TAKE_OVER
    STET_CORES STET_MEMORY STET_BACKGROUND_THREADS STET_ACCESS_LIMITS STET_KEYS STET_TLS_POLICY
    """.split()

# The last is an address that no machine has.
VALUES = ["auto", "-1", "1.5", "192.0.2.1"]


def hand_over():
    """Returns the new manager's token."""
    stop_all()
    start(PORTS[0], SUCCESSOR)
    return log_in(SUCCESSOR)


def try_start(changes):
    """Returns the copy's exit code and its log, or None if it began to serve."""
    env = settings(PORTS[1], relay=f"127.0.0.1:{PORTS[1] + 1}") | changes
    output = {"stdout": subprocess.PIPE, "stderr": subprocess.PIPE, "text": True}
    with subprocess.Popen([os.environ["PROGRAM"]], env=env, **output) as copy:
        if copy.stdout.readline().startswith("ready"):
            copy.kill()
            return None
        log = copy.stderr.read()
    return copy.returncode, log


def has_office(token):
    return send("GET", "/technicians", token)[0] == 200 and send("POST", "/login", body=MANAGER)[0] == 403


try:
    start(PORTS[0])
    log_in()
    token = hand_over()

    # Port 0 asks for any free port.
    handed_back = []
    for name, value, port in product(NAMES, VALUES, [PORTS[1], 0]):
        changes = {"PORT": str(port), name: value}
        is_refused = try_start(changes) is not None
        if not has_office(token):
            if is_refused:
                handed_back.append(str(changes))
            token = hand_over()
    assert not handed_back, "\n".join(handed_back)

    for value in ["auto", "1.5", "500m"]:
        code, log = try_start({"STET_CORES": value})
        assert code == 2 and "STET_CORES" in log, (code, log)
        assert has_office(token), f"STET_CORES={value} handed the office back"
finally:
    stop_all()
