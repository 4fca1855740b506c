# Runs the built server for a script, and reaches it and its database. Each script is given the program
# in PROGRAM, a free port in PORT and an empty database in DATABASE_URL.
import http.client
import json
import os
import socket
import subprocess
import time
from pathlib import Path

PORTS = [int(os.environ["PORT"]), int(os.environ["PORT"]) + 1]
MANAGER = {"email": "office@district.example", "password": "the manager's password"}
SUCCESSOR = MANAGER | {"email": "new@district.example"}
servers = []


def wait_for(find, what):
    deadline = time.monotonic() + 60
    while not (found := find()):
        assert time.monotonic() < deadline, f"gave up waiting for {what}"
        time.sleep(0.05)
    return found


def is_listening(port):
    with socket.socket() as probe:
        return probe.connect_ex(("127.0.0.1", port)) == 0


def settings(port, manager=MANAGER, relay="log"):
    return os.environ | {
        "PORT": str(port),
        "MANAGER_EMAIL": manager["email"],
        "MANAGER_PASSWORD": manager["password"],
        "MAIL_FROM": "tags@district.example",
        "SMTP": relay,
    }


def start(port, manager=MANAGER, relay="log"):
    with open("servers.log", "a") as log:
        program = [os.environ["PROGRAM"]]
        servers.append(subprocess.Popen(program, env=settings(port, manager, relay), stdout=log, stderr=log))
    wait_for(lambda: is_listening(port), "the server to listen")


def stop_all():
    while servers:
        server = servers.pop()
        server.kill()
        server.wait()


def whole_log():
    return Path("servers.log").read_text()


def send(method, path, token=None, body=None, port=PORTS[0]):
    """Returns the reply's status, and its JSON or its text."""
    headers = {"Content-Type": "application/json"}
    if token:
        headers["Authorization"] = f"Bearer {token}"
    connection = http.client.HTTPConnection("127.0.0.1", port, timeout=60)
    connection.request(method, path, None if body is None else json.dumps(body), headers)
    reply = connection.getresponse()
    text = reply.read().decode()
    connection.close()
    return reply.status, json.loads(text) if "json" in reply.getheader("Content-Type", "") else text


def call(status, method, path, token=None, body=None, port=PORTS[0]):
    """Checks the reply's status, and returns its JSON or its text."""
    got, reply = send(method, path, token, body, port)
    assert got == status, (method, path, got, reply)
    return reply


def sql(statements):
    """Runs these on the database, and returns what they print."""
    psql = ["psql", "-XAtq", "-v", "ON_ERROR_STOP=1", os.environ["DATABASE_URL"]]
    return subprocess.run(psql, input=statements, stdout=subprocess.PIPE, text=True, check=True).stdout
