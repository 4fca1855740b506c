# Takes a backup, and restores it with the statements in README.md, as an operator would.
import os
import re
import subprocess
from pathlib import Path

from service import MANAGER, PORTS, sql, start, stop_all


def back_up(file="backup"):
    subprocess.run(["pg_dump", "-Fc", "-f", file, os.environ["DATABASE_URL"]], check=True)


def restore(log, reported_tags=(), manager=MANAGER, file="backup"):
    """Takes what's left of the log, and the highest tag of each school that has one."""
    stop_all()
    sql("set client_min_messages = warning; drop schema public cascade; create schema public")
    subprocess.run(["pg_restore", "-d", os.environ["DATABASE_URL"], file], check=True)

    readme = (Path(__file__).parent.parent / "README.md").read_text()
    statements = "\n".join(re.findall(r"^ +((?:update|select) .*;)$", readme, re.MULTILINE))
    for name, found in {
        "LAST_BATCH": re.findall(r"issued batch (\d+), with tags", log),
        "LAST_TAG": re.findall(r"issued batch \d+, with tags \d+ to (\d+)", log),
        "LAST_TRANSFER": re.findall(r"sent transfer (\d+), of \d+ tags from school", log),
        "REPORTED_TAG": reported_tags,
    }.items():
        statements = statements.replace(name, max(found, key=int, default="0"))
    sql(statements)
    start(PORTS[0], manager)
