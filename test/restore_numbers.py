#!/usr/bin/env python3
# After a restore, new numbers begin above the highest tag in the backup, in the log or at any school,
# however little the other two show.
from itertools import product

from backups import back_up, restore
from service import PORTS, start, stop_all, whole_log
from steps import add_school, join, log_in, order

try:
    start(PORTS[0])
    manager = log_in()
    names = ["Oak High", "Elm Middle"]
    oak, elm = (add_school(manager, name) for name in names)
    ann = join(manager, "ann@oak.example", oak)
    assert order(ann, oak, 3)["last_tag"] == "10000020"

    back_up()
    early_log = whole_log()
    assert [order(ann, oak, 1000) for _ in range(12)][-1]["last_tag"] == "10120023"
    back_up("later backup")

    # What each source may have, with the highest tag that it shows. Those twelve orders are more than
    # the gap that a restore leaves.
    backups = [("backup", 10000020), ("later backup", 10120023)]
    logs = [("", 0), (early_log, 10000020), (whole_log(), 10120023)]
    reports = [([], 0), (["10000020"], 10000020), (["10120023"], 10120023)]

    too_low = []
    for (file, in_backup), (log, in_log), (tags, in_reports) in product(backups, logs, reports):
        restore(log, tags, file=file)
        first = int(order(log_in(), elm, 1000)["first_tag"])
        if first <= max(in_backup, in_log, in_reports):
            too_low.append(f"{first}, after backup {in_backup}, log {in_log} and schools {in_reports}")
    assert not too_low, "\n".join(too_low)
finally:
    stop_all()
