# What people do with the service, for the scripts to share. Each step checks its reply's status.
import csv
import io
import re

from service import MANAGER, PORTS, call, wait_for, whole_log

PASSWORD = "a technician's password"


def log_in(person=MANAGER):
    """Returns their token."""
    return call(200, "POST", "/login", body=person)["token"]


def add_school(manager, name):
    """Returns its id."""
    return call(201, "POST", "/schools", manager, {"name": name})["id"]


def codes_since(earlier_log):
    """Returns the code in each mail that has been logged since then."""
    return re.findall(r"Code: ([\w.-]+)", whole_log()[len(earlier_log):])


def mailed_code(ask):
    """Calls `ask`, and returns the code in the mail that's then logged."""
    earlier_log = whole_log()
    ask()
    return wait_for(lambda: codes_since(earlier_log), "the mail")[0]


def invite(manager, email, school):
    """Returns the invitation's code."""
    invitation = {"email": email, "school_id": school}
    return mailed_code(lambda: call(201, "POST", "/technicians", manager, invitation))


def reset_code(email):
    return mailed_code(lambda: call(202, "POST", "/forgot", body={"email": email}))


def use_code(status, code, password=PASSWORD):
    call(status, "POST", "/password", body={"code": code, "password": password})


def join(manager, email, school):
    """Invites a technician, who accepts and logs in. Returns their token."""
    use_code(204, invite(manager, email, school))
    return log_in({"email": email, "password": PASSWORD})


def order(token, school, count, port=PORTS[0]):
    """Returns the batch."""
    return call(201, "POST", "/batches", token, {"school_id": school, "count": count}, port)


def sheet(token, path, port=PORTS[0]):
    """Takes a batch's or a transfer's path, and returns the rows of its sheet."""
    return list(csv.DictReader(io.StringIO(call(200, "GET", f"{path}/sheet", token, port=port))))


def record_laptop(token, tag):
    call(204, "PUT", f"/assets/{tag}", token, {"description": "Laptop", "location": "Room 12"})


def look_up(token, tag):
    return call(200, "GET", f"/lookup?tag={tag}", token)


def transfer_body(sender, receiver, tags):
    return {"from_school_id": sender, "to_school_id": receiver, "tags": tags}


def send_transfer(token, sender, receiver, tags):
    """Returns the transfer."""
    return call(201, "POST", "/transfers", token, transfer_body(sender, receiver, tags))


def accept(token, transfer):
    return call(200, "POST", f"/transfers/{transfer['id']}/accept", token)


def cancel(token, transfer):
    return call(200, "POST", f"/transfers/{transfer['id']}/cancel", token)
