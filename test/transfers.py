#!/usr/bin/env python3
# Races the largest transfers between two copies of the built server, which share one database.
from concurrent.futures import ThreadPoolExecutor

from service import PORTS, call, send, start, stop_all
from steps import add_school, join, log_in, look_up, order, record_laptop, sheet, transfer_body


def at_once(*requests):
    """Sends each to the next copy, and returns their statuses and replies."""
    with ThreadPoolExecutor(len(requests)) as pool:
        return list(pool.map(lambda i: send("POST", *requests[i], port=PORTS[i % 2]), range(len(requests))))


def pages_of(school):
    pages, query = [], ""
    while True:
        page = call(200, "GET", f"/schools/{school}/assets{query}", technician[school])
        pages.append([entry["tag"] for entry in page["items"]])
        if not page.get("next"):
            return pages
        query = f"?after={page['next']}"


def transfer(sender, receiver, tags):
    return "/transfers", technician[sender], transfer_body(sender, receiver, tags)


def on_sheet(path, school):
    return [row["tag"] for row in sheet(technician[school], path)]


try:
    for port in PORTS:
        start(port)
    manager = log_in()
    schools = [add_school(manager, name) for name in ["Oak", "Elm", "Pine"]]
    technician = {school: join(manager, f"{school}@district.example", school) for school in schools}

    holder = schools[0]
    batch = order(manager, holder, 1000)
    tags = on_sheet(f"/batches/{batch['id']}", holder)
    for tag in tags:
        record_laptop(manager, tag)

    for _ in range(6):
        first, second = (school for school in schools if school != holder)
        replies = at_once(transfer(holder, first, tags), transfer(holder, second, tags[::-1]))
        assert sorted(status for status, _ in replies) == [201, 409], replies
        sent = next(reply for status, reply in replies if status == 201)
        assert sent["tags"] == tags

        path, receiver = f"/transfers/{sent['id']}", sent["to_school_id"]
        replies = at_once((f"{path}/accept", technician[receiver]), (f"{path}/cancel", technician[holder]))
        assert sorted(status for status, _ in replies) == [200, 409], replies
        if replies[0][0] == 200:
            holder = receiver
            assert on_sheet(path, holder) == tags

        for school in schools:
            in_ten_pages = [tags[at:at + 100] for at in range(0, 1000, 100)]
            assert pages_of(school) == (in_ten_pages if school == holder else [[]])

    # Transfers that share no tag all succeed, though Postgres may see them as conflicting.
    receiver = next(school for school in schools if school != holder)
    replies = at_once(*(transfer(holder, receiver, tags[i::20]) for i in range(20)))
    assert [status for status, _ in replies] == [201] * 20, replies
    replies = at_once(*((f"/transfers/{sent['id']}/accept", technician[receiver]) for _, sent in replies))
    assert [status for status, _ in replies] == [200] * 20, replies
    assert sum(pages_of(receiver), []) == tags

    # Of a transfer and a removal of its asset, one is refused.
    with ThreadPoolExecutor(2) as pool:
        for tag in tags[:100]:
            sending = pool.submit(send, "POST", *transfer(receiver, holder, [tag]), port=PORTS[0])
            removing = pool.submit(send, "DELETE", f"/assets/{tag}", manager, port=PORTS[1])
            outcome = [
                (status, reply["code"] if status == 409 else None)
                for status, reply in [sending.result(), removing.result()]
            ]
            assert outcome in ([(201, None), (409, "in_transfer")], [(409, "no_asset"), (204, None)]), outcome
            has_asset = look_up(manager, tag)["asset"] is not None
            assert has_asset == (outcome[0][0] == 201)
finally:
    stop_all()
