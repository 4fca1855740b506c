#!/usr/bin/env python3
# Checks that a request's work doesn't grow with the inventory, past transfers or removed assets. It
# counts the rows that Postgres reads, which doesn't depend on how fast the machine is.
from service import PORTS, call, sql, start, stop_all, wait_for
from steps import accept, add_school, cancel, join, log_in, send_transfer

# Postgres plans a statement anew at its first few uses, and may then settle on another plan.
REPEATS = 12

# A request may read a few rows for each thing that it shows or saves, since access rules, foreign keys
# and triggers look its tag, record and batch up again. It may also read some whatever its size, as for
# the limit on orders. Both are generous, but allow far fewer than going through Oak's 5,000 batches or
# transfers for a page, or its 50,000 assets for a transfer.
ROWS_PER_THING = 10
ROWS_PER_REQUEST = 90

too_costly = []


def add_old_batches(school_id, count):
    """Adds that many batches of ten tags, from last year. Every tag has an asset."""
    sql(f"""
        create function pg_temp.tag_of(serial bigint) returns text return (
          select n::text from generate_series(serial * 10, serial * 10 + 9) n where is_tag(n::text));

        with taken as (
          update tag_counter set next_serial = next_serial + {count * 10}
          returning next_serial - {count * 10} as first, next_serial - 1 as last),
        batches as (
          insert into batch (school_id, ordered_by, count, first_tag, last_tag, issued_at)
          select {school_id}, (select min(id) from technician), 10,
            pg_temp.tag_of(serial), pg_temp.tag_of(serial + 9), now() - interval '1 year'
          from taken, generate_series(first, last, 10) serial
          returning id, left(first_tag, 7)::bigint as first),
        tags as (
          insert into tag (number, batch_id)
          select pg_temp.tag_of(serial), id from batches, generate_series(first, first + 9) serial
          returning number)
        insert into asset (number, school_id, description) select number, {school_id}, 'Laptop' from tags;

        analyze tag, batch, asset, school, technician
        """)


def add_old_transfers(sender, receiver, count):
    """Adds that many canceled transfers, each of one tag."""
    sql(f"""
        with sent as (
          insert into transfer (from_school_id, to_school_id, tags)
          select {sender}, {receiver}, array[number] from asset where school_id = {sender} limit {count}
          returning id, tags)
        update asset set pending_transfer_id = sent.id from sent where number = sent.tags[1];

        begin;
        update transfer set status = 'canceled', closed_at = now() where status = 'pending';
        update asset set pending_transfer_id = null where pending_transfer_id is not null;
        commit;

        analyze transfer, asset
        """)


def rows_read_so_far():
    """A connection reports its counts as it ends, so this stops the server."""
    stop_all()
    others = """
        select count(*) from pg_stat_activity
        where datname = current_database() and usename = current_user and pid <> pg_backend_pid()
        """
    wait_for(lambda: int(sql(others)) == 0, "the server's connections to end")
    return int(sql("""
        select sum(seq_tup_read + idx_tup_fetch) from pg_stat_user_tables
        where relname in ('batch', 'tag', 'asset', 'transfer')
        """))


def check_cost(what, things, act, requests=1):
    """`act` sends that many requests, each of which shows or saves that many things."""
    before = rows_read_so_far()
    start(PORTS[0])
    for _ in range(REPEATS):
        act()
    read = (rows_read_so_far() - before) / REPEATS / requests
    assert read > 0, "Postgres isn't counting the rows that it reads"
    if read > ROWS_PER_REQUEST + ROWS_PER_THING * things:
        too_costly.append(f"{what} read {read:.0f} rows")


def check_routes(who, token, school):
    """Each route is listed with how many things it shows or saves."""
    batch, tag = sql(f"""
        select id, first_tag from batch where school_id = {school} order by id limit 1
        """).strip().split("|")
    mistyped = tag[:7] + str((int(tag[7]) + 1) % 10)

    for things, status, method, path, body in [
        (1, 204, "PUT", f"/assets/{tag}", {"description": "Drill"}),
        (1, 200, "GET", f"/lookup?tag={tag}", None),
        (15, 200, "GET", f"/lookup?tag={mistyped}", None),
        (10, 200, "GET", f"/batches/{batch}/sheet", None),
        (100, 200, "GET", "/batches", None),
        (100, 200, "GET", f"/schools/{school}/assets", None),
        (100, 200, "GET", "/transfers", None),
        (1, 201, "POST", "/batches", {"school_id": school, "count": 1}),
        (100, 201, "POST", "/batches", {"school_id": school, "count": 100}),
    ]:
        check_cost(f"{method} {path} by {who}", things, lambda: call(status, method, path, token, body))


def check_transfers(who, oak, at_oak, elm, at_elm, tags):
    """Takes each school with the token of someone there. Oak holds the tags, before and after."""

    def there_and_back():
        accept(at_elm, send_transfer(at_oak, oak, elm, tags))
        return accept(at_oak, send_transfer(at_elm, elm, oak, tags))["id"]

    start(PORTS[0])
    sheet = f"/transfers/{there_and_back()}/sheet"
    for what, requests, act in [
        ("sending and accepting", 4, there_and_back),
        ("sending and canceling", 2, lambda: cancel(at_elm, send_transfer(at_oak, oak, elm, tags))),
        ("the sheet", 1, lambda: call(200, "GET", sheet, at_oak)),
    ]:
        check_cost(f"{what} of {len(tags)} tags by {who}", len(tags), act, requests)


def check_removals(who, token, tags):
    """Takes each tag from the end of the list, and removes its asset."""
    check_cost(f"a removal by {who}", 1, lambda: call(204, "DELETE", f"/assets/{tags.pop()}", token))


def check_list_after_removals(callers, school, tags, count):
    """Removes that many of the school's oldest assets, which would come before its first page."""
    sql(f"""
        update asset set description = null, serial_number = null, location = null
        where school_id = {school} and number < '{tags[count]}';
        analyze asset
        """)
    for who, token in callers:
        what = f"the list by {who}, after {count} removals,"
        check_cost(what, 100, lambda: call(200, "GET", f"/schools/{school}/assets", token))


def main():
    start(PORTS[0])
    manager = log_in()
    oak, elm, pine = (add_school(manager, name) for name in ["Oak", "Elm", "Pine"])
    ann, bo = join(manager, "ann@oak.example", oak), join(manager, "bo@elm.example", elm)

    # Elm's few batches and transfers are older than Oak's many.
    add_old_batches(elm, 2)
    add_old_batches(oak, 5_000)
    add_old_transfers(elm, oak, 2)
    add_old_transfers(oak, pine, 5_000)
    oaks_tags = sql(f"select number from asset where school_id = {oak} order by number").split()

    for who, token, school in [("Ann", ann, oak), ("Bo", bo, elm), ("the manager", manager, oak)]:
        check_routes(who, token, school)

    # These are the fewest tags that a transfer can have, and the most.
    for who, at_oak, at_elm in [("technicians", ann, bo), ("the manager", manager, manager)]:
        for tags in [oaks_tags[-1:], oaks_tags[::50]]:
            check_transfers(who, oak, at_oak, elm, at_elm, tags)

    callers = [("Ann", ann), ("the manager", manager)]
    for who, token in callers:
        check_removals(who, token, oaks_tags)
    for count in [2_000, 45_000]:
        check_list_after_removals(callers, oak, oaks_tags, count)

    assert not too_costly, "\n".join(too_costly)


try:
    main()
finally:
    stop_all()
