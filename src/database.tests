// Tries the database's own rules, with statements that no route would send.
import keys { FakeKeys }
import sql
import server/scenarios
import server/test_db
import ./numbering { Tag }
import ./scenes { elm, holder_of, inventory, oak, order, refusal_of, with_district, with_server }

with scenarios
with Keys, KeyChecks = FakeKeys.with_keys([("DATABASE_URL", "".bytes)])

fn is_refused_by(rule: Str, statement: sql.Statement) -> Bool {
  refusal_of(statement) is some(why) and why.contains(rule)
}

test "the database itself refuses whatever could issue a number again" {
  with_district(district => {
    _ = order(district.ann, oak, 2)
    expect is_refused_by(
      "tag_pkey",
      "insert into tag (number, batch_id) select '10000004', id from batch",
    )
    expect is_refused_by("tag_is_never_deleted", "delete from tag")
    expect is_refused_by(
      "tag_never_changes",
      "update tag set number = '10000020' where number = '10000004'",
    )
    expect is_refused_by(
      "counter_only_rises",
      "update tag_counter set next_serial = next_serial - 1",
    )
    expect is_refused_by(
      "tag_counter_pkey",
      "insert into tag_counter (next_serial) values (1000000)",
    )
    expect refusal_of("update tag_counter set next_serial = next_serial + 1") is none
  })
}

test "a number that isn't a tag can't be stored" {
  with_district(district => {
    _ = order(district.ann, oak, 2)

    // The first two fail the check, and the rest aren't eight digits that start with 1 to 9.
    for number in [
      "10000005", "10000021", "00000000", "5724", "100000040", "10000004\n", " 1000000", "",
    ] {
      expect is_refused_by(
        "tag_passes_check",
        "insert into tag (number, batch_id) select {number}, id from batch",
      )
    }
  })
}

// Any three digits go through every cell of the table, so a slip in either copy of it shows.
test "the database's check agrees with the program's" {
  with_server(() => {
    passing = test_db.rows("""
      select n from generate_series(98760000, 98769999) n where is_tag(n::text) order by n
      """)
    expect passing.map(cells => copy cells[0] else "")
      == List.filled_by(1_000, i => "{Tag.of_serial(9_876_000 + i)}")
  })
}

test "nothing can change which school ordered a tag" {
  with_district(district => {
    _ = order(district.ann, oak, 1)
    elms = order(district.eve, elm, 1).int_at("id")
    expect is_refused_by("batch_never_changes", "update batch set school_id = {elm}")
    expect is_refused_by("tag_never_changes", "update tag set batch_id = {elms}")
    expect is_refused_by("tag_batch_id_fkey", "delete from batch")
    expect is_refused_by(
      "batch_is_never_deleted",
      """
        with gone as (delete from batch returning *)
        insert into batch (id, school_id, ordered_by, count, first_tag, last_tag)
        select id, {elm}, ordered_by, count, first_tag, last_tag from gone
        """,
    )
    expect holder_of(district.eve, "10000004") == "Oak High"
  })
}

// Saves a batch and its tags in one statement, as another program might.
fn forged_batch(count: Int, first: Str, last: Str, numbers: [Str]) -> sql.Statement {
  """
    with added as (
      insert into batch (school_id, ordered_by, count, first_tag, last_tag)
      select school_id, id, {count}, {first}, {last} from technician limit 1 returning id)
    insert into tag (number, batch_id) select unnest({numbers}::text[]), id from added
    """
}

test "a batch's count, first tag and last tag have to be those of its stored tags" {
  with_district(district => {
    expect refusal_of("update tag_counter set next_serial = 1000100") is none
    (a, b, c, d) = ("10000004", "10000012", "10000020", "10000036")
    expect is_refused_by("tag_is_inside_its_batch", forged_batch(3, a, c, [a, b, d]))
    expect is_refused_by("tag_is_inside_its_batch", forged_batch(3, b, d, [a, c, d]))
    expect is_refused_by("batch_matches_its_tags", forged_batch(3, a, c, [a, c]))
    expect is_refused_by("batch_matches_its_tags", forged_batch(3, a, c, []))
    expect is_refused_by("batch_matches_its_tags", forged_batch(3, "10000000", c, [a, b, c]))
    expect is_refused_by("batch_matches_its_tags", forged_batch(3, a, "10000029", [a, b, c]))
    expect is_refused_by("batch_has_no_gaps", forged_batch(2, a, c, [a, c]))
    expect refusal_of(forged_batch(3, a, c, [a, b, c])) is none

    // Nor can a tag be slipped into a batch later.
    expect is_refused_by(
      "tag_is_inside_its_batch",
      "insert into tag (number, batch_id) select {d}, id from batch",
    )
    expect order(district.ann, oak, 1).status() == 201
  })
}

test "a tag can only be stored once the counter has passed it" {
  with_district(district => {
    batch = forged_batch(2, "10000004", "10000012", ["10000004", "10000012"])
    expect is_refused_by("batch_is_below_counter", batch)
    expect refusal_of("update tag_counter set next_serial = 1000001") is none
    expect is_refused_by("batch_is_below_counter", batch)
    expect refusal_of("update tag_counter set next_serial = 1000002") is none
    expect refusal_of(batch) is none
    expect order(district.ann, oak, 1).text_at("first_tag") == "10000020"
  })
}

test "the counter can't be deleted, and so can't be started again" {
  with_server(() => {
    expect is_refused_by("counter_is_never_deleted", "delete from tag_counter")

    // db_rules refuses this too, but doesn't name the rule.
    expect refusal_of("truncate tag_counter") is not none
    expect test_db.rows("select next_serial from tag_counter") == [[some("1000000")]]
  })
}

test "an asset starts at the school that ordered its tag, and is never deleted" {
  with_district(district => {
    _ = order(district.ann, oak, 1)
    expect is_refused_by(
      "asset_starts_where_ordered",
      "insert into asset (number, school_id, description) values ('10000004', {elm}, 'Saw')",
    )
    expect scenes.record(district.ann, "10000004", "Drill").status() == 204
    expect is_refused_by("asset_is_never_deleted", "delete from asset")
  })
}

test "a removed asset can't keep its serial number or its location" {
  with_district(district => {
    _ = order(district.ann, oak, 1)
    _ = scenes.record(district.ann, "10000004", "Drill")
    forgeries: List<sql.Statement> = [
      "update asset set description = null, serial_number = 'SN1'",
      "update asset set description = null, location = 'Room 12'",
    ]
    for forged in forgeries { expect is_refused_by("removed_asset_is_blank", forged) }
  })
}

// Oak (1) holds 10000004, 10000012 and 10000020. It has sent the first two to Elm (2), in
// transfer 1.
fn with_pending_transfer(scene: fn(scenes.District)) {
  with_district(district => {
    _ = order(district.ann, oak, 4)
    for tag in ["10000004", "10000012", "10000020"] {
      _ = scenes.record(district.ann, tag, "Drill")
    }

    _ = scenes.send_tags(district.ann, oak, elm, ["10000004", "10000012"])
    scene(district)
  })
}

// Closes transfer 1 and changes the assets with these numbers in one statement, as another program
// might.
fn forged_close(status: Str, school: Int, numbers: [Str]) -> sql.Statement {
  """
    with closed as (update transfer set status = {status}, closed_at = now() where id = 1)
    update asset set school_id = {school}, pending_transfer_id = null where number = any({numbers})
    """
}

fn forged_transfer(from: Int, to: Int, tags: [Str], joined: [Str]) -> sql.Statement {
  """
    with sent as (
      insert into transfer (from_school_id, to_school_id, tags) values ({from}, {to}, {tags}::text[])
      returning id)
    update asset set pending_transfer_id = (select id from sent) where number = any({joined})
    """
}

test "an asset only changes school as its transfer is accepted, with all of that transfer's tags" {
  with_pending_transfer(district => {
    (a, b, c) = ("10000004", "10000012", "10000020")
    forgeries: List<sql.Statement> = [
      "update asset set school_id = 2 where number = {a}",
      "update asset set school_id = 2 where number = {c}",
      "update asset set school_id = 2, pending_transfer_id = null where number <> {c}",
      "update asset set pending_transfer_id = null",
      "update asset set number = '10000036' where number = {c}",
      forged_close("canceled", 2, [a, b]),
      forged_close("accepted", 1, [a, b]),
      forged_close("accepted", 2, [a, b, c]),
    ]
    for forged in forgeries { expect is_refused_by("asset_follows_transfer", forged) }

    expect is_refused_by("transfer_is_whole", forged_close("accepted", 2, [a]))
    expect is_refused_by("transfer_is_whole", forged_close("canceled", 1, []))
    expect refusal_of(forged_close("accepted", 2, [a, b])) is none
    expect inventory(district.eve, 2) == [a, b]
  })
}

test "a transfer starts out pending, with tags that its sender holds and that are in no other" {
  with_pending_transfer(_ => {
    (a, c, unused) = ("10000004", "10000020", "10000036")
    expect is_refused_by("asset_follows_transfer", forged_transfer(2, 1, [c], [c]))
    expect is_refused_by("asset_follows_transfer", forged_transfer(1, 2, [a], [a]))
    expect is_refused_by("asset_follows_transfer", "update asset set pending_transfer_id = 1")
    expect is_refused_by(
      "asset_starts_in_no_transfer",
      "insert into asset (number, school_id, description, pending_transfer_id) values ({unused}, 1, 'Saw', 1)",
    )
    for tags in [[a, c], [c, c], [c, unused]] {
      expect is_refused_by("transfer_is_whole", forged_transfer(1, 2, tags, [c]))
    }

    expect is_refused_by(
      "transfer_is_whole",
      """
        insert into transfer (from_school_id, to_school_id, tags, status, closed_at)
        values (1, 2, array[{c}], 'accepted', now())
        """,
    )
    expect refusal_of(forged_transfer(1, 2, [c], [c])) is none
  })
}

test "a transfer can't be redirected or deleted, and never changes once it's closed" {
  with_pending_transfer(district => {
    pine = scenes.add_school(district.manager, "Pine")
    expect is_refused_by("transfer_closes_once", "update transfer set to_school_id = {pine}")
    expect is_refused_by("transfer_closes_once", "update transfer set tags = tags[1:1]")
    expect scenes.cancel(district.eve, 1).status() == 200
    expect is_refused_by("transfer_closes_once", "update transfer set status = 'accepted'")
    expect is_refused_by("transfer_is_never_deleted", "delete from transfer")
  })
}

test "from when it's sent until that's closed, an asset keeps its description and serial number" {
  with_pending_transfer(_ => {
    forgeries: List<sql.Statement> = [
      "update asset set description = 'Broken chair' where number = '10000004'",
      "update asset set description = null where number = '10000004'",
      "update asset set serial_number = 'SN2' where number = '10000004'",
      """
        with closed as (update transfer set status = 'accepted', closed_at = now())
        update asset set school_id = 2, pending_transfer_id = null, description = 'Broken chair'
        where pending_transfer_id = 1
        """,
      """
        with sent as (
          insert into transfer (from_school_id, to_school_id, tags) values (1, 2, array['10000020'])
          returning id)
        update asset set pending_transfer_id = (select id from sent), description = null
        where number = '10000020'
        """,
    ]
    for forged in forgeries { expect is_refused_by("asset_is_kept_in_transfer", forged) }

    expect refusal_of("update asset set location = 'The van'") is none
    expect refusal_of("update asset set description = 'Saw' where number = '10000020'") is none
  })
}
