// Starts the server on databases that its earlier versions left.
import keys { FakeKeys }
import sql
import server/scenarios { TestClient }
import server/test_db
import ./database
import ./main
import ./scenes { holder_of, inventory, laptop, laptop_in, looked_up, projector }

with scenarios
with Keys, KeyChecks = FakeKeys.with_keys([("DATABASE_URL", "".bytes)])

// A step's name can't be read, so the first that each version lacks is found by how its SQL begins.
table Version        | next_step: Str {
  before_transfers   | "create function by_index"
  before_removals    | "alter table asset alter column description drop not null"
  before_kept_assets | "alter table technician add column has_invitation"
}

// Gives the scene the manager.
fn after_upgrade(from: Version, rows: [Sql], scene: fn(TestClient)) {
  steps = database.Migrations.steps
  next = steps.find_where(step => step.statement().opening().starts_with(from.next_step))
    else panic("a step that has run is never edited")
  test_db.run(main.main, steps[..next], settings: scenes.settings(), inserts: rows, () => {
    scene(scenes.manager())
  })
}

const rows_before_transfers: Sql = """
  insert into st_member (id, name, stamp) values ('old', 'old@elm.example', '');
  insert into school (name) values ('Oak'), ('Elm');
  update tag_counter set next_serial = 1000003;
  with batches as (
    insert into batch (school_id, ordered_by, count, first_tag, last_tag)
    values (2, 'old', 2, '10000004', '10000012'), (1, 'old', 1, '10000020', '10000020'))
  insert into tag values ('10000004', 1), ('10000012', 1), ('10000020', 2);
  insert into asset values ('10000012', 'Laptop', 'SN1', 'Room 12'), ('10000020', 'Drill', null, null)
  """

test "in a database from before transfers, each school holds what it ordered, and can send it" {
  after_upgrade(:before_transfers, [rows_before_transfers], manager => {
    expect holder_of(manager, "10000004") == "Elm"
    expect looked_up(manager, "10000012") == ("Elm", laptop_in("Room 12"))
    expect manager.get("/batches/1/sheet").body == "tag,school\r\n10000004,Elm\r\n10000012,Elm\r\n"
    expect inventory(manager, 1) == ["10000020"]
    expect inventory(manager, 2) == ["10000012"]

    sent = scenes.send_tags(manager, 2, 1, ["10000012"])
    expect scenes.accept(manager, sent.int_at("id")).status() == 200
    expect inventory(manager, 1) == ["10000012", "10000020"]
  })
}

// The laptop was ordered by Oak, and has moved to Elm.
const rows_before_removals: List<Sql> = [
  """
    insert into st_member (id, name, stamp) values ('old', 'old@oak.example', '');
    insert into school (name) values ('Oak'), ('Elm');
    update tag_counter set next_serial = 1000002;
    with batches as (
      insert into batch (school_id, ordered_by, count, first_tag, last_tag)
      values (1, 'old', 2, '10000004', '10000012'))
    insert into tag values ('10000004', 1), ('10000012', 1);
    insert into asset values ('10000004', 'Drill', null, 'Room 3', 1), ('10000012', 'Laptop', 'SN1', null, 1);
    with sent as (insert into transfer (from_school_id, to_school_id, tags) values (1, 2, '\{10000012}'))
    update asset set pending_transfer_id = 1 where number = '10000012'
    """,
  """
    with closed as (update transfer set status = 'accepted', closed_at = now())
    update asset set school_id = 2, pending_transfer_id = null where number = '10000012'
    """,
]

test "in a database from before removals, an asset can be removed, and its tag keeps its school" {
  after_upgrade(:before_removals, rows_before_removals, manager => {
    for (school, tag) in [(1, "10000004"), (2, "10000012")] {
      expect inventory(manager, school) == [tag]
      expect scenes.remove(manager, tag).status() == 204
      expect inventory(manager, school) == []
      found = manager.get("/lookup?tag={tag}")
      expect found.int_at("school.id") == school and found.json_at("asset") == "null"
    }
  })
}

// Oak has sent the projector and the laptop to Elm, and then removed the projector.
const rows_before_kept_assets: Sql = """
  insert into st_member (id, name, stamp) values ('old', 'old@oak.example', '');
  insert into school (name) values ('Oak'), ('Elm');
  update tag_counter set next_serial = 1000002;
  with batches as (
    insert into batch (school_id, ordered_by, count, first_tag, last_tag)
    values (1, 'old', 2, '10000004', '10000012'))
  insert into tag values ('10000004', 1), ('10000012', 1);
  insert into asset values ('10000004', 'Projector', null, null, 1), ('10000012', 'Laptop', 'SN1', null, 1);
  with sent as (insert into transfer (from_school_id, to_school_id, tags) values (1, 2, '\{10000004,10000012}'))
  update asset set pending_transfer_id = 1;
  update asset set description = null where number = '10000004'
  """

test "a transfer that's pending at an upgrade keeps its assets, and can be closed if it has lost one" {
  after_upgrade(:before_kept_assets, [rows_before_kept_assets], manager => {
    ann = scenes.join(manager, "ann@oak.example", 1).client
    eve = scenes.join(manager, "eve@elm.example", 2).client
    expect scenes.remove(ann, projector).status() == 204
    for refused in [scenes.record(ann, projector, "Projector"), scenes.remove(ann, laptop)] {
      expect scenes.is_in_transfer(refused)
    }

    (closed, holder, school) = if each(true, false) {
      (scenes.accept(eve, 1), eve, 2)
    } else {
      (scenes.cancel(eve, 1), ann, 1)
    }

    expect closed.status() == 200
    for tag in [projector, laptop] {
      expect eve.get("/lookup?tag={tag}").int_at("school.id") == school
    }

    expect inventory(holder, school) == [laptop]
    expect scenes.record(holder, projector, "Projector").status() == 204
  })
}
