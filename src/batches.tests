import keys { FakeKeys }
import tasks
import server/scenarios { day, kill, start, wait }
import server/test_db
import ./scenes { elm, oak, order, refusal_of, with_district }

with scenarios
with Keys, KeyChecks = FakeKeys.with_keys([("DATABASE_URL", "".bytes)])

fn issued_numbers() -> List<Text> {
  test_db.rows("select number from tag order by number").map(cells => cells[0] else "")
}

fn first_numbers(count: Size) -> List<Text> {
  List.filled_by(count, i => "{Tag.of_serial(numbering.first_serial + i)}")
}

test "each batch has the next numbers, whichever school it's for" {
  with_district(district => {
    first = order(district.ann, oak, 3)
    expect first.status() == 201 and first.int_at("count") == 3
    expect (first.text_at("first_tag"), first.text_at("last_tag")) == ("10000004", "10000020")
    expect order(district.eve, elm, 1).text_at("first_tag") == "10000036"

    kill()
    start([])
    expect order(district.manager, oak, 2).text_at("first_tag") == "10000048"
    expect issued_numbers() == first_numbers(6)
  })
}

test "a technician orders and lists only their own school's batches" {
  with_district(district => {
    expect order(district.eve, oak, 1).status() == 404
    expect order(district.manager, 99, 1).status() == 404
    for count in [-1, 0, 1_001] { expect order(district.ann, oak, count).status() == 400 }

    expect order(district.ann, oak, 1).text_at("first_tag") == "10000004"

    expect district.ann.get("/batches").int_at("items.size") == 1
    expect district.eve.get("/batches").int_at("items.size") == 0
    expect district.manager.get("/batches").int_at("items.size") == 1
  })
}

test "batches are listed newest first, a hundred at a time" {
  with_district(district => {
    ids = List.filled_by(101, _ => order(district.ann, oak, 1).int_at("id"))
    first = district.ann.get("/batches")
    expect scenes.listed_ids(first) == ids[1..].reversed()

    rest = district.ann.get("/batches?after={first.text_at("next")}")
    expect rest.int_at("items.size") == 1 and rest.int_at("items.0.id") == ids[0]
  })
}

test "batches that are ordered at once share no number" {
  with_district(district => {
    replies = tasks.map_index(6, i => {
      if i % 2 == 0 { order(district.ann, oak, 2) } else { order(district.eve, elm, 3) }
    })

    expect replies.all(reply => reply.status() == 201)
    expect Set.of(replies.map(reply => reply.text_at("first_tag"))).size == 6
    expect issued_numbers() == first_numbers(15)
  })
}

test "whatever fails, an order that's sent again is issued once" {
  set_time_limit(5m)
  with_district(district => {
    ann = district.ann.with_header("idempotency-key", "first")
    _ = simulate(() => order(ann, oak, 2))
    expect order(ann, oak, 2).text_at("first_tag") == "10000004"
    expect order(district.eve, elm, 1).text_at("first_tag") == "10000020"
    expect issued_numbers() == first_numbers(3)
  })
}

test "an order's idempotency key lasts a day" {
  with_district(district => {
    ann = district.ann.with_header("idempotency-key", "first")
    expect order(ann, oak, 1).text_at("first_tag") == "10000004"
    scenes.skip(day - 1m)
    expect order(ann, oak, 1).text_at("first_tag") == "10000004"
    wait(2m)
    expect order(ann, oak, 1).text_at("first_tag") == "10000012"
  })
}

test "the last numbers are issued, and then no more" {
  with_district(district => {
    expect refusal_of("update tag_counter set next_serial = 9999998") is none
    expect order(district.ann, oak, 3).status() == 409
    expect order(district.ann, oak, 2).text_at("last_tag") == "99999992"
    expect order(district.ann, oak, 1).contains("out_of_numbers")
    expect issued_numbers() == ["99999984", "99999992"]
  })
}

test "one person's orders are limited for a day, and a refusal uses no numbers" {
  set_time_limit(2m)
  with_district(district => {
    for _ in 0..19 { expect order(district.ann, oak, 1_000).status() == 201 }

    expect order(district.ann, oak, 999).status() == 201
    expect order(district.ann, oak, 2).status() == 429
    expect order(district.ann, oak, 1).status() == 201
    expect order(district.eve, elm, 1).text_at("first_tag").starts_with("1020000")

    scenes.skip(day - 1m)
    expect order(district.ann, oak, 1).status() == 429
    wait(2m)
    expect order(district.ann, oak, 1).status() == 201
  })
}

test "the limit counts any 24 hours, at any school, and holds against orders that race" {
  set_time_limit(2m)
  with_district(district => {
    manager = district.manager
    expect order(manager, oak, 1_000).status() == 201
    scenes.skip(20h)
    for _ in 0..18 { expect order(manager, elm, 1_000).status() == 201 }
    racing = tasks.map_index(4, _ => order(manager, oak, 500).status())
    expect racing.sorted() == [201, 201, 429, 429]

    // Only the first order has left the 24 hours.
    scenes.skip(4h + 1m)
    expect order(manager, oak, 1_000).status() == 201
    expect order(manager, oak, 1).status() == 429
  })
}

test "a sheet has a row for each of its batch's labels, and is the same each time" {
  with_district(district => {
    school = scenes.add_school(district.manager, `École "Pine", East`)
    _ = order(district.ann, oak, 1)
    id = order(district.manager, school, 2).int_at("id")
    _ = order(district.ann, oak, 1)

    sheet = district.manager.get("/batches/{id}/sheet")
    name = `"École ""Pine"", East"`
    expect sheet.body == "tag,school\r\n10000012,{name}\r\n10000020,{name}\r\n"
    expect sheet.header("content-type") == "text/csv; charset=utf-8"
    expect sheet.header("content-disposition").contains("batch-{id}.csv")
    expect district.manager.get("/batches/{id}/sheet").body == sheet.body
    expect order(district.ann, oak, 1).text_at("first_tag") == first_numbers(5)[4]
  })
}

test "a sheet is for its school's technicians, and one who moves loses it" {
  with_district(district => {
    cy = scenes.join(district.manager, "cy@oak.example", oak)
    path = "/batches/{order(cy.client, oak, 1).int_at("id")}/sheet"
    expect district.ann.get(path).body == "tag,school\r\n10000004,Oak High\r\n"
    expect district.eve.get(path).status() == 404

    expect scenes.move_to(district.manager, cy.id, elm).status() == 204
    expect cy.client.get(path).status() == 404
    expect order(cy.client, oak, 1).status() == 404
    expect order(cy.client, elm, 1).status() == 201
  })
}
