import keys { FakeKeys }
import tasks
import server/scenarios { anonymous, kill, start }
import ./scenes {
  District, accept, asset_rows, asset_under, drill, elm, inventory, laptop, listed, looked_up, oak,
  oaks_unused, order, projector, record, remove, send_tags, tablet, with_equipment,
}

with scenarios
with Keys, KeyChecks = FakeKeys.with_keys([("DATABASE_URL", "".bytes)])

test "only the holding school or the manager removes an asset, and a refusal changes nothing" {
  with_equipment(district => {
    District { manager, ann, eve } = district
    before = asset_rows()
    (in_use, unused) = (remove(eve, laptop), remove(eve, oaks_unused))
    expect in_use.status() == 404 and unused.status() == 404 and in_use.body == unused.body
    for by in [ann, manager] {
      for tag in ["10000021", "10000057", "laptop"] { expect remove(by, tag).status() == 404 }
    }

    expect remove(anonymous(), laptop).status() == 401
    expect inventory(ann, oak) == [projector, laptop]
    expect asset_rows() == before
  })
}

test "a removed asset is in no lookup or list, and removing from an unused label changes nothing" {
  with_equipment(district => {
    District { ann, eve, .. } = district
    others = [projector, drill].map(tag => looked_up(ann, tag))
    expect remove(ann, laptop).status() == 204
    expect looked_up(ann, laptop) == ("Oak High", "null")
    near = ann.get("/lookup?tag=10000021")
    expect List.filled_by(near.int_at("suggestions.size"), i => {
      (near.text_at("suggestions.{i}.tag"), near.json_at("suggestions.{i}.asset"))
    }) == [(laptop, "null"), (oaks_unused, "null")]

    expect inventory(ann, oak) == [projector]
    expect [projector, drill].map(tag => looked_up(ann, tag)) == others

    before = asset_rows()
    expect remove(ann, laptop).status() == 204 and remove(ann, oaks_unused).status() == 204
    expect remove(eve, laptop).status() == 404
    expect asset_rows() == before
  })
}

test "the tag is then an unused label, which is printed, can't be sent, and takes a new asset" {
  with_equipment(district => {
    ann = district.ann
    _ = remove(ann, laptop)
    expect ann.get("/batches/1/sheet").body
      == "tag,school\r\n10000004,Oak High\r\n10000012,Oak High\r\n10000020,Oak High\r\n"
    expect ann.get("/batches").int_at("items.0.count") == 3
    refused = send_tags(ann, oak, elm, [laptop])
    expect refused.status() == 409
    expect refused.body == send_tags(ann, oak, elm, [oaks_unused]).body.replace(oaks_unused, laptop)
    expect order(ann, oak, 1).text_at("first_tag") == "10000057"

    expect record(ann, laptop, "Tablet").status() == 204
    expect looked_up(ann, laptop) == ("Oak High", tablet)
    expect inventory(ann, oak) == [projector, laptop]
    expect send_tags(ann, oak, elm, [laptop]).status() == 201
  })
}

test "the manager removes any school's asset, and it's still gone after a restart" {
  with_equipment(district => {
    District { manager, ann, eve } = district
    oaks = ann.get("/schools/{oak}/assets").body
    expect remove(manager, drill).status() == 204
    expect inventory(eve, elm) == []
    expect ann.get("/schools/{oak}/assets").body == oaks

    kill()
    start([])
    expect looked_up(eve, drill) == ("Elm Middle", "null")
  })
}

test "a page's `next` still works once the last asset on that page is removed" {
  scenes.with_district(district => {
    (ann, path) = (district.ann, "/schools/{oak}/assets")
    _ = order(ann, oak, 150)
    tags = ann.get("/batches/1/sheet").body.lines()[1..].map(line => copy line[..8])
    for tag in tags { _ = record(ann, tag, "Laptop") }

    first = ann.get(path)
    expect listed(first, "tag") == tags[..100]
    expect remove(ann, tags[99]).status() == 204
    expect listed(ann.get("{path}?after={first.text_at("next")}"), "tag") == tags[100..]

    again = ann.get(path)
    expect listed(again, "tag") == tags[..99] + tags[100..101]
    expect listed(ann.get("{path}?after={again.text_at("next")}"), "tag") == tags[101..]
  })
}

test "removing an asset doesn't change how many tags anyone may order" {
  set_time_limit(2m)
  with_equipment(district => {
    ann = district.ann
    for _ in 0..19 { _ = order(ann, oak, 1_000) }
    expect remove(ann, laptop).status() == 204

    // She had ordered three already.
    expect order(ann, oak, 998).status() == 429 and order(ann, oak, 997).status() == 201
  })
}

// ## Tags that move

test "a tag that has moved stays with its new school when its asset is removed" {
  with_equipment(district => {
    District { manager, ann, eve } = district
    _ = accept(eve, send_tags(ann, oak, elm, [laptop]).int_at("id"))
    expect remove(ann, laptop).status() == 404
    expect remove(eve, laptop).status() == 204
    expect looked_up(ann, laptop) == ("Elm Middle", "null")
    expect inventory(manager, oak) == [projector] and inventory(manager, elm) == [drill]
    expect ann.get("/batches/1/sheet").body
      == "tag,school\r\n10000004,Oak High\r\n10000020,Oak High\r\n"
    expect eve.get("/transfers/1/sheet").body == "tag,school\r\n10000012,Elm Middle\r\n"
    expect send_tags(eve, elm, oak, [laptop]).status() == 409

    expect remove(ann, laptop).status() == 404 and record(ann, laptop, "Saw").status() == 404
    expect record(eve, laptop, "Tablet").status() == 204
    expect looked_up(ann, laptop) == ("Elm Middle", tablet)
  })
}

test "a tag that comes back with another asset is on its batch's sheet again" {
  with_equipment(district => {
    District { ann, eve, .. } = district
    expect accept(eve, send_tags(ann, oak, elm, [laptop]).int_at("id")).status() == 200
    expect remove(eve, laptop).status() == 204
    expect record(eve, laptop, "Tablet").status() == 204
    expect accept(ann, send_tags(eve, elm, oak, [laptop]).int_at("id")).status() == 200

    expect looked_up(ann, laptop) == ("Oak High", tablet)
    expect ann.get("/batches/1/sheet").body
      == "tag,school\r\n10000004,Oak High\r\n10000012,Oak High\r\n10000020,Oak High\r\n"
    expect eve.get("/transfers/1/sheet").body == "tag,school\r\n"
  })
}

// ## Races and crashes

test "an asset that's removed as another is recorded leaves nothing, or just the new one" {
  set_time_limit(5m)
  with_equipment(district => {
    statuses = simulate(only: [], () => {
      tasks.all(
        () => remove(district.ann, laptop).status(),
        () => record(district.manager, laptop, "Tablet").status(),
      )
    })

    expect statuses == (204, 204)
    expect ["null", tablet].has(asset_under(district.ann, laptop))
  })
}

test "whatever fails, an asset is whole or gone, and it's gone if the reply said so" {
  set_time_limit(5m)
  with_equipment(district => {
    ann = district.ann
    before = looked_up(ann, laptop)
    reply = simulate(() => remove(ann, laptop))
    after = looked_up(ann, laptop)
    expect after == ("Oak High", "null") or (after == before and reply.end is not :status(204))
    expect remove(ann, laptop).status() == 204
    expect inventory(ann, oak) == [projector]
  })
}
