import keys { FakeKeys }
import tasks
import server/scenarios { Reply, TestClient, anonymous, checkpoint, wait }
import ./scenes {
  District, accept, add_pine, asset_rows, asset_under, cancel, drill, elm, holder_of, inventory,
  is_in_transfer, laptop, laptop_in, listed, looked_up, oak, oaks_unused, order, pine, projector,
  put_laptop_in, record, remove, send_tags, tablet, with_equipment,
}

with scenarios
with Keys, KeyChecks = FakeKeys.with_keys([("DATABASE_URL", "".bytes)])

// The status, and the tag that the message begins with.
fn refusal(reply: Reply) -> (Int, Text) { (reply.status(), copy reply.text_at("error").cut(':').0) }

test "a transfer is refused for the first reason that applies, and nothing changes" {
  with_equipment(district => {
    District { manager, ann, eve } = district
    expect refusal(send_tags(ann, oak, elm, [projector, "10000021"])) == (404, "10000021")
    expect refusal(send_tags(ann, oak, elm, [projector, drill])) == (404, drill)
    expect refusal(send_tags(ann, oak, elm, [oaks_unused, "10000057"])) == (404, "10000057")
    expect refusal(send_tags(ann, oak, elm, [projector, oaks_unused])) == (409, oaks_unused)
    expect send_tags(ann, oak, elm, [projector, projector]).status() == 400
    expect send_tags(ann, oak, oak, [projector]).status() == 400
    expect send_tags(eve, oak, elm, [projector]).status() == 404

    // Each of these has a later reason too.
    expect send_tags(eve, oak, 99, []).status() == 400
    expect send_tags(eve, oak, 99, ["x", "x"]).status() == 400
    expect send_tags(eve, 99, 99, ["x"]).status() == 400
    expect send_tags(eve, oak, elm, List.filled_by(1_001, i => "{i}")).status() == 400
    for (by, from, to) in [(ann, oak, 99), (manager, 99, oak), (eve, oak, elm)] {
      expect refusal(send_tags(by, from, to, [drill])) == (404, "it wasn't found")
    }

    expect refusal(send_tags(manager, oak, elm, ["10000057", drill])) == (404, "10000057")
    expect refusal(send_tags(manager, oak, elm, [drill, "10000057"])) == (404, drill)
    expect listed(manager.get("/transfers"), "status") == []
    expect send_tags(ann, oak, elm, [projector]).status() == 201
    expect refusal(send_tags(ann, oak, elm, [oaks_unused, projector])) == (409, oaks_unused)
    expect refusal(send_tags(ann, oak, elm, [projector, oaks_unused])) == (409, projector)
  })
}

test "any string that isn't a tag is named as one that the sender doesn't hold" {
  with_equipment(district => {
    for typed in ["1000000", "100000040", " {laptop}", "tag \"é\"", "00000000"] {
      expect refusal(send_tags(district.ann, oak, elm, [projector, typed])) == (404, typed)
    }

    for typed in ["", "a\u{0}b", "9".repeat(60_000)] {
      expect send_tags(district.ann, oak, elm, [projector, typed]).status() == 404
    }
  })
}

test "while a transfer is pending, the sender still holds its tags" {
  with_equipment(district => {
    District { manager, ann, eve } = district
    pat = add_pine(manager)
    sent = send_tags(ann, oak, elm, [laptop, projector])
    expect sent.status() == 201
    expect sent.body
      == json.object()
        .put("id", 1)
        .put("from_school_id", oak)
        .put("to_school_id", elm)
        .put("tags", [projector, laptop])
        .put("status", "pending")
        .put("sent_at", sent.text_at("sent_at"))
        .finish()
        .replace("}", `,"closed_at":null}`)

    expect holder_of(eve, laptop) == "Oak High"
    expect put_laptop_in(eve, "Room 3").status() == 404
    expect put_laptop_in(ann, "The van").status() == 204
    expect refusal(send_tags(ann, oak, pine, [laptop])) == (409, laptop)
    expect refusal(send_tags(eve, elm, pine, [laptop])) == (404, laptop)
    expect inventory(ann, oak) == [projector, laptop]
    for party in [ann, eve, manager] {
      expect party.get("/transfers").json_at("items") == "[{sent.body}]"
    }

    expect listed(pat.get("/transfers"), "status") == []
  })
}

test "a transfer that's sent again under its idempotency key is made once" {
  with_equipment(district => {
    ann = district.ann.with_header("idempotency-key", "first")
    (first, again) = (send_tags(ann, oak, elm, [laptop]), send_tags(ann, oak, elm, [laptop]))
    expect again.status() == 201 and again.body == first.body
    expect send_tags(ann, oak, elm, [projector]).contains("key_reused")
    expect listed(ann.get("/transfers"), "status") == ["pending"]
  })
}

test "a canceled transfer that's sent again under its key gets the first reply, and stays canceled" {
  with_equipment(district => {
    District { ann, eve, .. } = district
    with_key = ann.with_header("idempotency-key", "k1")
    first = send_tags(with_key, oak, elm, [laptop])
    expect cancel(eve, first.int_at("id")).status() == 200

    again = send_tags(with_key, oak, elm, [laptop])
    expect again.status() == 201 and again.body == first.body
    expect again.text_at("status") == "pending"
    expect listed(ann.get("/transfers"), "status") == ["canceled"]
    expect remove(ann, laptop).status() == 204
  })
}

test "only the receiver accepts a transfer, once, and then holds its tags" {
  with_equipment(district => {
    District { ann, eve, .. } = district
    pat = add_pine(district.manager)
    sent = send_tags(ann, oak, elm, [laptop, projector])
    id = sent.int_at("id")
    expect accept(ann, id).status() == 403
    expect accept(pat, id).status() == 404 and cancel(pat, id).status() == 404
    expect accept(eve, 99).status() == 404 and cancel(eve, 99).status() == 404

    wait(1m)
    accepted = accept(eve, id)
    expect accepted.status() == 200 and accepted.text_at("status") == "accepted"
    expect accepted.text_at("sent_at") == sent.text_at("sent_at")
    expect accepted.text_at("closed_at") > sent.text_at("sent_at")
    expect accept(eve, id).status() == 409 and cancel(ann, id).status() == 409
    expect accept(ann, id).status() == 403
    expect accept(pat, id).status() == 404 and cancel(pat, id).status() == 404
    expect ann.get("/transfers").json_at("items") == "[{accepted.body}]"

    expect holder_of(pat, laptop) == "Elm Middle"
    expect asset_under(pat, laptop)
      == `{"description":"Laptop","serial_number":"SN1","location":null}`
    near = pat.get("/lookup?tag=10000021")
    expect [0, 1].map(i => {
      (near.text_at("suggestions.{i}.tag"), near.text_at("suggestions.{i}.school.name"))
    }) == [(laptop, "Elm Middle"), (oaks_unused, "Oak High")]
  })
}

test "the holder records, lists and sends on a tag, and the batch's sheet leaves it out" {
  with_equipment(district => {
    District { manager, ann, eve } = district
    _ = add_pine(manager)
    _ = accept(eve, send_tags(ann, oak, elm, [laptop, projector]).int_at("id"))
    expect put_laptop_in(ann, "Room 3").status() == 404
    expect put_laptop_in(eve, "Room 3").status() == 204
    expect put_laptop_in(manager, "Room 4").status() == 204
    expect refusal(send_tags(ann, oak, pine, [laptop])) == (404, laptop)
    expect inventory(eve, elm) == [projector, laptop, drill]
    expect ann.get("/schools/{elm}/assets").status() == 404
    expect inventory(ann, oak) == []

    for by in [ann, manager] {
      expect by.get("/batches/1/sheet").body == "tag,school\r\n10000020,Oak High\r\n"
    }

    expect eve.get("/batches/1/sheet").status() == 404
    expect ann.get("/batches").int_at("items.0.count") == 3

    _ = record(ann, oaks_unused, "Saw")
    _ = accept(eve, send_tags(ann, oak, elm, [oaks_unused]).int_at("id"))
    expect ann.get("/batches/1/sheet").body == "tag,school\r\n"
  })
}

test "a canceled transfer moves nothing, and a tag can go back to the school that ordered it" {
  with_equipment(district => {
    District { manager, ann, eve } = district
    pat = add_pine(manager)
    _ = accept(eve, send_tags(ann, oak, elm, [laptop, projector]).int_at("id"))
    _ = put_laptop_in(eve, "Room 3")

    to_pine = send_tags(eve, elm, pine, [laptop]).int_at("id")
    canceled = cancel(pat, to_pine)
    expect canceled.status() == 200 and canceled.text_at("status") == "canceled"
    expect canceled.json_at("closed_at") != "null"
    expect holder_of(pat, laptop) == "Elm Middle"
    expect pat.get("/lookup?tag={laptop}").text_at("asset.location") == "Room 3"

    // The closed transfer has no say over the next one.
    to_oak = send_tags(eve, elm, oak, [laptop]).int_at("id")
    expect accept(pat, to_pine).status() == 409 and cancel(pat, to_pine).status() == 409
    expect accept(manager, to_oak).status() == 200
    expect ann.get("/batches/1/sheet").body
      == "tag,school\r\n10000012,Oak High\r\n10000020,Oak High\r\n"
    expect listed(eve.get("/transfers"), "status") == ["accepted", "canceled", "accepted"]
    expect eve.get("/transfers").int_at("items.0.to_school_id") == oak
    expect [ann, pat].map(by => by.get("/transfers").int_at("items.size")) == [2, 1]
    expect order(ann, oak, 1).text_at("first_tag") == "10000057"
  })
}

test "a school's transfers, from it and to it, are listed newest first, a hundred at a time" {
  with_equipment(district => {
    District { ann, eve, .. } = district
    _ = add_pine(district.manager)
    ids = List.filled_by(101, i => {
      sent = if i % 3 == 0 {
        send_tags(eve, elm, oak, [drill])
      } else {
        send_tags(ann, oak, pine, [laptop])
      }

      cancel(ann, sent.int_at("id")).int_at("id")
    })

    first = ann.get("/transfers")
    expect scenes.listed_ids(first) == ids[1..].reversed()
    rest = ann.get("/transfers?after={first.text_at("next")}")
    expect rest.int_at("items.size") == 1 and rest.int_at("items.0.id") == ids[0]
  })
}

test "a technician who's moved has only their new school's transfers, and not those they sent" {
  with_equipment(district => {
    _ = add_pine(district.manager)
    cy = scenes.join(district.manager, "cy@oak.example", oak)
    oaks = send_tags(cy.client, oak, elm, [laptop]).int_at("id")
    pines = send_tags(district.eve, elm, pine, [drill]).int_at("id")
    expect scenes.move_to(district.manager, cy.id, pine).status() == 204

    expect cancel(cy.client, oaks).status() == 404
    expect send_tags(cy.client, oak, elm, [projector]).status() == 404
    expect cy.client.get("/schools/{oak}/assets").status() == 404
    expect listed(cy.client.get("/transfers"), "tags.0") == [drill]
    expect accept(cy.client, pines).status() == 200
    expect accept(district.eve, oaks).status() == 200
  })
}

test "a transfer outlasts its sender's access, and once they're enabled they can reset their password" {
  with_equipment(district => {
    District { manager, ann, eve } = district
    email = "ann@oak.example"
    anns_id = scenes.log_in(email, scenes.password).text_at("id")
    id = send_tags(ann, oak, elm, [laptop]).int_at("id")
    expect scenes.disable(manager, anns_id).status() == 204
    expect cancel(ann, id).status() == 401
    expect accept(eve, id).status() == 200

    expect scenes.enable(manager, anns_id).status() == 204
    since = checkpoint()
    expect scenes.forgot(email).status() == 202
    code = scenes.mailed_code(since, email)
    expect scenes.choose_password(code, "a brand new password").status() == 204
  })
}

test "an accepted transfer's sheet gives the receiver labels for the tags that it still holds" {
  with_equipment(district => {
    District { manager, ann, eve } = district
    pat = add_pine(manager)
    everyone = [manager, eve, ann, pat]
    canceled = cancel(ann, send_tags(ann, oak, elm, [laptop]).int_at("id")).int_at("id")
    id = send_tags(ann, oak, elm, [laptop, projector]).int_at("id")
    path = "/transfers/{id}/sheet"
    expect everyone.map(by => by.get(path).status()) == [409, 409, 403, 404]

    _ = accept(eve, id)
    expect everyone.map(by => by.get(path).status()) == [200, 200, 403, 404]
    expect everyone.map(by => by.get("/transfers/{canceled}/sheet").status())
      == [409, 409, 403, 404]
    sheet = eve.get(path)
    expect sheet.body == "tag,school\r\n10000004,Elm Middle\r\n10000012,Elm Middle\r\n"
    expect sheet.header("content-type") == "text/csv; charset=utf-8"
    expect sheet.header("content-disposition").contains("transfer-{id}.csv")

    onward = send_tags(eve, elm, oak, [laptop]).int_at("id")
    expect eve.get(path).body == sheet.body
    _ = accept(manager, onward)
    for by in [eve, manager] {
      expect by.get(path).body == "tag,school\r\n10000004,Elm Middle\r\n"
    }

    _ = accept(eve, send_tags(ann, oak, elm, [laptop]).int_at("id"))
    expect eve.get(path).body == sheet.body
    expect ann.get("/transfers/{onward}/sheet").body == "tag,school\r\n"
  })
}

// ## A pending transfer keeps its assets

test "while its tag is in a pending transfer, an asset can't be removed or swapped for another" {
  with_equipment(district => {
    District { manager, ann, eve } = district
    _ = send_tags(ann, oak, elm, [laptop])
    (before, path) = (asset_rows(), "/assets/{laptop}")
    for by in [ann, manager] {
      expect is_in_transfer(remove(by, laptop))
      for other in [
        `{"description": "Broken chair", "serial_number": "SN1"}`,
        `{"description": "laptop", "serial_number": "SN1"}`,
        `{"description": "Laptop", "serial_number": "SN2"}`,
        `{"description": "Laptop", "serial_number": null}`,
        `{"description": "Laptop", "location": "Room 12"}`,
      ] {
        expect is_in_transfer(by.put(path, other))
      }
    }

    expect remove(eve, laptop).status() == 404 and record(eve, laptop, "Saw").status() == 404
    expect remove(anonymous(), laptop).status() == 401
    expect record(anonymous(), laptop, "Saw").status() == 401
    expect record(ann, laptop, "").status() == 400
    expect asset_rows() == before
    expect looked_up(eve, laptop) == ("Oak High", laptop_in("Room 12"))

    expect put_laptop_in(ann, "Loading dock").status() == 204
    expect looked_up(eve, laptop) == ("Oak High", laptop_in("Loading dock"))
    expect remove(ann, projector).status() == 204
    expect accept(eve, 1).status() == 200
    expect looked_up(eve, laptop) == ("Elm Middle", laptop_in(none))
    expect remove(eve, laptop).status() == 204
  })
}

test "an asset's fields can't be blank, and are kept and compared with their spaces" {
  with_equipment(district => {
    (ann, path) = (district.ann, "/assets/{laptop}")
    expect ann.put(path, `{"description": "Laptop", "serial_number": ""}`).status() == 400
    expect ann.put(path, `{"description": "Laptop", "location": " "}`).status() == 400
    expect record(ann, laptop, " Laptop ").status() == 204
    expect asset_under(ann, laptop)
      == `{"description":" Laptop ","serial_number":null,"location":null}`
    expect send_tags(ann, oak, elm, [laptop]).status() == 201
    expect is_in_transfer(record(ann, laptop, "Laptop"))
  })
}

test "to correct an asset, the sender cancels its transfer, records it and sends it again" {
  with_equipment(district => {
    District { ann, eve, .. } = district
    _ = cancel(ann, send_tags(ann, oak, elm, [laptop]).int_at("id"))
    expect record(ann, laptop, "Tablet").status() == 204
    expect accept(eve, send_tags(ann, oak, elm, [laptop]).int_at("id")).status() == 200
    expect looked_up(eve, laptop) == ("Elm Middle", tablet)
  })
}

test "of a removal and a transfer of the same asset at once, one is refused" {
  set_time_limit(5m)
  with_equipment(district => {
    District { manager, ann, eve } = district
    _ = cancel(ann, send_tags(ann, oak, elm, [laptop]).int_at("id"))
    expect record(ann, laptop, "Tablet").status() == 204
    (removed, sent) = simulate(only: [], () => {
      tasks.all(() => remove(manager, laptop), () => send_tags(ann, oak, elm, [projector, laptop]))
    })

    if sent.status() == 201 {
      expect is_in_transfer(removed)
      expect accept(eve, sent.int_at("id")).status() == 200
      expect looked_up(ann, laptop) == ("Elm Middle", tablet)
    } else {
      expect (removed.status(), sent.status(), sent.text_at("code")) == (204, 409, "no_asset")
      expect listed(eve.get("/transfers"), "status") == ["canceled"]
      expect looked_up(ann, laptop) == ("Oak High", "null")
    }
  })
}

test "an asset that's swapped as its tag is sent is either swapped first or kept" {
  set_time_limit(5m)
  with_equipment(district => {
    District { manager, ann, eve } = district
    (recorded, as_sent) = simulate(only: [], () => {
      tasks.all(
        () => record(manager, laptop, "Tablet"),
        () => {
          expect send_tags(ann, oak, elm, [laptop]).status() == 201
          asset_under(eve, laptop)
        },
      )
    })

    expect recorded.status() == 204 or is_in_transfer(recorded)
    expect as_sent == if recorded.status() == 204 { copy tablet } else { laptop_in("Room 12") }
    expect asset_under(eve, laptop) == as_sent
  })
}

test "as a transfer is accepted, the sender can't remove its asset, before or after" {
  set_time_limit(5m)
  with_equipment(district => {
    _ = send_tags(district.ann, oak, elm, [projector, laptop])
    statuses = simulate(only: [], () => {
      tasks.all(() => remove(district.ann, laptop).status(), () => accept(district.eve, 1).status())
    })

    expect statuses is (409 | 404, 200)
    expect looked_up(district.eve, laptop) == ("Elm Middle", laptop_in(none))
  })
}

// ## Races and crashes

fn holders(by: TestClient) -> List<Text> { [projector, laptop].map(tag => holder_of(by, tag)) }

test "of two transfers that share a tag and are sent at once, one is made" {
  set_time_limit(5m)
  with_equipment(district => {
    _ = add_pine(district.manager)
    statuses = simulate(only: [], () => {
      tasks.all(
        () => send_tags(district.ann, oak, elm, [projector, laptop]).status(),
        () => send_tags(district.manager, oak, pine, [laptop]).status(),
      )
    })

    expect statuses is (201, 409) | (409, 201)
    expect listed(district.manager.get("/transfers"), "status") == ["pending"]
  })
}

test "a transfer that's accepted and canceled at once is one or the other, for all of its tags" {
  set_time_limit(5m)
  with_equipment(district => {
    id = send_tags(district.ann, oak, elm, [projector, laptop]).int_at("id")
    statuses = simulate(only: [], () => {
      tasks.all(() => accept(district.eve, id).status(), () => cancel(district.ann, id).status())
    })

    expect statuses is (200, 409) | (409, 200)
    (status, school) = if statuses.0 == 200 {
      ("accepted", "Elm Middle")
    } else {
      ("canceled", "Oak High")
    }

    expect listed(district.ann.get("/transfers"), "status") == [status]
    expect holders(district.ann) == [school, school]
  })
}

test "the sender can't record a room, or send a tag elsewhere, just as it's accepted" {
  set_time_limit(5m)
  with_equipment(district => {
    _ = add_pine(district.manager)
    id = send_tags(district.ann, oak, elm, [projector, laptop]).int_at("id")
    statuses = simulate(only: [], () => {
      tasks.all(
        () => accept(district.eve, id).status(),
        () => put_laptop_in(district.ann, "Room 13").status(),
        () => send_tags(district.ann, oak, pine, [laptop]).status(),
      )
    })

    expect statuses is (200, 204 | 404, 409 | 404)
    expect holders(district.ann) == ["Elm Middle", "Elm Middle"]
    expect district.eve.get("/lookup?tag={laptop}").json_at("asset.location") == "null"
  })
}

test "whatever fails, a transfer that's sent again is made once" {
  set_time_limit(5m)
  with_equipment(district => {
    ann = district.ann.with_header("idempotency-key", "first")
    _ = simulate(() => send_tags(ann, oak, elm, [projector, laptop]))
    id = send_tags(ann, oak, elm, [projector, laptop]).int_at("id")
    expect listed(ann.get("/transfers"), "status") == ["pending"]
    expect accept(district.eve, id).status() == 200
    expect holders(ann) == ["Elm Middle", "Elm Middle"]
  })
}

test "whatever fails as a transfer is accepted, all of its tags move or none does" {
  set_time_limit(5m)
  with_equipment(district => {
    id = send_tags(district.ann, oak, elm, [projector, laptop]).int_at("id")
    reply = simulate(() => accept(district.eve, id))

    // Canceling settles it, even if the first request is still on its way.
    was_accepted = cancel(district.ann, id).status() == 409
    if reply.end is :status(200) { expect was_accepted }
    school = if was_accepted { "Elm Middle" } else { "Oak High" }
    expect holders(district.ann) == [school, school]
    expect district.ann.get("/lookup?tag={laptop}").json_at("asset.location")
      == if was_accepted { "null" } else { `"Room 12"` }
  })
}
