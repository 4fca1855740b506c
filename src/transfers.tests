import keys { FakeKeys }
import server/scenarios { Reply, TestClient }
import ./scenes { listed, order, record, send_tags }

with scenarios
with Keys, KeyChecks = FakeKeys.with_keys([("DATABASE_URL", "".bytes)])

const oak = 1
const elm = 2
const pine = 3

const projector: Str = "10000004"
const laptop: Str = "10000012"
const oaks_unused: Str = "10000020"
const drill: Str = "10000036"

// Ann works at Oak, Eve at Elm and Pat at Pine. The drill is Elm's, and the rest are Oak's.
data People { manager: TestClient, ann: TestClient, eve: TestClient, pat: TestClient }

fn with_equipment(scene: fn(People)) {
  scenes.with_server(() => {
    manager = scenes.manager()
    for name in ["Oak High", "Elm Middle", "Pine Primary"] { _ = scenes.add_school(manager, name) }
    ann = scenes.join(manager, "ann@oak.example", oak).client
    eve = scenes.join(manager, "eve@elm.example", elm).client
    pat = scenes.join(manager, "pat@pine.example", pine).client
    _ = order(ann, oak, 3)
    _ = order(eve, elm, 2)
    _ = record(ann, projector, "Projector")
    _ = put_laptop_in(ann, "Room 12")
    _ = record(eve, drill, "Drill")
    scene(People { manager, ann, eve, pat })
  })
}

fn put_laptop_in(by: TestClient, room: Str) -> Reply {
  asset = json.object().put("description", "Laptop").put("serial_number", "SN1")
  by.put("/assets/{laptop}", asset.put("location", room).finish())
}

fn holder_of(by: TestClient, tag: Str) -> Text {
  by.get("/lookup?tag={tag}").text_at("school.name")
}

// The status, and the tag that the message begins with.
fn refusal(reply: Reply) -> (Int, Text) { (reply.status(), copy reply.text_at("error").cut(':').0) }

test "a transfer is refused for the first reason that applies, and nothing changes" {
  with_equipment(people => {
    People { manager, ann, eve, .. } = people
    expect refusal(send_tags(ann, oak, elm, [projector, "10000021"])) == (404, "10000021")
    expect refusal(send_tags(ann, oak, elm, [projector, drill])) == (404, drill)
    expect refusal(send_tags(ann, oak, elm, [oaks_unused, "10000057"])) == (404, "10000057")
    expect refusal(send_tags(ann, oak, elm, [projector, oaks_unused])) == (409, oaks_unused)
    expect send_tags(ann, oak, elm, [projector, projector]).status() == 400
    expect send_tags(ann, oak, oak, [projector]).status() == 400
    expect send_tags(eve, oak, elm, [projector]).status() == 404

    // Each of these has a later reason too.
    expect send_tags(eve, oak, 99, []).status() == 400
    expect send_tags(eve, oak, 99, ["x", "x"]).status() == 400
    expect send_tags(eve, 99, 99, ["x"]).status() == 400
    expect send_tags(eve, oak, elm, List.filled_by(1_001, i => "{i}")).status() == 400
    for (by, from, to) in [(ann, oak, 99), (manager, 99, oak), (eve, oak, elm)] {
      expect refusal(send_tags(by, from, to, [drill])) == (404, "it wasn't found")
    }

    expect refusal(send_tags(manager, oak, elm, ["10000057", drill])) == (404, "10000057")
    expect refusal(send_tags(manager, oak, elm, [drill, "10000057"])) == (404, drill)
    expect listed(manager.get("/transfers"), "status") == []
    expect send_tags(ann, oak, elm, [projector]).status() == 201
    expect refusal(send_tags(ann, oak, elm, [oaks_unused, projector])) == (409, oaks_unused)
    expect refusal(send_tags(ann, oak, elm, [projector, oaks_unused])) == (409, projector)
  })
}

test "any string that isn't a tag is named as one that the sender doesn't hold" {
  with_equipment(people => {
    for typed in ["1000000", "100000040", " {laptop}", "tag \"é\"", "00000000"] {
      expect refusal(send_tags(people.ann, oak, elm, [projector, typed])) == (404, typed)
    }

    for typed in ["", "a\u{0}b", "9".repeat(60_000)] {
      expect send_tags(people.ann, oak, elm, [projector, typed]).status() == 404
    }
  })
}

test "while a transfer is pending, the sender still holds its tags" {
  with_equipment(people => {
    People { manager, ann, eve, pat } = people
    sent = send_tags(ann, oak, elm, [laptop, projector])
    expect sent.status() == 201
    expect sent.body
      == json.object()
        .put("id", 1)
        .put("from_school_id", oak)
        .put("to_school_id", elm)
        .put("tags", [projector, laptop])
        .put("status", "pending")
        .put("sent_at", sent.text_at("sent_at"))
        .finish()
        .replace("}", `,"closed_at":null}`)

    expect holder_of(eve, laptop) == "Oak High"
    expect put_laptop_in(eve, "Room 3").status() == 404
    expect put_laptop_in(ann, "The van").status() == 204
    expect refusal(send_tags(ann, oak, pine, [laptop])) == (409, laptop)
    expect refusal(send_tags(eve, elm, pine, [laptop])) == (404, laptop)
    expect listed(ann.get("/schools/{oak}/assets"), "tag") == [projector, laptop]
    for party in [ann, eve, manager] {
      expect party.get("/transfers").json_at("items") == "[{sent.body}]"
    }

    expect listed(pat.get("/transfers"), "status") == []
  })
}

test "a transfer that's sent again under its idempotency key is made once" {
  with_equipment(people => {
    ann = people.ann.with_header("idempotency-key", "first")
    (first, again) = (send_tags(ann, oak, elm, [laptop]), send_tags(ann, oak, elm, [laptop]))
    expect again.status() == 201 and again.body == first.body
    expect send_tags(ann, oak, elm, [projector]).contains("key_reused")
    expect listed(ann.get("/transfers"), "status") == ["pending"]
  })
}
