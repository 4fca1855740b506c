import keys { FakeKeys }
import server/scenarios { TestClient, anonymous }
import ./scenes { elm, oak, order, record, with_district }

with scenarios
with Keys, KeyChecks = FakeKeys.with_keys([("DATABASE_URL", "".bytes)])

fn suggested(client: TestClient, typed: Str) -> List<Text> {
  reply = client.get("/lookup?tag={typed}")
  expect reply.text_at("outcome") == "mistyped"
  List.filled_by(reply.int_at("suggestions.size"), i => reply.text_at("suggestions.{i}.tag"))
}

test "anyone who is signed in finds an asset, at any school" {
  with_district(district => {
    _ = order(district.ann, oak, 2)
    _ = district.ann.put("/assets/10000012", `{"description": "Laptop", "location": "Room 12"}`)

    found = district.eve.get("/lookup?tag=%2010000012%20")
    expect found.text_at("outcome") == "found" and found.text_at("tag") == "10000012"
    expect found.text_at("school.name") == "Oak High"
    expect found.json_at("asset")
      == `{"description":"Laptop","serial_number":null,"location":"Room 12"}`
    expect district.eve.get("/lookup?tag=10000004").json_at("asset") == "null"
    expect anonymous().get("/lookup?tag=10000012").status() == 401
  })
}

test "a tag that passes the check but wasn't issued gets no suggestions" {
  with_district(district => {
    _ = order(district.ann, oak, 1)
    for typed in ["10000012", "00000000"] {
      expect district.ann.get("/lookup?tag={typed}").body == `{"outcome":"not_issued"}`
    }
  })
}

test "any kind of space around a tag is ignored" {
  with_district(district => {
    _ = order(district.ann, oak, 1)
    for space in ["\t", "\r\n", "\u{a0}", "\u{202f}", "\u{3000}"] {
      around = space.percent_encode()
      expect district.ann.get("/lookup?tag={around}10000004{around}").contains(`"outcome":"found"`)
      expect suggested(district.ann, "{around}10000014{around}") == ["10000004"]
      expect district.ann.get("/lookup?tag=1000{around}0004").status() == 400
    }
  })
}

test "anything but eight digits is refused" {
  with_district(district => {
    for typed in ["", "1000000", "100000040", "1000000x", "1000%200004"] {
      expect district.ann.get("/lookup?tag={typed}").status() == 400
    }
  })
}

test "a tag is only suggested once it has been issued, and comes with its asset" {
  with_district(district => {
    expect suggested(district.ann, "10000014") == []
    _ = order(district.ann, oak, 1)
    expect suggested(district.ann, "10000014") == ["10000004"]
    _ = order(district.eve, elm, 1)
    expect suggested(district.ann, "10000014") == ["10000004", "10000012"]
    expect suggested(district.ann, "01000012") == ["10000012"]

    _ = record(district.eve, "10000012", "Projector")
    reply = district.ann.get("/lookup?tag=10000014")
    expect reply.text_at("suggestions.1.asset.description") == "Projector"
    expect reply.text_at("suggestions.1.school.name") == "Elm Middle"
  })
}

// SPEC.md's words, applied to two texts of the same length.
fn differ_by_one_slip(a: Str, b: Str) -> Bool {
  match List.filled_by(a.size, i => i).filter(i => a[i] != b[i]) {
    [_] => true
    [i, j] => j == i + 1 and a[i] == b[j] and a[j] == b[i]
    else => false
  }
}

test "the suggestions are exactly the printed labels that are one slip away" {
  with_district(district => {
    id = order(district.ann, oak, 300).int_at("id")
    labels = district.ann.get("/batches/{id}/sheet").body.lines()[1..].map(line => copy line[..8])
    for number in 10_000_000..10_003_300 by 37 {
      typed = "{number}"
      if Tag.read(typed) is none {
        expect suggested(district.eve, typed)
          == labels.filter(label => differ_by_one_slip(label, typed))
      }
    }
  })
}

// ## The server against a plain list

table Place | id: Int | title: Str {
  oak       | 1       | "Oak High"
  elm       | 2       | "Elm Middle"
}

type Few = Int where 0 <= it <= 5

// Cy starts at Oak, and does everything but the manager's orders.
type Action = order_as_manager(Place, Few) | order_as_cy(Place) | record_as_cy(Few) | move_cy(Place)
type Actions = List<Action> where it.size <= 12

data Label { tag: Text, school: Place, description: Text? }

fn Label.as_json(self) -> Text {
  school = json.object().put("id", @school.id).put("name", @school.title).finish()
  asset = match @description {
    some(text) => "\{\"description\":\"{text}\",\"serial_number\":null,\"location\":null}"
    none => "null"
  }

  "\"tag\":\"{@tag}\",\"school\":{school},\"asset\":{asset}"
}

fn nth_tag(n: Int) -> Text { "{Tag.of_serial(1_000_000 + n)}" }

fn issue(edit labels: List<Label>, school: Place, count: Int) {
  for _ in 0..count {
    labels.push(Label { tag: nth_tag(labels.size), school, description: none })
  }
}

// The proof of the lookup takes its query on trust, so this compares whole replies.
fn check_against_list(actions: [Action]) {
  with_district(district => {
    manager = district.manager
    cy = scenes.join(manager, "cy@oak.example", oak)
    var labels = List<Label>(), cys_school = Place.oak
    for step, action in actions {
      match action {
        :order_as_manager(place, more) => {
          expect order(manager, place.id, 1 + more).status() == 201
          issue(edit labels, place, 1 + more)
        }
        :order_as_cy(place) => {
          status = order(cy.client, place.id, 1).status()
          expect status == if place == cys_school { 201 } else { 404 }
          if place == cys_school { issue(edit labels, place, 1) }
        }
        :record_as_cy(n) => {
          is_allowed = labels.get(n) is some(label) and label.school == cys_school
          status = record(cy.client, nth_tag(n), "Drill {step}").status()
          expect status == if is_allowed { 204 } else { 404 }
          if is_allowed { labels[n].description = "Drill {step}" }
        }
        :move_cy(place) => {
          expect scenes.move_to(manager, cy.id, place.id).status() == 204
          cys_school = place
        }
      }
    }

    for n in 0..=labels.size {
      expect cy.client.get("/lookup?tag={nth_tag(n)}").body == match labels.get(n) {
        some(label) => "\{\"outcome\":\"found\",{label.as_json()}}"
        none => `{"outcome":"not_issued"}`
      }
    }

    for typed in ["10000002", "10000014", "10000040", "10000050", "01000020"] {
      near = labels.filter(label => differ_by_one_slip(label.tag, typed))
      suggestions = near.map(label => "\{{label.as_json()}}").join(",")
      expect cy.client.get("/lookup?tag={typed}").body
        == "\{\"outcome\":\"mistyped\",\"suggestions\":[{suggestions}]}"
    }
  })
}

test "after any orders, assets and moves, lookups agree with a plain list" (actions: Actions) {
  set_time_limit(5m)
  check_against_list(actions)
}

test "a technician who moves leaves their tags and assets with the old school" {
  check_against_list([
    :order_as_cy(:oak),
    :record_as_cy(0),
    :move_cy(:elm),
    :record_as_cy(0),
    :order_as_cy(:elm),
    :record_as_cy(1),
  ])
}
