import keys { FakeKeys }
import server/scenarios { TestClient, anonymous }
import ./scenes { order, record, with_district }

with scenarios
with Keys, KeyChecks = FakeKeys.with_keys([("DATABASE_URL", "".bytes)])

fn suggested(client: TestClient, typed: Str) -> List<Text> {
  reply = client.get("/lookup?tag={typed}")
  expect reply.text_at("outcome") == "mistyped"
  List.filled_by(reply.int_at("suggestions.size"), i => reply.text_at("suggestions.{i}.tag"))
}

test "anyone who is signed in finds an asset, at any school" {
  with_district(district => {
    _ = order(district.ann, district.oak, 2)
    _ = district.ann.put("/assets/10000012", `{"description": "Laptop", "location": "Room 12"}`)

    found = district.bo.get("/lookup?tag=%2010000012%20")
    expect found.text_at("outcome") == "found" and found.text_at("tag") == "10000012"
    expect found.text_at("school.name") == "Oak"
    expect found.json_at("asset")
      == `{"description":"Laptop","serial_number":null,"location":"Room 12"}`
    expect district.bo.get("/lookup?tag=10000004").json_at("asset") == "null"
    expect anonymous().get("/lookup?tag=10000012").status() == 401
  })
}

test "a tag that passes the check but wasn't issued gets no suggestions" {
  with_district(district => {
    _ = order(district.ann, district.oak, 1)
    for typed in ["10000012", "00000000"] {
      expect district.ann.get("/lookup?tag={typed}").body == `{"outcome":"not_issued"}`
    }
  })
}

test "anything but eight digits is refused" {
  with_district(district => {
    for typed in ["", "1000000", "100000040", "1000000x", "1000%200004"] {
      expect district.ann.get("/lookup?tag={typed}").status() == 400
    }
  })
}

test "a tag is only suggested once it has been issued, and comes with its asset" {
  with_district(district => {
    expect suggested(district.ann, "10000014") == []
    _ = order(district.ann, district.oak, 1)
    expect suggested(district.ann, "10000014") == ["10000004"]
    _ = order(district.bo, district.elm, 1)
    expect suggested(district.ann, "10000014") == ["10000004", "10000012"]
    expect suggested(district.ann, "01000012") == ["10000012"]

    _ = record(district.bo, "10000012", "Projector")
    reply = district.ann.get("/lookup?tag=10000014")
    expect reply.text_at("suggestions.1.asset.description") == "Projector"
    expect reply.text_at("suggestions.1.school.name") == "Elm"
  })
}

// SPEC.md's words, applied to two texts of the same length.
fn differ_by_one_slip(a: Str, b: Str) -> Bool {
  match List.filled_by(a.size, i => i).filter(i => a[i] != b[i]) {
    [_] => true
    [i, j] => j == i + 1 and a[i] == b[j] and a[j] == b[i]
    else => false
  }
}

test "the suggestions are exactly the printed labels that are one slip away" {
  with_district(district => {
    id = order(district.ann, district.oak, 300).int_at("id")
    labels = district.ann.get("/batches/{id}/sheet").body.lines()[1..].map(line => copy line[..8])
    for number in 10_000_000..10_003_300 by 37 {
      typed = "{number}"
      if Tag.read(typed) is none {
        expect suggested(district.bo, typed)
          == labels.filter(label => differ_by_one_slip(label, typed))
      }
    }
  })
}
