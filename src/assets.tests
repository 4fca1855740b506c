import json
import keys { FakeKeys }
import tasks
import server/scenarios
import server/test_db
import ./scenes { elm, listed, oak, order, record, with_district }

with scenarios
with Keys, KeyChecks = FakeKeys.with_keys([("DATABASE_URL", "".bytes)])

fn saved_assets() -> List<Text> {
  test_db.rows("select concat_ws('|', number, description, serial_number, location) from asset")
    .map(cells => cells[0] else "")
}

test "an asset is recorded under its tag, and replaced as a whole" {
  with_district(district => {
    _ = order(district.ann, oak, 1)
    laptop = `{"description": "Laptop", "serial_number": "SN-7", "location": "Room 12"}`
    expect district.ann.put("/assets/10000004", laptop).status() == 204
    expect saved_assets() == ["10000004|Laptop|SN-7|Room 12"]
    expect record(district.manager, "10000004", "Projector").status() == 204
    expect saved_assets() == ["10000004|Projector"]
  })
}

test "an asset needs a description, and a tag that was issued to the technician's school" {
  with_district(district => {
    _ = order(district.ann, oak, 1)
    expect record(district.ann, "10000004", "Laptop").status() == 204
    expect record(district.eve, "10000004", "Another school's").status() == 404
    expect record(district.ann, "10000012", "Not issued").status() == 404
    expect record(district.ann, "10000040", "Mistyped").status() == 404
    for bad in [" ", "x".repeat(201), "a\u{0}b"] {
      expect record(district.ann, "10000004", bad).status() == 400
    }

    expect saved_assets() == ["10000004|Laptop"]
  })
}

test "each of an asset's fields has up to 200 characters" {
  with_district(district => {
    _ = order(district.ann, oak, 1)
    for long in ["description", "serial_number", "location"] {
      for (size, status) in [(200, 204), (201, 400)] {
        var asset = Map<Text, Text>.of_pairs([("description", "Laptop")])
        asset[long] = "é".repeat(size)
        expect district.ann.put("/assets/10000004", json.encode(asset)).status() == status
      }
    }
  })
}

test "a school lists its tags that have an asset, in number order, each like a suggestion" {
  with_district(district => {
    (ann, path) = (district.ann, "/schools/{oak}/assets")
    _ = order(ann, oak, 3)
    _ = order(district.eve, elm, 1)
    expect listed(ann.get(path), "tag") == []
    _ = record(ann, "10000020", "Projector")
    _ = ann.put("/assets/10000012", `{"description": "Laptop", "location": "Room 12"}`)
    _ = record(district.eve, "10000036", "Drill")

    expect ann.get(path).json_at("items") == ann.get("/lookup?tag=10000021").json_at("suggestions")
    expect listed(district.manager.get(path), "tag") == ["10000012", "10000020"]
    expect district.eve.get(path).status() == 404
    expect district.manager.get("/schools/99/assets").status() == 404

    first = ann.get("{path}?limit=1")
    expect listed(first, "tag") == ["10000012"]
    expect listed(ann.get("{path}?after={first.text_at("next")}"), "tag") == ["10000020"]
  })
}

test "when two people record one tag at once, it has one of their assets" {
  with_district(district => {
    _ = order(district.ann, oak, 1)
    people = [district.ann, district.manager]
    statuses = tasks.map_index(2, i => record(people[i], "10000004", "Drill {i}").status())
    expect statuses == [204, 204]
    expect saved_assets() == ["10000004|Drill 0"] or saved_assets() == ["10000004|Drill 1"]
  })
}
