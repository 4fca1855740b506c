import keys { FakeKeys }
import tasks
import server/scenarios { Reply, TestClient, anonymous }
import ./scenes { with_server }

with scenarios
with Keys, KeyChecks = FakeKeys.with_keys([("DATABASE_URL", "".bytes)])

fn add(manager: TestClient, name: Str) -> Reply {
  manager.post("/schools", json.object().put("name", name).finish())
}

test "the manager adds schools, each under its own name" {
  with_server(() => {
    manager = scenes.manager()
    id = scenes.add_school(manager, "Oak High")
    expect manager.post("/schools", `{"name": "Oak High"}`).status() == 409
    expect manager.get("/schools").json_at("items") == "[\{\"id\":{id},\"name\":\"Oak High\"}]"
    expect anonymous().get("/schools").status() == 401
  })
}

test "schools are listed in the order of their ids, a hundred at a time" {
  scenes.with_district(district => {
    for i in 0..99 { _ = scenes.add_school(district.manager, "School {i}") }
    first = district.ann.get("/schools")
    expect scenes.listed_ids(first) == List.filled_by(100, i => i + 1)

    rest = district.ann.get("/schools?after={first.text_at("next")}")
    expect rest.body == `{"items":[{"id":101,"name":"School 98"}]}`
  })
}

test "a name that would spoil a label sheet is refused" {
  with_server(() => {
    manager = scenes.manager()
    for name in [
      "",
      " ",
      "=1+1",
      " =1+1",
      "@x",
      "+1",
      "-1",
      "Oak ",
      "Oak\nHigh",
      "Oak\rHigh",
      "O\tH",
      "x".repeat(101),
    ] {
      expect add(manager, name).status() == 400
    }

    for name in ["A", "Oak-Elm @ 5 + 6 = K", "é".repeat(100)] {
      expect add(manager, name).status() == 201
    }
  })
}

test "an accent that's typed another way doesn't make a second school" {
  with_server(() => {
    manager = scenes.manager()
    expect add(manager, "\u{c9}cole").status() == 201
    expect add(manager, "E\u{301}cole").status() == 409
  })
}

// Each list has ways to type or paste one name.
const spellings: List<List<Text>> = [
  [
    "Oak High",
    "oak high",
    "OAK HIGH",
    "Oak  High",
    "Oak\u{a0}High",
    "Oak High\u{200b}",
    "\u{feff}Oak High",
  ],
  ["Oakhigh", "Oak\u{ad}high", "\u{ff2f}akhigh"],
  ["\u{c9}cole", "E\u{301}cole", "\u{e9}cole"],
  ["Ecole", "ecole"],
  ["Oak High 2", "Oak High \u{200b} 2"],
]

test "a name is taken just if a school's name reads the same, and is kept as it was typed" {
  with_server(() => {
    (manager, first) = (scenes.manager(), each(0..7))
    for names in spellings {
      expect add(manager, names[first % names.size]).text_at("name") == names[first % names.size]
      for name in names { expect add(manager, name).contains("name_taken") }
    }

    expect manager.get("/schools").int_at("items.size") == spellings.size
  })
}

test "when several spellings of a name are added at once, just one is" {
  with_server(() => {
    manager = scenes.manager()
    names = ["Oak High", "Oak High", "oak high", "Oak  High"]
    replies = tasks.map_index(names.size, i => add(manager, names[i]))
    expect replies.count(reply => reply.status() == 201) == 1
    expect replies.count(reply => reply.contains("name_taken")) == names.size - 1
  })
}

test "a name has to show something" {
  with_server(() => {
    manager = scenes.manager()
    for name in ["\u{200b}", "\u{feff}", "\u{ad}", "\u{3164}", "\u{200b} \u{200b}"] {
      expect add(manager, name).status() == 400
    }
  })
}
