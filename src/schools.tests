import keys { FakeKeys }
import server/scenarios { Reply, TestClient, anonymous }
import ./scenes { with_server }

with scenarios
with Keys, KeyChecks = FakeKeys.with_keys([("DATABASE_URL", "".bytes)])

fn add(manager: TestClient, name: Str) -> Reply {
  manager.post("/schools", json.object().put("name", name).finish())
}

test "the manager adds schools, each under its own name" {
  with_server(() => {
    manager = scenes.manager()
    id = scenes.add_school(manager, "Oak High")
    expect manager.post("/schools", `{"name": "Oak High"}`).status() == 409
    expect manager.get("/schools").json_at("items") == "[\{\"id\":{id},\"name\":\"Oak High\"}]"
    expect anonymous().get("/schools").status() == 401
  })
}

test "a name that would spoil a label sheet is refused" {
  with_server(() => {
    manager = scenes.manager()
    for name in [
      "",
      " ",
      "=1+1",
      " =1+1",
      "@x",
      "+1",
      "-1",
      "Oak ",
      "Oak\nHigh",
      "Oak\rHigh",
      "O\tH",
      "x".repeat(101),
    ] {
      expect add(manager, name).status() == 400
    }

    for name in ["A", "Oak-Elm @ 5 + 6 = K", "é".repeat(100)] {
      expect add(manager, name).status() == 201
    }
  })
}

test "an accent that's typed another way doesn't make a second school" {
  with_server(() => {
    manager = scenes.manager()
    expect add(manager, "\u{c9}cole").status() == 201
    expect add(manager, "E\u{301}cole").status() == 409
  })
}
