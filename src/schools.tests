import keys { FakeKeys }
import server/scenarios { anonymous }
import ./scenes { with_server }

with scenarios
with Keys, KeyChecks = FakeKeys.with_keys([("DATABASE_URL", "".bytes)])

test "the manager adds schools, each under its own name" {
  with_server(() => {
    manager = scenes.manager()
    id = scenes.add_school(manager, "Oak High")
    expect manager.post("/schools", `{"name": "Oak High"}`).status() == 409
    expect manager.get("/schools").json_at("items") == "[\{\"id\":{id},\"name\":\"Oak High\"}]"
    expect anonymous().get("/schools").status() == 401
  })
}

test "a name that would spoil a label sheet is refused" {
  with_server(() => {
    manager = scenes.manager()
    for name in [
      "",
      " ",
      "=1+1",
      " =1+1",
      "@x",
      "+1",
      "-1",
      "Oak ",
      "Oak\nHigh",
      "Oak\rHigh",
      "O\tH",
      "x".repeat(101),
    ] {
      expect manager.post("/schools", json.object().put("name", name).finish()).status() == 400
    }

    for name in ["A", "Oak-Elm @ 5 + 6 = K", "é".repeat(100)] {
      expect manager.post("/schools", json.object().put("name", name).finish()).status() == 201
    }
  })
}
