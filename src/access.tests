import keys { FakeKeys }
import server/access_test { Customer }
import server/scenarios { checkpoint }
import ./scenes

with scenarios
with Keys, KeyChecks = FakeKeys.with_keys([("DATABASE_URL", "".bytes)])

fn set_up_school(name: Str) -> Customer {
  manager = scenes.manager()
  school = scenes.add_school(manager, "{name} school")
  technician = scenes.join(manager, "{name}@district.example", school).client
  spare = scenes.join(manager, "{name}.spare@district.example", school)
  for _ in 0..2 {
    batch = scenes.order(technician, school, 2)
    _ = technician.get("/batches/{batch.int_at("id")}/sheet")
    _ = scenes.record(technician, batch.text_at("first_tag"), "{name} laptop")
    _ = technician.get("/lookup?tag={batch.text_at("first_tag")}")
  }

  _ = technician.get("/batches?after={technician.get("/batches?limit=1").text_at("next")}")
  Customer {
    people: [technician],
    staff: [manager],
    staff_only: ["POST /schools", "/technicians/*"],
    leavers: [(spare.client, manager.new_request("POST", "/technicians/{spare.id}/disable", ""))],
  }
}

// This finds each route by itself, including any that are added later.
test "each route keeps schools apart, apart from the lookup and the list of schools" {
  set_time_limit(10m)
  access_test.run(scenes.with_server, set_up_school, [
    :shared("GET /schools"),
    :shared("GET /lookup"),
  ])
}
