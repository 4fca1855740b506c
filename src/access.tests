import keys { FakeKeys }
import server/access_test { Customer }
import server/scenarios { anonymous, checkpoint }
import server/two_worlds
import ./scenes

with scenarios
with Keys, KeyChecks = FakeKeys.with_keys([("DATABASE_URL", "".bytes)])

fn set_up_school(name: Str) -> Customer {
  manager = scenes.manager()
  school = scenes.add_school(manager, "{name} school")
  technician = scenes.join(manager, "{name}@district.example", school).client
  spare = scenes.join(manager, "{name}.spare@district.example", school)
  annex = scenes.add_school(manager, "{name} annex")
  for _ in 0..2 {
    batch = scenes.order(technician, school, 2)
    _ = technician.get("/batches/{batch.int_at("id")}/sheet")
    _ = scenes.record(technician, batch.text_at("first_tag"), "{name} laptop")
    _ = technician.get("/lookup?tag={batch.text_at("first_tag")}")
    _ = scenes.record(technician, batch.text_at("last_tag"), "{name} projector")
    tags = [batch.text_at("first_tag"), batch.text_at("last_tag")]
    _ = scenes.cancel(technician, scenes.send_tags(technician, school, annex, tags).int_at("id"))
    _ = scenes.remove(technician, batch.text_at("last_tag"))
  }

  // The annex sends the school three tags. It accepts one, cancels one, and leaves one pending.
  incoming = List.filled_by(3, _ => {
    tag = scenes.order(manager, annex, 1).text_at("first_tag")
    _ = scenes.record(manager, tag, "{name} drill")
    scenes.send_tags(manager, annex, school, [tag]).int_at("id")
  })

  _ = scenes.accept(technician, incoming[0])
  _ = technician.get("/transfers/{incoming[0]}/sheet")
  _ = scenes.cancel(technician, incoming[1])

  _ = technician.get("/batches?after={technician.get("/batches?limit=1").text_at("next")}")
  Customer {
    people: [technician],
    staff: [manager],
    staff_only: ["POST /schools", "/technicians/*"],
    leavers: [(spare.client, manager.new_request("POST", "/technicians/{spare.id}/disable", ""))],
  }
}

// This finds each route by itself, including any that are added later.
test "each route keeps schools apart, apart from the lookup, the list of schools and sending to one" {
  set_time_limit(10m)
  access_test.run(scenes.with_server, set_up_school, [
    :shared("GET /schools"),
    :shared("GET /lookup"),
    :shared_input("POST /transfers", "to_school_id"),
  ])
}

test "the public can't tell which tags have been issued, or what they're on" {
  set_time_limit(5m)
  two_worlds.run(scenes.with_server, worlds => {
    manager = scenes.manager()
    oak = scenes.add_school(manager, "Oak")
    _ = worlds.secretly(owner: manager, outsiders: [anonymous()], () => {
      _ = scenes.order(manager, oak, 1)
      scenes.record(manager, "10000004", "Laptop")
    })

    worlds.also_get(["/lookup?tag=10000004", "/lookup?tag=10000014", "/batches/1/sheet"])
  })
}

test "neither the public nor a technician can tell that an address has an account" {
  set_time_limit(5m)
  two_worlds.run(scenes.with_server, worlds => {
    (manager, email) = (scenes.manager(), "cy@oak.example")
    oak = scenes.add_school(manager, "Oak")
    ann = scenes.join(manager, "ann@oak.example", oak).client
    _ = worlds.secretly(owner: manager, outsiders: [ann, anonymous()], () => {
      since = checkpoint()
      invited = scenes.invite(manager, email, oak)
      _ = scenes.choose_password(scenes.mailed_code(since, email), scenes.password)
      invited
    })

    for _ in 0..2 { _ = scenes.forgot(email) }
    _ = scenes.log_in(email, "a wrong password")
    _ = scenes.invite(ann, email, oak)
    worlds.also_get(["/lookup?tag=10000004"])
  })
}
