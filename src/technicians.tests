import keys { FakeKeys }
import server/scenarios { checkpoint, wait }
import ./scenes { add_school, invite, password, with_server }

with scenarios
with Keys, KeyChecks = FakeKeys.with_keys([("DATABASE_URL", "".bytes)])

const ann: Str = "ann@oak.example"

test "only the manager invites, and only a new address to a real school" {
  with_server(() => {
    manager = scenes.manager()
    oak = add_school(manager, "Oak")
    technician = scenes.join(manager, ann, oak).client
    expect invite(technician, "bo@oak.example", oak).status() == 403
    expect technician.post("/schools", `{"name": "Elm"}`).status() == 403
    expect invite(manager, "bo@oak.example", oak + 1).status() == 404
    expect invite(manager, "bo", oak).status() == 400
    expect invite(manager, "ANN@oak.example", oak).status() == 409
    expect invite(manager, scenes.manager_email, oak).status() == 409
  })
}

test "an address that can't be mailed isn't invited" {
  with_server(() => {
    manager = scenes.manager()
    oak = add_school(manager, "Oak")
    for email in [
      "ann@oak-.example", "ann@-oak.example", "ann@oak.example-", "ann%bo@oak.example",
    ] {
      expect invite(manager, email, oak).status() == 400
    }

    expect manager.get("/technicians").int_at("items.size") == 0
    for email in ["o'neil+tags@oak-high.example", "zoë@école.example"] {
      expect invite(manager, email, oak).status() == 201
    }
  })
}

test "a disabled technician stays out until they're enabled" {
  with_server(() => {
    manager = scenes.manager()
    technician = scenes.join(manager, ann, add_school(manager, "Oak"))
    expect scenes.disable(technician.client, technician.id).status() == 403
    expect scenes.disable(manager, "nobody").status() == 404
    expect scenes.disable(manager, technician.id).status() == 204
    expect manager.get("/technicians").text_at("items.0.status") == "disabled"
    expect technician.client.get("/schools").status() == 401
    expect scenes.log_in(ann, password).status() == 403

    since = checkpoint()
    expect scenes.forgot(ann).status() == 202
    wait(1m)
    expect since.outgoing_calls("MAIL").is_empty()

    expect scenes.enable(manager, technician.id).status() == 204
    expect manager.get("/technicians").text_at("items.0.status") == "active"
    expect scenes.log_in(ann, password).status() == 200
  })
}

test "only the manager lists technicians, and moves them between schools" {
  with_server(() => {
    manager = scenes.manager()
    (oak, elm) = (add_school(manager, "Oak"), add_school(manager, "Elm"))
    technician = scenes.join(manager, ann, oak)
    expect technician.client.get("/technicians").status() == 403
    expect scenes.move_to(technician.client, technician.id, elm).status() == 403
    expect scenes.move_to(manager, technician.id, 99).status() == 404
    expect scenes.move_to(manager, technician.id, elm).status() == 204

    listed = manager.get("/technicians")
    expect listed.int_at("items.size") == 1 and listed.text_at("items.0.email") == ann
    expect listed.int_at("items.0.school_id") == elm
  })
}
