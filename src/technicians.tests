import keys { FakeKeys }
import server/scenarios { checkpoint, day, kill, set_peer, start, wait }
import ./scenes { add_school, choose_password, invite, mailed_code, password, with_server }

with scenarios
with Keys, KeyChecks = FakeKeys.with_keys([("DATABASE_URL", "".bytes)])

const ann: Str = "ann@oak.example"

test "an invited technician chooses a password with the mailed code, which works once" {
  with_server(() => {
    (manager, since) = (scenes.manager(), checkpoint())
    expect invite(manager, ann, add_school(manager, "Oak")).status() == 201
    code = mailed_code(since, ann)
    expect scenes.log_in(ann, password).status() == 401
    expect choose_password("not the code", password).status() == 403
    expect choose_password(code, "short").status() == 400
    expect choose_password(code, password).status() == 204
    expect choose_password(code, "another long password").status() == 403
    expect scenes.log_in(ann, password).status() == 200
  })
}

test "only the manager invites, and only a new address to a real school" {
  with_server(() => {
    manager = scenes.manager()
    oak = add_school(manager, "Oak")
    technician = scenes.join(manager, ann, oak).client
    expect invite(technician, "bo@oak.example", oak).status() == 403
    expect technician.post("/schools", `{"name": "Elm"}`).status() == 403
    expect invite(manager, "bo@oak.example", oak + 1).status() == 404
    expect invite(manager, "bo", oak).status() == 400
    expect invite(manager, "ANN@oak.example", oak).status() == 409
    expect invite(manager, scenes.manager_email, oak).status() == 409
  })
}

test "an address that can't be mailed isn't invited" {
  with_server(() => {
    manager = scenes.manager()
    oak = add_school(manager, "Oak")
    for email in [
      "ann@oak-.example", "ann@-oak.example", "ann@oak.example-", "ann%bo@oak.example",
    ] {
      expect invite(manager, email, oak).status() == 400
    }

    expect manager.get("/technicians").int_at("items.size") == 0
    for email in ["o'neil+tags@oak-high.example", "zoë@école.example"] {
      expect invite(manager, email, oak).status() == 201
    }
  })
}

test "a second invitation replaces the first, and ends after a week" {
  with_server(() => {
    (manager, since) = (scenes.manager(), checkpoint())
    (oak, elm) = (add_school(manager, "Oak"), add_school(manager, "Elm"))
    id = invite(manager, ann, oak).text_at("id")
    first = mailed_code(since, ann)

    later = checkpoint()
    again = invite(manager, ann, elm)
    expect again.text_at("id") == id and again.int_at("school_id") == elm
    second = mailed_code(later, ann)
    expect choose_password(first, password).status() == 403

    kill()
    wait(day * 7 + 1m)
    start([])
    expect choose_password(second, password).status() == 403
  })
}

test "an invitation still works just before its week is up" {
  with_server(() => {
    (manager, since) = (scenes.manager(), checkpoint())
    _ = invite(manager, ann, add_school(manager, "Oak"))
    code = mailed_code(since, ann)
    scenes.skip(day * 7 - 1m)
    expect choose_password(code, "password").status() == 400
    expect choose_password(code, password).status() == 204
  })
}

test "asking for a reset renews an invitation, but not one that has run out" {
  with_server(() => {
    manager = scenes.manager()
    _ = invite(manager, ann, add_school(manager, "Oak"))
    wait(1m)
    scenes.skip(day * 6)
    renewal = checkpoint()
    expect scenes.forgot(ann).status() == 202
    code = mailed_code(renewal, ann)

    scenes.skip(day * 7 + 1m)
    too_late = checkpoint()
    expect scenes.forgot(ann).status() == 202
    wait(1m)
    expect too_late.outgoing_calls("MAIL").is_empty()
    expect choose_password(code, password).status() == 403
  })
}

test "an invitation outlasts a relay that's down and a crash" {
  with_server(() => {
    manager = scenes.manager()
    set_peer("smtp", :down)
    expect invite(manager, ann, add_school(manager, "Oak")).status() == 201
    wait(5s)
    kill()

    set_peer("smtp", :ok)
    since = checkpoint()
    start([])
    expect choose_password(mailed_code(since, ann), password).status() == 204
  })
}

test "a disabled technician stays out until they're enabled" {
  with_server(() => {
    manager = scenes.manager()
    technician = scenes.join(manager, ann, add_school(manager, "Oak"))
    expect scenes.disable(technician.client, technician.id).status() == 403
    expect scenes.disable(manager, "nobody").status() == 404
    expect scenes.disable(manager, technician.id).status() == 204
    expect manager.get("/technicians").text_at("items.0.status") == "disabled"
    expect technician.client.get("/schools").status() == 401
    expect scenes.log_in(ann, password).status() == 403

    since = checkpoint()
    expect scenes.forgot(ann).status() == 202
    wait(1m)
    expect since.outgoing_calls("MAIL").is_empty()

    expect scenes.enable(manager, technician.id).status() == 204
    expect manager.get("/technicians").text_at("items.0.status") == "active"
    expect scenes.log_in(ann, password).status() == 200
  })
}

test "disabling someone withdraws their invitation" {
  with_server(() => {
    (manager, since) = (scenes.manager(), checkpoint())
    id = invite(manager, ann, add_school(manager, "Oak")).text_at("id")
    code = mailed_code(since, ann)
    expect manager.get("/technicians").text_at("items.0.status") == "invited"
    expect scenes.disable(manager, id).status() == 204
    expect choose_password(code, password).status() == 403
  })
}

test "someone whose invitation was withdrawn has to be enabled, and then invited again" {
  with_server(() => {
    (manager, since) = (scenes.manager(), checkpoint())
    oak = add_school(manager, "Oak")
    id = invite(manager, ann, oak).text_at("id")
    code = mailed_code(since, ann)
    expect scenes.disable(manager, id).status() == 204
    expect invite(manager, ann, oak).status() == 409
    expect scenes.enable(manager, id).status() == 204
    expect choose_password(code, password).status() == 403

    later = checkpoint()
    expect scenes.forgot(ann).status() == 202
    wait(1m)
    expect later.outgoing_calls("MAIL").is_empty()
    expect scenes.join(manager, ann, oak).id == id
  })
}

test "only the manager lists technicians, and moves them between schools" {
  with_server(() => {
    manager = scenes.manager()
    (oak, elm) = (add_school(manager, "Oak"), add_school(manager, "Elm"))
    technician = scenes.join(manager, ann, oak)
    expect technician.client.get("/technicians").status() == 403
    expect scenes.move_to(technician.client, technician.id, elm).status() == 403
    expect scenes.move_to(manager, technician.id, 99).status() == 404
    expect scenes.move_to(manager, technician.id, elm).status() == 204

    listed = manager.get("/technicians")
    expect listed.int_at("items.size") == 1 and listed.text_at("items.0.email") == ann
    expect listed.int_at("items.0.school_id") == elm
  })
}
