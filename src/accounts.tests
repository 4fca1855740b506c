import keys { FakeKeys }
import server/scenarios { checkpoint, wait }
import ./scenes { forgot, mailed_code, manager_email, manager_password, with_server }

with scenarios
with Keys, KeyChecks = FakeKeys.with_keys([("DATABASE_URL", "".bytes)])

test "the office manager logs in with the password from the settings" {
  with_server(() => {
    expect scenes.log_in(manager_email, manager_password).text_at("token") != ""
    expect scenes.log_in(manager_email, "a wrong password").status() == 401
    expect scenes.log_in("stranger@district.example", manager_password).status() == 401
  })
}

test "logging out ends the session" {
  with_server(() => {
    manager = scenes.manager()
    expect manager.post("/logout", "").status() == 204
    expect manager.get("/schools").status() == 401
  })
}

test "a mailed code replaces a forgotten password, and ends the old sessions" {
  with_server(() => {
    (manager, email) = (scenes.manager(), "ann@oak.example")
    ann = scenes.join(manager, email, scenes.add_school(manager, "Oak")).client
    since = checkpoint()
    expect forgot(email).status() == 202
    code = mailed_code(since, email)
    expect ann.get("/schools").status() == 200

    expect scenes.choose_password(code, "a brand new password").status() == 204
    expect ann.get("/schools").status() == 401
    expect scenes.log_in(email, scenes.password).status() == 401
    expect scenes.log_in(email, "a brand new password").status() == 200
  })
}

test "the manager can ask for a code too, and it ends after an hour" {
  with_server(() => {
    since = checkpoint()
    expect forgot(manager_email).status() == 202
    code = mailed_code(since, manager_email)
    wait(61m)
    expect scenes.choose_password(code, "a brand new password").status() == 403
  })
}

test "a stranger gets the same reply, and no mail" {
  with_server(() => {
    since = checkpoint()
    expect forgot("stranger@district.example").status() == 202
    wait(1m)
    expect since.outgoing_calls("MAIL").is_empty()
  })
}
