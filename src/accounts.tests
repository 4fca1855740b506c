import keys { FakeKeys }
import tasks
import server/scenarios { checkpoint, day, wait }
import ./scenes { forgot, mailed_code, manager_email, manager_password, with_server }

with scenarios
with Keys, KeyChecks = FakeKeys.with_keys([("DATABASE_URL", "".bytes)])

test "the office manager logs in with the password from the settings" {
  with_server(() => {
    expect scenes.log_in(manager_email, manager_password).text_at("token") != ""
    expect scenes.log_in(manager_email, "a wrong password").status() == 401
    expect scenes.log_in("stranger@district.example", manager_password).status() == 401
  })
}

test "logging out ends the session" {
  with_server(() => {
    manager = scenes.manager()
    expect manager.post("/logout", "").status() == 204
    expect manager.get("/schools").status() == 401
  })
}

test "a session lasts 30 days from its login, whether or not it's used" {
  with_server(() => {
    (busy, idle) = (scenes.manager(), scenes.manager())
    scenes.skip(day * 15)
    expect busy.get("/schools").status() == 200

    scenes.skip(day * 15 - 1m)
    expect [busy, idle].map(client => client.get("/schools").status()) == [200, 200]
    wait(2m)
    expect [busy, idle].map(client => client.get("/schools").status()) == [401, 401]
  })
}

test "a person's 21st session ends the one that they used least recently" {
  with_server(() => {
    (idle, others) = (scenes.manager(), List.filled_by(20, _ => scenes.manager()))
    expect idle.get("/schools").status() == 401
    expect others.all(client => client.get("/schools").status() == 200)
  })
}

// Asks for a reset of the manager's password, and returns the code that's mailed.
fn reset_code() -> Text {
  since = checkpoint()
  expect forgot(manager_email).status() == 202
  mailed_code(since, manager_email)
}

fn is_reset_mailed() -> Bool {
  since = checkpoint()
  expect forgot(manager_email).status() == 202
  wait(20s)
  not since.outgoing_calls("MAIL").is_empty()
}

test "a mailed code replaces a forgotten password, and ends the old sessions" {
  with_server(() => {
    (manager, email) = (scenes.manager(), "ann@oak.example")
    ann = scenes.join(manager, email, scenes.add_school(manager, "Oak")).client
    since = checkpoint()
    expect forgot(email).status() == 202
    code = mailed_code(since, email)
    expect ann.get("/schools").status() == 200

    expect scenes.choose_password(code, "a brand new password").status() == 204
    expect ann.get("/schools").status() == 401
    expect scenes.log_in(email, scenes.password).status() == 401
    expect scenes.log_in(email, "a brand new password").status() == 200
  })
}

test "the manager can ask for a code too, and it ends after an hour" {
  with_server(() => {
    since = checkpoint()
    expect forgot(manager_email).status() == 202
    code = mailed_code(since, manager_email)
    wait(61m)
    expect scenes.choose_password(code, "a brand new password").status() == 403
  })
}

test "a reset's code still works just before its hour is up" {
  with_server(() => {
    code = reset_code()
    wait(59m)
    expect scenes.choose_password(code, "a brand new password").status() == 204
  })
}

test "a reset's code works once" {
  with_server(() => {
    code = reset_code()
    expect scenes.choose_password(code, "a brand new password").status() == 204
    expect scenes.choose_password(code, "a thief's long password").status() == 403
    expect scenes.log_in(manager_email, "a thief's long password").status() == 401
    expect scenes.log_in(manager_email, "a brand new password").status() == 200
  })
}

test "when three people use one code at once, just one of them sets the password" {
  with_server(() => {
    code = reset_code()
    statuses = tasks.map_index(3, i => scenes.choose_password(code, "racing password {i}").status())
    expect statuses.sorted() == [204, 403, 403]
    for i, status in statuses {
      expect (scenes.log_in(manager_email, "racing password {i}").status() == 200)
        == (status == 204)
    }
  })
}

test "a reset is mailed at most every ten minutes, and its code replaces the last" {
  with_server(() => {
    first = reset_code()
    expect not is_reset_mailed()
    scenes.skip(9m)
    expect not is_reset_mailed()

    wait(30s)
    second = reset_code()
    expect scenes.choose_password(first, "a brand new password").status() == 403
    expect scenes.choose_password(second, "a brand new password").status() == 204
  })
}

test "using a code lets one more reset be mailed at once, and no more" {
  with_server(() => {
    expect scenes.choose_password(reset_code(), "a brand new password").status() == 204
    expect is_reset_mailed()
    expect not is_reset_mailed()
  })
}

test "a password has at least eight characters, and isn't a well-known one" {
  with_server(() => {
    code = reset_code()
    for weak in [
      "", "k7#vq2m", "ééééééñ", "password", "Password", "12345678", "qwertyuiop", "iloveyou",
    ] {
      expect scenes.choose_password(code, weak).status() == 400
    }

    expect scenes.choose_password(code, "k7#vq2mz").status() == 204
  })
}

test "a stranger gets the same reply, and no mail" {
  with_server(() => {
    since = checkpoint()
    expect forgot("stranger@district.example").status() == 202
    wait(1m)
    expect since.outgoing_calls("MAIL").is_empty()
  })
}

test "the manager can't disable themselves" {
  with_server(() => {
    id = scenes.log_in(manager_email, manager_password).text_at("id")
    expect scenes.disable(scenes.manager(), id).status() == 403
    expect scenes.manager().get("/technicians").status() == 200
  })
}
