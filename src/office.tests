import keys { FakeKeys }
import tasks
import server/scenarios {
  TestClient, anonymous, checkpoint, fill_in_path, served_routes, set_peer, start_command, wait,
}
import ./scenes {
  choose_password, log_in, manager_email, manager_password, signed_in, start_with, with_server,
}

with scenarios
with Keys, KeyChecks = FakeKeys.with_keys([("DATABASE_URL", "".bytes)])

const new_email: Str = "new@district.example"
const new_password: Str = "another long password"

// The first manager, who was signed in and had a reset code when the office was handed over.
data Former { id: Text, client: TestClient, code: Text }

// Oak has three tags. Ann works there and is signed in, and Bo has an open invitation.
data Handover { former: Former, successor: TestClient, oak: Int, ann: TestClient, bo_code: Text }

fn after_handover(scene: fn(Handover)) {
  with_server(() => {
    (client, since) = (scenes.manager(), checkpoint())
    oak = scenes.add_school(client, "Oak High")
    expect scenes.order(client, oak, 3).status() == 201
    ann = scenes.join(client, "ann@oak.example", oak).client
    expect scenes.invite(client, "bo@oak.example", oak).status() == 201
    bo_code = scenes.mailed_code(since, "bo@oak.example")
    expect scenes.forgot(manager_email).status() == 202
    code = scenes.mailed_code(since, manager_email)
    former = Former { id: log_in(manager_email, manager_password).text_at("id"), client, code }

    start_with(new_email, new_password)
    scene(Handover { former, successor: signed_in(new_email, new_password), oak, ann, bo_code })
  })
}

test "a handover ends the former manager's session, login and code" {
  after_handover(handover => {
    former = handover.former
    expect scenes.invite(former.client, "outsider@else.example", handover.oak).status() == 401
    expect scenes.order(former.client, handover.oak, 1).status() == 401
    expect former.client.get("/lookup?tag=10000012").status() == 401
    expect log_in(manager_email, manager_password).status() == 403
    expect choose_password(former.code, "a brand new password").status() == 403

    scenes.skip(11m)  // Any sooner, and the limit on resets would stop the mail too.
    since = checkpoint()
    expect scenes.forgot(manager_email).status() == 202
    wait(1m)
    expect since.outgoing_calls("MAIL").is_empty()
  })
}

test "a handover leaves the tags, the technicians and their invitations as they were" {
  after_handover(handover => {
    listed = handover.successor.get("/technicians")
    technicians = List.filled_by(listed.int_at("items.size"), i => {
      "{listed.text_at("items.{i}.email")} is {listed.text_at("items.{i}.status")}"
    })

    expect technicians.sorted() == ["ann@oak.example is active", "bo@oak.example is invited"]
    expect handover.ann.get("/lookup?tag=10000012").text_at("outcome") == "found"
    expect choose_password(handover.bo_code, scenes.password).status() == 204

    batch = scenes.order(handover.successor, handover.oak, 2)
    expect batch.text_at("first_tag") == "10000036" and batch.text_at("last_tag") == "10000048"
  })
}

test "no route lets a former manager back in" {
  after_handover(handover => {
    (successor, former) = (handover.successor, handover.former)
    expect scenes.invite(successor, manager_email, handover.oak).status() == 409
    expect scenes.enable(successor, former.id).status() == 403
    expect scenes.move_to(successor, former.id, handover.oak).status() == 404
    expect log_in(manager_email, manager_password).status() == 403
  })
}

test "a start that can't hand over is refused, and names the setting that's wrong" {
  after_handover(handover => {
    expect scenes.refused_start("ann@oak.example", new_password).contains("MANAGER_EMAIL")
    expect scenes.refused_start("third@district.example", "short").contains("MANAGER_PASSWORD")

    start_with("", "")
    expect handover.successor.get("/technicians").status() == 200
    expect handover.ann.get("/technicians").status() == 403
  })
}

test "a start that can't have its port hands nothing over" {
  with_server(() => {
    manager = scenes.manager()
    expect start_command("MANAGER_EMAIL={new_email}").wait_for_exit(5s) == 1
    expect manager.get("/technicians").status() == 200
    expect log_in(new_email, manager_password).status() == 401
  })
}

test "naming the present manager, or nobody, changes nothing" {
  after_handover(handover => {
    since = checkpoint()
    for email in ["", "NEW@district.example"] {
      start_with(email, "some other password")
      expect handover.successor.get("/technicians").status() == 200
      expect handover.ann.get("/technicians").status() == 403
      expect log_in(new_email, new_password).status() == 200
      expect log_in(new_email, "some other password").status() == 401
      expect log_in(manager_email, manager_password).status() == 403
    }

    expect not since.was_logged("was disabled") and not since.was_logged("was enabled")
  })
}

test "a start that names nobody, on a database with no accounts, says what to set" {
  with_server(() => {
    expect scenes.refusal_of("delete from st_member") is none
    since = checkpoint()
    start_with("", "")
    expect since.was_logged("set MANAGER_EMAIL and MANAGER_PASSWORD")
  })
}

test "a former manager who's named again has their password back, but no session or code" {
  after_handover(handover => {
    start_with(manager_email, "")
    expect scenes.manager().get("/technicians").status() == 200
    expect handover.former.client.get("/technicians").status() == 401
    expect choose_password(handover.former.code, "a brand new password").status() == 403
    expect handover.successor.get("/technicians").status() == 401
    expect log_in(new_email, new_password).status() == 403
  })
}

test "a start shuts out a manager whom an earlier version left behind, if it names another" {
  after_handover(handover => {
    // Earlier versions added a manager, and disabled nobody.
    expect scenes.refusal_of("update st_member set disabled = false") is none
    managers = [scenes.manager(), handover.successor]
    start_with("", "")
    expect managers.map(client => client.get("/technicians").status()) == [200, 200]
    start_with(new_email, "")
    expect managers.map(client => client.get("/technicians").status()) == [401, 200]
  })
}

test "each route answers a former manager as it does the public" {
  after_handover(handover => {
    routes = served_routes()
    expect routes.has(("POST", "/technicians"))
    for (method, pattern) in routes {
      for path in fill_in_path(pattern, ["1", "10000012", handover.former.id]) {
        (theirs, public) =
          (handover.former.client.call(method, path, ""), anonymous().call(method, path, ""))
        expect theirs.status() == public.status()
      }
    }
  })
}

test "a request that the manager began before a handover can't be finished after it" {
  with_server(() => {
    manager = scenes.manager()
    oak = scenes.add_school(manager, "Oak")
    (invited, _) = tasks.all(
      () => scenes.invite(manager.with_slow_body(3s), "outsider@else.example", oak),
      () => {
        wait(1s)
        start_command("PORT=9001 MANAGER_EMAIL={new_email}")
      },
    )

    // The library answers a technician who's disabled in mid-request this way too.
    expect invited.status() == 503 and invited.contains("nothing was done")
    expect signed_in(new_email, manager_password).get("/technicians").int_at("items.size") == 0
  })
}

test "of the mails that are waiting at a handover, an invitation is sent, and the manager's code isn't" {
  with_server(() => {
    manager = scenes.manager()
    set_peer("smtp", :down)
    expect scenes.invite(manager, "bo@oak.example", scenes.add_school(manager, "Oak")).status()
      == 201
    expect scenes.forgot(manager_email).status() == 202
    wait(5s)
    start_with(new_email, new_password)

    since = checkpoint()
    set_peer("smtp", :ok)
    expect choose_password(scenes.mailed_code(since, "bo@oak.example"), scenes.password).status()
      == 204
    wait(1m)
    expect since.outgoing_calls("MAIL").size == 1
  })
}
