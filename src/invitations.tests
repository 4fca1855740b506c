// Whether an invitation lets its owner in, when its mail has to wait for the relay.
import keys { FakeKeys }
import server/scenarios { Checkpoint, TestClient, checkpoint, kill, set_peer, start, wait }
import ./scenes { choose_password, forgot, invite, log_in, mailed_code, password }

with scenarios
with Keys, KeyChecks = FakeKeys.with_keys([("DATABASE_URL", "".bytes)])

const oak = 1
const elm = 2

const cy: Str = "cy@oak.example"
const di: Str = "di@oak.example"

fn with_schools(scene: fn(TestClient)) {
  scenes.with_server(() => {
    manager = scenes.manager()
    for name in ["Oak High", "Elm Middle"] { _ = scenes.add_school(manager, name) }
    scene(manager)
  })
}

fn disable_and_enable(manager: TestClient, id: Str) {
  expect manager.post("/technicians/{id}/disable", "").status() == 204
  expect manager.post("/technicians/{id}/enable", "").status() == 204
}

// A mail that got 421 is tried again five minutes later.
fn bring_relay_back() {
  set_peer("smtp", :ok)
  wait(330s)
}

// Oldest first.
fn codes_mailed(since: Checkpoint, email: Str) -> List<Text> {
  since.outgoing_calls("MAIL {email}")
    .map(mail => copy (mail.body.cut_text("Code: ").1 else "").trim())
}

fn expect_no_way_in(since: Checkpoint, email: Str) {
  for _ in 0..2 {
    for code in codes_mailed(since, email) {
      expect choose_password(code, password).status() == 403
    }

    expect forgot(email).status() == 202
    wait(10s)
  }

  expect log_in(email, password).status() == 401
}

test "an invitation that's withdrawn while its mail waits gives no code, and a delayed one works" {
  with_schools(manager => {
    since = checkpoint()
    set_peer("smtp", :status(421))
    id = invite(manager, cy, oak).text_at("id")
    expect invite(manager, di, oak).status() == 201
    wait(5s)
    disable_and_enable(manager, id)
    if each(false, true) {
      kill()
      start([])
    }

    bring_relay_back()
    expect choose_password(mailed_code(since, di), password).status() == 204
    expect_no_way_in(since, cy)
    expect scenes.join(manager, cy, oak).id == id
  })
}

test "someone who's invited again while a withdrawn invitation waits joins the second school" {
  with_schools(manager => {
    set_peer("smtp", :status(421))
    id = invite(manager, cy, oak).text_at("id")
    wait(5s)
    disable_and_enable(manager, id)
    expect invite(manager, cy, elm).status() == 201

    since = checkpoint()
    bring_relay_back()
    expect choose_password(mailed_code(since, cy), password).status() == 204
    listed = manager.get("/technicians")
    expect listed.text_at("items.0.status") == "active"
      and listed.int_at("items.0.school_id") == elm
  })
}
