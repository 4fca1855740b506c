// Whether an invitation lets its owner in, as it's used, replaced, delayed or withdrawn.
import keys { FakeKeys }
import server/scenarios { Checkpoint, TestClient, checkpoint, day, kill, set_peer, start, wait }
import ./scenes {
  choose_password, elm, forgot, invite, log_in, mailed_code, mailed_codes, oak, password,
  with_schools,
}

with scenarios
with Keys, KeyChecks = FakeKeys.with_keys([("DATABASE_URL", "".bytes)])

const cy: Str = "cy@oak.example"
const di: Str = "di@oak.example"

test "an invited technician chooses a password with the mailed code, which works once" {
  with_schools(manager => {
    since = checkpoint()
    expect invite(manager, cy, oak).status() == 201
    code = mailed_code(since, cy)
    expect scenes.log_in(cy, password).status() == 401
    expect choose_password("not the code", password).status() == 403
    expect choose_password(code, "short").status() == 400
    expect choose_password(code, password).status() == 204
    expect choose_password(code, "another long password").status() == 403
    expect scenes.log_in(cy, password).status() == 200
  })
}

test "a second invitation replaces the first, and ends after a week" {
  with_schools(manager => {
    since = checkpoint()
    id = invite(manager, cy, oak).text_at("id")
    first = mailed_code(since, cy)

    later = checkpoint()
    again = invite(manager, cy, elm)
    expect again.text_at("id") == id and again.int_at("school_id") == elm
    second = mailed_code(later, cy)
    expect choose_password(first, password).status() == 403

    kill()
    wait(day * 7 + 1m)
    start([])
    expect choose_password(second, password).status() == 403
  })
}

test "an invitation still works just before its week is up" {
  with_schools(manager => {
    since = checkpoint()
    _ = invite(manager, cy, oak)
    code = mailed_code(since, cy)
    scenes.skip(day * 7 - 1m)
    expect choose_password(code, "password").status() == 400
    expect choose_password(code, password).status() == 204
  })
}

test "asking for a reset renews an invitation, but not one that has run out" {
  with_schools(manager => {
    _ = invite(manager, cy, oak)
    wait(1m)
    scenes.skip(day * 6)
    renewal = checkpoint()
    expect scenes.forgot(cy).status() == 202
    code = mailed_code(renewal, cy)

    scenes.skip(day * 7 + 1m)
    too_late = checkpoint()
    expect scenes.forgot(cy).status() == 202
    wait(1m)
    expect too_late.outgoing_calls("MAIL").is_empty()
    expect choose_password(code, password).status() == 403
  })
}

test "someone who's moved before they accept joins the new school, with the same code" {
  with_schools(manager => {
    since = checkpoint()
    id = invite(manager, cy, oak).text_at("id")
    code = mailed_code(since, cy)
    expect scenes.move_to(manager, id, elm).status() == 204
    expect choose_password(code, password).status() == 204
    listed = manager.get("/technicians")
    expect (listed.text_at("items.0.status"), listed.int_at("items.0.school_id")) == ("active", elm)
  })
}

test "an invitation outlasts a relay that's down and a crash" {
  with_schools(manager => {
    set_peer("smtp", :down)
    expect invite(manager, cy, oak).status() == 201
    wait(5s)
    kill()

    set_peer("smtp", :ok)
    since = checkpoint()
    start([])
    expect choose_password(mailed_code(since, cy), password).status() == 204
  })
}

// ## Withdrawn invitations

fn disable_and_enable(manager: TestClient, id: Str) {
  expect scenes.disable(manager, id).status() == 204
  expect scenes.enable(manager, id).status() == 204
}

// A mail that got 421 is tried again five minutes later.
fn bring_relay_back() {
  set_peer("smtp", :ok)
  wait(330s)
}

fn expect_no_way_in(since: Checkpoint, email: Str) {
  for _ in 0..2 {
    for code in mailed_codes(since, email) {
      expect choose_password(code, password).status() == 403
    }

    expect forgot(email).status() == 202
    wait(10s)
  }

  expect log_in(email, password).status() == 401
}

test "disabling someone withdraws their invitation" {
  with_schools(manager => {
    since = checkpoint()
    id = invite(manager, cy, oak).text_at("id")
    code = mailed_code(since, cy)
    expect manager.get("/technicians").text_at("items.0.status") == "invited"
    expect scenes.disable(manager, id).status() == 204
    expect choose_password(code, password).status() == 403
  })
}

test "someone whose invitation was withdrawn has to be enabled, and then invited again" {
  with_schools(manager => {
    since = checkpoint()
    id = invite(manager, cy, oak).text_at("id")
    code = mailed_code(since, cy)
    expect scenes.disable(manager, id).status() == 204
    expect invite(manager, cy, oak).status() == 409
    expect scenes.enable(manager, id).status() == 204
    expect choose_password(code, password).status() == 403

    later = checkpoint()
    expect scenes.forgot(cy).status() == 202
    wait(1m)
    expect later.outgoing_calls("MAIL").is_empty()
    expect scenes.join(manager, cy, oak).id == id
  })
}

test "an invitation that's withdrawn while its mail waits gives no code, and a delayed one works" {
  with_schools(manager => {
    since = checkpoint()
    set_peer("smtp", :status(421))
    id = invite(manager, cy, oak).text_at("id")
    expect invite(manager, di, oak).status() == 201
    wait(5s)
    disable_and_enable(manager, id)
    if each(false, true) {
      kill()
      start([])
    }

    bring_relay_back()
    expect choose_password(mailed_code(since, di), password).status() == 204
    expect_no_way_in(since, cy)
    expect scenes.join(manager, cy, oak).id == id
  })
}

test "someone who's invited again while a withdrawn invitation waits joins the second school" {
  with_schools(manager => {
    set_peer("smtp", :status(421))
    id = invite(manager, cy, oak).text_at("id")
    wait(5s)
    disable_and_enable(manager, id)
    expect invite(manager, cy, elm).status() == 201

    since = checkpoint()
    bring_relay_back()
    expect choose_password(mailed_code(since, cy), password).status() == 204
    listed = manager.get("/technicians")
    expect listed.text_at("items.0.status") == "active"
      and listed.int_at("items.0.school_id") == elm
  })
}

test "of the invitations that are waiting at an upgrade, one that was withdrawn isn't mailed" {
  with_schools(manager => {
    since = checkpoint()
    set_peer("smtp", :down)
    id = invite(manager, cy, oak).text_at("id")
    expect invite(manager, di, oak).status() == 201
    wait(5s)
    disable_and_enable(manager, id)

    // This leaves what the older version would have saved, with the library's own rows for the
    // mails.
    kill()
    expect scenes.refusal_of("alter table technician drop column has_invitation") is none
    expect scenes.refusal_of("delete from st_step where name = 'add_technician_has_invitation'")
      is none

    set_peer("smtp", :ok)
    start([])
    expect choose_password(mailed_code(since, di), password).status() == 204
    expect_no_way_in(since, cy)
    expect scenes.join(manager, cy, oak).id == id
  })
}

test "an invitation that's withdrawn just as its mail is tried gives no code that works" {
  set_time_limit(5m)
  with_schools(manager => {
    since = checkpoint()
    simulate(only: [], () => {
      disable_and_enable(manager, invite(manager, cy, oak).text_at("id"))
      wait(2s)
    })

    expect_no_way_in(since, cy)
  })
}

// ## Any steps, beside a plain model

type Step =
  | invite
  | disable
  | enable
  | disable_and_enable
  | forgot
  | relay_fails
  | relay_works
  | pause
  | restart
  | restore

type Steps = List<Step> where it.size <= 6

// Cy never accepts before the last step. The ended codes came before the latest invitation.
type Invitation {
  manager: TestClient,
  since: Checkpoint,
  id: Text,
  is_open: Bool = true,
  is_disabled: Bool = false,
  ended_codes: List<Text> = [],
}

fn Invitation.take_step(edit self, step: Step) {
  match step {
    :invite => {
      mailed = mailed_codes(@since, cy)
      expect invite(@manager, cy, oak).status() == if @is_disabled { 409 } else { 201 }
      @is_open = not @is_disabled
      @ended_codes = mailed
    }
    :disable => {
      expect scenes.disable(@manager, @id).status() == 204
      @is_open = false
      @is_disabled = true
    }
    :enable => {
      expect scenes.enable(@manager, @id).status() == 204
      @is_disabled = false
    }
    :disable_and_enable => {
      @take_step(:disable)
      @take_step(:enable)
    }
    :forgot => expect forgot(cy).status() == 202
    :relay_fails => set_peer("smtp", :down, optional: true)
    :relay_works => set_peer("smtp", :ok, optional: true)
    :pause => wait(3s)
    :restart => start([])
    :restore => {
      // This is README.md's first statement, on a backup that was taken just now.
      kill()
      expect scenes.refusal_of("update st_origin set is_copy = true") is none
      start([])
      @manager = scenes.manager()
      @is_open = false
    }
  }
}

fn check_invitation(steps: [Step]) {
  with_schools(manager => {
    since = checkpoint()
    set_peer("smtp", :down, optional: true)
    var invitation = Invitation { manager, since, id: invite(manager, cy, oak).text_at("id") }
    for step in steps + [:enable, :relay_works] { invitation.take_step(step) }
    wait(1m)

    for code in invitation.ended_codes { expect choose_password(code, password).status() == 403 }
    if invitation.is_open {
      expect choose_password(mailed_code(since, cy), password).status() == 204
    } else {
      expect_no_way_in(since, cy)
    }
  })
}

test "after any steps, only an invitation that still stands lets its owner in" (steps: Steps) {
  set_time_limit(5m)
  check_invitation(steps)
}

test "whatever came before, a withdrawal or a restore ends an invitation until the next" (
  before: Steps,
  after: Steps,
) {
  set_time_limit(5m)
  check_invitation(before + [each(Step.disable_and_enable, Step.restore)] + after)
}
