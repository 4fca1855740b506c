import keys { FakeKeys }
import server/scenarios
import ./scenes { manager_email, manager_password, with_server }

with scenarios
with Keys, KeyChecks = FakeKeys.with_keys([("DATABASE_URL", "".bytes)])

test "the office manager logs in with the password from the settings" {
  with_server(() => {
    expect scenes.log_in(manager_email, manager_password).text_at("token") != ""
    expect scenes.log_in(manager_email, "a wrong password").status() == 401
    expect scenes.log_in("stranger@district.example", manager_password).status() == 401
  })
}
