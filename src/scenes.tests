// Helpers for the tests that run the real server beside an empty database, on a simulated network
// and clock.
import json
import server/db { Schema }
import server/scenarios { Reply, TestClient, anonymous, as_user }
import server/test_db
import ./database
import ./main

pub const manager_email: Str = "office@district.example"
pub const manager_password: Str = "the manager's password"

pub fn with_server(scene: fn()) {
  settings = ["MANAGER_EMAIL={manager_email}", "MANAGER_PASSWORD={manager_password}"]
  test_db.run(main.main, database.Migrations.steps, settings: settings, scene)
}

pub fn log_in(email: Str, password: Str) -> Reply {
  anonymous().post("/login", json.object().put("email", email).put("password", password).finish())
}

pub fn signed_in(email: Str, password: Str) -> TestClient {
  as_user(email).with_login(log_in(email, password))
}

pub fn manager() -> TestClient { signed_in(manager_email, manager_password) }

pub fn add_school(manager: TestClient, name: Str) -> Int {
  manager.post("/schools", json.object().put("name", name).finish()).int_at("id")
}
