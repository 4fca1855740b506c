// Helpers for the tests that run the real server beside an empty database, on a simulated network
// and clock.
import json
import sql
import server/db { Db }
import server/scenarios {
  Checkpoint, Reply, TestClient, anonymous, as_user, becomes_true, checkpoint, kill,
  mail_relay_address, start, start_command, wait,
}
import server/test_db
import ./database
import ./main

// ## Running the server

pub const manager_email: Str = "office@district.example"
pub const manager_password: Str = "the manager's password"
pub const password: Str = "a technician's password"

pub fn settings() -> List<Text> {
  [
    "MANAGER_EMAIL={manager_email}",
    "MANAGER_PASSWORD={manager_password}",
    "MAIL_FROM=tags@district.example",
    "SMTP={mail_relay_address("smtp")}",
  ]
}

pub fn with_server(scene: fn()) {
  test_db.run(main.main, database.Migrations.steps, settings: settings(), scene)
}

// Lets time pass with the server down, which is much quicker to simulate.
pub fn skip(time: Duration) {
  kill()
  wait(time)
  start([])
}

// An empty setting counts as unset.
pub fn start_with(email: Str, typed: Str) {
  start(["MANAGER_EMAIL={email}", "MANAGER_PASSWORD={typed}"])
}

// Starts a second copy, which has to exit as for a wrong setting. Returns the last line of its log.
pub fn refused_start(email: Str, typed: Str) -> Text {
  process = start_command("PORT=9001 MANAGER_EMAIL='{email}' MANAGER_PASSWORD='{typed}'")
  expect process.wait_for_exit(5s) == 2
  copy process.stderr().trim().lines().last() else ""
}

// Sends a statement that doesn't come from the server, and returns why it was refused, if it was.
pub fn refusal_of(statement: sql.Statement) -> Text? {
  with db.Pool = db.new_pool(), Db = test_db.of_scene() {
    db.transaction(tx => tx.execute(statement)) catch e { return e.operator_message() }
  }

  none
}

// ## Schools and people

pub fn log_in(email: Str, typed: Str) -> Reply {
  anonymous().post("/login", json.object().put("email", email).put("password", typed).finish())
}

pub fn signed_in(email: Str, typed: Str) -> TestClient {
  as_user(email).with_login(log_in(email, typed))
}

pub fn manager() -> TestClient { signed_in(manager_email, manager_password) }

pub fn add_school(manager: TestClient, name: Str) -> Int {
  manager.post("/schools", json.object().put("name", name).finish()).int_at("id")
}

pub fn invite(by: TestClient, email: Str, school_id: Int) -> Reply {
  by.post("/technicians", json.object().put("email", email).put("school_id", school_id).finish())
}

pub fn move_to(by: TestClient, id: Str, school_id: Int) -> Reply {
  by.put("/technicians/{id}/school", json.object().put("school_id", school_id).finish())
}

pub fn disable(by: TestClient, id: Str) -> Reply { by.post("/technicians/{id}/disable", "") }
pub fn enable(by: TestClient, id: Str) -> Reply { by.post("/technicians/{id}/enable", "") }

// Returns the code in each mail to this address, oldest first.
pub fn mailed_codes(since: Checkpoint, email: Str) -> List<Text> {
  since.outgoing_calls("MAIL {email}")
    .map(mail => copy (mail.body.cut_text("Code: ").1 else panic("the mail has no code")).trim())
}

// Waits for a mail to this address, and returns the latest code.
pub fn mailed_code(since: Checkpoint, email: Str) -> Text {
  expect becomes_true(2m, () => not mailed_codes(since, email).is_empty())
  copy mailed_codes(since, email).last() else panic("a mail has come")
}

pub fn choose_password(code: Str, new: Str) -> Reply {
  anonymous().post("/password", json.object().put("code", code).put("password", new).finish())
}

pub data Technician { id: Text, client: TestClient }

// Invites a technician, who accepts and logs in.
pub fn join(manager: TestClient, email: Str, school_id: Int) -> Technician {
  since = checkpoint()
  id = invite(manager, email, school_id).text_at("id")
  expect choose_password(mailed_code(since, email), password).status() == 204
  Technician { id, client: signed_in(email, password) }
}

pub fn forgot(email: Str) -> Reply {
  anonymous().post("/forgot", json.object().put("email", email).finish())
}

// ## Tags, assets and transfers

pub fn order(by: TestClient, school_id: Int, count: Int) -> Reply {
  by.post("/batches", json.object().put("school_id", school_id).put("count", count).finish())
}

pub fn record(by: TestClient, tag: Str, description: Str) -> Reply {
  by.put("/assets/{tag}", json.object().put("description", description).finish())
}

pub fn remove(by: TestClient, tag: Str) -> Reply { by.delete("/assets/{tag}") }

pub fn send_tags(by: TestClient, from: Int, to: Int, tags: [Text]) -> Reply {
  schools = json.object().put("from_school_id", from).put("to_school_id", to)
  by.post("/transfers", schools.put("tags", tags).finish())
}

pub fn accept(by: TestClient, id: Int) -> Reply { by.post("/transfers/{id}/accept", "") }
pub fn cancel(by: TestClient, id: Int) -> Reply { by.post("/transfers/{id}/cancel", "") }

pub fn is_in_transfer(reply: Reply) -> Bool {
  reply.status() == 409 and reply.text_at("code") == "in_transfer"
}

// Returns one field of each item in a list's page.
pub fn listed(page: Reply, field: Str) -> List<Text> {
  List.filled_by(page.int_at("items.size"), i => page.text_at("items.{i}.{field}"))
}

pub fn listed_ids(page: Reply) -> List<Int> {
  List.filled_by(page.int_at("items.size"), i => page.int_at("items.{i}.id"))
}

// Returns the tags on the first page of a school's assets.
pub fn inventory(by: TestClient, school_id: Int) -> List<Text> {
  listed(by.get("/schools/{school_id}/assets"), "tag")
}

// Returns the school that a lookup names, and its asset as JSON.
pub fn looked_up(by: TestClient, tag: Str) -> (Text, Text) {
  found = by.get("/lookup?tag={tag}")
  expect found.text_at("outcome") == "found"
  (found.text_at("school.name"), found.json_at("asset"))
}

pub fn holder_of(by: TestClient, tag: Str) -> Text { looked_up(by, tag).0 }
pub fn asset_under(by: TestClient, tag: Str) -> Text { looked_up(by, tag).1 }

pub fn asset_rows() -> List<List<Text?>> { test_db.rows("select * from asset order by number") }

// ## Scenes, each of which builds on the last

pub const oak = 1
pub const elm = 2

// Gives the scene the manager.
pub fn with_schools(scene: fn(TestClient)) {
  with_server(() => {
    office = manager()
    expect ["Oak High", "Elm Middle"].map(name => add_school(office, name)) == [oak, elm]
    scene(office)
  })
}

// Ann works at Oak, and Eve at Elm.
pub data District { manager: TestClient, ann: TestClient, eve: TestClient }

pub fn with_district(scene: fn(District)) {
  with_schools(office => {
    (ann, eve) = (join(office, "ann@oak.example", oak), join(office, "eve@elm.example", elm))
    scene(District { manager: office, ann: ann.client, eve: eve.client })
  })
}

// Oak's batch 1 has the first three. Elm's batch 2 has the drill, and an unused label.
pub const projector: Str = "10000004"
pub const laptop: Str = "10000012"
pub const oaks_unused: Str = "10000020"
pub const drill: Str = "10000036"

pub fn with_equipment(scene: fn(District)) {
  with_district(district => {
    District { ann, eve, .. } = district
    _ = order(ann, oak, 3)
    _ = order(eve, elm, 2)
    _ = record(ann, projector, "Projector")
    _ = put_laptop_in(ann, "Room 12")
    _ = record(eve, drill, "Drill")
    scene(district)
  })
}

// ## What a test may add to those scenes

pub const pine = 3

// Adds a third school, and returns Pat, who works there.
pub fn add_pine(manager: TestClient) -> TestClient {
  expect add_school(manager, "Pine Primary") == pine
  join(manager, "pat@pine.example", pine).client
}

// These two are assets as a lookup shows them.
pub const tablet: Str = `{"description":"Tablet","serial_number":null,"location":null}`

pub fn laptop_in(room: Str?) -> Text {
  location = room.map(name => json.quote(name)) else "null"
  `{"description":"Laptop","serial_number":"SN1","location":` + "{location}}"
}

pub fn put_laptop_in(by: TestClient, room: Str) -> Reply {
  by.put("/assets/{laptop}", laptop_in(room))
}
