// Who has the office after any run of starts, including those that fail or race.
import keys { FakeKeys }
import server/scenarios {
  HostProcess, TestClient, as_user, becomes_true, checkpoint, start_command,
}
import ./scenes { choose_password, log_in, manager_password, start_with, with_server }

with scenarios
with Keys, KeyChecks = FakeKeys.with_keys([("DATABASE_URL", "".bytes)])

// Every scene begins with the first as its manager.
table Person | email: Str {
  first      | "office@district.example"
  second     | "second@district.example"
  third      | "third@district.example"
}

// ## Starts, one after another

type Step = name(Person) | name_in_capitals(Person) | name_nobody | ask_for_code | use_code
type Steps = List<Step> where it.size <= 8

// What the ticket says that each person has. A session or a code is ended for good.
type Office {
  manager: Person = :first,
  passwords: Map<Person, Text> = Map.of_pairs([(Person.first, copy manager_password)]),
  sessions: List<TestClient> = [],
  ended_sessions: List<TestClient> = [],
  code: Text? = none,
  ended_codes: List<Text> = [],
}

fn Office.end_sessions_and_code(edit self) {
  @ended_sessions.append(replace(edit @sessions, []))
  if @code.take() is some(code) { @ended_codes.push(code) }
}

fn Office.start(edit self, person: Person, email: Str, password: Str) {
  start_with(email, password)
  if not @passwords.has(person) { @passwords[person] = password }
  if person != @manager { @end_sessions_and_code() }
  @manager = person
}

fn Office.take_step(edit self, step: Step, password: Str) {
  match step {
    :name(person) => @start(person, person.email, password)
    :name_in_capitals(person) => @start(person, person.email.upper_ascii(), password)
    :name_nobody => start_with("", password)
    :ask_for_code => if @code is none {
      since = checkpoint()
      expect scenes.forgot(@manager.email).status() == 202
      @code = scenes.mailed_code(since, "Reset your")
    }
    :use_code => if @code is some(code) {
      expect choose_password(code, password).status() == 204
      @passwords[@manager] = password
      @end_sessions_and_code()
    }
  }
}

// The manager keeps the session that this begins.
fn Office.compare_with_server(edit self) {
  for person, password in @passwords {
    reply = log_in(person.email, password)
    expect reply.status() == if person == @manager { 200 } else { 403 }
    if person == @manager { @sessions.push(as_user(person.email).with_login(reply)) }
  }

  expect @sessions.all(client => client.get("/technicians").status() == 200)
  expect @ended_sessions.all(client => client.get("/schools").status() == 401)
  expect @ended_codes.all(code => choose_password(code, "a thief's long password").status() == 403)
}

fn check_starts(steps: [Step]) {
  with_server(() => {
    manager = scenes.manager()
    ann = scenes.join(manager, "ann@oak.example", scenes.add_school(manager, "Oak")).client
    var office = Office { sessions: [manager] }
    for i, step in steps {
      office.take_step(step, "the password of step {i}")
      office.compare_with_server()
      expect ann.get("/schools").status() == 200 and ann.get("/technicians").status() == 403
    }
  })
}

test "after any starts, only the manager who was named last has a way in" (steps: Steps) {
  set_time_limit(5m)
  check_starts(steps)
}

test "a manager who's named again has the password that they last chose" {
  check_starts([
    :ask_for_code,
    :use_code,
    :ask_for_code,
    :name_in_capitals(:second),
    :name(:first),
    :ask_for_code,
    :name(:first),
    :name_nobody,
    :use_code,
  ])
}

// ## Starts that are cut short, or that race

// The scene's own server names nobody, so restarting it after a crash can't mend anything.
fn beside_a_running_copy(scene: fn()) {
  with_server(() => {
    start_with(Person.second.email, manager_password)
    start_with(Person.first.email, manager_password)
    start_with("", manager_password)
    scene()
  })
}

fn start_copy(port: Int, person: Person) -> HostProcess {
  start_command("PORT={port} MANAGER_EMAIL={person.email}")
}

fn becomes_ready(process: HostProcess) -> Bool {
  becomes_true(5s, () => process.stdout().contains("ready"))
}

fn managers() -> List<Person> {
  Person.all.filter(person => log_in(person.email, manager_password).status() == 200)
}

test "whatever fails in a start, the office has one manager" {
  set_time_limit(5m)
  beside_a_running_copy(() => {
    named = each(Person.second, Person.third)
    was_ready = simulate(() => {
      process = start_copy(9001, named)
      is_ready = becomes_ready(process)
      process.signal(:kill)
      is_ready
    })

    left = managers()
    expect left == [named] or (left == [Person.first] and not was_ready)
  })
}

test "when two copies start at once, both serve, and one of those named is the manager" {
  set_time_limit(5m)
  beside_a_running_copy(() => {
    named = each([Person.first, :second], [Person.second, :third], [Person.third, :third])
    simulate(only: [], () => {
      copies = [start_copy(9001, named[0]), start_copy(9002, named[1])]
      expect copies.all(process => becomes_ready(process))
    })

    expect managers() is [manager] and named.has(manager)
  })
}
