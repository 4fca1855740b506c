// Who has the office after any run of starts, including those that fail or race.
import keys { FakeKeys }
import server/scenarios {
  HostProcess, TestClient, as_user, becomes_true, checkpoint, start_command,
}
import ./scenes {
  choose_password, log_in, manager_password, refused_start, start_with, with_server,
}

with scenarios
with Keys, KeyChecks = FakeKeys.with_keys([("DATABASE_URL", "".bytes)])

// Every scene begins with the first as its manager.
table Person | email: Str {
  first      | "office@district.example"
  second     | "second@district.example"
  third      | "third@district.example"
}

// ## Starts, one after another

table Mistake            | email: Str                      | password: Str       | setting: Str {
  active_technician      | "ann@oak.example"               | "a fine password"   | "MANAGER_EMAIL"
  invited_technician     | "bo@oak.example"                | "a fine password"   | "MANAGER_EMAIL"
  disabled_technician    | "cy@oak.example"                | "a fine password"   | "MANAGER_EMAIL"
  withdrawn_invitation   | "flo@oak.example"               | "a fine password"   | "MANAGER_EMAIL"
  technician_in_capitals | "ANN@oak.example"               | ""                  | "MANAGER_EMAIL"
  no_domain              | "office"                        | "a fine password"   | "MANAGER_EMAIL"
  blank                  | " "                             | "a fine password"   | "MANAGER_EMAIL"
  stray_space            | " office@district.example"      | "a fine password"   | "MANAGER_EMAIL"
  two_addresses          | "di@oak.example,ed@oak.example" | "a fine password"   | "MANAGER_EMAIL"
  unmailable             | "di@oak-.example"               | "a fine password"   | "MANAGER_EMAIL"
  no_password            | "di@oak.example"                | ""                  | "MANAGER_PASSWORD"
  short_password         | "di@oak.example"                | "k7#vq2m"           | "MANAGER_PASSWORD"
  well_known_password    | "di@oak.example"                | "iloveyou"          | "MANAGER_PASSWORD"
  line_break_in_password | "di@oak.example"                | "a fine password\n" | "MANAGER_PASSWORD"
}

type Step =
  | name(Person)
  | name_in_capitals(Person)
  | name_with_bad_password(Person)
  | name_nobody
  | mistake(Mistake)
  | ask_for_code
  | use_code

type Steps = List<Step> where it.size <= 8

// What each person should have, by README.md's rules. A session or a code is ended for good.
// Their mail goes to the address as it was spelled when they were first named.
type Office {
  manager: Person = :first,
  addresses: Map<Person, Text> = Map.of_pairs([(Person.first, copy Person.first.email)]),
  passwords: Map<Person, Text> = Map.of_pairs([(Person.first, copy manager_password)]),
  sessions: List<TestClient> = [],
  ended_sessions: List<TestClient> = [],
  code: Text? = none,
  ended_codes: List<Text> = [],
}

fn Office.end_sessions_and_code(edit self) {
  @ended_sessions.append(replace(edit @sessions, []))
  if @code.take() is some(code) { @ended_codes.push(code) }
}

fn Office.start(edit self, person: Person, email: Str, password: Str) {
  start_with(email, password)
  if not @addresses.has(person) { @addresses[person] = email }
  if not @passwords.has(person) { @passwords[person] = password }
  if person != @manager { @end_sessions_and_code() }
  @manager = person
}

fn Office.take_step(edit self, step: Step, password: Str) {
  match step {
    :name(person) => @start(person, person.email, password)
    :name_in_capitals(person) => @start(person, person.email.upper_ascii(), password)
    :name_with_bad_password(person) => if @passwords.has(person) {
      @start(person, person.email, "short")
    } else {
      expect refused_start(person.email, "short").contains("MANAGER_PASSWORD")
    }
    :mistake(made) => expect refused_start(made.email, made.password).contains(made.setting)
    :name_nobody => start_with("", password)
    :ask_for_code => if @code is none {
      since = checkpoint()
      expect scenes.forgot(@manager.email).status() == 202
      @code = scenes.mailed_code(since, @addresses[@manager])
      expect since.outgoing_calls("MAIL").any(mail => mail.contains("Reset your"))
    }
    :use_code => if @code is some(code) {
      expect choose_password(code, password).status() == 204
      @passwords[@manager] = password
      @end_sessions_and_code()
    }
  }
}

// The manager keeps the session that this begins.
fn Office.compare_with_server(edit self, technicians: Str) {
  for person, password in @passwords {
    reply = log_in(person.email, password)
    expect reply.status() == if person == @manager { 200 } else { 403 }
    if person == @manager { @sessions.push(as_user(person.email).with_login(reply)) }
  }

  expect @sessions.all(client => client.get("/technicians").body == technicians)
  expect @ended_sessions.all(client => client.get("/schools").status() == 401)
  expect @ended_codes.all(code => choose_password(code, "a thief's long password").status() == 403)
}

fn check_starts(steps: [Step]) {
  with_server(() => {
    manager = scenes.manager()
    oak = scenes.add_school(manager, "Oak")
    ann = scenes.join(manager, "ann@oak.example", oak).client
    expect scenes.invite(manager, "bo@oak.example", oak).status() == 201
    cy = scenes.join(manager, "cy@oak.example", oak).id
    flo = scenes.invite(manager, "flo@oak.example", oak).text_at("id")
    for id in [cy, flo] { expect scenes.disable(manager, id).status() == 204 }

    technicians = manager.get("/technicians").body

    var office = Office { sessions: [manager] }
    for i, step in steps {
      office.take_step(step, "the password of step {i}")
      office.compare_with_server(technicians)
      expect ann.get("/schools").status() == 200 and ann.get("/technicians").status() == 403
    }
  })
}

test "after any starts, only the manager who was named last has a way in" (steps: Steps) {
  set_time_limit(5m)
  check_starts(steps)
}

test "a manager who's named again has the password that they last chose" {
  check_starts([
    :ask_for_code,
    :use_code,
    :ask_for_code,
    :name_in_capitals(:second),
    :name(:first),
    :ask_for_code,
    :name(:first),
    :name_nobody,
    :use_code,
  ])
}

test "a manager who was named in capitals can ask for a code in small letters" {
  check_starts([:name_in_capitals(:third), :ask_for_code, :use_code])
}

test "a start with a wrong setting is refused, and changes nobody's access" {
  check_starts([:ask_for_code, :mistake(each(Mistake.all)), :use_code])
}

test "an address that was refused for its password can be named again" {
  check_starts([:name_with_bad_password(:second), :name(:second), :name_with_bad_password(:first)])
}

// ## Starts that are cut short, or that race

// The scene's own server names nobody, so restarting it after a crash can't mend anything.
fn beside_a_running_copy(scene: fn()) {
  with_server(() => {
    start_with(Person.second.email, manager_password)
    start_with(Person.first.email, manager_password)
    start_with("", manager_password)
    scene()
  })
}

fn start_copy(port: Int, person: Person) -> HostProcess {
  start_command("PORT={port} MANAGER_EMAIL={person.email}")
}

fn becomes_ready(process: HostProcess) -> Bool {
  becomes_true(5s, () => process.stdout().contains("ready"))
}

fn managers() -> List<Person> {
  Person.all.filter(person => log_in(person.email, manager_password).status() == 200)
}

test "whatever fails in a start, the office has one manager" {
  set_time_limit(5m)
  beside_a_running_copy(() => {
    named = each(Person.second, Person.third)
    was_ready = simulate(() => {
      process = start_copy(9001, named)
      is_ready = becomes_ready(process)
      process.signal(:kill)
      is_ready
    })

    left = managers()
    expect left == [named] or (left == [Person.first] and not was_ready)
  })
}

test "when two copies start at once, both serve, and one of those named is the manager" {
  set_time_limit(5m)
  beside_a_running_copy(() => {
    named = each([Person.first, :second], [Person.second, :third], [Person.third, :third])
    simulate(only: [], () => {
      copies = [start_copy(9001, named[0]), start_copy(9002, named[1])]
      expect copies.all(process => becomes_ready(process))
    })

    expect managers() is [manager] and named.has(manager)
  })
}
