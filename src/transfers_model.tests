// Compares the server with a plain model of who holds what, after any transfers and removals.
import json
import keys { FakeKeys }
import server/scenarios { TestClient }
import ./scenes { accept, cancel, elm, inventory, listed, oak, order, record, remove, send_tags }

with scenarios
with Keys, KeyChecks = FakeKeys.with_keys([("DATABASE_URL", "".bytes)])

table Place | id: Int | title: Str {
  oak       | 1       | "Oak High"
  elm       | 2       | "Elm Middle"
  pine      | 3       | "Pine Primary"
}

// Oak ordered a, b and c, and Elm d. All but c start with an asset.
table Label | tag: Str {
  a         | "10000004"
  b         | "10000012"
  c         | "10000020"
  d         | "10000036"
}

table Equipment  | description: Str | serial_number: Str? {
  drill          | "Drill"          | none
  saw            | "Saw"            | none
  numbered_drill | "Drill"          | some("SN1")
  other_drill    | "Drill"          | some("SN2")
}

fn Equipment.json(self, room: Text?) -> Text {
  json.encode(Recorded {
    description: @description,
    serial_number: @serial_number.map(it => copy it),
    location: room,
  })
}

data Recorded { description: Text, serial_number: Text?, location: Text? }
Recorded is json.Json { writes_null = true }

// `entitled` is the technician of the school that the request is for, so that many requests work.
type Caller = entitled | manager | technician(Place)

// A transfer is from the school that holds its first label. The others act on a recent transfer.
type Age = Int where 0 <= it <= 1

type Action =
  | send(Caller, Place, Label, Label?)
  | accept(Caller, Age)
  | cancel(Caller, Age)
  | record(Caller, Label, Equipment)
  | remove(Caller, Label)
  | send_and_accept(Place, Label)

type Actions = List<Action> where it.size <= 20

data Item { holder: Place, asset: Equipment?, room: Text? }
data Move { from: Place, to: Place, labels: List<Label>, status: Text }
data Model { items: List<Item>, moves: List<Move> }

fn Caller.is_of(self, place: Place, entitled: Place) -> Bool {
  match self {
    :entitled => place == entitled
    :manager => true
    :technician(own) => place == own
  }
}

fn Model.is_pending(self, label: Label) -> Bool {
  @moves.any(move => move.status == "pending" and move.labels.has(label))
}

// Each of these four returns the status that NOTES.md and README.md give.
fn Model.send(edit self, by: Caller, from: Place, to: Place, labels: [Label]) -> Int {
  if from == to or (labels is [first, second] and first == second) { return 400 }
  if not by.is_of(from, from) { return 404 }
  if labels.any(label => @items[Int(label)].holder != from) { return 404 }
  for label in labels {
    if @is_pending(label) or @items[Int(label)].asset is none { return 409 }
  }

  @moves.push(Move { from, to, labels: labels.sorted_by(label => Int(label)), status: "pending" })
  201
}

fn Model.close(edit self, by: Caller, at: Int, status: Str) -> Int {
  move = copy @moves[at]
  if not by.is_of(move.from, move.to) and not by.is_of(move.to, move.to) { return 404 }
  if status == "accepted" and not by.is_of(move.to, move.to) { return 403 }
  if move.status != "pending" { return 409 }
  @moves[at].status = status
  if status == "accepted" {
    for label in move.labels {
      @items[Int(label)] = Item { ..@items[Int(label)], holder: move.to, room: none }
    }
  }

  200
}

fn Model.record(edit self, by: Caller, label: Label, equipment: Equipment, room: Str) -> Int {
  holder = @items[Int(label)].holder
  if not by.is_of(holder, holder) { return 404 }
  if @is_pending(label) and @items[Int(label)].asset != some(equipment) { return 409 }
  @items[Int(label)] = Item { holder, asset: equipment, room: copy room }
  204
}

fn Model.remove(edit self, by: Caller, label: Label) -> Int {
  holder = @items[Int(label)].holder
  if not by.is_of(holder, holder) { return 404 }
  if @is_pending(label) { return 409 }
  @items[Int(label)] = Item { holder, asset: none, room: none }
  204
}

fn Model.sheet(self, labels: [Label], place: Place) -> Text {
  held = labels.filter(label => @items[Int(label)].holder == place)
  "tag,school\r\n" + held.map(label => "{label.tag},{place.title}\r\n").join("")
}

data Clients { manager: TestClient, technicians: List<TestClient> }

fn Clients.of(self, by: Caller, entitled: Place) -> TestClient {
  match by {
    :entitled => @technicians[Int(entitled)]
    :manager => @manager
    :technician(place) => @technicians[Int(place)]
  }
}

fn act(edit model: Model, clients: Clients, action: Action, room: Str) {
  match action {
    :send(by, to, first, second) => {
      from = model.items[Int(first)].holder
      labels: List<Label> = if second is some(other) { [first, other] } else { [first] }
      reply = send_tags(clients.of(by, from), from.id, to.id, labels.map(label => copy label.tag))
      expect reply.status() == model.send(by, from, to, labels)
    }
    :accept(by, age) => if age < model.moves.size {
      at = model.moves.size - 1 - age
      reply = accept(clients.of(by, model.moves[at].to), at + 1)
      expect reply.status() == model.close(by, at, "accepted")
    }
    :cancel(by, age) => if age < model.moves.size {
      at = model.moves.size - 1 - age
      reply = cancel(clients.of(by, model.moves[at].to), at + 1)
      expect reply.status() == model.close(by, at, "canceled")
    }
    :send_and_accept(to, label) => {
      act(edit model, clients, :send(:entitled, to, label, none), room)
      act(edit model, clients, :accept(:entitled, 0), room)
    }
    :record(by, label, equipment) => {
      asset = equipment.json(copy room)
      reply = clients.of(by, model.items[Int(label)].holder).put("/assets/{label.tag}", asset)
      expect reply.status() == model.record(by, label, equipment, room)
    }
    :remove(by, label) => {
      reply = remove(clients.of(by, model.items[Int(label)].holder), label.tag)
      expect reply.status() == model.remove(by, label)
    }
  }
}

fn compare(model: Model, clients: Clients) {
  manager = clients.manager
  for label in Label.all {
    (item, found) = (model.items[Int(label)], manager.get("/lookup?tag={label.tag}"))
    expect found.text_at("school.name") == item.holder.title
    expect found.json_at("asset") == (item.asset.map(asset => asset.json(item.room)) else "null")
  }

  for place in Place.all {
    technician = clients.technicians[Int(place)]
    held = Label.all.filter(label => {
      model.items[Int(label)].holder == place and model.items[Int(label)].asset is not none
    })

    expect inventory(technician, place.id) == held.map(label => copy label.tag)
    own = model.moves.filter(move => move.from == place or move.to == place).reversed()
    expect listed(technician.get("/transfers"), "status") == own.map(move => copy move.status)
  }

  expect manager.get("/batches/1/sheet").body == model.sheet([:a, :b, :c], :oak)
  expect manager.get("/batches/2/sheet").body == model.sheet([:d], :elm)
  for at, move in model.moves {
    for by in [manager, clients.technicians[Int(move.to)]] {
      sheet = by.get("/transfers/{at + 1}/sheet")
      if move.status == "accepted" {
        expect sheet.body == model.sheet(move.labels, move.to)
      } else {
        expect sheet.status() == 409
      }
    }
  }
}

test "after any transfers, lookups, lists and sheets agree with a plain model" (actions: Actions) {
  set_time_limit(5m)
  scenes.with_district(district => {
    manager = district.manager
    pat = scenes.add_pine(manager)
    clients = Clients { manager, technicians: [district.ann, district.eve, pat] }
    _ = order(manager, oak, 3)
    _ = order(manager, elm, 1)
    items = Label.all.map(label => {
      if label is not :c { _ = record(manager, label.tag, "Drill") }
      Item {
        holder: if label is :d { :elm } else { :oak },
        asset: if label is :c { none } else { some(Equipment.drill) },
        room: none,
      }
    })

    // One transfer is pending from the start, so that even a short run has one to close.
    var model = Model { items, moves: [] }
    act(edit model, clients, :send(:entitled, :elm, :b, :a), "")
    act(edit model, clients, :record(:entitled, :a, :drill), "The hall")
    for step, action in actions { act(edit model, clients, action, "Room {step}") }
    compare(model, clients)
  })
}
