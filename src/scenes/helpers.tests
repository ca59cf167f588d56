// What the scenes share: first starting the server, then a player's requests, then whole races, and
// last reading the replies.
import json
import server/scenarios { anonymous, as_user, Call, Reply, TestClient }
import ../duel { Terms }
import ../main
import ../samples { open_hall, plain_room, plan_of, size_of, steps_of }

pub fn with_server(scenario: fn()) { scenarios.run(main.main, scenario) }

// Every draw takes the same choice.
data FixedChoice { choice: Size }

FixedChoice is Random {
  fn below(self, n: Int) -> Int { @choice % n }
  forward bytes
}

// With a `choice` of 0, each explorer starts on the first square that's allowed.
fn with_fixed_draws(choice: Size, scenario: fn()) {
  scenarios.run(() => {
    with Random = FixedChoice { choice } { main.main() }
  }, scenario)
}

pub fn with_first_starts(scenario: fn()) { with_fixed_draws(0, scenario) }

// The server draws a start from the squares that aren't a stream or the treasure, row by row.
fn draw_for(maze: [Text], square: (Int, Int)) -> Size {
  var starts = List<(Int, Int)>()
  for spot, it in plan_of(maze).squares {
    if it.tile is :stream(_) | :landmark(:treasure) { continue }
    starts.push((spot.column + 1, spot.row + 1))
  }

  starts.find(square) else panic("nobody starts on that square")
}

pub fn sign_up(name: Str) -> TestClient {
  as_user(name).with_login(anonymous().post("/join", "name={name}&password={name}+password", :form))
}

pub fn log_in(name: Str) -> TestClient {
  as_user(name)
    .with_login(anonymous().post("/login", "name={name}&password={name}+password", :form))
}

fn credentials(name: Str) -> json.Writer {
  json.object().put("name", name).put("password", "{name} password")
}

pub fn login_body(name: Str) -> Text { credentials(name).finish() }

pub fn join_body(name: Str, code: Str?) -> Text {
  var body = credentials(name)
  if code is some(sent) { body = body.put("code", sent) }
  body.finish()
}

pub fn can_log_in(name: Str) -> Bool {
  anonymous().post("/login", login_body(name)).status() == 200
}

// Terms that fit the plain room.
pub const small_terms = `{"width":3,"height":2}`

pub fn invitation_body(invitation: Str) -> Text {
  json.object().put("invitation", invitation).finish()
}

pub fn accept(guest: TestClient, invitation: Str) -> Reply {
  guest.post("/invitations/accept", invitation_body(invitation))
}

// Returns the path of a new duel between these two.
pub fn pair_up(host: TestClient, guest: TestClient, terms: Str) -> Text {
  invitation = host.post("/duels", terms).text_at("invitation")
  "/duels/{accept(guest, invitation).text_at("id")}"
}

fn maze_body(lines: [Text]) -> Text { json.object().put("drawing", lines).finish() }

pub fn submit(player: TestClient, duel: Str, lines: [Text]) -> Reply {
  player.put("{duel}/maze", maze_body(lines))
}

// Sends steps such as "nne".
pub fn walk(player: TestClient, duel: Str, letters: Str) -> Reply {
  player.post(
    "{duel}/steps",
    json.object().put("steps", steps_of(letters).map(it => it.name)).finish(),
  )
}

pub fn give(giver: TestClient, duel: Str, steps: Int) -> Reply {
  giver.post("{duel}/gifts", json.object().put("steps", steps).finish())
}

pub fn give_up(player: TestClient, duel: Str) -> Reply { player.post("{duel}/give-up", "") }

pub data SampleRequest { method: Text, route: Text, body: Text = "" }

// This request from this client, about the duel that has this path.
pub fn SampleRequest.call(self, client: TestClient, duel: Str) -> Call {
  client.new_request(@method, @route.replace("/duels/:id", duel), @body)
}

// A request for each route under /duels/:id, which would work for a player at the right stage.
pub fn duel_requests() -> List<SampleRequest> {
  [
    SampleRequest { method: "GET", route: "/duels/:id" },
    SampleRequest { method: "GET", route: "/duels/:id/notebook" },
    SampleRequest { method: "GET", route: "/duels/:id/watch" },
    SampleRequest { method: "GET", route: "/duels/:id/reveal" },
    SampleRequest { method: "PUT", route: "/duels/:id/maze", body: maze_body(plain_room) },
    SampleRequest { method: "POST", route: "/duels/:id/steps", body: `{"steps":["north"]}` },
    SampleRequest { method: "POST", route: "/duels/:id/gifts", body: `{"steps":1}` },
    SampleRequest { method: "POST", route: "/duels/:id/give-up" },
    SampleRequest { method: "DELETE", route: "/duels/:id" },
  ]
}

// Returns the path of a duel whose race has begun, with these mazes and terms that fit them.
pub fn start_race(
  host: TestClient,
  guest: TestClient,
  steps_per_day: Int = 5,
  guest_extra_steps_per_day: Int = 0,
  by_host: [Text] = plain_room,
  by_guest: [Text] = plain_room,
) -> Text {
  (width, height) = size_of(by_host)
  terms = Terms { width, height, steps_per_day, guest_extra_steps_per_day }
  duel = pair_up(host, guest, json.encode(terms))
  expect submit(host, duel, by_host).status() == 200
  expect submit(guest, duel, by_guest).text_at("status") == "racing"
  duel
}

// Runs a scene on a race in which the guest explores `cave`, and the host explores the open hall.
// The guest starts on the square at (column, row) if one is given, and otherwise at random.
pub fn with_cave_race(
  cave: [Text],
  start_on: (Int, Int)? = none,
  steps_per_day: Int = 20,
  scene: fn(TestClient, TestClient, Text),
) {
  if start_on is some(square) {
    with_fixed_draws(draw_for(cave, square), () => play_cave_race(cave, steps_per_day, scene))
  } else {
    with_server(() => play_cave_race(cave, steps_per_day, scene))
  }
}

fn play_cave_race(cave: [Text], steps_per_day: Int, scene: fn(TestClient, TestClient, Text)) {
  (host, guest) = (sign_up("ann"), sign_up("bo"))
  scene(host, guest, start_race(host, guest, steps_per_day, by_host: cave, by_guest: open_hall))
}

pub fn expect_conflict(reply: Reply, code: Str) {
  expect reply.status() == 409 and reply.text_at("error") == code
}

pub fn expect_steps_left(player: TestClient, duel: Str, left: Int) {
  expect player.get(duel).int_at("race.steps_left") == left
  expect player.get("/duels").int_at("duels.0.race.steps_left") == left
}

pub fn outcome_for(player: TestClient, duel: Str) -> Text {
  player.get(duel).text_at("race.outcome")
}

// Whether the player has given up, and whether their rival has.
pub fn who_gave_up(reply: Reply) -> Text {
  "{reply.json_at("race.gave_up")} {reply.json_at("race.rival_gave_up")}"
}

// Which steps in this list were known rides, counting from 0.
pub fn known_rides(reply: Reply, list: Str) -> List<Int> {
  var known = List<Int>()
  for i in 0..reply.int_at("{list}.size") {
    if json.decode<Bool>(reply.json_at("{list}.{i}.known_ride")) { known.push(i) }
  }

  known
}

// The column and row of a square in a report.
pub fn square_at(report: Reply, path: Str) -> (Int, Int) {
  (report.int_at("{path}.column"), report.int_at("{path}.row"))
}

// Where each step in a report ended.
pub fn positions(report: Reply) -> List<(Int, Int)> {
  List.filled_by(report.int_at("journal.size"), i => square_at(report, "journal.{i}.position"))
}

// Each fragment's number and origin.
pub fn origins(report: Reply) -> List<(Int, (Int, Int))> {
  List.filled_by(report.int_at("fragments.size"), i => {
    (report.int_at("fragments.{i}.number"), square_at(report, "fragments.{i}.origin"))
  })
}

// The report is of a walk through this maze, whatever marks it has.
pub fn expect_maze(report: Reply, lines: [Text]) {
  expect report.json_at("drawing").replace("@", " ").replace(".", " ") == json.encode(lines)
}
