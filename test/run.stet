// Plays the largest duel on the built server, over real sockets and files. It runs in an empty
// folder, with the program's path in PROGRAM and its address in URL.
import exec
import json { Json }
import settings
import unix
import web

data Joined is Json { token: Text }
data Started is Json { id: Text, invitation: Text }
data Fragment is Json { number: Int }
data Step is Json { story: Text }
data Notebook is Json { fragments: List<Fragment>, journal: List<Step> }
data Report is Json { fragments: List<Fragment>, journal: List<Step>, drawing: List<Text> }

const max_steps = 5_000

// Starts the server, and waits until it says that it's ready.
fn start() -> exec.Child {
  program = settings.program("PROGRAM") else panic("PROGRAM isn't set")
  options = exec.Start { output: :pipe, error: :inherit, overrides: exec.any_environment() }
  :started(server) = exec.start(program, options) else panic("the server didn't start")
  if Exec.stream(server, :output)?.next() is none { panic("the server didn't start") }
  server
}

fn sign_up(name: Str) -> web.Client {
  url = settings.url("URL") else panic("URL isn't set")
  var api = web.Client { site: web.site(url) }
  login = json.object().put("name", name).put("password", "a long password").finish()
  api.auth = web.bearer_from_secret(api.post_json<Joined>("/join", login).token, url)
  api
}

// An open room of the largest size, with a stream that curls round to the square south of the bell.
fn largest_maze() -> List<Text> {
  rows = [
    "        ", "W       ", "B       ", " v      ", "^<      ", "        ", "       T", "       X",
  ]
  outer_wall = "+" + "---+".repeat(8)
  var lines: List<Text> = [outer_wall]
  for at, row in rows {
    lines.push("| {row.char_list().map(symbol => "{symbol}").join("   ")} |")
    lines.push(if at == 7 { outer_wall } else { "+" + "   +".repeat(8) })
  }

  lines
}

// The slowest journal to replay. From any start it finds that square, rides the stream until it has
// thousands of fragments, and then paces between two landmarks, each of which is looked up in all.
fn longest_walk() -> List<Text> {
  var steps = List<Text>()
  steps.grow_by(7, "west")
  steps.grow_by(7, "north")
  steps.grow_by(3, "south")
  steps.grow_to(max_steps / 2, "east")
  steps.push("north")
  while steps.size < max_steps {
    steps.push(if steps.size % 2 == 1 { "north" } else { "south" })
  }

  steps
}

fn main() {
  var server = start()
  (parent, child) = (sign_up("parent"), sign_up("child"))
  started = parent.post_json<Started>("/duels", `{"width":8,"height":8}`)
  id = started.id
  _ = child.post_json<json.RawJson>(
    "/invitations/accept",
    json.object().put("invitation", started.invitation).finish(),
  )

  drawing = json.object().put("drawing", largest_maze()).finish()
  upload = web.Request { method: "PUT", body: :bytes("application/json", drawing) }
  _ = parent.request("/duels/{id}/maze", upload)
  _ = child.request("/duels/{id}/maze", upload)
  for _ in 0..max_steps / 50 {
    _ = parent.post_json<json.RawJson>("/duels/{id}/gifts", `{"steps":50}`)
  }

  for steps in longest_walk().chunks(100) {
    _ = child.post_json<json.RawJson>(
      "/duels/{id}/steps",
      json.object().put("steps", steps).finish(),
    )
  }

  notebook = child.get_json<Notebook>("/duels/{id}/notebook")
  if notebook.journal.size != max_steps or notebook.fragments.size < 2_400 {
    panic("the notebook is too short")
  }

  watched = parent.get_json<Report>("/duels/{id}/watch")
  if watched.journal != notebook.journal or watched.fragments != notebook.fragments {
    panic("the report isn't of that notebook")
  }

  _ = child.request("/duels/{id}/give-up", web.Request { method: "POST" })

  // It's really on the disk.
  _ = exec.stop(server, :kill, 0s)
  server = start()
  if child.get_json<Notebook>("/duels/{id}/notebook") != notebook {
    panic("the notebook has changed")
  }

  if child.get_json<Report>("/duels/{id}/reveal") != watched {
    panic("the reveal isn't what the rival watched")
  }

  // On Windows, :term is a kill.
  stopped = exec.stop(server, :term, 10s)
  if stopped is not :exited(0) and Process.system() is not :windows {
    panic("the server didn't stop cleanly")
  }
}
