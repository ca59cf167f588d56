// The routes of the game.
import codec
import json { Json }
import server/http { Created, Reply, Request, Response, SignedIn }
import server/jobs
import server/verbs { Verbs }
import ./access
import ./drawing
import ./duel { Terms }
import ./expedition { Entry }
import ./grid { Direction }
import ./layout { Layout }
import ./maze { Maze }
import ./race { Gift }
import ./replies {
  duel_reply, DuelReply, DuelsReply, notebook_reply, NotebookReply, report_reply, ReportReply,
  walk_reply,
}
import ./state { database }

pub fn add_routes(edit router: http.Router<Text>) {
  router.write("POST /duels", start_duel)
  router.write("POST /invitations/accept", accept_invitation)
  router.read("GET /duels", list_duels)
  router.read("GET /duels/:id", show_duel)
  router.write("DELETE /duels/:id", leave_duel)
  router.write("PUT /duels/:id/maze", submit_maze)
  router.write("POST /duels/:id/steps", take_steps)
  router.read("GET /duels/:id/notebook", show_notebook)
  router.read("GET /duels/:id/watch", watch_rival)
  router.read("GET /duels/:id/reveal", reveal_maze)
  router.write("POST /duels/:id/gifts", give_steps)
  router.write("POST /duels/:id/give-up", give_up)

  database.background(edit router, operator => {
    jobs.when_due(
      database,
      state => state.duels.times(it => it.settles),
      (state, tx, id) => access.settle_duel(edit state, edit tx, operator, id),
    )
  })
}

fn start_duel(caller: SignedIn<Text>, request: Request, terms: Terms) -> Response {
  invitation = codec.hex(Random.bytes(10))
  database.write(request, caller, (state, tx) => {
    id = tx.new_id()
    Created(duel_reply(id, access.start_duel(edit state, tx, id, terms, invitation))).respond()
  })
}

data Invitation is Json { invitation: Text }

fn accept_invitation(caller: SignedIn<Text>, request: Request, sent: Invitation) -> Response {
  database.write(request, caller, (state, tx) => {
    (id, view) = access.accept_invitation(edit state, tx, sent.invitation)
    http.json_of(200, duel_reply(id, view))
  })
}

type PageSize = Int where 1 <= it <= 50
data Wanted is http.Query { from: Text = "", limit: PageSize = 20 }

// The newest duel comes first.
fn list_duels(caller: SignedIn<Text>, request: Request, wanted: Wanted) -> DuelsReply {
  now = Clock.now()
  database.read(request, state => {
    rows = state.duels.all_with_key(it => it.player, caller.id).reversed()
    page = rows.page(wanted.from, wanted.limit, (id, stored) => {
      duel_reply(id, try access.view_of(caller, stored, now))
    })

    DuelsReply { duels: page.items, next: page.next }
  })
}

fn show_duel(caller: SignedIn<Text>, request: Request, id: Str) -> DuelReply {
  now = Clock.now()
  database.read(request, state => duel_reply(id, access.view_duel(state, caller, id, now)))
}

fn leave_duel(caller: SignedIn<Text>, request: Request, id: Str) -> Response {
  database.write(request, caller, (state, tx) => {
    access.leave_duel(edit state, tx, id)
    http.empty(204)
  })
}

data Drawing is Json { drawing: List<Text> }

fn submit_maze(caller: SignedIn<Text>, request: Request, id: Str, sent: Drawing) -> Response {
  // The maze is checked first, so that other writes needn't wait for that. Terms never change.
  terms = database.read(request, state => access.terms_of(state, caller, id)) catch refusal {
    // The caller may have left since they first sent this, and only a write knows a retry.
    return database.write(request, caller, (_, _) => fail refusal)
  }

  maze = Maze(Layout(drawing.read_plan(sent.drawing, terms.width, terms.height)))
  database.write(request, caller, (state, tx) => {
    view = access.change_duel(edit state, tx, id, (duel, side) => duel.submit(side, maze, tx.now))
    http.json_of(200, duel_reply(id, view))
  })
}

type Steps = List<Direction> where 1 <= it.size <= 100
data Walk is Json { steps: Steps }

fn take_steps(caller: SignedIn<Text>, request: Request, id: Str, sent: Walk) -> Response {
  database.write(request, caller, (state, tx) => {
    var entries = List<Entry>()
    view = access.change_duel(
      edit state,
      tx,
      id,
      (duel, side) => entries = duel.walk(side, sent.steps, tx.now),
    )
    http.json_of(200, walk_reply(entries, view))
  })
}

fn show_notebook(caller: SignedIn<Text>, request: Request, id: Str) -> NotebookReply {
  database.read(request, state => notebook_reply(access.findings(state, caller, id)))
}

fn watch_rival(caller: SignedIn<Text>, request: Request, id: Str) -> ReportReply {
  database.read(request, state => report_reply(access.watch(state, caller, id)))
}

// A read sees only what's on the disk, so no crash can undo the end of the walk that allowed this.
fn reveal_maze(caller: SignedIn<Text>, request: Request, id: Str) -> ReportReply {
  database.read(request, state => report_reply(access.reveal_to(state, caller, id)))
}

data NewGift is Json { steps: Gift }

fn give_steps(caller: SignedIn<Text>, request: Request, id: Str, gift: NewGift) -> Response {
  database.write(request, caller, (state, tx) => {
    view = access.change_duel(edit state, tx, id, (duel, side) => duel.give(side, gift.steps))
    http.json_of(200, duel_reply(id, view))
  })
}

fn give_up(caller: SignedIn<Text>, request: Request, id: Str) -> Response {
  database.write(request, caller, (state, tx) => {
    view = access.change_duel(edit state, tx, id, (duel, side) => duel.give_up(side))
    http.json_of(200, duel_reply(id, view))
  })
}
