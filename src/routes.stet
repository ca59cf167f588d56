// The routes of the game.
import server/http { Created, Reply, Request, Response, SignedIn }
import server/verbs { Verbs }
import ./access
import ./duel { Terms }
import ./replies { duel_reply }
import ./state { database }

pub fn add_routes(edit router: http.Router<Text>) { router.write("POST /duels", start_duel) }

fn start_duel(caller: SignedIn<Text>, request: Request, terms: Terms) -> Response {
  database.write(request, caller, (state, tx) => {
    id = tx.new_id()
    Created(duel_reply(id, access.start_duel(edit state, tx, id, terms))).respond()
  })
}
