// Mazes in the Dark, a correspondence maze duel. routes.stet and accounts.stet have the routes,
// state.stet has the data, and access.stet says who may do what.
//
// What must never happen, and what stops it:
// - An explorer gets stuck. A race takes only a Maze, whose claims rule that out.
// - A notebook shows what wasn't felt, or guesses at a join. An Expedition's claims rule that out.
// - A known ride is a guess, adds a fragment or changes where a step ends. The claims of
//   `Expedition.step` rule that out.
// - A stream that pushes an explorer straight back adds a fragment, or moves them to another. The
//   claims of `Expedition.step` rule that out too.
// - Someone takes steps that they weren't given. A Race's claim rules that out.
// - Someone is shown steps that they can't take. The claims of `Race.walk` rule that out.
// - A retry takes a step twice. Its idempotency key outlasts the login that it was sent with.
// - A retry of a write to a duel is refused, though the first worked. Whatever depends on the
//   duel's state is refused inside `database.write`, and main.tests retries every such route.
// - An explorer learns what they haven't felt before they're out or have given up.
//   secrecy/duel.stet proves that no answer depends on it.
// - Someone walks in a maze that they've seen. It isn't revealed until the end of their walk is
//   saved, and `seen_mazes_are_never_walked` rules out any step after that.
// - A report shows a walk that didn't happen. The claims of `Race.watch` and `Race.reveal_to` rule
//   that out.
// - Someone wins without getting out first. A Race's claims and `standings_are_fair` rule that out.
// - A result is taken back. None is told until it's saved, and `results_are_final` rules that out.
// - Someone joins or races a deleted member. The change that deletes one also empties their seats.
// - A stranger gets an account without the joining code. Only `accounts.join` can make one, by the
//   claims below, and its own claim says that it has checked the code.
// - A stranger guesses at the joining code without limit. Only `Policy.admit` looks at it, and its
//   claims say that each look costs a try, which only the right code gets back.
// - The joining code is logged or saved. It's a Secret, which only joining.stet may expose.
// - An outsider sees a duel. Only access.stet can open one, by the first claim below.
// - An outsider changes a duel, or a player rewrites one. `State.rules` refuses both, and it's
//   proved that no route tries.

import cores
import semaphore { Semaphore }
import settings
import system
import server/account
import server/auth
import server/config
import server/http
import server/members
import server/private_rows
import server/saved_state
import ./access
import ./accounts
import ./joining
import ./routes
import ./state { database }

// Only these can look inside a saved duel.
claim never uses private_rows.read_as except [access.open, state.State.rules]

// Only `join` can make an account, in any of the ways that server/members has.
claim never uses members.sign_up_by_name except [accounts.join]
claim never uses account.sign_up_with_rules except [members.sign_up_by_name]
claim never uses members.add_account
claim never uses members.sign_up_as_guest
claim never uses members.sign_up_with_identity
claim never uses members.add_admin_from_env
claim never uses members.add_admin_from_env_with

// Only `admit`, which counts each try, can tell whether a code is right.
claim never uses settings.Secret.expose except [joining.policy_from_settings, joining.Policy.admit]

fn add_routes(edit router: http.Router<Text>) {
  accounts.add_routes(edit router)
  routes.add_routes(edit router)
  router.health("/healthz", () => true)
}

fn sign_in(request: http.SignInRequest) -> auth.SignIn<Text> {
  members.identify_caller(request, database.members())
}

// HOSTS lists the names that the server answers to, DATA is the folder for its data, and JOIN_CODE
// is what a new member has to send.
fn main() {
  // The policy that `join` is given is the one that was set.
  claim before settings.give<joining.Policy>(given) { joining.policy_from_settings returned given }

  system.private_file_modes()  // so that this machine's other users can't read what it saves
  host = settings.host("HOST") else "127.0.0.1"
  port = settings.port("PORT") else 8080
  join_policy = joining.policy_from_settings()

  http_config = http.Config {
    max_body: 65_536,
    logged_params: ["id"],  // The log shows each write's :id, so it mustn't be a secret.
  }

  // A traveler may retry a write days later, so its key is kept for as long as a login lasts.
  logins = members.Options { lifetime: 24h * 30 }
  store_options = saved_state.Options { members: logins, idempotency_key_ttl: logins.lifetime }

  // Check the settings first, since opening the data may upgrade it, and that can't be undone.
  http_config.validate(host)
  with settings.Given = settings.give(join_policy),
      joining.Turns = Semaphore.new(1),
      saved_state.Store = database.open(store_options) {
    // Up to four cores serve requests. They share what's provided above, and each has its own
    // copy of anything that's created inside this call.
    cores.each(config.core_count(port), _ => {
      http.serve(
        host,
        port,
        http_config,
        sign_in,
        http.coded_errors,
        add_routes,
        store: database.upkeep(),
      )
    })
  }
}
