// Mazes in the Dark, a correspondence maze duel. routes.stet and accounts.stet have the routes,
// state.stet has the data, and access.stet says who may do what.
//
// What must never happen, and what stops it:
// - An explorer gets stuck. A race takes only a Maze, whose claims rule that out.
// - A notebook shows what wasn't felt, or guesses at a join. An Expedition's claims rule that out.
// - A ride that's known, or pushes the explorer back, adds a fragment or misplaces them. The claims
//   of `Expedition.step` rule that out.
// - An explorer learns what they haven't felt before they're out or have given up.
//   secrecy/duel.stet proves that no answer depends on it.
// - Someone walks in a maze that they've seen. It isn't revealed until the end of their walk is
//   saved, and `seen_mazes_are_never_walked` rules out any step after that.
// - A report shows a walk that didn't happen. The claims of `Race.watch` and `Race.reveal_to` rule
//   that out.
// - Someone takes steps that they weren't given, or is shown steps that they can't take. The claims
//   of Race and its `walk` rule that out.
// - Someone wins without getting out first, or a result is taken back. None is told until it's
//   saved, and a Race's claims, `standings_are_fair` and `results_are_final` rule both out.
// - A retry is done twice, or is refused though the first worked. A key outlasts its login, and
//   whatever depends on a duel's state is refused inside `database.write`. scenes/retries.tests
//   retries every route that writes to a duel.
// - An outsider sees or changes a duel, or a player rewrites one. Only access.stet can open one, by
//   the first claim below. `State.rules` refuses such changes, and it's proved that none is tried.
// - Someone joins or races a deleted member. The change that deletes one also empties their seats.
// - A stranger joins without the code, guesses at it freely, or finds it in the log or the data. By
//   the claims below, only `accounts.join` makes an account, and only `Policy.admit` compares the
//   code, which is a Secret. Their own claims say that it's checked first, and a guess costs a try.

import cores
import semaphore { Semaphore }
import settings
import system
import server/account
import server/auth
import server/config
import server/http
import server/members
import server/private_rows
import server/saved_state
import ./access
import ./accounts
import ./joining
import ./routes
import ./state { database }

// Only these can look inside a saved duel.
claim never uses private_rows.read_as except [access.open, state.State.rules]

// Only `join` can make an account, in any of the ways that server/members has.
claim never uses members.sign_up_by_name except [accounts.join]
claim never uses account.sign_up_with_rules except [members.sign_up_by_name]
claim never uses members.add_account
claim never uses members.sign_up_as_guest
claim never uses members.sign_up_with_identity
claim never uses members.add_admin_from_env
claim never uses members.add_admin_from_env_with

// Only `admit`, which counts each try, can tell whether a code is right.
claim never uses settings.Secret.expose except [joining.policy_from_settings, joining.Policy.admit]

fn add_routes(edit router: http.Router<Text>) {
  accounts.add_routes(edit router)
  routes.add_routes(edit router)
  router.health("/healthz", () => true)
}

fn sign_in(request: http.SignInRequest) -> auth.SignIn<Text> {
  members.identify_caller(request, database.members())
}

// HOSTS lists the names that the server answers to, DATA is the folder for its data, and JOIN_CODE
// is what a new member has to send.
fn main() {
  // The policy that `join` is given is the one that was set.
  claim before settings.give<joining.Policy>(given) { joining.policy_from_settings returned given }

  system.private_file_modes()  // so that this machine's other users can't read what it saves
  host = settings.host("HOST") else "127.0.0.1"
  port = settings.port("PORT") else 8080
  join_policy = joining.policy_from_settings()

  http_config = http.Config {
    max_body: 65_536,
    logged_params: ["id"],  // The log shows each write's :id, so it mustn't be a secret.
  }

  // A traveler may retry a write days later, so its key is kept for as long as a login lasts.
  logins = members.Options { lifetime: 24h * 30 }
  store_options = saved_state.Options { members: logins, idempotency_key_ttl: logins.lifetime }

  // Check the settings first, since opening the data may upgrade it, and that can't be undone.
  http_config.validate(host)
  with settings.Given = settings.give(join_policy),
      joining.Turns = Semaphore.new(1),
      saved_state.Store = database.open(store_options) {
    // Up to four cores serve requests. They share what's provided above, and each has its own
    // copy of anything that's created inside this call.
    cores.each(config.core_count(port), _ => {
      http.serve(
        host,
        port,
        http_config,
        sign_in,
        http.coded_errors,
        add_routes,
        store: database.upkeep(),
      )
    })
  }
}
