// Signing up, logging in and out, and deleting an account.
import settings
import server/account
import server/http { Anyone, NoLimit, Request, Response, SignedIn }
import server/members
import server/verbs { Verbs }
import ./access
import ./joining
import ./state { database }

pub fn add_routes(edit router: http.Router<Text>) {
  router.write("POST /logout", log_out)

  // These hash a password, so they get a longer time limit.
  router.with(members.slow, group => {
    group.write("POST /join", join)
    group.write("POST /login", log_in)
    group.write("DELETE /me", delete_account)
  })

  // This also deletes the replies that were kept for a removed member's retries.
  members.on_removed(edit router, database, access.remove_member)
}

// server/members limits these two itself. Give any other route that lets anyone write a rate limit.
fn join(_: Anyone<NoLimit>, request: Request) -> Response {
  // The code is checked first, so a stranger can't even learn which names are taken.
  claim before members.sign_up_by_name {
    any settings.Given<joining.Policy>.get returned policy {
      joining.Policy.admit(policy, request) returned _
    }
  }

  settings.Given<joining.Policy>.get().admit(request)
  members.sign_up_by_name(request, database)
}

fn log_in(_: Anyone<NoLimit>, request: Request) -> Response {
  members.log_in_by_name(request, database)
}

fn log_out(caller: SignedIn<Text>, request: Request) -> Response {
  members.log_out(request, caller, database)
}

// Ten minutes after logging in, a member has to send their password to do this.
fn delete_account(caller: SignedIn<Text>, request: Request) -> Response {
  password = account.password_if_sent(request)
  members.confirm_caller(request, caller, password, database, grace: 600s)

  // These are one change, so that nobody can join or race a member who has gone.
  database.write(request, caller, (state, tx) => {
    access.remove_member(edit state, edit tx, caller.id)
    members.remove_account(edit tx, caller.id, members.as_self(), database)
    http.empty(204)
  })
}
