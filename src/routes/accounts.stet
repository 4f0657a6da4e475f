// Logging in and out. Nobody signs up: the clerk comes from the settings, and adds the technicians.
import json { Json }
import server/account
import server/http { Anyone, NoLimit, Request, Response, SignedIn }
import server/members
import server/verbs { Verbs }
import /src/access { clerk_role }
import /src/state { database }

pub fn add_routes(edit router: http.Router<Text>) {
  router.write("POST /logout", log_out)

  // These hash a password, so they get a longer time limit.
  router.with(members.slow, group => {
    group.write("POST /login", log_in)
    group.write("POST /password", change_password)
  })
}

// Adds the clerk that the settings name, unless that name is taken or was used before. The same
// change removes every earlier clerk, so that a crash can't leave two, or none.
pub fn appoint_clerk() {
  members.add_admin_from_env_with(
    "CLERK_NAME",
    "CLERK_PASSWORD",
    database,
    clerk_role,
    (draft, clerk) => {
      for member in draft.tx.members.list().items {
        if member.role < clerk_role or member.id == clerk.id { continue }

        // Whoever starts the server decides this, and no clerk outranks another.
        members.remove_account(edit draft.tx, member.id, members.allowed_by_app(), database)
      }
    },
  )
}

// server/members limits guesses itself.
fn log_in(_: Anyone<NoLimit>, request: Request) -> Response {
  members.log_in_by_name(request, database)
}

fn log_out(caller: SignedIn<Text>, request: Request) -> Response {
  members.log_out(request, caller, database)
}

data Passwords is Json { password: account.Password, new_password: account.Password }

fn change_password(caller: SignedIn<Text>, request: Request, given: Passwords) -> Response {
  members.new_password(
    request,
    caller,
    given.password,
    given.new_password,
    database,
    (_, member) => { member.to_response() },
  )
}
