// Signing up, logging in and appointing examiners. Nobody can delete an account, since its
// lodgements are the registry's records.
import error
import server/http { Anyone, NoLimit, Request, Response, SignedIn, Staff }
import server/members
import server/verbs { Verbs }
import ./access
import ./state { database }

pub fn add_routes(edit router: http.Router<Text>) {
  router.write("POST /logout", log_out)
  router.write("PUT /examiners/:name", appoint_examiner)
  router.write("DELETE /examiners/:name", dismiss_examiner)

  // These hash a password, so they get a longer time limit.
  router.with(members.slow, group => {
    group.write("POST /join", join)
    group.write("POST /login", log_in)
  })
}

// server/members limits the rate of these two itself.
fn join(_: Anyone<NoLimit>, request: Request) -> Response {
  members.sign_up_by_name(request, database)
}

fn log_in(_: Anyone<NoLimit>, request: Request) -> Response {
  members.log_in_by_name(request, database)
}

fn log_out(caller: SignedIn<Text>, request: Request) -> Response {
  members.log_out(request, caller, database)
}

fn appoint_examiner(registrar: Staff<Text>, request: Request, name: Str) -> Response {
  set_role(registrar, request, name, access.examiner)
}

fn dismiss_examiner(registrar: Staff<Text>, request: Request, name: Str) -> Response {
  set_role(registrar, request, name, access.surveyor)
}

fn set_role(registrar: Staff<Text>, request: Request, name: Str, role: Int) -> Response {
  database.write(request, registrar, (_, tx) => {
    // No address is ever confirmed here, so it's the registrar who checks whose it is.
    id = error.found(tx.members.any_by_name(name)).id
    members.set_role(edit tx, id, role, members.as_staff(registrar), database)
    http.empty(204)
  })
}
