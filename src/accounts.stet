// Signing up, logging in, appointing examiners and setting the registrar. Nobody can delete an
// account, since its lodgements are the registry's records.
import error
import settings
import server/account
import server/http { Anyone, NoLimit, Request, Response, SignedIn, Staff }
import server/members
import server/rules
import server/saved_state { Tx }
import server/verbs { Verbs }
import ./access
import ./state { database }

pub fn add_routes(edit router: http.Router<Text>) {
  router.write("POST /logout", log_out)
  router.write("PUT /examiners/:name", appoint_examiner)
  router.write("DELETE /examiners/:name", dismiss_examiner)

  // These hash a password, so they get a longer time limit.
  router.with(members.slow, group => {
    group.write("POST /join", join)
    group.write("POST /login", log_in)
  })
}

// server/members limits the rate of these two itself.
fn join(_: Anyone<NoLimit>, request: Request) -> Response {
  members.sign_up_by_name(request, database)
}

fn log_in(_: Anyone<NoLimit>, request: Request) -> Response {
  members.log_in_by_name(request, database)
}

fn log_out(caller: SignedIn<Text>, request: Request) -> Response {
  members.log_out(request, caller, database)
}

fn appoint_examiner(registrar: Staff<Text>, request: Request, name: Str) -> Response {
  set_role(registrar, request, name, access.examiner)
}

fn dismiss_examiner(registrar: Staff<Text>, request: Request, name: Str) -> Response {
  set_role(registrar, request, name, access.surveyor)
}

fn set_role(registrar: Staff<Text>, request: Request, name: Str, role: Int) -> Response {
  database.write(request, registrar, (_, tx) => {
    // Joining doesn't confirm an address, so it's the registrar who checks whose it is.
    id = error.found(tx.members.any_by_name(name)).id
    members.set_role(edit tx, id, role, members.as_staff(registrar), database)
    http.empty(204)
  })
}

pub fn caller_name(tx: Tx) -> Text {
  tx.members.get(tx.user_id)?.name else panic("a caller is a member")
}

pub type RegistrarLogin { name: Text, password: settings.Secret }

// Returns none if no name is set.
pub fn registrar_from_settings() -> RegistrarLogin? {
  name = try settings.text("REGISTRAR_NAME")
  if name.is_empty() { return none }

  // This is only for its checks, which also refuse a stray line break, and name the setting.
  _ = account.hash_env_password("REGISTRAR_PASSWORD", account.PasswordRules {})
  password = settings.secret("REGISTRAR_PASSWORD") else panic("it has just been checked")
  RegistrarLogin { name: copy Str(name), password }
}

// Makes this the one registrar, or fails and changes no account. The library can't say whether the
// password is a new one, so their tokens always end.
pub fn set_registrar(login: RegistrarLogin) {
  // An earlier release may have left several.
  earlier = database.members().list().items.filter(member => member.role == access.registrar)
  holder = database.members().any_by_name(login.name)
  if holder is some(member) and member.role != access.registrar {
    fail settings.invalid("REGISTRAR_NAME", "that name is taken by a surveyor or an examiner")
  }

  password = members.hash_password(login.password.expose(), database)
  database.change(rules.no_caller(), (_, tx) => {
    // Anyone can fill the store, and that mustn't keep a leaked password from being replaced.
    tx.allow_when_full()
    permission = members.allowed_by_app()
    for member in earlier {
      members.set_role(edit tx, member.id, access.surveyor, permission, database)
    }

    id = holder?.id else members.add_account(edit tx, login.name, password, database).id
    members.set_password(edit tx, id, password, permission, database)
    members.set_role(edit tx, id, access.registrar, permission, database)
    if tx.members.get(id) is some(member) and member.unconfirmed {
      members.confirm_address(edit tx, id, member.name, permission, database)
    }
  }) catch e {
    if e.server_kind() is :bad_name | :name_size {
      fail settings.invalid("REGISTRAR_NAME", "it isn't a name that anyone could join under")
    }

    fail error.with_context(e, "saving the registrar (unset REGISTRAR_NAME to start without that)")
  }
}
