// The land registry's intake for survey plans. NOTES.md lists the rules that must always hold.
import cores
import error
import settings
import system
import server/attachments
import server/auth
import server/config
import server/http
import server/members
import server/private_rows
import server/saved_state
import ./access
import ./accounts
import ./examining
import ./history
import ./lodging
import ./privacy
import ./quota { Quota }
import ./request_limits
import ./state { database }
import ./viewing

// No route can look inside a row except through access.stet, whose claims say who may.
claim never uses private_rows.read_as except [access.read, access.read_own, state.State.rules]

fn add_routes(edit router: http.Router<Text>) {
  accounts.add_routes(edit router)
  lodging.add_routes(edit router)
  examining.add_routes(edit router)
  viewing.add_routes(edit router)
  history.add_routes(edit router)
  router.health("/healthz", () => true)
}

fn sign_in(request: http.SignInRequest) -> auth.SignIn<Text> {
  members.identify_caller(request, database.members())
}

// The library's refusals for a quota or a size don't give the limit, so those are reworded.
fn answer_failure(request: http.Request, failure: error.Error) -> http.Response {
  told = if failure.server_kind() is :over_quota {
    quota.exceeded_by(:files)
  } else {
    request_limits.reworded(failure, lodging.is_upload(request)) else failure
  }

  http.coded_errors(request, told)
}

fn main() {
  system.private_file_modes()  // so that this machine's other users can't read what it saves
  host = settings.host("HOST") else "127.0.0.1"
  port = settings.port("PORT") else 8080
  http_config = http.Config {
    max_body: request_limits.max_other_bytes,
    logged_params: ["id"],
    staff_role: access.registrar,
  }

  // This limits a surveyor's files, and separately the memory that their lots take.
  quota_mib = settings.int("SURVEYOR_QUOTA_MIB", min: 1, max: 1_000_000) else 100
  files = attachments.Options { max_bytes_per_owner: quota_mib << 20 }

  // Check the settings first, since opening the data may upgrade it, and that can't be undone.
  http_config.validate(host)
  registrar_login = accounts.registrar_from_settings()
  with settings.Given = settings.give(Quota { bytes: quota_mib << 20 }),
      saved_state.Store = database.open(saved_state.Options { files }) {
    if registrar_login is some(login) { accounts.set_registrar(login) }
    cores.each(config.core_count(port), _ => {
      http.serve(
        host,
        port,
        http_config,
        sign_in,
        answer_failure,
        add_routes,
        store: database.upkeep(),
      )
    })
  }
}
