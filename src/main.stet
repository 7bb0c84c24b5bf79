// The land registry's intake for survey plans. NOTES.md lists the rules that must always hold.
import cores
import settings
import system
import server/attachments
import server/auth
import server/config
import server/http
import server/members
import server/private_rows
import server/saved_state
import ./access
import ./accounts
import ./examining
import ./form_limits
import ./history
import ./lodging
import ./privacy
import ./quota { Quota }
import ./state { database }
import ./viewing

// No route can look inside a row except through access.stet, whose claims say who may.
claim never uses private_rows.read_as except [access.read, access.read_own, state.State.rules]

fn add_routes(edit router: http.Router<Text>) {
  accounts.add_routes(edit router)
  lodging.add_routes(edit router)
  examining.add_routes(edit router)
  viewing.add_routes(edit router)
  history.add_routes(edit router)
  router.health("/healthz", () => true)
}

fn sign_in(request: http.SignInRequest) -> auth.SignIn<Text> {
  members.identify_caller(request, database.members())
}

fn main() {
  system.private_file_modes()  // so that this machine's other users can't read what it saves
  host = settings.host("HOST") else "127.0.0.1"
  port = settings.port("PORT") else 8080
  http_config = http.Config {
    max_body: form_limits.max_other_bytes,
    logged_params: ["id"],
    staff_role: access.registrar,
  }

  // This limits a surveyor's files, and separately the memory that their lots take.
  quota_mib = settings.int("SURVEYOR_QUOTA_MIB", min: 1, max: 1_000_000) else 100
  files = attachments.Options { max_bytes_per_owner: quota_mib << 20 }

  // Check the settings first, since opening the data may upgrade it, and that can't be undone.
  http_config.validate(host)
  registrar_login = accounts.registrar_from_settings()
  with settings.Given = settings.give(Quota { bytes: quota_mib << 20 }),
      saved_state.Store = database.open(saved_state.Options { files }) {
    if registrar_login is some(login) { accounts.set_registrar(login) }
    cores.each(config.core_count(port), _ => {
      http.serve(
        host,
        port,
        http_config,
        sign_in,
        form_limits.respond,
        add_routes,
        store: database.upkeep(),
      )
    })
  }
}
