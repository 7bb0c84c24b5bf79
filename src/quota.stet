// A surveyor's two quotas. The library enforces the one on files. That doesn't bound memory, since
// a short line of a file can take 40 times its size once it's a lot, so memory is charged here.
import error
import settings
import server/saved_state { Tx }
import ./access
import ./lots { Bundle }
import ./state { State }

// The most that a surveyor's uploads may cost in all. `main` gives this to the routes.
pub data Quota { bytes: Size }

pub type Charged = files | lots

pub fn exceeded_by(charged: Charged) -> error.Error {
  mib = settings.Given<Quota>.get().bytes >> 20
  error.forbidden("these {charged} would take you past your quota of {mib} MiB", code: "over_quota")
}

// Call this once the change has stored its upload, which a refusal then undoes.
pub fn check_memory(state: State, tx: Tx) {
  if access.own_cost(state, tx) > settings.Given<Quota>.get().bytes { fail exceeded_by(:lots) }
}

// An upload's own record, with its files' records, its idempotency key, and its lodgement's heading
// and index entries.
const bytes_per_upload = 4_096

pub fn cost(bundle: Bundle) -> Size {
  var bytes = bytes_per_upload
  for key, entries in bundle.plan {
    bytes += entries.sum(entry => entry_cost(key.size + entry.label.size))
  }

  for key, entries in bundle.schedule {
    bytes += entries.sum(entry => entry_cost(key.size + entry.label.size + entry.owner.size))
  }

  for key in bundle.withdrawn { bytes += entry_cost(key.size) }
  Size(bytes)
}

// An entry is kept in its upload and again in its lodgement, and each text's memory is rounded up.
fn entry_cost(text_bytes: Int) -> Int { 400 + 3 * text_bytes }
