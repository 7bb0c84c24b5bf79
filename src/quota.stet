// What an upload costs its surveyor in memory. The quota on files doesn't bound that, since a short
// line of a file can take 40 times its size once it's a lot.
import ./lots { Bundle }

// The most that a surveyor's uploads may cost in all. `main` gives this to the routes.
pub data Quota { bytes: Size }

pub fn Quota.mib(self) -> Int { @bytes >> 20 }

// An upload's own record, with its files' records, its idempotency key, and its lodgement's heading
// and index entries.
const bytes_per_upload = 4_096

pub fn cost(bundle: Bundle) -> Size {
  var bytes = bytes_per_upload
  for key, entries in bundle.plan {
    bytes += entries.sum(entry => entry_cost(key.size + entry.label.size))
  }

  for key, entries in bundle.schedule {
    bytes += entries.sum(entry => entry_cost(key.size + entry.label.size + entry.owner.size))
  }

  for key in bundle.withdrawn { bytes += entry_cost(key.size) }
  Size(bytes)
}

// An entry is kept in its upload and again in its lodgement, and each text's memory is rounded up.
fn entry_cost(text_bytes: Int) -> Int { 400 + 3 * text_bytes }
