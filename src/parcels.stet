// The key by which two parcels' title references are compared.
import codec
import sha256
import unicode
import ./visible

// Each lodgement's key is held in indexes, which `quota.cost` allows a fixed amount for. A key can
// be four times the size of its parcel, so a longer one than this is hashed.
const max_plain_bytes = 64

// Ignores case, all spaces and invisible characters. Those go first, since one could stand between
// a letter and its accent.
pub fn key_of(parcel: Str) -> Text {
  key = unicode.name_key(unicode.split_where(parcel, c => not visible.is_visible(c)).join(""))

  // This is too long to be another parcel's plain key.
  if key.size > max_plain_bytes { "sha256 {codec.hex(sha256.sha256(key))}" } else { key }
}
