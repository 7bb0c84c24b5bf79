// The key by which two parcels' title references are compared.
import unicode
import ./visible

// Ignores case, all spaces and invisible characters. Those go first, since one could stand between
// a letter and its accent.
pub fn key_of(parcel: Str) -> Text {
  unicode.name_key(unicode.split_where(parcel, c => not visible.is_visible(c)).join(""))
}
