// The key by which two parcels' title references are compared.
import unicode
import ./visible

// Ignores case, all spaces and invisible characters. Those go first, since one could stand between
// a letter and its accent.
pub fn key_of(parcel: Str) -> Text {
  var shown = ""
  for c in parcel.chars {
    if visible.is_visible(c) { shown.push_char(c) }
  }

  unicode.name_key(shown)
}
