// A lot's label, and the key by which two labels are compared.
import unicode
import ./visible

pub const max_bytes = 100

// Two labels are the same lot's if they have the same key.
pub type LabelKey = Text

// Makes each run of whitespace one space, and drops it at the ends. Spaces inside aren't dropped,
// or "Lot 1 1" would be "Lot 11".
fn with_plain_spacing(written: Str) -> Text { unicode.words(written).join(" ") }

pub fn key_of(label: Str) -> LabelKey { unicode.name_key(with_plain_spacing(label)) }

// Returns the label as it's shown, which keeps the surveyor's capitals. An invisible character is
// refused, since it would make two lots of labels that read the same.
pub fn read(written: Str) -> Text? {
  label = with_plain_spacing(written)
  if 1 <= label.size <= max_bytes and label.chars.all(c => c == ' ' or visible.is_visible(c)) {
    label
  } else {
    none
  }
}

pub const requirement =
  "must be 1 to {max_bytes} bytes of printable text, with no invisible characters"
