// The rules for an owner's name, which a requisition's text follows too.
import unicode
import ./visible

pub const max_bytes = 1_000

pub type Flaw = too_long | no_letter_or_digit | not_plain

pub fn read(written: Str) -> Text fails Flaw {
  claim if succeeds {
    result == unicode.trim(written) and visible.is_plain_line(result)
  }

  trimmed = unicode.trim(written)
  if trimmed.size > max_bytes { fail Flaw.too_long }
  if not visible.shows_letter_or_digit(trimmed) { fail Flaw.no_letter_or_digit }
  if not visible.is_plain(trimmed) { fail Flaw.not_plain }
  trimmed
}

expect read(each("\u{2ba}", "\u{2ee}")) succeeds
expect read(each(`"`, "”", "\u{3003}")) fails :no_letter_or_digit
