// What a person can see of a text. Pasting from a PDF or a web page brings characters that they
// can't.
import unicode

// Unicode counts this as a symbol, though it has no dots.
const blank_braille = '\u{2800}'

pub fn is_visible(c: Char) -> Bool {
  unicode.is_printable(c)
    and not (c.is_space() or unicode.is_default_ignorable(c) or c == blank_braille)
}

// `Str.is_blank` would pass a soft hyphen or a direction mark as text.
pub fn shows_something(text: Str) -> Bool { text.chars.any(is_visible) }

// The Hangul fillers are letters that show nothing.
pub fn shows_letter_or_digit(text: Str) -> Bool {
  text.chars.any(c => (unicode.is_letter(c) or unicode.is_digit(c)) and is_visible(c))
}

pub fn has_line_break(text: Str) -> Bool {
  claim result == not is_one_line(text)

  prove text.chars.remaining() == text.char_list()
  text.chars.any(is_line_break)
}

// An editor may show what follows any of these as a new line.
fn is_line_break(c: Char) -> Bool { c is '\n'..='\r' | '\u{85}' | '\u{2028}' | '\u{2029}' }

// A control character may cut a name short in another program, and an override shows it backwards.
// Other invisible characters pass, since some names need them.
pub fn is_plain(text: Str) -> Bool {
  claim result == is_plain_line(text)

  prove text.chars.remaining() == text.char_list()
  not text.chars.any(c => is_line_break(c) or is_control(c) or c is '\u{202d}' | '\u{202e}')
}

fn is_control(c: Char) -> Bool { c is '\u{0}'..='\u{1f}' | '\u{7f}'..='\u{9f}' and c != '\t' }

// It has none of the characters that Unicode says always end a line (UAX #14).
pub spec fn is_one_line(text: [u8]) -> Bool {
  every n in utf8_chars(text) {
    not (0x0a <= n <= 0x0d or n == 0x85 or 0x2028 <= n <= 0x2029)
  }
}

// It's one line, with no control character but a tab, and no direction override.
pub spec fn is_plain_line(text: [u8]) -> Bool {
  every n in utf8_chars(text) {
    (n == 0x09 or 0x20 <= n <= 0x7e or n >= 0xa0)
      and not (0x2028 <= n <= 0x2029 or 0x202d <= n <= 0x202e)
  }
}
