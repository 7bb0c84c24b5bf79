// What the tests hold an owner's and a parcel's characters to, by Unicode's own categories.
import unicode

pub fn is_barred(c: Char) -> Bool {
  c is '\u{202d}' | '\u{202e}' or (c != '\t' and ["Cc", "Zl", "Zp"].has(unicode.category(c).label))
}
