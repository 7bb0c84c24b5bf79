import server/account

test "case and spacing don't tell labels apart" {
  expect key_of(each("LOT 1A", "lot 1a", "  Lot   1A ", "Lot\t1a", "Lot\u{a0}1A")) == "lot 1a"
  expect key_of("ÎLOT É") == key_of("i\u{302}lot e\u{301}")
}

test "anything else does" {
  different = ["Lot 11", "Lot 1 1", "Lot11", "Lot 011", "Lot 1-1", "Lot 1.1", "Lôt 11", "11"]
  expect Set.of(different.map(label => key_of(label))).size == different.size
}

test "a label keeps its capitals, and has to be short and printable" {
  expect read(" Lot \t 1A ") == "Lot 1A"
  expect read("x".repeat(100)) is not none
  expect read(each("", " \u{a0}", "Lot\u{0}1", "Lot \u{202e}21")) is none
  expect read("x".repeat(101)) is none
}

// The library's test of a member's name is the judge here, so this shares nothing with `read`.
test "whatever character is added to a label, it shows, or the label is refused" {
  for code in 0..=0x10ffff {
    added = Char.of(u32(code)) else continue
    label = read("Lot {added}1") else {
      expect not (account.is_visible_name("Lot {added}1") and unicode.is_letter(added))
      continue
    }

    expect account.is_visible_name(label)
  }
}

test "tidying a label never makes it another lot's" (written: Text) {
  if read(written) is some(label) { expect key_of(label) == key_of(written) }
}

// The claims about lots all go by `key_of`, so they'd still hold if it were wrong.
type Piece = letter | accent | one | zero | dash | space | long_word

table spellings(piece: Piece) -> (Str, Str) {
  :letter    => ("a", "A")
  :accent    => ("é", "E\u{301}")
  :one       => ("1", "1")
  :zero      => ("0", "0")
  :dash      => ("-", "-")
  :space     => (" ", "\t\u{a0} ")
  :long_word => ("deposited_plan_of_subdivision", "Deposited_Plan_Of_SUBDIVISION")
}

fn words_in(pieces: [Piece]) -> List<List<Piece>> {
  pieces
    .split_where(piece => piece is :space)
    .filter(word => not word.is_empty())
    .map(word => copy word)
}

test "two labels have one key just when they have the same words, however they're typed" (
  start: List<Piece>,
  end: List<Piece>,
  other_end: List<Piece>,
) {
  (one, other) = (start + end, start + other_end)
  plain = one.map(piece => spellings(piece).0).join("")
  untidy = other.map(piece => spellings(piece).1).join("")
  expect (key_of(plain) == key_of(untidy)) == (words_in(one) == words_in(other))
}
