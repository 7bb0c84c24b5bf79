test "case and spacing don't tell labels apart" {
  expect key_of(each("LOT 1A", "lot 1a", "  Lot   1A ", "Lot\t1a", "Lot\u{a0}1A")) == "lot 1a"
  expect key_of("ÎLOT É") == key_of("i\u{302}lot e\u{301}")
}

test "anything else does" {
  different = ["Lot 11", "Lot 1 1", "Lot11", "Lot 011", "Lot 1-1", "Lot 1.1", "Lôt 11", "11"]
  expect Set.of(different.map(label => key_of(label))).size == different.size
}

test "a label keeps its capitals, and has to be short and printable" {
  expect read(" Lot \t 1A ") == "Lot 1A"
  expect read("x".repeat(100)) is not none
  expect read(each("", " \u{a0}", "Lot\u{0}1", "Lot \u{202e}21")) is none
  expect read("x".repeat(101)) is none
}

test "tidying a label never makes it another lot's" (written: Text) {
  if read(written) is some(label) { expect key_of(label) == key_of(written) }
}
