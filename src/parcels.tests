// The rule that no parcel is approved twice goes by `key_of`, so it would still hold if that were
// wrong.

test "case, spaces and invisible characters don't tell parcels apart" {
  expect key_of(
    each("CT 12/345", "ct\u{200b}12/345", "C T\t1\u{a0}2 / 345", "Ct\u{ad}12/345\u{2800}")
  ) == "ct12/345"
  expect key_of("ÎLOT É") == key_of("i\u{200b}\u{302}lot e \u{301}")
  expect key_of("STRASSE ΟΔΟΣ 1") == key_of("straße οδος1")
}

test "anything else does" {
  different = [
    "CT 12/345", "CT 12/346", "CT 123/45", "CT 12-345", "CT 012/345", "12/345", "ÇT 12/345",
  ]
  expect Set.of(different.map(parcel => key_of(parcel))).size == different.size
}

test "long parcels are compared in the same way, to their last character" {
  start = "A".repeat(each(62, 63, 64, 65, 198))
  expect key_of("{start} 1") == key_of("{start.lower_ascii()}1")
  expect key_of("{start}1") != key_of("{start}2")
  expect key_of(key_of("{start}123")) != key_of("{start}123")
}

// Each U+1D160 is normalized to three characters. Keys of 800 bytes would take a surveyor's
// smallest lodgements past the quota.
test "a key is short, however its parcel grows when it's normalized" {
  expect key_of("\u{1d160}".repeat(each(1..=50))).size <= 71
}

// Unicode's own categories are the judge here.
test "every space, control and format character is ignored, and no digit or punctuation is" {
  for code in 0..=0x10ffff {
    added = Char.of(u32(code)) else continue
    category = unicode.category(added).label
    if ["Zs", "Zl", "Zp", "Cc", "Cf"].has(category) or unicode.is_default_ignorable(added) {
      expect key_of("CT{added}1") == "ct1"
    } else if category.starts_with("N") or category.starts_with("P") {
      expect key_of("CT{added}1") != "ct1"
    }
  }
}
