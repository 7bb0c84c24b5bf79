import ./testing/characters

// Returns the parcel that's read from a form with this field, or none if it gets 400.
fn parcel_from(written: Str) -> Text? {
  sent = multipart.encode([:field("parcel", written)])
  form = multipart.read_with_files(sent.content_type, sent.body)
  name = parcel(form) catch error.Error { status: 400, .. } { return none }
  name
}

// These blocks have all of the controls and line breaks, and the marks of direction and joining.
test "a parcel is refused for a line break, a control or an override, unless it's trimmed off" {
  for code in 0..0x2100 {
    c = Char.of(u32(code)) else continue
    inside = "CT{c} 1/1"
    expect parcel_from(inside) == if characters.is_barred(c) { none } else { some(inside) }
    if c.is_space() { expect parcel_from("{c}CT 1/1{c}") == "CT 1/1" }
  }
}

test "a parcel needs no letter or digit" { expect parcel_from("-/-") == "-/-" }
