// How large a request may be, and what its sender is told if it's larger.
import error

pub const max_upload_bytes = 8 << 20
pub const max_other_bytes = 65_536

// The library sets these two, so changing them here would change only the messages.
const max_parts = 1_000
const max_header_bytes = 8_192

// Rewords one of the library's 413s to give its limit, and returns none for any other failure.
// Only the library's words tell its 413s apart. The tests try each limit on both sides, so they'll
// notice if those words or its numbers change.
pub fn reworded(failure: error.Error, is_upload: Bool) -> error.Error? {
  if failure.status != 413 or failure.server_kind() is :over_memory { return none }
  said = failure.public_message()
  header_bytes: error.Sentence = "{with_commas(max_header_bytes)} bytes"
  reason: error.Sentence = if said.contains("too many parts") {
    "a form can't have more than {with_commas(max_parts)} parts"
  } else if said.contains("headers are too large") {
    "a part's headers, including its file name, can't have more than {header_bytes}"
  } else if said.contains("boundary wasn't found") {
    "the boundary that the content-type gives has to come after at most {header_bytes} of the form"
  } else if said != "the request is too large" {
    return none
  } else if is_upload {
    mib = max_upload_bytes >> 20
    "a form can't have more than {mib} MiB ({with_commas(max_upload_bytes)} bytes)"
  } else {
    "this request can't have more than {with_commas(max_other_bytes)} bytes"
  }

  error.new(413, reason)
}

// `Int.with_commas` gives a Text, which a Sentence can't hold.
fn with_commas(number: Size) -> error.Sentence {
  var leading = number, groups: error.Sentence = ""
  while leading >= 1_000 {
    groups = ",{leading / 100 % 10}{leading / 10 % 10}{leading % 10}{groups}"
    leading /= 1_000
  }

  "{leading}{groups}"
}
