// How large a request may be, and what its sender is told of a limit that the library enforces.
import error
import server/http { Request, Response }
import ./quota

pub const max_upload_bytes = 8 << 20
pub const max_other_bytes = 65_536

// Makes the response to every failure.
pub fn respond(request: Request, failure: error.Error) -> Response {
  http.coded_errors(request, reworded(request, failure) else failure)
}

// The library's messages give no number, and only their words tell its 413s apart. The tests try
// each limit on both sides, so they'll notice if those words or its numbers change.
fn reworded(request: Request, failure: error.Error) -> error.Error? {
  if failure.server_kind() is :over_quota { return quota.exceeded_by(:files) }
  if failure.status != 413 or failure.server_kind() is :over_memory { return none }
  said = failure.public_message()
  reason: error.Sentence = if said.contains("too many parts") {
    "a form can't have more than 1,000 parts"
  } else if said.contains("headers are too large") {
    "a part's headers, including its file name, can't have more than 8,192 bytes"
  } else if said.contains("boundary wasn't found") {
    "the boundary that the content-type gives has to come after at most 8,192 bytes of the form"
  } else if said != "the request is too large" {
    return none
  } else if is_upload(request) {
    "a form can't have more than 8 MiB (8,388,608 bytes)"
  } else {
    "this request can't have more than 65,536 bytes"
  }

  error.new(413, reason)
}

fn is_upload(request: Request) -> Bool {
  request.method == "POST" and ["/lodgements", "/lodgements/:id/uploads"].has(request.route())
}
