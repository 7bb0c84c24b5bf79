// Recognizes an upload or a requisition that's sent again under the same idempotency-key header.
// Otherwise a retry after a lost reply would be saved twice, or undo a correction that was made in
// between. The library's own keys won't do, since they expire and give the first reply unchanged.
import codec
import error
import json { Json }
import multipart { Form }
import sha256
import server/http { Request, SignedIn }
import server/private_rows { Private }
import server/rules
import ./access
import ./row_specs { opened }
import ./state { State, UsedKey }

pub type Attempt { key_hash: Text, request_hash: Text }

pub fn form_attempt(request: Request, form: Form) -> Attempt? {
  key_hash = try key_hash_of(request)
  Attempt { key_hash, request_hash: form_hash(request.path, form) }
}

pub fn json_attempt<T: Json>(request: Request, body: T) -> Attempt? {
  key_hash = try key_hash_of(request)
  Attempt { key_hash, request_hash: json_hash(request.path, body) }
}

// What two requests have to share to be the same. The hash of its JSON is saved with each key, and
// keys never expire, so any change to that JSON would refuse earlier requests' retries.
data Compared is Json { path: Text, fields: List<(Text, Text)>, files: List<(Text, Text)> }

fn Compared.hashed(self) -> Text { rules.hash_key(json.encode(self)) }

// The body's bytes won't do, since each time that a client encodes a form it chooses a new
// boundary, and may put the parts in another order.
fn form_hash(path: Str, form: Form) -> Text {
  files =
    form.files.map(file => (copy file.header.field_name, codec.hex(sha256.sha256(file.content))))
  Compared { path, fields: form.fields.all.sorted(), files: files.sorted() }.hashed()
}

// The body is compared as it was read, so its spacing and the order of its fields don't count. It
// goes in as a field called "body" because `Compared` was made for forms, and the saved hashes now
// fix both. The path keeps it from matching a real form.
fn json_hash<T: Json>(path: Str, body: T) -> Text {
  Compared { path, fields: [("body", json.encode(body))], files: [] }.hashed()
}

fn key_hash_of(request: Request) -> Text? {
  key = try request.header("idempotency-key")
  error.check(not key.is_blank(), "the idempotency-key header can't be blank")
  rules.hash_key(key)
}

// Returns what was saved by the request that this attempt repeats, if there is one.
pub fn Attempt.earlier(self, state: State, caller: SignedIn<Text>) -> UsedKey? {
  used = try access.used_key(state, caller, @key_hash)
  if used.request_hash != @request_hash {
    fail error.conflict("that idempotency key was used for another request", code: "key_reused")
  }

  used
}

pub fn Attempt.remember(self, edit state: State, sender: Str, id: Str, number: Int) {
  // A key that changes names this upload or requisition.
  claim every key: (Text, Text) {
    identical(state.used_keys.row(key), (old state).used_keys.row(key))
      or (state.used_keys.row(key) is some(row)
        and opened(row) is some(saved)
        and saved.lodgement == id
        and saved.number == number)
  }

  used = UsedKey { request_hash: @request_hash, lodgement: id, number }
  state.used_keys.insert((sender, @key_hash), Private(sender, used))
}
