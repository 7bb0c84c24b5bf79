// The part of `State.rules` that's about idempotency keys.
part of state

// Without this, a retry could lodge twice, or one surveyor's key could refuse another's upload.
fn keep_key_rule(before: State, after: State, edit tx: Tx) {
  reader = private_rows.read_as(tx.user_id)

  own_keys = tx.keeps_rule(
    "a key is its sender's for good, and names what it came with",
    after.used_keys.all_changes(before.used_keys, ((sender, _), was, now) => {
      used = now?.read(reader) else return false
      saved = (used.lodgement, used.number)
      is_new_upload = after.uploads.has(saved) and not before.uploads.has(saved)
      is_new_requisition = after.requisitions.has(saved) and not before.requisitions.has(saved)
      was is none and sender == tx.user_id and (is_new_upload or is_new_requisition)
    }),
  )
  proved require own_keys
}
