// The part of `State.rules` that's about uploads, and the lodgements that they're merged into.
part of state

fn keep_upload_rules(before: State, after: State, edit tx: Tx) {
  only_own = tx.keeps_rule(
    "only its surveyor changes what was lodged, and nobody removes it",
    after.lodgements.all_changes(before.lodgements, (_, was, now) => {
      (now?.owner == tx.user_id and (was is none or was?.owner == tx.user_id))
        or is_examination(tx, was, now)
    }),
  )
  proved require only_own

  // A file is kept for as long as a row holds it, so this keeps the originals too.
  only_added = tx.keeps_rule(
    "an upload is never altered or removed",
    after.uploads.all_old_rows(before.uploads, _ => false),
  )
  proved require only_added

  is_tied = tx.keeps_rule(
    "an upload belongs to a lodgement of the surveyor who sent it",
    after.uploads.all_changes(before.uploads, ((id, _), _, now) => {
      now?.owner == tx.user_id and after.lodgements.get(id)?.owner == tx.user_id
    }),
  )
  proved require is_tied
}

fn keep_merge_rules(before: State, after: State, edit tx: Tx) {
  reader = private_rows.read_as(tx.user_id)

  is_merged = tx.keeps_rule(
    "what was lodged changes only by the merge of one new upload",
    after.lodgements.all_changes(before.lodgements, (id, was, now) => {
      if is_examination(tx, was, now) { return true }
      later = now?.read(reader) else return false
      stored = after.uploads.get((id, later.last_upload)) else return false
      sent = stored.read(reader) else return false
      if before.uploads.has((id, later.last_upload)) { return false }
      kept = was else return merge_check.is_first_version(later, sent.bundle)
      kept.read(reader) is some(earlier)
        and merge_check.is_next_version(later, earlier, sent.bundle)
    }),
  )
  proved require is_merged

  // With the rule above, this means that the upload is the one that was merged.
  is_used = tx.keeps_rule(
    "an upload is merged in the change that saves it",
    after.uploads.all_changes(before.uploads, ((id, number), _, _) => {
      after.lodgements.read(id, stored => stored.read(reader)?.last_upload == number) == true
        and before.lodgements.read(id, stored => stored.read(reader)?.last_upload == number) != true
    }),
  )
  proved require is_used
}

// Without this, one surveyor could fill the server's memory, and nobody could lodge.
fn keep_quota_rule(before: State, after: State, edit tx: Tx) {
  fits_quota = tx.keeps_rule(
    "no upload takes its surveyor past the quota",
    after.uploads.all_changes(before.uploads, (_, _, _) => {
      access.own_cost(after, tx) <= settings.Given<Quota>.get().bytes
    }),
  )
  proved require fits_quota
}
