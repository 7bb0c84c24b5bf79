// The part of `State.rules` that's about approval.
part of state

fn keep_approval_rules(before: State, after: State, edit tx: Tx) {
  // A new upload would change its lodgement, so this rules that out too.
  is_final = tx.keeps_rule(
    "an approved lodgement and its requisitions never change",
    after.lodgements.all_old_rows(before.lodgements, stored => opened(stored).approval is none)
      and after.requisitions.all_changes(before.requisitions, ((id, _), _, _) => {
        before.lodgements.read(id, stored => opened(stored).approval is not none) != true
      }),
  )
  proved require is_final

  is_approved_as_seen = tx.keeps_rule(
    "only an examiner approves, and only an accepted last upload with every requisition cleared",
    after.lodgements.all_changes(before.lodgements, (id, was, now) => {
      later = opened(now else return true)
      approval = later.approval else return true
      is_examination(tx, was, now)
        and approval.upload == later.last_upload
        and later.report().is_accepted()
        and after.requisitions.count_by(it => it.uncleared, id) == 0
    }),
  )
  proved require is_approved_as_seen

  is_approved_once = tx.keeps_rule(
    "no parcel has two approved lodgements",
    after.lodgements.all_changes(before.lodgements, (_, _, now) => {
      later = opened(now else return true)
      later.approval is none
        or after.lodgements.count_by(it => it.approved_parcel, parcels.key_of(later.parcel)) <= 1
    }),
  )
  proved require is_approved_once
}
