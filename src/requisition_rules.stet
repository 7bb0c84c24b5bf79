// The part of `State.rules` that's about requisitions.
part of state

fn keep_requisition_rules(before: State, after: State, edit tx: Tx) {
  is_attached = tx.keeps_rule(
    "a requisition stays with its lodgement's surveyor for good",
    after.requisitions.all_changes(before.requisitions, ((id, _), was, now) => {
      now is some(row)
        and after.lodgements.read(id, stored => stored.owner == row.owner) == true
        and (was is none or was?.owner == row.owner)
    }),
  )
  proved require is_attached

  is_raised = tx.keeps_rule(
    "only an examiner raises a requisition, and it begins open",
    after.requisitions.all_changes(before.requisitions, (_, was, now) => {
      was is not none
        or (now is some(row)
          and access.may_examine(tx, row.owner)
          and opened(row).progress() is :open)
    }),
  )
  proved require is_raised

  is_answered_or_cleared = tx.keeps_rule(
    "a requisition changes only as a new upload answers it, or an examiner clears it for good",
    after.requisitions.all_changes(before.requisitions, ((id, _), was, now) => {
      earlier = opened(was else return true)
      row = now else return false
      later = opened(row)
      if later.cleared_by is not none {
        return access.may_examine(tx, row.owner)
          and earlier.cleared_by is none
          and later == Requisition { ..earlier, cleared_by: later.cleared_by }
      }

      number = later.answered_by else return false
      upload = (id, number)
      earlier.progress() is :open
        and later == Requisition { ..earlier, answered_by: number }
        and not before.uploads.has(upload)
        and after.uploads.read(upload, sent => earlier.is_addressed_by(opened(sent).bundle)) == true
    }),
  )
  proved require is_answered_or_cleared

  is_in_step = tx.keeps_rule(
    "a lodgement says whether it has an open requisition",
    are_open_marks_in_step(before, after),
  )
  proved require is_in_step
}

// A mark can go wrong by changing, or by staying as it was while its requisitions change.
fn are_open_marks_in_step(before: State, after: State) -> Bool {
  changed_marks_are_right = after.lodgements.all_changes(before.lodgements, (id, was, now) => {
    says_open = now.map(stored => opened(stored).has_open_requisition)
    says_open == was.map(stored => opened(stored).has_open_requisition) or knows_if_open(after, id)
  })

  changed_marks_are_right
    and after.requisitions.all_changes(before.requisitions, ((id, _), _, _) => {
      knows_if_open(after, id)
    })
}

fn knows_if_open(state: State, id: Text) -> Bool {
  has_open = state.requisitions.count_by(it => it.open, id) > 0
  state.lodgements.read(id, stored => opened(stored).has_open_requisition) == has_open
}
