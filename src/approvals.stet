// What titles rely on after any number of requests, stated of the rows themselves and not of an
// index or a single change. `State.rules` proves that every change keeps it true. None of it runs.
import ./reconcile
import ./row_specs { lodgement_at, requisition_at }
import ./state { State }

// This covers a new store, and one from before there were approvals.
pub proof fn are_sound_until_the_first(state: State) {
  claim if every id: Text { lodgement_at(state, id)?.approval is none } { are_sound(state) }
}

// An approved lodgement is accepted, at the upload that was named, with every requisition cleared.
pub spec fn are_sound(state: State) -> Bool {
  every id: Text {
    if lodgement_at(state, id) is some(lodgement) and lodgement.approval is some(approval) {
      approval.upload == lodgement.last_upload
        and reconcile.agrees(lodgement.lots, lodgement.parent_area)
        and every number: Int {
          if requisition_at(state, id, number) is some(raised) { raised.cleared_by is not none }
        }
    }
  }
}
