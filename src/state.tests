// These tests break each rule in `State.rules` on purpose. The routes never do, so nothing else
// would notice if a rule were weakened or removed.

import ./lots { PlanEntry }

const lodgement = Lodgement {
  surveyor_name: "ann",
  parcel: "CT 12/345",
  parent_area: 300,
  lodged_at: Moment.epoch(),
  last_upload: 1,
}

fn upload_by(owner: Str, bundle: Bundle = Bundle {}) -> Private<Upload> {
  Private(owner, Upload { received_at: Moment.epoch(), plan: none, schedule: none, bundle })
}

// Returns whether the rules let `user_id` make this edit to a State in which Ann has lodged "a".
fn is_allowed(user_id: Str, make_edit: fn(edit State)) -> Bool {
  var before = State {}
  before.lodgements.insert("a", Private("ann", lodgement))
  before.uploads.insert(("a", 1), upload_by("ann"))
  var after = copy before, tx = saved_state.fake_tx(user_id, Moment.epoch())
  make_edit(edit after)
  saved_state.run_rules(before, after, edit tx)
  tx.broken_rule is none
}

test "only its surveyor changes a lodgement, and nobody removes one" {
  expect is_allowed("bo", state => state.lodgements.insert("b", Private("bo", lodgement)))
  expect not is_allowed("bo", state => state.lodgements.insert("b", Private("ann", lodgement)))
  expect not is_allowed("bo", state => state.lodgements.put("a", Private("bo", lodgement)))
  expect not is_allowed("ann", state => state.lodgements.remove("a"))
}

test "an upload is never altered or removed" {
  expect not is_allowed("ann", state => state.uploads.remove(("a", 1)))
  expect not is_allowed(
    "ann",
    state => state.uploads.put(("a", 1), upload_by("ann", Bundle.of([], [], ["1"]))),
  )
}

test "an upload belongs to a lodgement of the surveyor who sent it" {
  expect is_allowed("ann", state => state.uploads.insert(("a", 2), upload_by("ann")))
  expect not is_allowed("ann", state => state.uploads.insert(("a", 2), upload_by("bo")))
  expect not is_allowed("ann", state => state.uploads.insert(("b", 1), upload_by("ann")))
  expect not is_allowed("bo", state => state.uploads.insert(("a", 2), upload_by("bo")))
}

fn plan_of(label: Str) -> Bundle { Bundle.of([PlanEntry { label, area: 300 }], []) }

test "a lodgement changes only in the lots that its next upload names" {
  next = lodgement.with_upload(plan_of("Lot 1"))
  expect is_allowed("ann", state => resubmit(edit state, plan_of("Lot 1"), next))
  expect not is_allowed("ann", state => resubmit(edit state, plan_of("Lot 2"), next))
  expect not is_allowed("ann", state => state.lodgements.put("a", Private("ann", next)))

  resized = Lodgement { ..next, parent_area: 301 }
  expect not is_allowed("ann", state => resubmit(edit state, plan_of("Lot 1"), resized))
}

fn resubmit(edit state: State, bundle: Bundle, next: Lodgement) {
  state.uploads.insert(("a", 2), upload_by("ann", bundle))
  state.lodgements.put("a", Private("ann", next))
}
