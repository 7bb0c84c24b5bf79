// These tests break each rule in `State.rules` on purpose. The routes never do, so nothing else
// would notice if a rule were weakened or removed.

const lodgement = Lodgement { parcel: "CT 12/345", parent_area: 300, lodged_at: Moment.epoch() }

// Returns whether the rules let `user_id` make this edit to a State in which Ann has lodged "a".
fn is_allowed(user_id: Str, make_edit: fn(edit State)) -> Bool {
  var before = State {}
  before.lodgements.insert("a", Private("ann", lodgement))
  var after = copy before, tx = saved_state.fake_tx(user_id, Moment.epoch())
  make_edit(edit after)
  saved_state.run_rules(before, after, edit tx)
  tx.broken_rule is none
}

test "only its surveyor changes a lodgement, and nobody removes one" {
  expect is_allowed("bo", state => state.lodgements.insert("b", Private("bo", lodgement)))
  expect not is_allowed("bo", state => state.lodgements.insert("b", Private("ann", lodgement)))
  expect not is_allowed("bo", state => state.lodgements.put("a", Private("bo", lodgement)))
  expect not is_allowed("ann", state => state.lodgements.remove("a"))
}
