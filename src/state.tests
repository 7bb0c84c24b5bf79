// These tests break each rule in `State.rules` on purpose. The routes never do, so nothing else
// would notice if a rule were weakened or removed. They name the rule that refuses each change,
// since a later one would often refuse it too.

import ./lodgements { Approval, Parcel }
import ./lots { Bundle, Lots, PlanEntry, ScheduleEntry }

const quota_bytes = 100_000

with settings.Given = settings.give(Quota { bytes: quota_bytes })

const unmerged = Lodgement {
  surveyor_name: "ann",
  parcel: "CT 12/345",
  parent_area: 300,
  lodged_at: Moment.epoch(),
}

fn bundle_of(labels: [Text], owner: Str) -> Bundle {
  Bundle.of(
    labels.map(label => PlanEntry { label, area: 100 }),
    labels.map(label => ScheduleEntry { label, area: 100, owner }),
  )
}

fn first_bundle() -> Bundle { bundle_of(["a", "b", "c"], "Iris") }

// It corrects the lot a, leaves b alone, withdraws c and adds d.
fn second_bundle() -> Bundle {
  Bundle { ..bundle_of(["a", "d"], "Jon"), withdrawn: Set.of(["c"]) }
}

fn first_version() -> Lodgement {
  unmerged.with_upload(first_bundle()) catch _ { panic("it fits") }
}

fn second_version() -> Lodgement {
  first_version().with_upload(second_bundle()) catch _ { panic("it fits") }
}

fn upload_by(owner: Str, bundle: Bundle = Bundle {}) -> Private<Upload> {
  Private(owner, Upload { received_at: Moment.epoch(), plan: none, schedule: none, bundle })
}

fn key_for(owner: Str, number: Int) -> Private<UsedKey> {
  Private(owner, UsedKey { request_hash: "", lodgement: "x", number })
}

fn save(edit state: State, owner: Str, id: Str, lodgement: Lodgement, bundle: Bundle) {
  state.uploads.put((id, lodgement.last_upload), upload_by(owner, bundle))
  state.lodgements.put(id, Private(owner, lodgement))
}

const appointed_ann = "ann, now an examiner"

fn tx_of(who: Str) -> Tx {
  role = if who == "eve" or who == appointed_ann { access.examiner } else { access.surveyor }
  saved_state.fake_tx(who.cut(',').0, Moment.epoch(), role)
}

// Returns the first rule that `who` breaks by this edit to a State in which Ann has lodged "x".
fn broken_rule(who: Str, make_edit: fn(edit State)) -> Text? {
  broken_after(_ => {}, who, make_edit)
}

// The same, for a State that `prepare` has added to.
fn broken_after(prepare: fn(edit State), who: Str, make_edit: fn(edit State)) -> Text? {
  var before = State {}
  save(edit before, "ann", "x", first_version(), first_bundle())
  before.used_keys.insert(("ann", "old"), key_for("ann", 1))
  prepare(edit before)
  var after = copy before, tx = tx_of(who)
  make_edit(edit after)
  saved_state.run_rules(before, after, edit tx)
  tx.broken_rule.map(refusal => "{refusal.text()}")
}

fn lodge(edit state: State, owner: Str, id: Str) {
  save(edit state, owner, id, first_version(), first_bundle())
}

fn resubmit(edit state: State, next: Lodgement) {
  save(edit state, "ann", "x", next, second_bundle())
}

test "the rules allow a new lodgement, and a resubmission" {
  expect broken_rule("bo", state => lodge(edit state, "bo", "y")) is none
  expect broken_rule("ann", state => resubmit(edit state, second_version())) is none
}

test "only its surveyor changes what was lodged, and nobody removes it" {
  rule = "only its surveyor changes what was lodged, and nobody removes it"
  expect broken_rule("bo", state => lodge(edit state, "ann", "y")) == rule
  expect broken_rule("bo", state => lodge(edit state, "bo", "x")) == rule
  expect broken_rule("ann", state => state.lodgements.remove("x")) == rule
}

test "an upload is never altered or removed" {
  rule = "an upload is never altered or removed"
  expect broken_rule("ann", state => state.uploads.remove(("x", 1))) == rule
  expect broken_rule("ann", state => state.uploads.put(("x", 1), upload_by("ann"))) == rule
}

test "an upload belongs to a lodgement of the surveyor who sent it" {
  rule = "an upload belongs to a lodgement of the surveyor who sent it"
  expect broken_rule("ann", state => state.uploads.insert(("x", 2), upload_by("bo"))) == rule
  expect broken_rule("ann", state => state.uploads.insert(("y", 1), upload_by("ann"))) == rule
  expect broken_rule("bo", state => state.uploads.insert(("x", 2), upload_by("bo"))) == rule
}

const merge_rule = "what was lodged changes only by the merge of one new upload"

test "a lodgement isn't saved without a new upload" {
  put = each(("y", first_version()), ("x", second_version()))
  expect broken_rule("ann", state => state.lodgements.put(put.0, Private("ann", put.1)))
    == merge_rule
}

test "a new lodgement has just the lots of its first upload" {
  var lodged = first_version()
  match each(0..4) {
    0 => lodged.lots = Lots {}
    1 => lodged.lots.plan["z"] = lodged.lots.plan["a"]
    2 => lodged.lots.schedule["a"].entries[0].owner = "Eve"
    else => lodged.last_upload = 2
  }

  expect broken_rule("ann", state => save(edit state, "ann", "y", lodged, first_bundle()))
    == merge_rule
}

test "a resubmission gives a lot that it names its own values and number, and alters no other" {
  var next = second_version()
  key = each("a", "b", "d")
  match each(0..6) {
    0 => next.lots.plan[key].entries[0].area = 101
    1 => next.lots.schedule[key].entries[0].owner = "Eve"
    2 => next.lots.plan[key].upload = 3 - next.lots.plan[key].upload
    3 => next.lots.schedule[key].upload = 3 - next.lots.schedule[key].upload
    4 => _ = next.lots.plan.swap_remove(key)
    else => _ = next.lots.schedule.swap_remove(key)
  }

  expect broken_rule("ann", state => resubmit(edit state, next)) == merge_rule
}

test "a resubmission neither keeps a lot that it withdraws nor adds one that it doesn't name" {
  var next = second_version()
  next.lots.schedule[each("c", "z")] = first_version().lots.schedule["c"]
  expect broken_rule("ann", state => resubmit(edit state, next)) == merge_rule
}

test "a resubmission changes nothing but the lots, and skips no number" {
  next = second_version()
  changed = each(
    Lodgement { ..next, parent_area: 301 },
    Lodgement { ..next, parcel: "CT 9" },
    Lodgement { ..next, surveyor_name: "bo" },
    Lodgement { ..next, lodged_at: Moment.epoch() + 1s },
    Lodgement { ..first_version(), last_upload: 2 }.with_upload(second_bundle()),
  )
  expect broken_rule("ann", state => resubmit(edit state, changed)) == merge_rule
}

test "an upload is merged in the change that saves it" {
  rule = "an upload is merged in the change that saves it"
  expect broken_rule("ann", state => state.uploads.insert(("x", 2), upload_by("ann"))) == rule

  broken = broken_rule("ann", state => {
    resubmit(edit state, second_version())
    state.uploads.insert(("x", 3), upload_by("ann"))
  })

  expect broken == rule
}

fn broken_by_key(surveyor: Str, hash: Str, used: Private<UsedKey>) -> Text? {
  broken_rule("ann", state => {
    resubmit(edit state, second_version())
    state.used_keys.put((surveyor, hash), used)
  })
}

test "a key is its sender's for good, and names what it came with" {
  rule = "a key is its sender's for good, and names what it came with"
  expect broken_by_key("ann", "new", key_for("ann", 2)) is none
  expect broken_by_key("bo", "new", key_for("ann", 2)) == rule
  expect broken_by_key("ann", "new", key_for("bo", 2)) == rule
  expect broken_by_key("ann", "old", key_for("ann", 2)) == rule
  expect broken_by_key("ann", "new", key_for("ann", each(1, 3))) == rule
  expect broken_rule("ann", state => state.used_keys.remove(("ann", "old"))) == rule

  number = each(1, 2)
  broken = broken_rule("eve", state => {
    put_requisition(edit state, 1, raised())
    state.used_keys.put(("eve", "new"), key_for("eve", number))
  })

  expect broken == if number == 1 { none } else { some(rule) }
}

// Lodges one lot, whose owner's name is `excess` bytes longer than fits in `room`.
fn broken_by_cost(surveyor: Str, room: Int, excess: Int) -> Text? {
  (bare, with_a_byte) = (quota.cost(bundle_of(["a"], "")), quota.cost(bundle_of(["a"], "x")))
  bundle = bundle_of(["a"], "x".repeat((room - bare) / (with_a_byte - bare) + excess))
  lodged = unmerged.with_upload(bundle) catch _ { panic("it fits") }
  broken_rule(surveyor, state => save(edit state, surveyor, "y", lodged, bundle))
}

test "no upload takes its surveyor past the quota, and nobody else's uploads count" {
  (surveyor, room) = each(("ann", quota_bytes - quota.cost(first_bundle())), ("bo", quota_bytes))
  expect broken_by_cost(surveyor, room, excess: 0) is none
  expect broken_by_cost(surveyor, room, excess: 1) == "no upload takes its surveyor past the quota"
}

fn raised() -> Requisition {
  Requisition { lot: "A", text: "Explain.", examiner: "eve", raised_at: Moment.epoch() }
}

fn put_requisition(edit state: State, number: Int, requisition: Requisition) {
  state.requisitions.put(("x", number), Private("ann", requisition))
  edit_lodgement(
    edit state,
    "x",
    lodgement => lodgement.has_open_requisition = requisition.progress() is :open,
  )
}

fn edit_lodgement(edit state: State, id: Str, make_edit: fn(edit Lodgement)) {
  stored = state.lodgements.get(id) else panic("it was lodged")
  var lodgement = copy opened(stored)
  make_edit(edit lodgement)
  state.lodgements.put(id, Private(stored.owner, lodgement))
}

test "a requisition stays with its lodgement's surveyor for good" {
  rule = "a requisition stays with its lodgement's surveyor for good"
  (id, owner) = each(("x", "bo"), ("x", "eve"), ("y", "ann"))
  expect broken_rule("eve", state => state.requisitions.put((id, 1), Private(owner, raised())))
    == rule
  removed = broken_after(
    state => put_requisition(edit state, 1, raised()),
    "eve",
    state => state.requisitions.remove(("x", 1)),
  )
  expect removed == rule
}

test "only an examiner raises a requisition, and it begins open" {
  rule = "only an examiner raises a requisition, and it begins open"
  expect broken_rule("eve", state => put_requisition(edit state, 1, raised())) is none
  expect broken_rule(
    each("ann", "bo", appointed_ann),
    state => state.requisitions.put(("x", 1), Private("ann", raised())),
  ) == rule

  settled =
    each(Requisition { ..raised(), answered_by: 1 }, Requisition { ..raised(), cleared_by: "eve" })
  expect broken_rule("eve", state => put_requisition(edit state, 1, settled)) == rule
}

const step_rule =
  "a requisition changes only as a new upload answers it, or an examiner clears it for good"

fn broken_by_step(
  who: Str,
  earlier: Requisition,
  later: Requisition,
  with_upload: Bool = false,
) -> Text? {
  broken_after(state => put_requisition(edit state, 1, earlier), who, state => {
    if with_upload { resubmit(edit state, second_version()) }

    // An earlier rule would refuse anyone else's change to the lodgement.
    if with_upload or who == "eve" {
      put_requisition(edit state, 1, later)
    } else {
      state.requisitions.put(("x", 1), Private("ann", later))
    }
  })
}

test "only an examiner clears a requisition, for good, and nothing else in it changes" {
  (open, cleared) = (raised(), Requisition { ..raised(), cleared_by: "eve" })
  expect broken_by_step("eve", open, cleared) is none
  expect broken_by_step(each("ann", "bo", appointed_ann), open, cleared) == step_rule

  for (earlier, later) in [
    (cleared, open),
    (cleared, Requisition { ..cleared, cleared_by: "max" }),
    (open, Requisition { ..cleared, text: "Never mind." }),
    (open, Requisition { ..cleared, answered_by: 1 }),
    (open, Requisition { ..open, lot: none }),
  ] {
    expect broken_by_step("eve", earlier, later) == step_rule
  }
}

test "only a new upload of its lot answers a requisition, and only once" {
  (open, answered) = (raised(), Requisition { ..raised(), answered_by: 2 })
  expect broken_by_step("ann", open, answered, with_upload: true) is none
  expect broken_by_step("ann", open, answered) == step_rule

  for (earlier, later) in [
    (open, Requisition { ..open, answered_by: 1 }),
    (Requisition { ..open, answered_by: 1 }, answered),
    (Requisition { ..open, lot: "b" }, Requisition { ..answered, lot: "b" }),
    (open, Requisition { ..answered, text: "Never mind." }),
  ] {
    expect broken_by_step("ann", earlier, later, with_upload: true) == step_rule
  }
}

test "an examiner can't change what was lodged, even by a merge" {
  rule = "only its surveyor changes what was lodged, and nobody removes it"
  first = first_version()
  changed = each(
    Lodgement { ..first, parent_area: 301 },
    Lodgement { ..first, parcel: "CT 9" },
    Lodgement { ..first, last_upload: 2 },
    Lodgement { ..first, lots: second_version().lots },
  )
  expect broken_rule("eve", state => state.lodgements.put("x", Private("ann", changed))) == rule
  expect broken_rule("eve", state => state.lodgements.put("x", Private("eve", first))) == rule
  expect broken_rule("eve", state => resubmit(edit state, second_version())) == rule
  expect broken_rule("eve", state => state.lodgements.remove("x")) == rule
}

test "a lodgement says whether it has an open requisition" {
  rule = "a lodgement says whether it has an open requisition"
  expect broken_rule("eve", state => state.requisitions.put(("x", 1), Private("ann", raised())))
    == rule
  expect broken_rule(
    "eve",
    state => edit_lodgement(edit state, "x", it => it.has_open_requisition = true),
  ) == rule

  hidden = broken_after(
    state => put_requisition(edit state, 1, raised()),
    "ann",
    state => resubmit(edit state, second_version()),
  )
  expect hidden == rule
}

fn approve(edit state: State, id: Str, upload: Int) {
  approval = Approval { examiner: "eve", upload, approved_at: Moment.epoch() }
  edit_lodgement(edit state, id, lodgement => lodgement.approval = approval)
}

test "only an examiner approves, and only an accepted last upload with every requisition cleared" {
  rule =
    "only an examiner approves, and only an accepted last upload with every requisition cleared"
  expect broken_rule("eve", state => approve(edit state, "x", 1)) is none
  expect broken_rule("eve", state => approve(edit state, "x", each(0, 2))) == rule

  by_herself = broken_rule(each("ann", appointed_ann), state => {
    resubmit(edit state, second_version())
    approve(edit state, "x", 2)
  })

  expect by_herself == rule

  for spoiled in 0..3 {
    broken = broken_after(
      state => match spoiled {
        0 => edit_lodgement(edit state, "x", lodgement => lodgement.parent_area = 301)
        1 => put_requisition(edit state, 1, raised())
        else => put_requisition(edit state, 1, Requisition { ..raised(), answered_by: 1 })
      },
      "eve",
      state => approve(edit state, "x", 1),
    )
    expect broken == rule
  }
}

test "an approved lodgement and its requisitions never change" {
  change = each(0..4)
  broken = broken_after(
    state => approve(edit state, "x", 1),
    if change == 0 { "ann" } else { "eve" },
    state => match change {
      0 => resubmit(edit state, second_version())
      1 => edit_lodgement(edit state, "x", lodgement => lodgement.approval = none)
      2 => approve(edit state, "x", 2)
      else => state.requisitions.put(("x", 1), Private("ann", raised()))
    },
  )

  expect broken == "an approved lodgement and its requisitions never change"
}

test "no parcel has two approved lodgements" {
  (parcel, rule): (Parcel, Text?) =
    each(("ct12/345", some("no parcel has two approved lodgements")), ("CT 12/346", none))
  broken = broken_after(
    state => {
      approve(edit state, "x", 1)
      save(edit state, "bo", "y", Lodgement { ..first_version(), parcel }, first_bundle())
    },
    "eve",
    state => approve(edit state, "y", 1),
  )
  expect broken == rule
}
