// Who may do what, and which rows they may see. Handlers find rows, and look inside them, only
// through these functions. privacy.stet proves that what they give a surveyor doesn't depend on
// anyone else's rows.
import error
import server/http { SignedIn }
import server/private_rows { Private }
import server/saved_state { Tx }
import server/store
import ./lodgements { Lodgement, Stage, Upload }
import ./parcel_specs
import ./parcels
import ./requisitions { Requisition }
import ./row_specs { lodgement_at, opened, requisition_at, upload_at }
import ./state { State, UsedKey }

// A member's role. Anyone who joins is a surveyor. The registrar appoints examiners, and is one
// too.
pub const surveyor = 0
pub const examiner = 1
pub const registrar = 2

pub fn is_examiner(caller: SignedIn<Text>) -> Bool { caller.role >= examiner }

// Whoever examines plans mustn't also supply them.
pub fn permit_lodging(caller: SignedIn<Text>) {
  if is_examiner(caller) {
    fail error.forbidden("an examiner can't lodge", code: "not_a_surveyor")
  }
}

// Returns none if the caller may not see this row.
pub fn read<T>(caller: SignedIn<Text>, stored: Private<T>) -> read T? {
  from stored
  claim (result is not none) == (stored.owner == caller.id or caller.role > surveyor)

  stored.read(private_rows.read_as(if is_examiner(caller) { stored.owner } else { caller.id }))
}

// Returns none unless this row is the change's caller's own.
fn read_own<T>(tx: Tx, stored: Private<T>) -> read T? {
  from stored
  claim (result is not none) == (stored.owner == tx.user_id)

  stored.read(private_rows.read_as(tx.user_id))
}

// Returns the lodgement for the change's caller to add an upload to.
pub fn own_lodgement(state: State, tx: Tx, id: Str) -> Lodgement {
  claim succeeds == (state.lodgements.row(id)?.owner == tx.user_id)
  claim if succeeds { identical(lodgement_at(state, id), some(result)) }

  stored = error.found(state.lodgements.get(id))
  error.found(read_own(tx, stored))
}

// Another surveyor's lodgement gets 404, as if it didn't exist.
pub fn lodgement(state: State, caller: SignedIn<Text>, id: Str) -> Lodgement {
  claim succeeds == (state.lodgements.row(id) is some(row) and may_see(caller, row.owner))
  claim if succeeds { identical(lodgement_at(state, id), some(result)) }

  stored = error.found(state.lodgements.get(id))
  error.found(read(caller, stored))
}

// Looks at a lodgement without copying it, since it may take megabytes. Returns none if the caller
// may not see it.
pub fn read_lodgement<R: Owned>(
  state: State,
  caller: SignedIn<Text>,
  id: Str,
  look: fn(Lodgement) -> R,
) -> R? {
  try state.lodgements.read(id, stored => read(caller, stored).map(look))
}

// A lodgement that the change's caller may raise, clear or approve on. Only `lodgement_to_examine`
// makes one, so a surveyor can't call the functions that take it.
pub check Examined {
  pub readonly id: Text,
  pub readonly surveyor: Text,
  pub readonly lodgement: Lodgement,
}

pub fn lodgement_to_examine(state: State, caller: SignedIn<Text>, tx: Tx, id: Str) -> Examined {
  claim succeeds
    == (caller.role > surveyor
      and tx.role > surveyor
      and state.lodgements.row(id) is some(row)
      and row.owner != tx.user_id)
  claim if succeeds {
    result.id == id
      and state.lodgements.row(id)?.owner == result.surveyor
      and identical(lodgement_at(state, id), some(result.lodgement))
  }

  if not is_examiner(caller) or tx.role < examiner {
    fail error.forbidden("only an examiner can do that", code: "not_an_examiner")
  }

  stored = error.found(state.lodgements.get(id))
  if stored.owner == tx.user_id {
    fail error.forbidden("an examiner can't examine what they lodged", code: "own_lodgement")
  }

  Examined { id, surveyor: stored.owner, lodgement: error.found(read(caller, stored)) }
}

pub fn next_requisition_number(state: State, examined: Examined) -> Int {
  state.requisitions.count_under(examined.id) + 1
}

pub fn has_open_requisition(state: State, examined: Examined) -> Bool {
  claim result == any number: Int {
    requisition_at(state, examined.id, number)?.progress() == :open
  }

  state.requisitions.count_by(it => it.open, examined.id) > 0
}

pub fn has_uncleared_requisition(state: State, examined: Examined) -> Bool {
  claim result == any number: Int {
    requisition_at(state, examined.id, number) is some(raised) and raised.cleared_by is none
  }

  state.requisitions.count_by(it => it.uncleared, examined.id) > 0
}

// Returns the id of the approved lodgement of this one's parcel, if there is one.
pub fn approved_for_parcel(state: State, examined: Examined) -> Text? {
  claim (result is none)
    == (state.lodgements.count_by(
      it => it.approved_parcel,
      parcels.key_of(examined.lodgement.parcel),
    ) == 0)
  claim if result is some(id) {
    parcel_specs.is_in_the_way(state, id, examined.lodgement.parcel)
  }

  claim if result is none {
    every id: Text {
      not parcel_specs.is_approved_for(state, id, examined.lodgement.parcel)
    }
  }

  approved_ids(state, examined.lodgement.parcel).first()
}

// The rules allow at most one. It may be anybody's.
fn approved_ids(state: State, parcel: Str) -> List<Text> {
  claim every id in result { parcel_specs.is_approved_for(state, id, parcel) }
  claim every id: Text {
    if parcel_specs.is_approved_for(state, id, parcel) { result.has(id) }
  }

  claim result.strictly_sorted((a, b) => a < b)

  state.lodgements.all_with_key(it => it.approved_parcel, parcels.key_of(parcel)).keys()
}

pub fn requisition(
  state: State,
  caller: SignedIn<Text>,
  examined: Examined,
  number: Int,
) -> Requisition {
  claim if succeeds {
    state.requisitions.row((examined.id, number))?.owner == examined.surveyor
      and identical(requisition_at(state, examined.id, number), some(result))
  }

  stored = error.found(state.requisitions.get((examined.id, number)))
  if stored.owner != examined.surveyor { panic("a requisition is its lodgement's surveyor's") }
  error.found(read(caller, stored))
}

// Whether the change's caller may raise, clear or approve on a lodgement of this owner.
pub fn may_examine(tx: Tx, owner: Str) -> Bool { tx.role >= examiner and tx.user_id != owner }

pub fn upload(state: State, caller: SignedIn<Text>, id: Str, number: Int) -> Upload {
  claim succeeds == (state.uploads.row((id, number)) is some(row) and may_see(caller, row.owner))
  claim if succeeds { identical(upload_at(state, id, number), some(result)) }

  stored = error.found(state.uploads.get((id, number)))
  error.found(read(caller, stored))
}

pub spec fn may_see(caller: SignedIn<Text>, owner: Str) -> Bool {
  owner == caller.id or caller.role > surveyor
}

// Newest first. Returns none for a surveyor.
pub fn every_lodgement(
  state: State,
  caller: SignedIn<Text>,
) -> store.Iter<Text, Private<Lodgement>>? {
  from state
  claim (result is not none) == (caller.role > surveyor)
  claim if result is some(walk) {
    every id: Text { identical(walk.plan.rows.get(id), state.lodgements.row(id)) }
  }

  if is_examiner(caller) { state.lodgements.all().reversed() } else { none }
}

// Newest first.
pub fn own_lodgements(
  state: State,
  caller: SignedIn<Text>,
) -> store.Iter<Text, Private<Lodgement>, store.InMemory, store.ByIndex<Text>> {
  from state
  claim result.plan.is_exact and result.plan.is_reversed and not result.plan.is_limited
  claim every id: Text {
    row = state.lodgements.row(id)
    identical(result.plan.rows.get(id), if row?.owner == caller.id { row } else { none })
  }

  state.lodgements.all_with_key(it => it.surveyor, caller.id).reversed()
}

// Those at this stage that the caller may see, newest first.
pub fn lodgements_at(
  state: State,
  caller: SignedIn<Text>,
  stage: Stage,
) -> store.Iter<Text, Private<Lodgement>, store.InMemory, store.ByIndex<Text>> {
  from state
  claim result.plan.is_exact and result.plan.is_reversed and not result.plan.is_limited
  claim every id: Text {
    row = state.lodgements.row(id)
    is_listed = row is some(stored)
      and may_see(caller, stored.owner)
      and opened(stored) is some(lodgement)
      and lodgements.is_at(lodgement, stage)
    identical(result.plan.rows.get(id), if is_listed { row } else { none })
  }

  if is_examiner(caller) {
    state.lodgements.all_with_key(it => it.stage, stage.name).reversed()
  } else {
    state.lodgements.all_with_key(it => it.surveyor_and_stage, (caller.id, stage.name)).reversed()
  }
}

// Those of this parcel that the caller may see, newest first.
fn lodgements_of(
  state: State,
  caller: SignedIn<Text>,
  parcel: Str,
) -> store.Iter<Text, Private<Lodgement>, store.InMemory, store.ByIndex<Text>> {
  from state
  claim result.plan.is_exact and result.plan.is_reversed and not result.plan.is_limited
  claim every id: Text {
    result.plan.rows.has(id) == parcel_specs.is_of(state, caller, id, parcel)
  }

  key = parcels.key_of(parcel)
  if is_examiner(caller) {
    state.lodgements.all_with_key(it => it.parcel, key).reversed()
  } else {
    state.lodgements.all_with_key(it => it.surveyor_and_parcel, (caller.id, key)).reversed()
  }
}

// How many of those there are.
pub fn count_of(state: State, caller: SignedIn<Text>, parcel: Str) -> Int {
  claim result == min(parcel_specs.ids_of(state, caller, parcel).size, 1 << 50)

  all = lodgements_of(state, caller, parcel)
  proof parcel_specs.has_size_of(all.plan.rows, state, caller, parcel)
  all.count()
}

// The ids of the newest of those.
pub fn newest_of(state: State, caller: SignedIn<Text>, parcel: Str, most: Size) -> List<Text> {
  claim every id in result { parcel_specs.is_of(state, caller, id, parcel) }
  claim result.strictly_sorted((a, b) => a > b) and result.size <= most
  claim every id: Text {
    if parcel_specs.is_of(state, caller, id, parcel) and not result.has(id) {
      result.size == most and every newer in result { newer > id }
    }
  }

  lodgements_of(state, caller, parcel).limit(most).keys()
}

// The ids of those that are approved.
pub fn approved_of(state: State, caller: SignedIn<Text>, parcel: Str) -> List<Text> {
  claim every id: Text {
    result.has(id)
      == (parcel_specs.is_of(state, caller, id, parcel) and parcel_specs.is_approved(state, id))
  }

  claim result.strictly_sorted((a, b) => a < b)

  approved_ids(state, parcel).filter(id => read_lodgement(state, caller, id, _ => true) is not none)
}

// Oldest first.
pub fn uploads(
  state: State,
  caller: SignedIn<Text>,
  id: Str,
) -> store.Iter<(Text, Int), Private<Upload>> {
  from state
  claim succeeds == (state.lodgements.row(id) is some(row) and may_see(caller, row.owner))
  claim if fails refusal { identical(refusal, error.not_found()) }
  claim if succeeds {
    result.plan.is_exact and not result.plan.is_reversed and not result.plan.is_limited
  }

  claim if succeeds {
    every key: (Text, Int) {
      identical(result.plan.rows.get(key), if key.0 == id { state.uploads.row(key) } else { none })
    }
  }

  _ = lodgement(state, caller, id)
  state.uploads.all().under(id)
}

// Oldest first.
pub fn requisitions(
  state: State,
  caller: SignedIn<Text>,
  id: Str,
) -> store.Iter<(Text, Int), Private<Requisition>> {
  from state
  claim succeeds == (state.lodgements.row(id) is some(row) and may_see(caller, row.owner))
  claim if fails refusal { identical(refusal, error.not_found()) }
  claim if succeeds {
    result.plan.is_exact and not result.plan.is_reversed and not result.plan.is_limited
  }

  claim if succeeds {
    every key: (Text, Int) {
      identical(
        result.plan.rows.get(key),
        if key.0 == id { state.requisitions.row(key) } else { none },
      )
    }
  }

  _ = lodgement(state, caller, id)
  state.requisitions.all().under(id)
}

// The numbers and rows of a lodgement's open requisitions, for its surveyor's upload to answer.
pub fn own_open_requisitions(state: State, tx: Tx, id: Str) -> List<(Int, Requisition)> {
  claim every (number, open) in result {
    state.requisitions.row((id, number))?.owner == tx.user_id
      and identical(requisition_at(state, id, number), some(open))
      and open.progress() is :open
  }

  claim every number: Int {
    if requisition_at(state, id, number)?.progress() == :open {
      result.any(found => found.0 == number)
    }
  }

  state.requisitions.all_with_key(it => it.open, id).to_list().map((((_, number), stored)) => {
    (number, read_own(tx, stored) else panic("a requisition is its lodgement's surveyor's"))
  })
}

pub fn used_key(state: State, caller: SignedIn<Text>, key_hash: Str) -> UsedKey? {
  stored = try state.used_keys.get((caller.id, key_hash))
  read(caller, stored) else panic("a key is stored under its owner")
}

pub fn own_cost(state: State, tx: Tx) -> Size { state.uploads.sum_by(it => it.cost, tx.user_id) }
