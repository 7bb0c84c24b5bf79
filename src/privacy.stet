// Proves that what access.stet gives a surveyor, or refuses them, is the same whatever other
// surveyors have lodged. package.stet leaves a route no other way to read the tables.
// `access.own_cost` is only tested, since no proof was found that an index's totals agree.
import error
import server/http { SignedIn }
import server/saved_state { Tx }
import server/store
import ./access
import ./lodgements { Stage }
import ./parcel_specs
import ./same_parcel
import ./state { State }

// The two states have the same rows for this surveyor. The rest may differ in any way.
spec fn differ_only_in_others(a: State, b: State, surveyor: Text) -> Bool {
  has_rows_of(a, b, surveyor) and has_rows_of(b, a, surveyor)
}

spec fn has_rows_of(a: State, b: State, surveyor: Text) -> Bool {
  every id: Text {
    if a.lodgements.row(id)?.owner == surveyor {
      identical(b.lodgements.row(id), a.lodgements.row(id))
    }
  }
    and every key: (Text, Int) {
      // `State.rules` gives an upload its lodgement's owner, so these two tests agree.
      if a.uploads.row(key)?.owner == surveyor or a.lodgements.row(key.0)?.owner == surveyor {
        identical(b.uploads.row(key), a.uploads.row(key))
      }
    }
    and every key: (Text, Int) {
      // The same goes for a requisition.
      if a.requisitions.row(key)?.owner == surveyor or a.lodgements.row(key.0)?.owner == surveyor {
        identical(b.requisitions.row(key), a.requisitions.row(key))
      }
    }
    and every hash: Text {
      identical(b.used_keys.row((surveyor, hash)), a.used_keys.row((surveyor, hash)))
    }
}

type Outcome<T> = given(T) | refused(error.Error)

fn outcome<T>(ask: fn() -> T fails error.Error) -> Outcome<T> {
  :given(ask() catch refusal { return :refused(refusal) })
}

pub proof fn a_row_or_its_refusal_is_the_same(
  a: State,
  b: State,
  caller: SignedIn<Text>,
  id: Text,
  number: Int,
  hash: Text,
) {
  require caller.role <= access.surveyor, differ_only_in_others(a, b, caller.id)
  claim identical(
    outcome(() => access.lodgement(a, caller, id)),
    outcome(() => access.lodgement(b, caller, id)),
  )
  claim identical(
    outcome(() => access.upload(a, caller, id, number)),
    outcome(() => access.upload(b, caller, id, number)),
  )
  claim identical(
    access.read_lodgement(a, caller, id, stored => copy stored),
    access.read_lodgement(b, caller, id, stored => copy stored),
  )
  claim identical(access.used_key(a, caller, hash), access.used_key(b, caller, hash))
}

pub proof fn a_change_finds_the_same_lodgement(a: State, b: State, tx: Tx, id: Text) {
  require differ_only_in_others(a, b, tx.user_id)
  claim identical(
    outcome(() => access.own_lodgement(a, tx, id)),
    outcome(() => access.own_lodgement(b, tx, id)),
  )
}

pub proof fn the_list_of_lodgements_is_the_same(a: State, b: State, caller: SignedIn<Text>) {
  require caller.role <= access.surveyor, differ_only_in_others(a, b, caller.id)
  claim access.every_lodgement(a, caller) is none
  claim walk_alike(access.own_lodgements(a, caller).plan, access.own_lodgements(b, caller).plan)
}

pub proof fn a_list_of_uploads_or_its_refusal_is_the_same(
  a: State,
  b: State,
  caller: SignedIn<Text>,
  id: Text,
) {
  require caller.role <= access.surveyor, differ_only_in_others(a, b, caller.id)
  claim match (
    outcome(() => access.uploads(a, caller, id)),
    outcome(() => access.uploads(b, caller, id)),
  ) {
    (:given(one), :given(other)) => walk_alike(one.plan, other.plan)
    (:refused(one), :refused(other)) => identical(one, other)
    else => false
  }
}

pub proof fn a_list_of_requisitions_or_its_refusal_is_the_same(
  a: State,
  b: State,
  caller: SignedIn<Text>,
  id: Text,
) {
  require caller.role <= access.surveyor, differ_only_in_others(a, b, caller.id)
  claim match (
    outcome(() => access.requisitions(a, caller, id)),
    outcome(() => access.requisitions(b, caller, id)),
  ) {
    (:given(one), :given(other)) => walk_alike(one.plan, other.plan)
    (:refused(one), :refused(other)) => identical(one, other)
    else => false
  }
}

pub proof fn the_list_at_a_stage_is_the_same(
  a: State,
  b: State,
  caller: SignedIn<Text>,
  stage: Stage,
) {
  require caller.role <= access.surveyor, differ_only_in_others(a, b, caller.id)
  claim walk_alike(
    access.lodgements_at(a, caller, stage).plan,
    access.lodgements_at(b, caller, stage).plan,
  )
}

pub proof fn what_is_found_of_a_parcel_is_the_same(
  a: State,
  b: State,
  caller: SignedIn<Text>,
  parcel: Str,
  most: Size,
) {
  require caller.role <= access.surveyor, differ_only_in_others(a, b, caller.id)
  claim access.count_of(a, caller, parcel) == access.count_of(b, caller, parcel)
  claim access.approved_of(a, caller, parcel) == access.approved_of(b, caller, parcel)
  claim access.newest_of(a, caller, parcel, most) == access.newest_of(b, caller, parcel, most)

  prove every id: Text {
    parcel_specs.is_of(a, caller, id, parcel) == parcel_specs.is_of(b, caller, id, parcel)
  }

  (in_a, in_b) = (parcel_specs.ids_of(a, caller, parcel), parcel_specs.ids_of(b, caller, parcel))
  pigeonhole(in_a, id => id, in_b)
  pigeonhole(in_b, id => id, in_a)

  approved = (access.approved_of(a, caller, parcel), access.approved_of(b, caller, parcel))
  same_members_sorted(approved.0, approved.1, (id, later) => id < later)

  (one, two) =
    (access.newest_of(a, caller, parcel, most), access.newest_of(b, caller, parcel, most))
  parcel_specs.newest_miss_none(one, two, in_a, most)
  parcel_specs.newest_miss_none(two, one, in_a, most)
  same_members_sorted(one, two, (id, later) => id > later)
}

pub proof fn a_parcels_other_lodgements_are_the_same(
  a: State,
  b: State,
  caller: SignedIn<Text>,
  id: Text,
  parcel: Str,
) {
  require caller.role <= access.surveyor, differ_only_in_others(a, b, caller.id)
  claim same_parcel.count(a, caller, id, parcel) == same_parcel.count(b, caller, id, parcel)
  claim same_parcel.listed_ids(a, caller, id, parcel)
    == same_parcel.listed_ids(b, caller, id, parcel)

  what_is_found_of_a_parcel_is_the_same(a, b, caller, parcel, 21)
  (one, two) =
    (same_parcel.listed_ids(a, caller, id, parcel), same_parcel.listed_ids(b, caller, id, parcel))
  parcel_specs.lists_alike(two, b, a, caller, id, parcel)
  parcel_specs.only_one_list(one, two, a, caller, id, parcel)
}

// An upload only asks about a lodgement of its own surveyor.
pub proof fn an_upload_finds_the_same_requisitions(a: State, b: State, tx: Tx, id: Text) {
  require differ_only_in_others(a, b, tx.user_id), a.lodgements.row(id)?.owner == tx.user_id
  claim if access.own_open_requisitions(a, tx, id) returns one
      and access.own_open_requisitions(b, tx, id) returns other {
    every found in one { other.has(found) }
  }
}

// So a surveyor never gets the `Examined` that an examiner's other reads need.
pub proof fn a_surveyor_is_refused_any_examination_alike(
  a: State,
  b: State,
  caller: SignedIn<Text>,
  tx: Tx,
  id: Text,
  other_id: Text,
) {
  require caller.role <= access.surveyor
  claim match (
    outcome(() => access.lodgement_to_examine(a, caller, tx, id).id),
    outcome(() => access.lodgement_to_examine(b, caller, tx, other_id).id),
  ) {
    (:refused(one), :refused(other)) => identical(one, other)
    else => false
  }
}

// Two walks give the same rows in the same order. A page and its `next` are cut from a walk by the
// store, whose claims don't say how, so that last step is only tested.
spec fn walk_alike<K: store.SavedKey, V: Copy + Owned>(
  one: store.WalkPlan<K, V>,
  other: store.WalkPlan<K, V>,
) -> Bool {
  one.is_exact
    and other.is_exact
    and not one.is_limited
    and not other.is_limited
    and one.is_reversed == other.is_reversed
    and every key: K { identical(one.rows.get(key), other.rows.get(key)) }
}
