// Which lodgement of a parcel is approved, and what `same_parcel` and `same_parcel_count` have to
// be, stated of the rows themselves and not of an index. None of it runs.
import server/http { SignedIn }
import server/private_rows { Private }
import ./access
import ./lodgements { Lodgement }
import ./parcels
import ./row_specs { lodgement_at, opened }
import ./same_parcel
import ./state { State }

// There's such a lodgement, it's of this parcel, and the caller may see it.
pub spec fn is_of(state: State, caller: SignedIn<Text>, id: Text, parcel: Str) -> Bool {
  state.lodgements.row(id) is some(row)
    and access.may_see(caller, row.owner)
    and opened(row) is some(lodgement)
    and parcels.key_of(lodgement.parcel) == parcels.key_of(parcel)
}

// Each of those, once.
pub spec fn ids_of(state: State, caller: SignedIn<Text>, parcel: Str) -> [Text] {
  claim result.all_distinct(id => id)
  claim every id: Text { result.has(id) == is_of(state, caller, id, parcel) }

  state.lodgements.contents().keys().filter(id => is_of(state, caller, id, parcel))
}

// All of those but `id`. The store's counts stop at 1 << 50.
pub spec fn count_of_others(state: State, caller: SignedIn<Text>, id: Text, parcel: Str) -> Int {
  all = min(ids_of(state, caller, parcel).size, 1 << 50)
  if is_of(state, caller, id, parcel) { all - 1 } else { all }
}

// The list has only others of the parcel, in order, and leaves out just those past the 20th.
pub spec fn lists_others(
  listed: [Text],
  state: State,
  caller: SignedIn<Text>,
  id: Text,
  parcel: Str,
) -> Bool {
  listed.size <= 20
    and every other in listed { other != id and is_of(state, caller, other, parcel) }
    and listed.strictly_sorted((one, other) => comes_before(state, one, other))
    and every other: Text {
      if other != id and is_of(state, caller, other, parcel) and not listed.has(other) {
        listed.size == 20 and every shown in listed { comes_before(state, shown, other) }
      }
    }
}

// A newer lodgement has a greater id. The rules let no two of a parcel be approved.
pub spec fn comes_before(state: State, one: Text, other: Text) -> Bool {
  match (is_approved(state, one), is_approved(state, other)) {
    (true, false) => true
    (false, true) => false
    (false, false) => one > other
    (true, true) => one < other
  }
}

pub spec fn is_approved(state: State, id: Text) -> Bool {
  lodgement_at(state, id)?.approval is not none
}

pub spec fn is_approved_for(state: State, id: Text, parcel: Str) -> Bool {
  lodgement_at(state, id) is some(other)
    and other.approval is not none
    and parcels.key_of(other.parcel) == parcels.key_of(parcel)
}

// It's the parcel's approved lodgement, or would be the oldest if the rules allowed several.
pub spec fn is_in_the_way(state: State, id: Text, parcel: Str) -> Bool {
  is_approved_for(state, id, parcel) and every other: Text {
    if is_approved_for(state, other, parcel) { id <= other }
  }
}

pub proof fn has_size_of(
  rows: SpecMap<Text, Private<Lodgement>>,
  state: State,
  caller: SignedIn<Text>,
  parcel: Str,
) {
  require every id: Text { rows.has(id) == is_of(state, caller, id, parcel) }
  claim rows.size() == ids_of(state, caller, parcel).size

  pigeonhole(rows.keys(), id => id, ids_of(state, caller, parcel))
  pigeonhole(ids_of(state, caller, parcel), id => id, rows.keys())
}

pub proof fn first_20(others: [Text], state: State, caller: SignedIn<Text>, id: Text, parcel: Str) {
  require every other in others { other != id and is_of(state, caller, other, parcel) }
  require others.strictly_sorted((a, b) => comes_before(state, a, b))
  require every other: Text {
    if other != id and is_of(state, caller, other, parcel) and not others.has(other) {
      others.size >= 20 and every shown in others { comes_before(state, shown, other) }
    }
  }

  claim lists_others(others.first_items(20), state, caller, id, parcel)
}

// `examining.save_approval` claims that the id in a `parcel_taken` is in the way, and that the
// lodgement which it refuses isn't approved.
pub proof fn what_stops_an_approval_is_listed_first(
  state: State,
  caller: SignedIn<Text>,
  id: Text,
  parcel: Str,
  taken: Text,
) {
  require caller.role > access.surveyor,
    not is_approved(state, id),
    is_in_the_way(state, taken, parcel)
  claim same_parcel.listed_ids(state, caller, id, parcel).first() == taken
}

pub proof fn lists_alike(
  listed: [Text],
  a: State,
  b: State,
  caller: SignedIn<Text>,
  id: Text,
  parcel: Str,
) {
  require lists_others(listed, a, caller, id, parcel)
  require every other: Text {
    is_of(a, caller, other, parcel) == is_of(b, caller, other, parcel)
  }

  require every other: Text {
    if is_of(a, caller, other, parcel) { is_approved(a, other) == is_approved(b, other) }
  }

  claim lists_others(listed, b, caller, id, parcel)
}

pub proof fn only_one_list(
  one: [Text],
  two: [Text],
  state: State,
  caller: SignedIn<Text>,
  id: Text,
  parcel: Str,
) {
  require lists_others(one, state, caller, id, parcel), lists_others(two, state, caller, id, parcel)
  claim one == two

  misses_none(one, two, state, caller, id, parcel)
  misses_none(two, one, state, caller, id, parcel)
  same_members_sorted(one, two, (a, b) => comes_before(state, a, b))
}

// If `two` left one out, its own 20 would come earlier, so `one` would have 21.
proof fn misses_none(
  one: [Text],
  two: [Text],
  state: State,
  caller: SignedIn<Text>,
  id: Text,
  parcel: Str,
) {
  require lists_others(one, state, caller, id, parcel), lists_others(two, state, caller, id, parcel)
  claim every other in one { two.has(other) }

  prove every other in one { two.has(other) } by {
    if not two.has(other) { pigeonhole(two, it => it, one) }
  }
}

// Both are the `most` newest of `all`. If `two` left out one of `one`'s, `one` would be too long.
pub proof fn newest_miss_none(one: [Text], two: [Text], all: [Text], most: Int) {
  require are_newest(one, all, most), are_newest(two, all, most)
  claim every id in one { two.has(id) }

  prove every id in one { two.has(id) } by {
    if not two.has(id) { pigeonhole(two, it => it, one) }
  }
}

spec fn are_newest(listed: [Text], all: [Text], most: Int) -> Bool {
  listed.size <= most
    and listed.strictly_sorted((a, b) => a > b)
    and every id in listed { all.has(id) }
    and every id in all {
      listed.has(id) or (listed.size == most and every newer in listed { newer > id })
    }
}
