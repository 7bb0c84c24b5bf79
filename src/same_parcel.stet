// Counts and orders the other lodgements of a parcel, among those that the caller may see.
import server/http { SignedIn }
import ./access
import ./parcel_specs
import ./parcels
import ./state { State }

const max_listed = 20

// How many there are other than `id`, which needn't be saved yet. It visits none of them.
pub fn count(state: State, caller: SignedIn<Text>, id: Str, parcel: Str) -> Int {
  claim result == parcel_specs.count_of_others(state, caller, id, parcel)

  all = access.count_of(state, caller, parcel)
  stored_key = access.read_lodgement(state, caller, id, stored => parcels.key_of(stored.parcel))
  if stored_key == parcels.key_of(parcel) { all - 1 } else { all }
}

// The ids of the first of those: an approved one, and then the rest from the newest.
pub fn listed_ids(state: State, caller: SignedIn<Text>, id: Str, parcel: Str) -> List<Text> {
  claim parcel_specs.lists_others(result, state, caller, id, parcel)

  approved = access.approved_of(state, caller, parcel).filter(other => other != id)
  prove approved.strictly_sorted((a, b) => a < b)
  newest = access.newest_of(state, caller, parcel, max_listed + 1)  // One may be `id` itself.
  others = approved + newest.filter(other => other != id and not approved.has(other))
  prove every other in others {
    other != id and parcel_specs.is_of(state, caller, other, parcel)
  }

  prove others.strictly_sorted((a, b) => parcel_specs.comes_before(state, a, b))
  prove every other in newest { other == id or others.has(other) }
  proof pigeonhole(newest, other => other, others + [id])
  prove every other: Text {
    if other != id and parcel_specs.is_of(state, caller, other, parcel) and not others.has(other) {
      others.size >= 20 and every shown in others { parcel_specs.comes_before(state, shown, other) }
    }
  }

  proof parcel_specs.first_20(others, state, caller, id, parcel)
  copy others.first_items(max_listed)
}
