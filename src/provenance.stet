// What's true of every lodgement after any number of uploads: each lot is as the last upload to
// name it left it. `State.rules` proves that every change keeps this true. None of it runs.
import ./labels { LabelKey }
import ./lodgements { Lodgement }
import ./lots { Bundle, Lots, Supplied }
import ./row_specs { lodgement_at, upload_at }
import ./state { State }

pub spec fn holds(state: State) -> Bool {
  opaque
  every id: Text {
    if lodgement_at(state, id) is some(lodgement) { is_traced(state, id, lodgement) }
  }
}

pub proof fn holds_for_a_new_store() { claim holds(State {}) }

spec fn is_traced(state: State, id: Text, lodgement: Lodgement) -> Bool {
  (held, last) = (lodgement.lots, lodgement.last_upload)
  last >= 1
    and every number in 1..=last { bundle_at(state, id, number) is not none }
    and is_side_traced(state, id, last, held.plan, bundle => bundle.plan)
    and is_side_traced(state, id, last, held.schedule, bundle => bundle.schedule)
}

spec fn is_side_traced<T: Copy + Owned + Equal>(
  state: State,
  id: Text,
  last: Int,
  side: Map<LabelKey, Supplied<T>>,
  sent: fn(Bundle) -> Map<LabelKey, List<T>>,
) -> Bool {
  // A lot's values are those of the upload that it's credited to.
  is_credited = every key: LabelKey {
    if side.get(key) is some(lot) {
      1 <= lot.upload <= last
        and bundle_at(state, id, lot.upload) is some(source)
        and sent(source).get(key) == lot.entries
    }
  }

  // No correction or withdrawal has been undone.
  is_current = every key: LabelKey, number: Int {
    if side.get(key) is some(lot)
        and lot.upload < number <= last
        and bundle_at(state, id, number) is some(later) {
      not sent(later).has(key) and not later.withdrawn.has(key)
    }
  }

  // A lot that was sent is gone only if a later upload withdrew it.
  is_whole = every key: LabelKey, number: Int {
    if 1 <= number <= last
        and bundle_at(state, id, number) is some(source)
        and sent(source).has(key)
        and not side.has(key) {
      any later: Int {
        number < later <= last
          and bundle_at(state, id, later) is some(bundle)
          and bundle.withdrawn.has(key)
      }
    }
  }

  is_credited and is_current and is_whole
}

spec fn bundle_at(state: State, id: Text, number: Int) -> Bundle? {
  upload_at(state, id, number)?.bundle
}

// A change that keeps every upload, and that at most merges one more into each lodgement.
pub spec fn only_merges(before: State, after: State) -> Bool {
  keeps_uploads(before, after) and every id: Text {
    keeps_lots(before, after, id) or merges_one(before, after, id)
  }
}

spec fn keeps_lots(before: State, after: State, id: Text) -> Bool {
  (earlier, later) = (lodgement_at(before, id), lodgement_at(after, id))
  identical(later?.lots, earlier?.lots) and later?.last_upload == earlier?.last_upload
}

spec fn keeps_uploads(before: State, after: State) -> Bool {
  every id: Text, number: Int {
    if bundle_at(before, id, number) is not none {
      identical(bundle_at(after, id, number), bundle_at(before, id, number))
    }
  }
}

spec fn merges_one(before: State, after: State, id: Text) -> Bool {
  later = lodgement_at(after, id) else return false
  bundle = bundle_at(after, id, later.last_upload) else return false
  earlier = lodgement_at(before, id)
  later.last_upload == (earlier?.last_upload else 0) + 1
    and lots.is_merge(later.lots, earlier?.lots else Lots {}, bundle, later.last_upload)
}

pub proof fn is_kept_by_merges(before: State, after: State) {
  claim if holds(before) and only_merges(before, after) { holds(after) }
}
