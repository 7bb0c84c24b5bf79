// The check that `State.rules` makes of each saved lodgement. It shares no code with the merge, so
// that one slip can't change both.
import ./labels { LabelKey }
import ./lodgements { Lodgement }
import ./lots { Bundle, Lots, Supplied }

// Whether `lodged` has this bundle's lots and no others, all credited to upload 1.
pub fn is_first_version(lodged: Lodgement, bundle: Bundle) -> Bool {
  lodged.last_upload == 1 and has_merged(lodged.lots, Lots {}, bundle, 1)
}

// Whether `later` is `earlier` with this bundle merged in, and with nothing else of the surveyor's
// changed.
pub fn is_next_version(later: Lodgement, earlier: Lodgement, bundle: Bundle) -> Bool {
  // A new field won't compile until it's listed here.
  Lodgement {
    surveyor_name,
    parcel,
    parent_area,
    lodged_at,
    last_upload,
    lots: held,
    has_open_requisition: _,
    approval: _,
  } = earlier

  later.surveyor_name == surveyor_name
    and later.parcel == parcel
    and later.parent_area == parent_area
    and later.lodged_at == lodged_at
    and later.last_upload == last_upload + 1
    and has_merged(later.lots, held, bundle, later.last_upload)
}

// Whether the two are the same in all that the surveyor supplied.
pub fn is_same_version(later: Lodgement, earlier: Lodgement) -> Bool {
  later == Lodgement {
    ..earlier,
    has_open_requisition: later.has_open_requisition,
    approval: later.approval,
  }
}

fn has_merged(after: Lots, before: Lots, bundle: Bundle, upload: Int) -> Bool {
  claim result == lots.is_merge(after, before, bundle, upload)

  has_merged_side(after.plan, before.plan, bundle.plan, bundle.withdrawn, upload)
    and has_merged_side(after.schedule, before.schedule, bundle.schedule, bundle.withdrawn, upload)
}

fn has_merged_side<T: Equal>(
  after: Map<LabelKey, Supplied<T>>,
  before: Map<LabelKey, Supplied<T>>,
  sent: Map<LabelKey, List<T>>,
  withdrawn: Set<LabelKey>,
  upload: Int,
) -> Bool {
  claim result == lots.is_side_merge(after, before, sent, withdrawn, upload)

  has_all_sent = sent.all((key, entries) => {
    after.get(key) is some(now) and now.entries == entries and now.upload == upload
  })

  keeps_the_rest =
    before.all((key, was) => sent.has(key) or withdrawn.has(key) or after.get(key) == was)
  has_nothing_else =
    after.all((key, _) => sent.has(key) or (before.has(key) and not withdrawn.has(key)))
  has_all_sent and keeps_the_rest and has_nothing_else
}
