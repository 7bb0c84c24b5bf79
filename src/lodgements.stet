// A lodgement, and the uploads that it's made from.
import error
import server/attachments
import ./areas { Area }
import ./labels { LabelKey }
import ./lots { Bundle, Lots, Supplied }
import ./reading
import ./reconcile { Report }

// The parent parcel's title reference.
pub type Parcel = Text where 1 <= it.size <= 200

// Whether it's accepted isn't stored. That's worked out from the lots, so it can't be out of date.
pub data Lodgement {
  surveyor_name: Text,
  parcel: Parcel,
  parent_area: Area,
  lodged_at: Moment,
  last_upload: Int = 0,  // Its uploads are numbered from 1.
  lots: Lots = Lots {},
  // Its requisitions are rows of their own, since this one is large. `State.rules` keeps this in
  // step with them.
  has_open_requisition: Bool = false,
  approval: Approval? = none,
}

pub data Approval { examiner: Text, upload: Int, approved_at: Moment }

// A file exactly as it was sent.
pub data Original { name: Text, file: attachments.File }

pub data Upload { received_at: Moment, plan: Original?, schedule: Original?, bundle: Bundle }

pub fn Lodgement.report(self) -> Report { reconcile.report(@lots, @parent_area) }

pub type Stage = with_surveyor | with_examiner | approved

// `report` is this lodgement's, which is slow to work out again.
pub fn Lodgement.stage(self, report: Report) -> Stage {
  proved require report.is_accepted() == reconcile.agrees(@lots, @parent_area)
  claim is_at(self, result)

  if @approval is not none { return :approved }
  if report.is_accepted() and not @has_open_requisition { :with_examiner } else { :with_surveyor }
}

pub spec fn is_at(lodgement: Lodgement, stage: Stage) -> Bool {
  is_sent_back =
    lodgement.has_open_requisition or not reconcile.agrees(lodgement.lots, lodgement.parent_area)
  match stage {
    :approved => lodgement.approval is not none
    :with_surveyor => lodgement.approval is none and is_sent_back
    :with_examiner => lodgement.approval is none and not is_sent_back
  }
}

pub fn Lodgement.refuse_if_approved(self) {
  if @approval is not none { fail already_approved() }
}

pub fn already_approved() -> error.Error {
  error.conflict("the lodgement is approved, and can't change", code: "approved")
}

pub type Refusal = sent_and_withdrawn(LabelKey) | no_such_lot(LabelKey) | too_many_lots

// Returns the lodgement as it is after this upload. A bundle that only disagrees isn't refused.
pub fn Lodgement.with_upload(self, bundle: Bundle) -> Lodgement fails Refusal {
  claim if succeeds {
    lots.is_merge(result.lots, @lots, bundle, result.last_upload)
  }

  claim if succeeds { result.last_upload == @last_upload + 1 }
  claim if succeeds {
    result.parcel == @parcel
      and result.parent_area == @parent_area
      and result.surveyor_name == @surveyor_name
      and result.lodged_at == @lodged_at
      and result.approval == @approval
  }

  claim if succeeds { can_withdraw(@lots, bundle) and fits_limit(result.lots) }

  // A refusal's reason is always true, so any other upload is merged.
  claim if fails refusal { is_deserved(refusal, self, bundle) }

  for key in bundle.withdrawn {
    if bundle.plan.has(key) or bundle.schedule.has(key) { fail Refusal.sent_and_withdrawn(key) }
    if not @lots.has(key) { fail Refusal.no_such_lot(key) }
  }

  var next = copy self
  next.last_upload += 1
  next.lots.merge(bundle, next.last_upload)
  if max(entry_count(next.lots.plan), entry_count(next.lots.schedule)) > reading.max_lots {
    fail Refusal.too_many_lots
  }

  next
}

pub spec fn is_deserved(refusal: Refusal, lodgement: Lodgement, bundle: Bundle) -> Bool {
  held = lodgement.lots
  match refusal {
    :sent_and_withdrawn(key) =>
      bundle.withdrawn.has(key) and (bundle.plan.has(key) or bundle.schedule.has(key))
    :no_such_lot(key) =>
      bundle.withdrawn.has(key) and not held.plan.has(key) and not held.schedule.has(key)
    :too_many_lots => any merged: Lots {
      lots.is_merge(merged, held, bundle, lodgement.last_upload + 1) and not fits_limit(merged)
    }
  }
}

// Each label that's withdrawn is one of the lodgement's, and isn't also sent.
spec fn can_withdraw(held: Lots, bundle: Bundle) -> Bool {
  every key in bundle.withdrawn {
    (held.plan.has(key) or held.schedule.has(key))
      and not bundle.plan.has(key)
      and not bundle.schedule.has(key)
  }
}

spec fn fits_limit(held: Lots) -> Bool {
  held.plan.values().sum(lot => lot.entries.size) <= 5_000
    and held.schedule.values().sum(lot => lot.entries.size) <= 5_000
}

fn entry_count<T: Copy + Owned>(side: Map<LabelKey, Supplied<T>>) -> Int {
  claim result == side.values().sum(lot => lot.entries.size)

  var count = 0
  for _, supplied in side { count += supplied.entries.size }
  count
}
