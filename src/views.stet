// What the routes send as JSON. These are apart from the stored types, so that a new stored field
// isn't sent by accident.
part view_specs

import format
import json { Json }
import ./labels { LabelKey }
import ./lodgements { Approval, Lodgement, Stage }
import ./lots { Lots, PlanEntry, ScheduleEntry }
import ./reconcile { Disagreement, Document, Report }
import ./requisitions { Progress, Requisition }

type Status = accepted | needs_correction

fn status_of(report: Report) -> Status {
  if report.is_accepted() { :accepted } else { :needs_correction }
}

// A disagreement about a total has no lot, and its areas are those totals.
data DisagreementView {
  lot: Text?,
  kind: Text,
  message: Text,
  plan_areas_dm2: List<Int>,
  schedule_areas_dm2: List<Int>,
}

DisagreementView is Json { writes_null = true }

fn disagreements(merged: Lots, report: Report) -> List<DisagreementView> {
  claim shows_report(result, merged, report)

  report.by_lot.map(found => lot_disagreement(merged, found))
    + report.wrong_totals.map(document => total_disagreement(report, document))
}

fn lot_disagreement(merged: Lots, found: Disagreement) -> DisagreementView {
  claim shows_fault(result, merged, found)

  DisagreementView {
    lot: label_of(merged, found.key),
    kind: found.fault.name,
    message: found.fault.message,
    plan_areas_dm2: merged.on_plan(found.key).map(entry => Int(entry.area)),
    schedule_areas_dm2: merged.on_schedule(found.key).map(entry => Int(entry.area)),
  }
}

fn total_disagreement(report: Report, document: Document) -> DisagreementView {
  claim shows_total(result, report, document)

  total = if document is :plan { report.plan_total } else { report.schedule_total }
  DisagreementView {
    lot: none,
    kind: "{document.name}_total",
    message: "The {document.name}'s lots add up to {total} dm², and the parent parcel is {report.parent_area} dm².",
    plan_areas_dm2: [report.plan_total],
    schedule_areas_dm2: [report.schedule_total],
  }
}

// A lot is shown by the plan's spelling of its label, if it's on the plan.
pub fn label_of(merged: Lots, key: LabelKey) -> Text {
  if merged.on_plan(key).first() is some(entry) { return entry.label }
  merged.on_schedule(key).first()?.label else panic("a lot is on the plan or the schedule")
}

// The reply to an upload.
pub data Receipt is Json {
  id: Text,
  upload: Int,
  status: Status,
  stage: Stage,
  same_parcel_count: Int,
  disagreements: List<DisagreementView>,
}

pub fn receipt(id: Str, upload: Int, stored: Lodgement, same_parcel_count: Int) -> Receipt {
  claim result.id == id
    and result.upload == upload
    and result.same_parcel_count == same_parcel_count
  claim is_true_verdict(result.status, result.disagreements, stored)
  claim lodgements.is_at(stored, result.stage)

  report = stored.report()
  Receipt {
    id,
    upload,
    status: status_of(report),
    stage: stored.stage(report),
    same_parcel_count,
    disagreements: disagreements(stored.lots, report),
  }
}

pub data ApprovalView is Json { examiner: Text, upload: Int, approved_at: Moment }

pub fn approval(stored: Approval) -> ApprovalView {
  ApprovalView { examiner: stored.examiner, upload: stored.upload, approved_at: stored.approved_at }
}

pub data Summary {
  id: Text,
  surveyor: Text,
  parcel: Text,
  parent_area_dm2: Int,
  lodged_at: Moment,
  last_upload: Int,
  status: Status,
  stage: Stage,
  approval: ApprovalView?,
  same_parcel_count: Int,
}

pub Summary is Json { writes_null = true }

pub fn summary(id: Str, stored: Lodgement, same_parcel_count: Int) -> Summary {
  claim summarizes(result, id, stored) and result.same_parcel_count == same_parcel_count

  report = stored.report()
  Summary {
    id,
    surveyor: stored.surveyor_name,
    parcel: stored.parcel,
    parent_area_dm2: stored.parent_area,
    lodged_at: stored.lodged_at,
    last_upload: stored.last_upload,
    status: status_of(report),
    stage: stored.stage(report),
    approval: stored.approval.map(given => approval(given)),
    same_parcel_count,
  }
}

pub data PlanView is Json { label: Text, area_dm2: Int, upload: Int }
pub data ScheduleView is Json { label: Text, area_dm2: Int, owner: Text, upload: Int }

// Each list has one entry, unless the lot is missing from that document or repeated in it.
data LotView is Json { lot: Text, plan: List<PlanView>, schedule: List<ScheduleView> }

fn lot(merged: Lots, key: LabelKey) -> LotView {
  claim shows_lot(result, merged, key)

  LotView {
    lot: label_of(merged, key),
    plan: merged.plan.get(key).map(side => plan_views(side.entries, side.upload)) else [],
    schedule: merged.schedule.get(key).map(side => schedule_views(side.entries, side.upload))
      else [],
  }
}

pub fn plan_views(entries: [PlanEntry], upload: Int) -> List<PlanView> {
  claim shows_plan(result, entries, upload)

  entries.map(entry => PlanView { label: entry.label, area_dm2: entry.area, upload })
}

pub fn schedule_views(entries: [ScheduleEntry], upload: Int) -> List<ScheduleView> {
  claim shows_schedule(result, entries, upload)

  entries.map(entry => ScheduleView {
    label: entry.label,
    area_dm2: entry.area,
    owner: entry.owner,
    upload,
  })
}

// Another lodgement of the same parcel.
pub data OtherView is Json {
  id: Text,
  surveyor: Text,
  parcel: Text,
  lodged_at: Moment,
  stage: Stage,
}

pub fn other(id: Str, stored: Lodgement) -> OtherView {
  claim shows_other(result, id, stored)

  OtherView {
    id,
    surveyor: stored.surveyor_name,
    parcel: stored.parcel,
    lodged_at: stored.lodged_at,
    stage: stored.stage(stored.report()),
  }
}

pub data LodgementView is Json {
  summary: format.Flat<Summary>,
  same_parcel: List<OtherView>,
  disagreements: List<DisagreementView>,
  lots: List<LotView>,
}

pub fn lodgement(
  id: Str,
  stored: Lodgement,
  same_parcel_count: Int,
  same_parcel: [OtherView],
) -> LodgementView {
  claim shows_lodgement(result, id, stored)
  claim result.summary.value.same_parcel_count == same_parcel_count
  claim identical(result.same_parcel[..], same_parcel)

  LodgementView {
    summary: format.Flat { value: summary(id, stored, same_parcel_count) },
    same_parcel,
    disagreements: disagreements(stored.lots, stored.report()),
    lots: stored.lots.keys().map(key => lot(stored.lots, key)),
  }
}

pub data RequisitionView {
  number: Int,
  lot: Text?,
  text: Text,
  examiner: Text,
  raised_at: Moment,
  state: Progress,
  answered_by: Int?,
  cleared_by: Text?,
}

pub RequisitionView is Json { writes_null = true }

pub fn requisition(number: Int, stored: Requisition) -> RequisitionView {
  claim shows_requisition(result, number, stored)

  RequisitionView {
    number,
    lot: stored.lot,
    text: stored.text,
    examiner: stored.examiner,
    raised_at: stored.raised_at,
    state: stored.progress(),
    answered_by: stored.answered_by,
    cleared_by: stored.cleared_by,
  }
}
