// What the claims in views.stet mean. They leave out only the wording of each `message`.
part of views

// The status is right, and each disagreement is sent once. The claims of `reconcile.report` say
// which those are.
pub spec fn is_true_verdict(status: Status, sent: [DisagreementView], stored: Lodgement) -> Bool {
  (status is :accepted) == reconcile.agrees(stored.lots, stored.parent_area)
    // Nobody is sent back without a reason, or accepted with one.
    and (status is :accepted) == (sent.size == 0)
    and shows_report(sent, stored.lots, reconcile.report(stored.lots, stored.parent_area))
}

spec fn shows_report(sent: [DisagreementView], merged: Lots, report: Report) -> Bool {
  sent.size == report.by_lot.size + report.wrong_totals.size
    and every at, found in report.by_lot { shows_fault(sent[at], merged, found) }
    and every at, document in report.wrong_totals {
      shows_total(sent[report.by_lot.size + at], report, document)
    }
}

spec fn shows_fault(sent: DisagreementView, merged: Lots, found: Disagreement) -> Bool {
  (plan, schedule) = (merged.on_plan(found.key), merged.on_schedule(found.key))
  sent.lot is some(label)
    and is_label_of(label, merged, found.key)
    and sent.kind == found.fault.name
    and sent.plan_areas_dm2 == plan.map(entry => Int(entry.area))
    and sent.schedule_areas_dm2 == schedule.map(entry => Int(entry.area))
}

spec fn shows_total(sent: DisagreementView, report: Report, document: Document) -> Bool {
  sent.lot is none
    and sent.kind == (if document is :plan { "plan_total" } else { "schedule_total" })
    and sent.plan_areas_dm2 == [report.plan_total]
    and sent.schedule_areas_dm2 == [report.schedule_total]
}

spec fn is_label_of(label: Text, merged: Lots, key: LabelKey) -> Bool {
  (plan, schedule) = (merged.on_plan(key), merged.on_schedule(key))
  if plan.size > 0 {
    label == plan[0].label
  } else {
    schedule.size > 0 and label == schedule[0].label
  }
}

pub spec fn shows_lodgement(sent: LodgementView, id: Str, stored: Lodgement) -> Bool {
  summarizes(sent.summary.value, id, stored)
    and is_true_verdict(sent.summary.value.status, sent.disagreements, stored)
    and shows_lots(sent.lots, stored.lots)
}

pub spec fn summarizes(sent: Summary, id: Str, stored: Lodgement) -> Bool {
  (sent.status is :accepted) == reconcile.agrees(stored.lots, stored.parent_area)
    and sent.id == id
    and sent.surveyor == stored.surveyor_name
    and sent.parcel == stored.parcel
    and sent.parent_area_dm2 == stored.parent_area
    and sent.lodged_at == stored.lodged_at
    and sent.last_upload == stored.last_upload
    and lodgements.is_at(stored, sent.stage)
    and sent.approval?.examiner == stored.approval?.examiner
    and sent.approval?.upload == stored.approval?.upload
    and sent.approval?.approved_at == stored.approval?.approved_at
}

pub spec fn shows_other(sent: OtherView, id: Str, stored: Lodgement) -> Bool {
  sent.id == id
    and sent.surveyor == stored.surveyor_name
    and sent.parcel == stored.parcel
    and sent.lodged_at == stored.lodged_at
    and lodgements.is_at(stored, sent.stage)
}

// Each lot is sent once, since `Lots.keys` has each key once.
spec fn shows_lots(sent: [LotView], merged: Lots) -> Bool {
  sent.size == merged.keys().size
    and every at, key in merged.keys() { shows_lot(sent[at], merged, key) }
}

spec fn shows_lot(sent: LotView, merged: Lots, key: LabelKey) -> Bool {
  is_label_of(sent.lot, merged, key)
    and shows_plan(sent.plan, merged.on_plan(key), merged.plan.get(key)?.upload else 0)
    and shows_schedule(
      sent.schedule,
      merged.on_schedule(key),
      merged.schedule.get(key)?.upload else 0,
    )
}

pub spec fn shows_plan(sent: [PlanView], entries: [PlanEntry], upload: Int) -> Bool {
  sent.size == entries.size and every at, entry in entries {
    sent[at].label == entry.label and sent[at].area_dm2 == entry.area and sent[at].upload == upload
  }
}

pub spec fn shows_schedule(sent: [ScheduleView], entries: [ScheduleEntry], upload: Int) -> Bool {
  sent.size == entries.size and every at, entry in entries {
    sent[at].label == entry.label
      and sent[at].area_dm2 == entry.area
      and sent[at].owner == entry.owner
      and sent[at].upload == upload
  }
}

spec fn shows_requisition(sent: RequisitionView, number: Int, stored: Requisition) -> Bool {
  sent.number == number
    and sent.lot == stored.lot
    and sent.text == stored.text
    and sent.examiner == stored.examiner
    and sent.raised_at == stored.raised_at
    and sent.state == stored.progress()
    and sent.answered_by == stored.answered_by
    and sent.cleared_by == stored.cleared_by
}
