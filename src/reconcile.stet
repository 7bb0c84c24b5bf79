// Checks a lodgement's plan and schedule against each other, and against the parent parcel.
import ./areas { Area }
import ./labels { LabelKey }
import ./lots { Lots, PlanEntry, ScheduleEntry }

pub table Fault        | message: Str {
  not_on_plan          | "This lot is on the schedule, but the plan has no such label."
  not_scheduled        | "This label is on the plan, but the schedule has no such lot."
  repeated_on_plan     | "The plan has this label more than once."
  repeated_on_schedule | "The schedule has this lot more than once."
  areas_differ         | "The schedule's area for this lot isn't the plan's."
}

pub data Disagreement { key: LabelKey, fault: Fault }

pub type Document = plan | schedule

pub data Report {
  by_lot: List<Disagreement>,
  wrong_totals: List<Document>,  // those whose lots don't add up to the parent parcel
  plan_total: Int,
  schedule_total: Int,
  parent_area: Area,
}

pub fn Report.is_accepted(self) -> Bool { @by_lot.is_empty() and @wrong_totals.is_empty() }

pub fn report(lots: Lots, parent_area: Area) -> Report {
  // A lodgement is accepted if it meets the spec's rules, and only then.
  claim result.is_accepted() == agrees(lots, parent_area)
  claim lists_every_fault(result.by_lot, lots)
  claim result.plan_total == plan_total(lots) and result.schedule_total == schedule_total(lots)
  claim result.parent_area == parent_area
  claim result.wrong_totals.has(:plan) == (plan_total(lots) != parent_area)
  claim result.wrong_totals.has(:schedule) == (schedule_total(lots) != parent_area)

  // Nothing is listed twice.
  claim result.by_lot.all_distinct(found => found)
  claim result.wrong_totals.all_distinct(document => document)

  drawn = lots.plan.values().sum(lot => lot.entries.sum(entry => entry.area))
  scheduled = lots.schedule.values().sum(lot => lot.entries.sum(entry => entry.area))
  var wrong_totals = List<Document>()
  if drawn != parent_area { wrong_totals.push(:plan) }
  if scheduled != parent_area { wrong_totals.push(:schedule) }
  Report {
    by_lot: disagreements(lots),
    wrong_totals,
    plan_total: drawn,
    schedule_total: scheduled,
    parent_area,
  }
}

fn disagreements(lots: Lots) -> List<Disagreement> {
  claim lists_every_fault(result, lots)
  claim result.all_distinct(found => found)
  claim result.is_empty()
    == every key: LabelKey { lot_agrees(lots.on_plan(key), lots.on_schedule(key)) }

  keys = lots.keys()
  listed = keys.flat_map(key => disagreements_at(lots, key))
  proof joined_once(keys, key => disagreements_at(lots, key))
  listed
}

fn disagreements_at(lots: Lots, key: LabelKey) -> List<Disagreement> {
  claim every found in result { found.key == key }
  claim result.all_distinct(found => found)
  claim every fault: Fault {
    result.has(Disagreement { key, fault })
      == is_at_fault(lots.on_plan(key), lots.on_schedule(key), fault)
  }

  claim result.is_empty() == lot_agrees(lots.on_plan(key), lots.on_schedule(key))

  faults_of(lots.on_plan(key), lots.on_schedule(key)).map(fault => Disagreement { key, fault })
}

fn faults_of(plan: [PlanEntry], schedule: [ScheduleEntry]) -> List<Fault> {
  claim every fault: Fault { result.has(fault) == is_at_fault(plan, schedule, fault) }
  claim result.is_empty() == lot_agrees(plan, schedule)
  claim result.all_distinct(fault => fault)

  Fault.all.filter(fault => has_fault(plan, schedule, fault))
}

fn has_fault(plan: [PlanEntry], schedule: [ScheduleEntry], fault: Fault) -> Bool {
  claim result == is_at_fault(plan, schedule, fault)

  match fault {
    :not_on_plan => plan.is_empty() and not schedule.is_empty()
    :not_scheduled => schedule.is_empty() and not plan.is_empty()
    :repeated_on_plan => plan.size > 1
    :repeated_on_schedule => schedule.size > 1
    :areas_differ => {
      // Comparing each with the first finds any pair that differs, without trying every pair.
      if plan.is_empty() or schedule.is_empty() { return false }
      plan.any(drawn => drawn.area != schedule[0].area)
        or schedule.any(row => row.area != plan[0].area)
    }
  }
}

pub spec fn agrees(lots: Lots, parent_area: Area) -> Bool {
  every key: LabelKey { lot_agrees(lots.on_plan(key), lots.on_schedule(key)) }
    and schedule_total(lots) == parent_area
    and plan_total(lots) == parent_area
}

// A label is on neither document, or once on each with the same area.
spec fn lot_agrees(plan: [PlanEntry], schedule: [ScheduleEntry]) -> Bool {
  (plan.size == 0 and schedule.size == 0)
    or (plan.size == 1 and schedule.size == 1 and plan[0].area == schedule[0].area)
}

// Every disagreement is listed under its lot, and nothing else is.
spec fn lists_every_fault(listed: [Disagreement], lots: Lots) -> Bool {
  every key: LabelKey, fault: Fault {
    listed.has(Disagreement { key, fault })
      == is_at_fault(lots.on_plan(key), lots.on_schedule(key), fault)
  }
}

spec fn is_at_fault(plan: [PlanEntry], schedule: [ScheduleEntry], fault: Fault) -> Bool {
  match fault {
    :not_on_plan => schedule.size >= 1 and plan.size == 0
    :not_scheduled => plan.size >= 1 and schedule.size == 0
    :repeated_on_plan => plan.size >= 2
    :repeated_on_schedule => schedule.size >= 2
    :areas_differ => any drawn in plan {
      any row in schedule { drawn.area != row.area }
    }
  }
}

spec fn plan_total(lots: Lots) -> Int {
  lots.plan.values().sum(lot => lot.entries.sum(entry => entry.area))
}

spec fn schedule_total(lots: Lots) -> Int {
  lots.schedule.values().sum(lot => lot.entries.sum(entry => entry.area))
}

// Different lots' lists have nothing in common, so joining them repeats nothing.
proof fn joined_once(keys: [LabelKey], of_lot: fn(LabelKey) -> List<Disagreement>) {
  require keys.all_distinct(key => key)
  require every key in keys { of_lot(key).all_distinct(found => found) }
  require every key in keys {
    every found in of_lot(key) { found.key == key }
  }

  claim keys.flat_map(of_lot).all_distinct(found => found)
  claim every found in keys.flat_map(of_lot) { keys.has(found.key) }

  if keys.size > 0 { joined_once(keys[..keys.size - 1], of_lot) }
}
