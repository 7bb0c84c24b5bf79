import ./lots { Bundle }

fn report_on(plan: [(Text, Area)], schedule: [(Text, Area)], parent_area: Area) -> Report {
  var merged = Lots {}
  bundle = Bundle.of(
    plan.map(((label, area)) => PlanEntry { label, area }),
    schedule.map(((label, area)) => ScheduleEntry { label, area, owner: "Ann" }),
  )
  merged.merge(bundle, 1)
  report(merged, parent_area)
}

fn Report.listed(self) -> List<Text> { @by_lot.map(found => "{found.key}: {found.fault.name}") }

test "labels match in any case, spacing and order" {
  expect report_on([("Lot 1", 100), ("Lot 2", 200)], [("LOT  2", 200), ("lot 1", 100)], 300)
    .is_accepted()
}

test "every disagreement is reported at once, by lot" {
  found = report_on(
    [("A", 10), ("B", 10), ("C", 10), ("c", 10), ("D", 10), ("F", 10)],
    [("A", 11), ("C", 10), ("D", 10), ("d", 12), ("E", 10), ("F", 10)],
    60,
  )
  expect found.listed() == [
    "a: areas_differ",
    "c: repeated_on_plan",
    "d: repeated_on_schedule",
    "d: areas_differ",
    "e: not_on_plan",
    "b: not_scheduled",
  ]
  expect found.plan_total == 60 and found.schedule_total == 63
  expect found.wrong_totals == [:schedule]
}

test "swapped areas aren't accepted, though they add up" {
  expect not report_on([("A", 1), ("B", 2)], [("A", 2), ("B", 1)], 3).is_accepted()
}

test "lots that miss the parent's area by one square decimetre aren't accepted" {
  found = report_on([("A", 100), ("B", 200)], [("A", 100), ("B", 200)], each(299, 301))
  expect found.by_lot.is_empty() and not found.is_accepted()
  expect found.wrong_totals == [:plan, :schedule]
}

test "a lodgement with no lots isn't accepted" { expect not report_on([], [], 1).is_accepted() }
