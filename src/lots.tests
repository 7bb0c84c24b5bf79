fn drawn(label: Str, area: Area) -> PlanEntry { PlanEntry { label, area } }

fn row(label: Str, area: Area, owner: Str) -> ScheduleEntry { ScheduleEntry { label, area, owner } }

fn two_lots() -> Lots {
  var lots = Lots {}
  plan = [drawn("Lot 1", 100), drawn("Lot 2", 200)]
  lots.merge(Bundle.of(plan, [row("Lot 1", 100, "Ann"), row("Lot 2", 200, "Bo")]), 1)
  lots
}

test "a corrected row replaces its own lot's, in its place, and leaves the plan alone" {
  var lots = two_lots()
  lots.merge(Bundle.of([], [row("LOT  1", 100, "Cy")]), 2)
  expect lots.schedule.values() == [
    Supplied { upload: 2, entries: [row("LOT  1", 100, "Cy")] },
    Supplied { upload: 1, entries: [row("Lot 2", 200, "Bo")] },
  ]
  expect lots.plan == two_lots().plan
}

test "a repeated label keeps all of its entries, until one correction replaces them" {
  var lots = two_lots()
  lots.merge(Bundle.of([drawn("Lot 2", 50), drawn("lot 2", 150)], []), 2)
  expect lots.plan["lot 2"].entries.size == 2

  lots.merge(Bundle.of([drawn("Lot 2", 200)], []), 3)
  expect lots.plan["lot 2"] == Supplied { upload: 3, entries: [drawn("Lot 2", 200)] }
}

test "a withdrawn lot leaves both the plan and the schedule" {
  var lots = two_lots()
  lots.merge(Bundle.of([], [], ["LOT 1"]), 2)
  expect lots.plan.keys() == ["lot 2"] and lots.schedule.keys() == ["lot 2"]
}

test "withdrawing a lot leaves those whose labels only begin like its own" {
  var lots = two_lots()
  lots.merge(Bundle.of([drawn("Lot 11", 1), drawn("Lot 1 1", 1)], []), 2)
  lots.merge(Bundle.of([], [], [" lot  1", "LOT 1"]), 3)
  expect lots.plan.keys() == ["lot 2", "lot 11", "lot 1 1"]
}
