import ./lots { PlanEntry, ScheduleEntry }

const empty = Lodgement {
  surveyor_name: "ann",
  parcel: "CT 1",
  parent_area: 1,
  lodged_at: Moment.epoch(),
}

test "resubmissions can't grow a plan or a schedule past the limit" {
  plan = List.filled_by(5_000, n => PlanEntry { label: "{n}", area: 1 })
  schedule = List.filled(5_000, ScheduleEntry { label: "1", area: 1, owner: "Iris" })
  full = empty.with_upload(Bundle.of(plan, schedule))
  drawn = PlanEntry { label: "new", area: 1 }
  row = ScheduleEntry { label: "new", area: 1, owner: "Jon" }
  expect full.with_upload(Bundle.of([drawn], [])) fails :too_many_lots
  expect full.with_upload(Bundle.of([], [row])) fails :too_many_lots
  expect full.with_upload(Bundle.of([drawn], [row], ["1"])).last_upload == 2
}
