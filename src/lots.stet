// A lodgement's lots, and how an upload is merged into them.
import ./areas { Area }
import ./labels { LabelKey }

// One lot as a plan declares it, and one as a schedule does.
pub data PlanEntry { label: Text, area: Area }
pub data ScheduleEntry { label: Text, area: Area, owner: Text }

// What one upload says. A file that repeats a label has several entries under its key. They're all
// kept, so that the repeat is reported along with every other disagreement.
pub data Bundle {
  plan: Map<LabelKey, List<PlanEntry>> = Map(),
  schedule: Map<LabelKey, List<ScheduleEntry>> = Map(),
  withdrawn: Set<LabelKey> = Set(),
}

pub fn Bundle.of(plan: [PlanEntry], schedule: [ScheduleEntry], withdrawn: [Text] = []) -> Bundle {
  // Each entry is filed under its own label's key, and none is lost or added.
  claim every entry in plan { result.plan.has(labels.key_of(entry.label)) }
  claim every key, entries in result.plan {
    entries.size > 0 and entries == plan.filter(entry => labels.key_of(entry.label) == key)
  }

  claim every entry in schedule { result.schedule.has(labels.key_of(entry.label)) }
  claim every key, entries in result.schedule {
    entries.size > 0 and entries == schedule.filter(entry => labels.key_of(entry.label) == key)
  }

  // It withdraws the labels that it was asked to, and no others.
  claim every key: LabelKey {
    result.withdrawn.has(key) == withdrawn.any(label => labels.key_of(label) == key)
  }

  // So it can't touch a lot that the surveyor never mentioned.
  claim every key: LabelKey {
    if result.names(key) {
      plan.any(entry => labels.key_of(entry.label) == key)
        or schedule.any(entry => labels.key_of(entry.label) == key)
        or withdrawn.any(label => labels.key_of(label) == key)
    }
  }

  Bundle {
    plan: plan.group_by(entry => labels.key_of(entry.label)),
    schedule: schedule.group_by(entry => labels.key_of(entry.label)),
    withdrawn: Set.of(withdrawn.map(label => labels.key_of(label))),
  }
}

pub fn Bundle.names(self, key: LabelKey) -> Bool {
  @plan.has(key) or @schedule.has(key) or @withdrawn.has(key)
}

// One label's entries, and the number of the upload that they came from.
pub data Supplied<T> { upload: Int, entries: List<T> }

// The plan and the schedule are merged separately, so that an owner can be corrected without
// sending the plan again. Each keeps its lots in the order that they first arrived.
pub data Lots {
  plan: Map<LabelKey, Supplied<PlanEntry>> = Map(),
  schedule: Map<LabelKey, Supplied<ScheduleEntry>> = Map(),
}

pub fn Lots.has(self, key: LabelKey) -> Bool { @plan.has(key) or @schedule.has(key) }

pub fn Lots.on_plan(self, key: LabelKey) -> [PlanEntry] {
  if @plan.get(key) is some(supplied) { supplied.entries } else { [] }
}

pub fn Lots.on_schedule(self, key: LabelKey) -> [ScheduleEntry] {
  if @schedule.get(key) is some(supplied) { supplied.entries } else { [] }
}

// Returns each lot's key once: the schedule's, and then those that are only on the plan.
pub fn Lots.keys(self) -> List<LabelKey> {
  claim every key: LabelKey { result.has(key) == (@plan.has(key) or @schedule.has(key)) }
  claim result.all_distinct(key => key)

  @schedule.keys() + @plan.keys().filter(key => not @schedule.has(key))
}

pub fn Lots.merge(edit self, bundle: Bundle, upload: Int) {
  // A lot that isn't named keeps its values and their source.
  claim every key: LabelKey {
    if not bundle.names(key) {
      @plan.get(key) == (old @plan).get(key) and @schedule.get(key) == (old @schedule).get(key)
    }
  }

  claim is_merge(self, old self, bundle, upload)

  merge_side(edit @plan, bundle.plan, bundle.withdrawn, upload)
  merge_side(edit @schedule, bundle.schedule, bundle.withdrawn, upload)
}

pub spec fn is_merge(after: Lots, before: Lots, bundle: Bundle, upload: Int) -> Bool {
  is_side_merge(after.plan, before.plan, bundle.plan, bundle.withdrawn, upload)
    and is_side_merge(after.schedule, before.schedule, bundle.schedule, bundle.withdrawn, upload)
}

// A label that was sent has just what was sent, and is credited to this upload. Any other is gone
// if it was withdrawn, and is otherwise as it was.
pub spec fn is_side_merge<T: Equal>(
  after: Map<LabelKey, Supplied<T>>,
  before: Map<LabelKey, Supplied<T>>,
  sent: Map<LabelKey, List<T>>,
  withdrawn: Set<LabelKey>,
  upload: Int,
) -> Bool {
  every key: LabelKey {
    if sent.get(key) is some(entries) {
      after.get(key) is some(now) and now.entries == entries and now.upload == upload
    } else if withdrawn.has(key) {
      not after.has(key)
    } else {
      after.get(key) == before.get(key)
    }
  }
}

fn merge_side<T: Copy + Owned + Equal>(
  edit side: Map<LabelKey, Supplied<T>>,
  sent: Map<LabelKey, List<T>>,
  withdrawn: Set<LabelKey>,
  upload: Int,
) {
  claim is_side_merge(side, old side, sent, withdrawn, upload)

  side.retain((key, _) => not withdrawn.has(key))
  for key, entries in sent { side[key] = Supplied { upload, entries } }
}
