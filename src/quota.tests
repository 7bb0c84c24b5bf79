import bytes
import ./lodgements { Lodgement }
import ./lots { PlanEntry, ScheduleEntry }

type LotCount = Int where 0 <= it <= 300
type Padding = Int where 0 <= it <= 90
type OwnerSize = Int where 1 <= it <= 1_000

// One upload's lots are numbered from `first`, so that it may add lots or correct them.
data Shape {
  first: LotCount,
  drawn: LotCount,
  scheduled: LotCount,
  withdrawn: LotCount,
  owner_size: OwnerSize,
}

type Shapes = List<Shape> where 1 <= it.size <= 4

// The rule in `State.rules` goes by `cost`, so it would still hold if that were too low.
test "uploads cost at least the memory that they and their lodgement take" (
  shapes: Shapes,
  padding: Padding,
) {
  var lodgement = Lodgement {
    surveyor_name: "ann",
    parcel: "x".repeat(200),
    parent_area: 1,
    lodged_at: Moment.epoch(),
  }

  var charged = 0, in_uploads = 0
  for shape in shapes {
    written = List.filled_by(300, at => "{"x".repeat(padding)}{shape.first + at}")
    owner = "x".repeat(shape.owner_size)
    plan = written[..shape.drawn].map(label => PlanEntry { label, area: 1 })
    schedule = written[..shape.scheduled].map(label => ScheduleEntry { label, area: 1, owner })
    unnamed = lodgement.lots.keys().filter(key => not written.has(key))
    bundle = Bundle.of(plan, schedule, unnamed.first_items(shape.withdrawn))

    lodgement = lodgement.with_upload(bundle)
    charged += cost(bundle)
    in_uploads += memory_of(bundle)
    expect charged >= in_uploads + memory_of(lodgement)
  }
}

fn memory_of<T: Owned>(value: T) -> Int { bytes.memory_size(value) else panic("it's plain data") }
