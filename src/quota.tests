// What an upload costs, and what happens at the quotas on files and on memory.
import bytes
import tasks
import server/scenarios { TestClient, power_loss, start }
import ./lodgements { Lodgement }
import ./lots { PlanEntry, ScheduleEntry }
import ./testing/clients {
  keyed, lodge, lodge_two_lots, new_examiner, plan_part, raise, refusal, resubmit, send_form,
  sign_up,
}
import ./testing/servers { with_quota }

type LotCount = Int where 0 <= it <= 300
type Padding = Int where 0 <= it <= 90
type OwnerSize = Int where 1 <= it <= 1_000

// One upload's lots are numbered from `first`, so that it may add lots or correct them.
data Shape {
  first: LotCount,
  drawn: LotCount,
  scheduled: LotCount,
  withdrawn: LotCount,
  owner_size: OwnerSize,
}

type Shapes = List<Shape> where 1 <= it.size <= 4

// The rule in `State.rules` goes by `cost`, so it would still hold if that were too low.
test "uploads cost at least the memory that they and their lodgement take" (
  shapes: Shapes,
  padding: Padding,
) {
  var lodgement = Lodgement {
    surveyor_name: "ann",
    parcel: "x".repeat(200),
    parent_area: 1,
    lodged_at: Moment.epoch(),
  }

  var charged = 0, in_uploads = 0
  for shape in shapes {
    written = List.filled_by(300, at => "{"x".repeat(padding)}{shape.first + at}")
    owner = "x".repeat(shape.owner_size)
    plan = written[..shape.drawn].map(label => PlanEntry { label, area: 1 })
    schedule = written[..shape.scheduled].map(label => ScheduleEntry { label, area: 1, owner })
    unnamed = lodgement.lots.keys().filter(key => not written.has(key))
    bundle = Bundle.of(plan, schedule, unnamed.first_items(shape.withdrawn))

    lodgement = lodgement.with_upload(bundle)
    charged += cost(bundle)
    in_uploads += memory_of(bundle)
    expect charged >= in_uploads + memory_of(lodgement)
  }
}

fn memory_of<T: Owned>(value: T) -> Int { bytes.memory_size(value) else panic("it's plain data") }

test "an upload past its surveyor's quota is refused whole" with scenarios {
  with_quota(mib: 1, () => {
    ann = sign_up("ann")
    id = lodge_two_lots(ann).text_at("id")
    uploads = "/lodgements/{id}/uploads"
    padded = "LOT|Lot 1|100|M1\n#{"-".repeat(600_000)}"

    // A refused upload's files aren't kept, so they don't count.
    expect send_form(ann, uploads, [plan_part(padded), :field("withdraw", "Lot 9")]).status() == 422
    expect send_form(ann, uploads, [plan_part(padded)]).status() == 201
    expect refusal(send_form(ann, uploads, [plan_part(padded)])) == "403 over_quota"
    expect ann.get("/lodgements/{id}").int_at("last_upload") == 2
    expect lodge_two_lots(sign_up("bo")).status() == 201
  })
}

// These files come to 140 kB, and their lots take over 3 MB of memory.
test "small files of many lots can't take more memory than the quota" with scenarios {
  with_quota(mib: 1, () => {
    ann = sign_up("ann")
    plan = List.filled_by(5_000, lot => "{lot}|1")
    schedule = List.filled_by(5_000, lot => "{lot},1,A")
    refused = lodge(ann, plan.map(it => it[..]), schedule.map(it => it[..]))
    expect refusal(refused) == "403 over_quota"
    expect ann.get("/lodgements").int_at("lodgements.size") == 0
    expect lodge_two_lots(ann).status() == 201
  })
}

// Resubmits lots that cost over 400 kB until they're refused, and returns the last upload's number.
fn use_up_quota(client: TestClient, id: Str) -> Int {
  rows = List.filled(120, "Lot 1,100,{"x".repeat(1_000)}")
  for upload in 2..10 {
    sender = keyed(client, "{upload}")
    reply = resubmit(sender, id, schedule: rows.map(it => it[..]))
    if reply.status() != 201 {
      expect refusal(reply) == "403 over_quota"
      return upload - 1
    }

    // A retry costs nothing, even when there's no room for another such upload.
    expect resubmit(sender, id, schedule: rows.map(it => it[..])).status() == 200
  }

  panic("the quota wasn't reached")
}

test "resubmitted lots add up toward the quota, which is each surveyor's own and outlasts a restart"
    with scenarios {
  with_quota(mib: 1, () => {
    (ann, bo) = (sign_up("ann"), sign_up("bo"))
    (id, other_id) = (lodge_two_lots(ann).text_at("id"), lodge_two_lots(bo).text_at("id"))
    expect use_up_quota(ann, id) == 3 and use_up_quota(bo, other_id) == 3

    power_loss()
    start([])
    rows = List.filled(120, "Lot 2,200,{"x".repeat(1_000)}")
    expect refusal(resubmit(ann, id, schedule: rows.map(it => it[..]))) == "403 over_quota"
    expect ann.get("/lodgements/{id}").int_at("last_upload") == 3
  })
}

// The surveyor has room left for one small upload, and for less than these requisitions' text.
test "requisitions cost a surveyor no quota, and an upload that's past it answers none"
    with scenarios {
  with_quota(mib: 1, () => {
    (ann, eve) = (sign_up("ann"), new_examiner("eve"))
    id = lodge_two_lots(ann).text_at("id")
    rows = List.filled(301, "Lot 1,100,{"x".repeat(1_000)}")
    expect resubmit(ann, id, schedule: rows.map(it => it[..])).status() == 201
    for _ in 0..12 {
      expect raise(eve, id, text: "x".repeat(1_000)).status() == 201
    }

    first_state = "requisitions.0.state"
    expect refusal(resubmit(ann, id, schedule: rows[..2].map(it => it[..]))) == "403 over_quota"
    expect ann.get("/lodgements/{id}/requisitions").text_at(first_state) == "open"
    expect resubmit(ann, id, schedule: ["Lot 1,100,Iris"]).status() == 201
    expect ann.get("/lodgements/{id}/requisitions").text_at(first_state) == "answered"
  })
}

test "two uploads at once can't share the last of a quota" with scenarios {
  with_quota(mib: 1, () => {
    ann = sign_up("ann")
    rows = List.filled(200, "1,1,{"x".repeat(1_000)}")
    replies =
      simulate(only: [], () => tasks.map_index(2, _ => lodge(ann, ["1|1"], rows.map(it => it[..]))))
    expect replies.map(reply => reply.status()).sorted() == [201, 403]
  })
}
