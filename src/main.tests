// These tests run the real server on a simulated network, disk and clock.
import multipart { Part }
import random
import tasks
import server/access_test { Customer }
import server/request_search
import server/scenarios { TestClient, anonymous, power_loss, start }
import server/two_worlds
import ./testing/clients {
  approve, clear, four_lot_plan, keyed, lodge, lodge_files, lodge_two_lots, log_in, new_examiner,
  plan_part, raise, refusal, resubmit, schedule_part, schedule_text, send_form, sign_up,
}
import ./testing/servers { with_quota, with_server }

test "a lodgement shows each lot on both documents, to its surveyor alone" with scenarios {
  with_server(() => {
    (ann, bo) = (sign_up("ann"), sign_up("bo"))
    id = lodge_two_lots(ann).text_at("id")
    shown = ann.get("/lodgements/{id}")
    expect shown.text_at("surveyor") == "ann" and shown.text_at("parcel") == "CT 12/345 of ann"
    expect shown.text_at("status") == "accepted" and shown.int_at("lots.size") == 2
    expect shown.json_at("lots.1.plan") == `[{"label":"Lot 2","area_dm2":200,"upload":1}]`
    expect shown.json_at("lots.1.schedule")
      == `[{"label":"LOT 2","area_dm2":200,"owner":"Jon","upload":1}]`

    expect bo.get("/lodgements/{id}").status() == 404
    expect bo.get("/lodgements").int_at("lodgements.size") == 0
  })
}

test "a surveyor's lodgements are listed in pages, newest first" with scenarios {
  with_server(() => {
    ann = sign_up("ann")
    older = lodge_two_lots(ann).text_at("id")
    newer = lodge(ann, ["1|300"], ["2,300,Iris"]).text_at("id")
    first = ann.get("/lodgements?limit=1")
    expect first.text_at("lodgements.0.id") == newer
    expect first.text_at("lodgements.0.status") == "needs_correction"

    second = ann.get("/lodgements?limit=1&from={first.text_at("next")}")
    expect second.text_at("lodgements.0.id") == older and second.json_at("next") == "null"
  })
}

test "an examiner sees every lodgement until they're dismissed, and changes none" with scenarios {
  with_server(() => {
    id = lodge_two_lots(sign_up("ann")).text_at("id")
    _ = lodge_two_lots(sign_up("bo"))
    eve = new_examiner("eve")
    expect eve.get("/lodgements").int_at("lodgements.size") == 2
    expect eve.get("/lodgements/{id}").text_at("surveyor") == "ann"
    expect resubmit(eve, id, schedule: ["Lot 1,100,Eve"]).status() == 403
    expect lodge_two_lots(eve).status() == 403

    expect log_in("registrar").delete("/examiners/eve").status() == 204
    expect eve.get("/lodgements/{id}").status() == 404
    expect eve.get("/lodgements").int_at("lodgements.size") == 0
  })
}

test "only the registrar appoints examiners" with scenarios {
  with_server(() => {
    (ann, eve, registrar) = (sign_up("ann"), new_examiner("eve"), log_in("registrar"))
    expect ann.put("/examiners/ann", "").status() == 403
    expect eve.put("/examiners/ann", "").status() == 403
    expect registrar.put("/examiners/nobody", "").status() == 404
    expect registrar.delete("/examiners/registrar").status() == 403
  })
}

test "an examiner downloads the merged schedule, but only while it's accepted" with scenarios {
  with_server(() => {
    (ann, eve) = (sign_up("ann"), new_examiner("eve"))
    id = lodge_two_lots(ann).text_at("id")
    path = "/lodgements/{id}/schedule.csv"
    _ = resubmit(ann, id, ["Lot 2|150", "3-4|50"])
    expect refusal(eve.get(path)) == "409 needs_correction"

    _ = resubmit(ann, id, schedule: ["3-4,50,=1+1", `lot 2,150,"Smith, Zoë"`])
    download = eve.get(path)
    expect download.header("content-type") == "text/csv; charset=utf-8"
    expect download.body.lines() == [
      "label,area_dm2,owner,plan_upload,schedule_upload",
      "Lot 1,100,Iris,1,1",
      `Lot 2,150,"Smith, Zoë",2,3`,
      `"'3-4","50","'=1+1","2","3"`,
    ]
    expect ann.get(path).body == download.body and sign_up("bo").get(path).status() == 404
  })
}

test "a late retry neither lodges twice nor undoes a later correction" with scenarios {
  with_server(() => {
    ann = sign_up("ann")
    (first, second) = (keyed(ann, "1"), keyed(ann, "2"))
    id = lodge_two_lots(first).text_at("id")
    expect resubmit(second, id, schedule: ["Lot 1,100,Kai"]).status() == 201
    _ = resubmit(ann, id, schedule: ["Lot 1,100,Lee"])

    retry = resubmit(second, id, schedule: ["Lot 1,100,Kai"])
    expect retry.status() == 200 and retry.int_at("upload") == 2
    expect lodge_two_lots(first).text_at("id") == id
    expect refusal(resubmit(second, id, schedule: ["Lot 1,100,Max"])) == "409 key_reused"
    expect ann.get("/lodgements/{id}").text_at("lots.0.schedule.0.owner") == "Lee"
    expect ann.get("/lodgements").int_at("lodgements.size") == 1

    // A key is only its sender's.
    expect lodge_two_lots(keyed(sign_up("bo"), "1")).status() == 201
  })
}

test "a retry that sends the schedule before the plan gets its receipt" with scenarios {
  with_server(() => {
    ann = sign_up("ann")
    uploads = "/lodgements/{lodge_two_lots(ann).text_at("id")}/uploads"
    sender = keyed(ann, "1")
    plan = plan_part("LOT|Lot 1|100|M1")
    schedule = schedule_part("label,area_dm2,owner\nLot 1,100,Kai")
    expect send_form(sender, uploads, [plan, schedule]).status() == 201
    expect send_form(sender, uploads, [schedule, plan]).status() == 200
  })
}

test "a retry is known by what it sends, in any order" (seed: u64, is_first: Bool) with scenarios {
  with_server(() => {
    ann = sign_up("ann")
    id = lodge_two_lots(ann).text_at("id")
    path = if is_first { copy "/lodgements" } else { "/lodgements/{id}/uploads" }
    var parts: List<Part> = if is_first {
      [:field("parcel", "CT 1"), :field("parent_area_dm2", "300")]
    } else {
      [:field("withdraw", "Lot 1"), :field("withdraw", "Lot 2")]
    }

    parts += [plan_part("LOT|3|300|M1"), schedule_part("label,area_dm2,owner\n3,300,Kai")]
    sender = keyed(ann, "1")
    var rng = random.new(seed)
    rng.shuffle(edit parts)
    first = send_form(sender, path, parts)
    rng.shuffle(edit parts)
    retry = send_form(sender, path, parts)
    expect first.status() == 201 and retry.status() == 200 and retry.body == first.body
  })
}

test "a used key is refused for another lodgement, or with other fields" with scenarios {
  with_server(() => {
    ann = sign_up("ann")
    (id, other_id) = (lodge_two_lots(ann).text_at("id"), lodge_two_lots(ann).text_at("id"))
    sender = keyed(ann, "1")
    expect resubmit(sender, id, withdraw: ["Lot 1"]).status() == 201
    expect refusal(resubmit(sender, other_id, withdraw: ["Lot 1"])) == "409 key_reused"
    expect refusal(resubmit(sender, id, withdraw: ["Lot 2"])) == "409 key_reused"
    expect resubmit(sender, id, withdraw: ["Lot 1"]).status() == 200
  })
}

test "an upload that's sent twice at once under one key is merged once" with scenarios {
  with_server(() => {
    ann = keyed(sign_up("ann"), "1")
    receipts = simulate(only: [], () => tasks.map_index(2, _ => lodge_two_lots(ann)))
    expect receipts.map(receipt => receipt.status()).sorted() == [200, 201]
    expect receipts[0].body == receipts[1].body
  })
}

test "an upload past its surveyor's quota is refused whole" with scenarios {
  with_quota(mib: 1, () => {
    ann = sign_up("ann")
    id = lodge_two_lots(ann).text_at("id")
    uploads = "/lodgements/{id}/uploads"
    padded = "LOT|Lot 1|100|M1\n#{"-".repeat(600_000)}"

    // A refused upload's files aren't kept, so they don't count.
    expect send_form(ann, uploads, [plan_part(padded), :field("withdraw", "Lot 9")]).status() == 422
    expect send_form(ann, uploads, [plan_part(padded)]).status() == 201
    expect refusal(send_form(ann, uploads, [plan_part(padded)])) == "403 over_quota"
    expect ann.get("/lodgements/{id}").int_at("last_upload") == 2
    expect lodge_two_lots(sign_up("bo")).status() == 201
  })
}

// These files come to 140 kB, and their lots take over 3 MB of memory.
test "small files of many lots can't take more memory than the quota" with scenarios {
  with_quota(mib: 1, () => {
    ann = sign_up("ann")
    plan = List.filled_by(5_000, lot => "{lot}|1")
    schedule = List.filled_by(5_000, lot => "{lot},1,A")
    refused = lodge(ann, plan.map(it => it[..]), schedule.map(it => it[..]))
    expect refusal(refused) == "403 over_quota"
    expect ann.get("/lodgements").int_at("lodgements.size") == 0
    expect lodge_two_lots(ann).status() == 201
  })
}

// Resubmits lots that cost over 400 kB until they're refused, and returns the last upload's number.
fn use_up_quota(client: TestClient, id: Str) -> Int {
  rows = List.filled(120, "Lot 1,100,{"x".repeat(1_000)}")
  for upload in 2..10 {
    sender = keyed(client, "{upload}")
    reply = resubmit(sender, id, schedule: rows.map(it => it[..]))
    if reply.status() != 201 {
      expect refusal(reply) == "403 over_quota"
      return upload - 1
    }

    // A retry costs nothing, even when there's no room for another such upload.
    expect resubmit(sender, id, schedule: rows.map(it => it[..])).status() == 200
  }

  panic("the quota wasn't reached")
}

test "resubmitted lots add up toward the quota, which is each surveyor's own and outlasts a restart"
    with scenarios {
  with_quota(mib: 1, () => {
    (ann, bo) = (sign_up("ann"), sign_up("bo"))
    (id, other_id) = (lodge_two_lots(ann).text_at("id"), lodge_two_lots(bo).text_at("id"))
    expect use_up_quota(ann, id) == 3 and use_up_quota(bo, other_id) == 3

    power_loss()
    start([])
    rows = List.filled(120, "Lot 2,200,{"x".repeat(1_000)}")
    expect refusal(resubmit(ann, id, schedule: rows.map(it => it[..]))) == "403 over_quota"
    expect ann.get("/lodgements/{id}").int_at("last_upload") == 3
  })
}

// The surveyor has room left for one small upload, and for less than these requisitions' text.
test "requisitions cost a surveyor no quota, and an upload that's past it answers none"
    with scenarios {
  with_quota(mib: 1, () => {
    (ann, eve) = (sign_up("ann"), new_examiner("eve"))
    id = lodge_two_lots(ann).text_at("id")
    rows = List.filled(301, "Lot 1,100,{"x".repeat(1_000)}")
    expect resubmit(ann, id, schedule: rows.map(it => it[..])).status() == 201
    for _ in 0..12 {
      expect raise(eve, id, text: "x".repeat(1_000)).status() == 201
    }

    first_state = "requisitions.0.state"
    expect refusal(resubmit(ann, id, schedule: rows[..2].map(it => it[..]))) == "403 over_quota"
    expect ann.get("/lodgements/{id}/requisitions").text_at(first_state) == "open"
    expect resubmit(ann, id, schedule: ["Lot 1,100,Iris"]).status() == 201
    expect ann.get("/lodgements/{id}/requisitions").text_at(first_state) == "answered"
  })
}

test "two uploads at once can't share the last of a quota" with scenarios {
  with_quota(mib: 1, () => {
    ann = sign_up("ann")
    rows = List.filled(200, "1,1,{"x".repeat(1_000)}")
    replies =
      simulate(only: [], () => tasks.map_index(2, _ => lodge(ann, ["1|1"], rows.map(it => it[..]))))
    expect replies.map(reply => reply.status()).sorted() == [201, 403]
  })
}

// The next two tests find each route by themselves, starting from the requests that are sent here.
fn set_up_surveyor(name: Str) -> Customer {
  (surveyor, spare) = (sign_up(name), log_in(name))
  id = lodge_two_lots(surveyor).text_at("id")
  _ = resubmit(surveyor, id, schedule: ["Lot 2,200,{name}"])
  for path in ["uploads/1/plan", "uploads/2/schedule", "history?lot=Lot+2"] {
    expect surveyor.get("/lodgements/{id}/{path}").status() == 200
  }

  _ = new_examiner("examiner_{name}")
  registrar = log_in("registrar")
  expect raise(registrar, id, "Lot 1", "Ask {name}.").status() == 201
  expect clear(registrar, id, 1).status() == 200

  // These leave a parcel that's taken, and one that can still be approved.
  rows = schedule_text(List.filled_by(4, at => "Lot {at + 1},25,{name}").map(it => it[..]))
  ids = ["A", "A", "B"].map(
    parcel => lodge_files(surveyor, "{parcel} of {name}", 100, four_lot_plan, rows).text_at("id")
  )
  expect approve(registrar, ids[0], 1).status() == 201
  Customer {
    people: [surveyor],
    staff: [registrar],
    staff_only: [
      "/examiners/*",
      "POST /lodgements/:id/requisitions/*",
      "POST /lodgements/:id/approval",
    ],
    leavers: [(spare, spare.new_request("POST", "/logout", ""))],
  }
}

test "each route keeps surveyors apart" with scenarios {
  set_time_limit(5m)
  access_test.run(with_server, set_up_surveyor)
}

test "no sequence of requests breaks a rule" (seed: request_search.Seed) with scenarios {
  request_search.run(with_server, seed, set_up_surveyor)
}

// Bo has lodgements on both sides of Ann's, so that hers would fall between two of his pages.
test "Bo can't tell that Ann has lodged" with scenarios {
  set_time_limit(5m)
  two_worlds.run(with_server, worlds => {
    (ann, bo, registrar) = (sign_up("ann"), sign_up("bo"), log_in("registrar"))
    own = lodge_two_lots(bo).text_at("id")
    hidden = worlds
      .secretly(owner: ann, outsiders: [bo, anonymous()], () => {
        receipt = lodge_two_lots(keyed(ann, "1"))
        expect raise(registrar, receipt.text_at("id"), "Lot 1").status() == 201
        receipt
      })
      .text_at("id")
    _ = lodge_two_lots(keyed(bo, "1"))
    for id in [own, hidden] {
      _ = resubmit(bo, id, schedule: ["Lot 1,100,Kai"])
      _ = resubmit(bo, id, schedule: ["Lot 1,many,Kai"])
      _ = resubmit(bo, id, withdraw: ["Lot 9"])
      _ = resubmit(bo, id, withdraw: [" "])
      for client in [bo, anonymous()] {
        _ = raise(client, id, "Lot 1")
        _ = clear(client, id, 1)
        _ = approve(client, id, 1)
      }
    }

    for client in [bo, anonymous()] {
      _ = client.put("/examiners/ann", "")
      _ = client.delete("/examiners/ann")
    }

    next = bo.get("/lodgements?limit=1").text_at("next")
    worlds.also_get(["/lodgements?limit=1&from={next}", "/lodgements?limit=2"])
    for stage in ["with_surveyor", "with_examiner", "approved"] {
      worlds.also_get(["/lodgements?stage={stage}", "/lodgements?stage={stage}&limit=1"])
    }
  })
}
