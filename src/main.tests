// These tests run the real server on a simulated network, disk and clock.
import codec
import multipart { Part }
import random
import sha256
import tasks
import server/access_test { Customer }
import server/request_search
import server/scenarios { TestClient, anonymous, power_loss, start }
import server/two_worlds
import ./testing/clients {
  approve, clear, disagreements, four_lot_plan, keyed, lodge, lodge_files, lodge_two_lots, log_in,
  new_examiner, pages, plan_part, plan_text, raise, refusal, resubmit, schedule_part, schedule_text,
  send_form, sign_up,
}
import ./testing/merge_model { Line, Model, Steps, replace_lines }
import ./testing/servers { with_quota, with_server }

test "a bundle that agrees is accepted" with scenarios {
  with_server(() => {
    receipt = lodge_two_lots(sign_up("ann"))
    expect receipt.status() == 201 and receipt.int_at("upload") == 1
    expect receipt.text_at("status") == "accepted" and disagreements(receipt) == []
    expect lodge_two_lots(anonymous()).status() == 401
  })
}

test "a bundle that disagrees is kept, and its receipt has every disagreement" with scenarios {
  with_server(() => {
    receipt =
      lodge(sign_up("ann"), ["Lot 1|100", "Lot 2|200"], ["lot 1,101,Iris", "Lot 22,200,Jon"])
    expect receipt.status() == 201 and receipt.text_at("status") == "needs_correction"
    expect disagreements(receipt) == [
      "Lot 1: areas_differ",
      "Lot 22: not_on_plan",
      "Lot 2: not_scheduled",
      "null: schedule_total",
    ]
    expect receipt.json_at("disagreements.0.plan_areas_dm2") == "[100]"
    expect receipt.json_at("disagreements.0.schedule_areas_dm2") == "[101]"
    expect receipt.text_at("disagreements.3.message")
      == "The schedule's lots add up to 301 dm², and the parent parcel is 300 dm²."
  })
}

test "a lodgement shows each lot on both documents, to its surveyor alone" with scenarios {
  with_server(() => {
    (ann, bo) = (sign_up("ann"), sign_up("bo"))
    id = lodge_two_lots(ann).text_at("id")
    shown = ann.get("/lodgements/{id}")
    expect shown.text_at("surveyor") == "ann" and shown.text_at("parcel") == "CT 12/345 of ann"
    expect shown.text_at("status") == "accepted" and shown.int_at("lots.size") == 2
    expect shown.json_at("lots.1.plan") == `[{"label":"Lot 2","area_dm2":200,"upload":1}]`
    expect shown.json_at("lots.1.schedule")
      == `[{"label":"LOT 2","area_dm2":200,"owner":"Jon","upload":1}]`

    expect bo.get("/lodgements/{id}").status() == 404
    expect bo.get("/lodgements").int_at("lodgements.size") == 0
  })
}

test "a surveyor's lodgements are listed in pages, newest first" with scenarios {
  with_server(() => {
    ann = sign_up("ann")
    older = lodge_two_lots(ann).text_at("id")
    newer = lodge(ann, ["1|300"], ["2,300,Iris"]).text_at("id")
    first = ann.get("/lodgements?limit=1")
    expect first.text_at("lodgements.0.id") == newer
    expect first.text_at("lodgements.0.status") == "needs_correction"

    second = ann.get("/lodgements?limit=1&from={first.text_at("next")}")
    expect second.text_at("lodgements.0.id") == older and second.json_at("next") == "null"
  })
}

test "a resubmission changes the lots that it names, and no others" with scenarios {
  with_server(() => {
    ann = sign_up("ann")
    id = lodge_two_lots(ann).text_at("id")
    before = ann.get("/lodgements/{id}")
    receipt = resubmit(ann, id, ["lot 2|150", "Lot 3|50"], ["Lot 3,50,Kai", "Lot 2,150,Jon"])
    expect receipt.int_at("upload") == 2 and receipt.text_at("status") == "accepted"
    expect resubmit(ann, id, schedule: ["LOT 3,50,Lee"]).text_at("status") == "accepted"

    after = ann.get("/lodgements/{id}")
    expect after.json_at("lots.0") == before.json_at("lots.0") and after.int_at("lots.size") == 3
    expect after.json_at("lots.2.plan") == `[{"label":"Lot 3","area_dm2":50,"upload":2}]`
    expect after.json_at("lots.2.schedule")
      == `[{"label":"LOT 3","area_dm2":50,"owner":"Lee","upload":3}]`
  })
}

test "a resubmission is checked against the lots that it leaves alone" with scenarios {
  with_server(() => {
    ann = sign_up("ann")
    id = lodge_two_lots(ann).text_at("id")
    receipt = resubmit(ann, id, ["Lot 2|190"], ["Lot 2,190,Jon"])
    expect receipt.text_at("status") == "needs_correction"
    expect disagreements(receipt) == ["null: plan_total", "null: schedule_total"]
    expect disagreements(resubmit(ann, id, ["Lot 1|110"]))
      == ["Lot 1: areas_differ", "null: schedule_total"]
    expect resubmit(ann, id, schedule: ["Lot 1,110,Iris"]).text_at("status") == "accepted"
  })
}

test "a mistyped label is mended by withdrawing it" with scenarios {
  with_server(() => {
    ann = sign_up("ann")
    id = lodge(ann, ["1|100", "2|200"], ["1,100,Iris", "22,200,Jon"]).text_at("id")
    expect disagreements(resubmit(ann, id, schedule: ["2,200,Jon"]))
      == ["22: not_on_plan", "null: schedule_total"]
    expect resubmit(ann, id, withdraw: [" 22", ""]).text_at("status") == "accepted"
  })
}

test "a refused resubmission changes nothing" with scenarios {
  with_server(() => {
    ann = sign_up("ann")
    id = lodge_two_lots(ann).text_at("id")
    before = ann.get("/lodgements/{id}").body
    expect resubmit(sign_up("bo"), id, schedule: ["Lot 1,100,Bo"]).status() == 404
    expect resubmit(ann, "unknown", schedule: ["Lot 1,100,Bo"]).status() == 404
    expect resubmit(ann, id, withdraw: [" "]).status() == 400
    expect resubmit(ann, id, ["Lot 1|99"], ["Lot 1,many,Iris"]).status() == 422
    expect resubmit(ann, id, ["Lot 1|99"], withdraw: ["LOT 1"]).status() == 422
    expect resubmit(ann, id, ["Lot 1|99"], withdraw: ["Lot 9"]).text_at("problems.0.message")
      == `The lodgement has no lot "lot 9".`

    resized = [Part.field("parent_area_dm2", "100"), Part.field("withdraw", "Lot 2")]
    expect send_form(ann, "/lodgements/{id}/uploads", resized).text_at("field") == "parent_area_dm2"
    expect ann.get("/lodgements/{id}").body == before
  })
}

test "two resubmissions at once both take effect" with scenarios {
  with_server(() => {
    ann = sign_up("ann")
    id = lodge_two_lots(ann).text_at("id")
    rows = ["Lot 1,100,Kai", "Lot 2,200,Lee"]
    receipts =
      simulate(only: [], () => tasks.map_index(2, at => resubmit(ann, id, schedule: [rows[at]])))
    shown = ann.get("/lodgements/{id}")
    expect receipts.map(receipt => receipt.int_at("upload")).sorted() == [2, 3]
    for at, owner in ["Kai", "Lee"] {
      expect shown.text_at("lots.{at}.schedule.0.owner") == owner
      expect shown.int_at("lots.{at}.schedule.0.upload") == receipts[at].int_at("upload")
    }
  })
}

test "an examiner sees every lodgement until they're dismissed, and changes none" with scenarios {
  with_server(() => {
    id = lodge_two_lots(sign_up("ann")).text_at("id")
    _ = lodge_two_lots(sign_up("bo"))
    eve = new_examiner("eve")
    expect eve.get("/lodgements").int_at("lodgements.size") == 2
    expect eve.get("/lodgements/{id}").text_at("surveyor") == "ann"
    expect resubmit(eve, id, schedule: ["Lot 1,100,Eve"]).status() == 403
    expect lodge_two_lots(eve).status() == 403

    expect log_in("registrar").delete("/examiners/eve").status() == 204
    expect eve.get("/lodgements/{id}").status() == 404
    expect eve.get("/lodgements").int_at("lodgements.size") == 0
  })
}

test "only the registrar appoints examiners" with scenarios {
  with_server(() => {
    (ann, eve, registrar) = (sign_up("ann"), new_examiner("eve"), log_in("registrar"))
    expect ann.put("/examiners/ann", "").status() == 403
    expect eve.put("/examiners/ann", "").status() == 403
    expect registrar.put("/examiners/nobody", "").status() == 404
    expect registrar.delete("/examiners/registrar").status() == 403
  })
}

test "an examiner downloads the merged schedule, but only while it's accepted" with scenarios {
  with_server(() => {
    (ann, eve) = (sign_up("ann"), new_examiner("eve"))
    id = lodge_two_lots(ann).text_at("id")
    path = "/lodgements/{id}/schedule.csv"
    _ = resubmit(ann, id, ["Lot 2|150", "3-4|50"])
    expect refusal(eve.get(path)) == "409 needs_correction"

    _ = resubmit(ann, id, schedule: ["3-4,50,=1+1", `lot 2,150,"Smith, Zoë"`])
    download = eve.get(path)
    expect download.header("content-type") == "text/csv; charset=utf-8"
    expect download.body.lines() == [
      "label,area_dm2,owner,plan_upload,schedule_upload",
      "Lot 1,100,Iris,1,1",
      `Lot 2,150,"Smith, Zoë",2,3`,
      `"'3-4","50","'=1+1","2","3"`,
    ]
    expect ann.get(path).body == download.body and sign_up("bo").get(path).status() == 404
  })
}

test "an examiner fetches any original as it was sent, even once it's superseded" with scenarios {
  with_server(() => {
    (ann, bo, eve) = (sign_up("ann"), sign_up("bo"), new_examiner("eve"))
    id = lodge_two_lots(ann).text_at("id")
    uploads = "/lodgements/{id}/uploads"
    plan = "\u{feff}# Revised\r\nLOT | lot  1 | 0100 | M1 M7 M3\r\nLOT|Lot 2|200|M3 M7 M9"
    schedule = "owner,label,area_dm2\r\nZoë,Lot 1,100"
    _ = send_form(ann, uploads, [schedule_part(schedule), plan_part(plan)])
    _ = resubmit(ann, id, withdraw: ["Lot 1", "Lot 2"])

    expect eve.get("{uploads}/1/plan").body == plan_text(["Lot 1|100", "Lot 2|200"])
    expect eve.get("{uploads}/2/plan").bytes() == plan.bytes
    expect eve.get("{uploads}/2/schedule").bytes() == schedule.bytes
    for missing in ["3/plan", "4/plan", "0/schedule"] {
      expect eve.get("{uploads}/{missing}").status() == 404
    }

    expect bo.get("{uploads}/1/plan").status() == 404 and bo.get(uploads).status() == 404

    listed = eve.get(uploads)
    expect listed.int_at("uploads.size") == 3
      and listed.text_at("uploads.1.plan.name") == "plan.txt"
    expect listed.int_at("uploads.1.schedule.bytes") == schedule.size
    expect listed.text_at("uploads.1.plan.sha256") == codec.hex(sha256.sha256(plan))
    expect listed.json_at("uploads.2.withdrawn") == `["lot 1","lot 2"]`
  })
}

test "a lot's history has each upload that named it, and what that said" with scenarios {
  with_server(() => {
    ann = sign_up("ann")
    id = lodge_two_lots(ann).text_at("id")
    _ = resubmit(ann, id, schedule: ["Lot 1,100,Kai"])
    _ = resubmit(ann, id, schedule: ["Lot 2,200,Lee"])
    _ = resubmit(ann, id, withdraw: ["Lot 2"])

    past = ann.get("/lodgements/{id}/history?lot=LOT++2")
    expect past.int_at("history.size") == 3
    expect past.text_at("history.0.schedule.0.owner") == "Jon"
      and past.int_at("history.0.plan.size") == 1
    expect past.int_at("history.1.upload") == 3 and past.int_at("history.1.plan.size") == 0
    expect past.text_at("history.1.schedule.0.owner") == "Lee"
    expect past.int_at("history.2.upload") == 4 and past.json_at("history.2.is_withdrawn") == "true"
    expect ann.get("/lodgements/{id}/history?lot=Lot+9").int_at("history.size") == 0
  })
}

test "a lodgement's uploads, and a lot's history, come in pages" with scenarios {
  with_server(() => {
    ann = sign_up("ann")
    id = lodge_two_lots(ann).text_at("id")
    _ = resubmit(ann, id, schedule: ["Lot 1,100,Kai"])
    _ = resubmit(ann, id, schedule: ["Lot 2,200,Lee"])
    _ = lodge_two_lots(ann)

    expect pages(ann, "/lodgements/{id}/uploads?limit=1", "uploads", "upload")
      == [["1"], ["2"], ["3"]]
    expect pages(ann, "/lodgements/{id}/history?lot=Lot+2&limit=1", "history", "upload")
      == [["1"], ["3"]]
  })
}

test "a late retry neither lodges twice nor undoes a later correction" with scenarios {
  with_server(() => {
    ann = sign_up("ann")
    (first, second) = (keyed(ann, "1"), keyed(ann, "2"))
    id = lodge_two_lots(first).text_at("id")
    expect resubmit(second, id, schedule: ["Lot 1,100,Kai"]).status() == 201
    _ = resubmit(ann, id, schedule: ["Lot 1,100,Lee"])

    retry = resubmit(second, id, schedule: ["Lot 1,100,Kai"])
    expect retry.status() == 200 and retry.int_at("upload") == 2
    expect lodge_two_lots(first).text_at("id") == id
    expect refusal(resubmit(second, id, schedule: ["Lot 1,100,Max"])) == "409 key_reused"
    expect ann.get("/lodgements/{id}").text_at("lots.0.schedule.0.owner") == "Lee"
    expect ann.get("/lodgements").int_at("lodgements.size") == 1

    // A key is only its sender's.
    expect lodge_two_lots(keyed(sign_up("bo"), "1")).status() == 201
  })
}

test "a retry that sends the schedule before the plan gets its receipt" with scenarios {
  with_server(() => {
    ann = sign_up("ann")
    uploads = "/lodgements/{lodge_two_lots(ann).text_at("id")}/uploads"
    sender = keyed(ann, "1")
    plan = plan_part("LOT|Lot 1|100|M1")
    schedule = schedule_part("label,area_dm2,owner\nLot 1,100,Kai")
    expect send_form(sender, uploads, [plan, schedule]).status() == 201
    expect send_form(sender, uploads, [schedule, plan]).status() == 200
  })
}

test "a retry is known by what it sends, in any order" (seed: u64, is_first: Bool) with scenarios {
  with_server(() => {
    ann = sign_up("ann")
    id = lodge_two_lots(ann).text_at("id")
    path = if is_first { copy "/lodgements" } else { "/lodgements/{id}/uploads" }
    var parts: List<Part> = if is_first {
      [:field("parcel", "CT 1"), :field("parent_area_dm2", "300")]
    } else {
      [:field("withdraw", "Lot 1"), :field("withdraw", "Lot 2")]
    }

    parts += [plan_part("LOT|3|300|M1"), schedule_part("label,area_dm2,owner\n3,300,Kai")]
    sender = keyed(ann, "1")
    var rng = random.new(seed)
    rng.shuffle(edit parts)
    first = send_form(sender, path, parts)
    rng.shuffle(edit parts)
    retry = send_form(sender, path, parts)
    expect first.status() == 201 and retry.status() == 200 and retry.body == first.body
  })
}

test "a used key is refused for another lodgement, or with other fields" with scenarios {
  with_server(() => {
    ann = sign_up("ann")
    (id, other_id) = (lodge_two_lots(ann).text_at("id"), lodge_two_lots(ann).text_at("id"))
    sender = keyed(ann, "1")
    expect resubmit(sender, id, withdraw: ["Lot 1"]).status() == 201
    expect refusal(resubmit(sender, other_id, withdraw: ["Lot 1"])) == "409 key_reused"
    expect refusal(resubmit(sender, id, withdraw: ["Lot 2"])) == "409 key_reused"
    expect resubmit(sender, id, withdraw: ["Lot 1"]).status() == 200
  })
}

test "an upload that's sent twice at once under one key is merged once" with scenarios {
  with_server(() => {
    ann = keyed(sign_up("ann"), "1")
    receipts = simulate(only: [], () => tasks.map_index(2, _ => lodge_two_lots(ann)))
    expect receipts.map(receipt => receipt.status()).sorted() == [200, 201]
    expect receipts[0].body == receipts[1].body
  })
}

test "whatever fails, an upload is kept whole or not at all, and a retry saves it once"
    with scenarios {
  set_time_limit(120s)
  with_server(() => {
    ann = sign_up("ann")
    id = lodge_two_lots(ann).text_at("id")
    sender = keyed(ann, "1")
    (plan, schedule) = (["Lot 2|150", "Lot 3|50"], ["Lot 2,150,Jon", "Lot 3,50,Kai"])
    reply = simulate(() => resubmit(sender, id, plan, schedule))

    shown = ann.get("/lodgements/{id}")
    expect shown.text_at("status") == "accepted"
    expect [(1, 2), (2, 3)].has((shown.int_at("last_upload"), shown.int_at("lots.size")))
    if reply.end is :status(201) { expect shown.int_at("last_upload") == 2 }

    expect resubmit(sender, id, plan, schedule).int_at("upload") == 2
    power_loss()
    start([])
    uploads = "/lodgements/{id}/uploads"
    expect ann.get(uploads).int_at("uploads.size") == 2
    expect ann.get("{uploads}/1/plan").body == plan_text(["Lot 1|100", "Lot 2|200"])
    expect ann.get("{uploads}/2/plan").body == plan_text(plan)
    expect ann.get("{uploads}/2/schedule").body == schedule_text(schedule)
  })
}

test "an upload past its surveyor's quota is refused whole" with scenarios {
  with_quota(mib: 1, () => {
    ann = sign_up("ann")
    id = lodge_two_lots(ann).text_at("id")
    uploads = "/lodgements/{id}/uploads"
    padded = "LOT|Lot 1|100|M1\n#{"-".repeat(600_000)}"

    // A refused upload's files aren't kept, so they don't count.
    expect send_form(ann, uploads, [plan_part(padded), :field("withdraw", "Lot 9")]).status() == 422
    expect send_form(ann, uploads, [plan_part(padded)]).status() == 201
    expect refusal(send_form(ann, uploads, [plan_part(padded)])) == "403 over_quota"
    expect ann.get("/lodgements/{id}").int_at("last_upload") == 2
    expect lodge_two_lots(sign_up("bo")).status() == 201
  })
}

// These files come to 140 kB, and their lots take over 3 MB of memory.
test "small files of many lots can't take more memory than the quota" with scenarios {
  with_quota(mib: 1, () => {
    ann = sign_up("ann")
    plan = List.filled_by(5_000, lot => "{lot}|1")
    schedule = List.filled_by(5_000, lot => "{lot},1,A")
    refused = lodge(ann, plan.map(it => it[..]), schedule.map(it => it[..]))
    expect refusal(refused) == "403 over_quota"
    expect ann.get("/lodgements").int_at("lodgements.size") == 0
    expect lodge_two_lots(ann).status() == 201
  })
}

// Resubmits lots that cost over 400 kB until they're refused, and returns the last upload's number.
fn use_up_quota(client: TestClient, id: Str) -> Int {
  rows = List.filled(120, "Lot 1,100,{"x".repeat(1_000)}")
  for upload in 2..10 {
    sender = keyed(client, "{upload}")
    reply = resubmit(sender, id, schedule: rows.map(it => it[..]))
    if reply.status() != 201 {
      expect refusal(reply) == "403 over_quota"
      return upload - 1
    }

    // A retry costs nothing, even when there's no room for another such upload.
    expect resubmit(sender, id, schedule: rows.map(it => it[..])).status() == 200
  }

  panic("the quota wasn't reached")
}

test "resubmitted lots add up toward the quota, which is each surveyor's own and outlasts a restart"
    with scenarios {
  with_quota(mib: 1, () => {
    (ann, bo) = (sign_up("ann"), sign_up("bo"))
    (id, other_id) = (lodge_two_lots(ann).text_at("id"), lodge_two_lots(bo).text_at("id"))
    expect use_up_quota(ann, id) == 3 and use_up_quota(bo, other_id) == 3

    power_loss()
    start([])
    rows = List.filled(120, "Lot 2,200,{"x".repeat(1_000)}")
    expect refusal(resubmit(ann, id, schedule: rows.map(it => it[..]))) == "403 over_quota"
    expect ann.get("/lodgements/{id}").int_at("last_upload") == 3
  })
}

// The surveyor has room left for one small upload, and for less than these requisitions' text.
test "requisitions cost a surveyor no quota, and an upload that's past it answers none"
    with scenarios {
  with_quota(mib: 1, () => {
    (ann, eve) = (sign_up("ann"), new_examiner("eve"))
    id = lodge_two_lots(ann).text_at("id")
    rows = List.filled(301, "Lot 1,100,{"x".repeat(1_000)}")
    expect resubmit(ann, id, schedule: rows.map(it => it[..])).status() == 201
    for _ in 0..12 {
      expect raise(eve, id, text: "x".repeat(1_000)).status() == 201
    }

    first_state = "requisitions.0.state"
    expect refusal(resubmit(ann, id, schedule: rows[..2].map(it => it[..]))) == "403 over_quota"
    expect ann.get("/lodgements/{id}/requisitions").text_at(first_state) == "open"
    expect resubmit(ann, id, schedule: ["Lot 1,100,Iris"]).status() == 201
    expect ann.get("/lodgements/{id}/requisitions").text_at(first_state) == "answered"
  })
}

test "two uploads at once can't share the last of a quota" with scenarios {
  with_quota(mib: 1, () => {
    ann = sign_up("ann")
    rows = List.filled(200, "1,1,{"x".repeat(1_000)}")
    replies =
      simulate(only: [], () => tasks.map_index(2, _ => lodge(ann, ["1|1"], rows.map(it => it[..]))))
    expect replies.map(reply => reply.status()).sorted() == [201, 403]
  })
}

test "after any resubmissions, the download is the model's" (steps: Steps) with scenarios {
  set_time_limit(120s)
  with_server(() => {
    ann = sign_up("ann")
    id = lodge(ann, ["Lot 1|100", "Lot 2|200"], ["lot 1,100,Owner 1", "lot 2,200,Owner 1"])
      .text_at("id")
    lodged = [(Line { lot: 1, hundreds: 1 }, 1), (Line { lot: 2, hundreds: 2 }, 1)]
    var modeled = Model { plan: lodged, schedule: lodged }, upload = 1
    for step in steps {
      (plan, schedule, withdrawn) = step.parts()
      drawn = plan.map(line => "Lot  {line.lot}|{line.hundreds}00")
      rows = schedule.map(line => "LOT {line.lot} ,{line.hundreds}00,Owner {upload + 1}")
      names = withdrawn.map(lot => "lot {lot}")
      reply =
        resubmit(ann, id, drawn.map(it => it[..]), rows.map(it => it[..]), names.map(it => it[..]))
      if withdrawn.any(
        lot => not (modeled.plan + modeled.schedule).any(((line, _)) => line.lot == lot)
      ) {
        expect reply.status() == 422
        continue
      }

      upload += 1
      replace_lines(edit modeled.plan, plan, withdrawn, upload)
      replace_lines(edit modeled.schedule, schedule, withdrawn, upload)
      download = ann.get("/lodgements/{id}/schedule.csv")
      if modeled.rows() is some(expected) {
        expect reply.text_at("status") == "accepted" and disagreements(reply) == []
        expect download.body.lines()[1..].map(row => copy row).sorted() == expected.sorted()
      } else {
        expect reply.text_at("status") == "needs_correction" and disagreements(reply) != []
        expect download.status() == 409
      }
    }
  })
}

// The next two tests find each route by themselves, starting from the requests that are sent here.
fn set_up_surveyor(name: Str) -> Customer {
  (surveyor, spare) = (sign_up(name), log_in(name))
  id = lodge_two_lots(surveyor).text_at("id")
  _ = resubmit(surveyor, id, schedule: ["Lot 2,200,{name}"])
  for path in ["uploads/1/plan", "uploads/2/schedule", "history?lot=Lot+2"] {
    expect surveyor.get("/lodgements/{id}/{path}").status() == 200
  }

  _ = new_examiner("examiner_{name}")
  registrar = log_in("registrar")
  expect raise(registrar, id, "Lot 1", "Ask {name}.").status() == 201
  expect clear(registrar, id, 1).status() == 200

  // These leave a parcel that's taken, and one that can still be approved.
  rows = schedule_text(List.filled_by(4, at => "Lot {at + 1},25,{name}").map(it => it[..]))
  ids = ["A", "A", "B"].map(
    parcel => lodge_files(surveyor, "{parcel} of {name}", 100, four_lot_plan, rows).text_at("id")
  )
  expect approve(registrar, ids[0], 1).status() == 201
  Customer {
    people: [surveyor],
    staff: [registrar],
    staff_only: [
      "/examiners/*",
      "POST /lodgements/:id/requisitions/*",
      "POST /lodgements/:id/approval",
    ],
    leavers: [(spare, spare.new_request("POST", "/logout", ""))],
  }
}

test "each route keeps surveyors apart" with scenarios {
  set_time_limit(5m)
  access_test.run(with_server, set_up_surveyor)
}

test "no sequence of requests breaks a rule" (seed: request_search.Seed) with scenarios {
  request_search.run(with_server, seed, set_up_surveyor)
}

// Bo has lodgements on both sides of Ann's, so that hers would fall between two of his pages.
test "Bo can't tell that Ann has lodged" with scenarios {
  set_time_limit(5m)
  two_worlds.run(with_server, worlds => {
    (ann, bo, registrar) = (sign_up("ann"), sign_up("bo"), log_in("registrar"))
    own = lodge_two_lots(bo).text_at("id")
    hidden = worlds
      .secretly(owner: ann, outsiders: [bo, anonymous()], () => {
        receipt = lodge_two_lots(keyed(ann, "1"))
        expect raise(registrar, receipt.text_at("id"), "Lot 1").status() == 201
        receipt
      })
      .text_at("id")
    _ = lodge_two_lots(keyed(bo, "1"))
    for id in [own, hidden] {
      _ = resubmit(bo, id, schedule: ["Lot 1,100,Kai"])
      _ = resubmit(bo, id, schedule: ["Lot 1,many,Kai"])
      _ = resubmit(bo, id, withdraw: ["Lot 9"])
      _ = resubmit(bo, id, withdraw: [" "])
      for client in [bo, anonymous()] {
        _ = raise(client, id, "Lot 1")
        _ = clear(client, id, 1)
        _ = approve(client, id, 1)
      }
    }

    for client in [bo, anonymous()] {
      _ = client.put("/examiners/ann", "")
      _ = client.delete("/examiners/ann")
    }

    next = bo.get("/lodgements?limit=1").text_at("next")
    worlds.also_get(["/lodgements?limit=1&from={next}", "/lodgements?limit=2"])
    for stage in ["with_surveyor", "with_examiner", "approved"] {
      worlds.also_get(["/lodgements?stage={stage}", "/lodgements?stage={stage}&limit=1"])
    }
  })
}
