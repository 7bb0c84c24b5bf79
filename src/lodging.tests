// Lodging a bundle, and merging a resubmission into it.
import multipart { Part }
import tasks
import server/scenarios { anonymous, power_loss, start }
import ./testing/clients {
  approve, disagreements, keyed, lodge_forty_sixty, lodge_two_lots, new_examiner, pages, plan_text,
  refusal, schedule_text, send_form, sign_up,
}
import ./testing/merge_model { Line, Model, Steps, replace_lines }
import ./testing/servers { with_server }

test "a bundle that agrees is accepted" with scenarios {
  with_server(() => {
    receipt = lodge_two_lots(sign_up("ann"))
    expect receipt.status() == 201 and receipt.int_at("upload") == 1
    expect receipt.text_at("status") == "accepted" and disagreements(receipt) == []
    expect lodge_two_lots(anonymous()).status() == 401
  })
}

test "a bundle that disagrees is kept, and its receipt has every disagreement" with scenarios {
  with_server(() => {
    receipt = clients.lodge(
      sign_up("ann"),
      ["Lot 1|100", "Lot 2|200"],
      ["lot 1,101,Iris", "Lot 22,200,Jon"],
    )
    expect receipt.status() == 201 and receipt.text_at("status") == "needs_correction"
    expect disagreements(receipt) == [
      "Lot 1: areas_differ",
      "Lot 22: not_on_plan",
      "Lot 2: not_scheduled",
      "null: schedule_total",
    ]
    expect receipt.json_at("disagreements.0.plan_areas_dm2") == "[100]"
    expect receipt.json_at("disagreements.0.schedule_areas_dm2") == "[101]"
    expect receipt.text_at("disagreements.3.message")
      == "The schedule's lots add up to 301 dm², and the parent parcel is 300 dm²."
  })
}

test "a resubmission changes the lots that it names, and no others" with scenarios {
  with_server(() => {
    ann = sign_up("ann")
    id = lodge_two_lots(ann).text_at("id")
    before = ann.get("/lodgements/{id}")
    receipt =
      clients.resubmit(ann, id, ["lot 2|150", "Lot 3|50"], ["Lot 3,50,Kai", "Lot 2,150,Jon"])
    expect receipt.int_at("upload") == 2 and receipt.text_at("status") == "accepted"
    expect clients.resubmit(ann, id, schedule: ["LOT 3,50,Lee"]).text_at("status") == "accepted"

    after = ann.get("/lodgements/{id}")
    expect after.json_at("lots.0") == before.json_at("lots.0") and after.int_at("lots.size") == 3
    expect after.json_at("lots.2.plan") == `[{"label":"Lot 3","area_dm2":50,"upload":2}]`
    expect after.json_at("lots.2.schedule")
      == `[{"label":"LOT 3","area_dm2":50,"owner":"Lee","upload":3}]`
  })
}

test "a resubmission is checked against the lots that it leaves alone" with scenarios {
  with_server(() => {
    ann = sign_up("ann")
    id = lodge_two_lots(ann).text_at("id")
    receipt = clients.resubmit(ann, id, ["Lot 2|190"], ["Lot 2,190,Jon"])
    expect receipt.text_at("status") == "needs_correction"
    expect disagreements(receipt) == ["null: plan_total", "null: schedule_total"]
    expect disagreements(clients.resubmit(ann, id, ["Lot 1|110"]))
      == ["Lot 1: areas_differ", "null: schedule_total"]
    expect clients.resubmit(ann, id, schedule: ["Lot 1,110,Iris"]).text_at("status") == "accepted"
  })
}

test "a mistyped label is mended by withdrawing it" with scenarios {
  with_server(() => {
    ann = sign_up("ann")
    id = clients.lodge(ann, ["1|100", "2|200"], ["1,100,Iris", "22,200,Jon"]).text_at("id")
    expect disagreements(clients.resubmit(ann, id, schedule: ["2,200,Jon"]))
      == ["22: not_on_plan", "null: schedule_total"]
    expect clients.resubmit(ann, id, withdraw: [" 22", ""]).text_at("status") == "accepted"
  })
}

test "a withdrawn lot that's sent again comes last, and keeps its history" with scenarios {
  with_server(() => {
    (ann, eve) = (sign_up("ann"), new_examiner("eve"))
    id = lodge_forty_sixty(ann).text_at("id")
    withdrawn = clients.resubmit(ann, id, withdraw: ["Lot 1"])
    expect withdrawn.text_at("status") == "needs_correction"
    expect disagreements(withdrawn) == ["null: plan_total", "null: schedule_total"]
    restored = clients.resubmit(ann, id, ["LOT 1|40"], ["lot 1,40,Zoe Ng"])
    expect restored.text_at("status") == "accepted"
    expect eve.get("/lodgements/{id}/schedule.csv").body.lines()[1..]
      == ["Lot 2,60,Jon Reyes,1,1", "LOT 1,40,Zoe Ng,3,3"]

    history = "/lodgements/{id}/history?lot=Lot+1"
    expect pages(eve, history, "history", "upload") == [["1", "2", "3"]]
    expect pages(eve, history, "history", "is_withdrawn") == [["false", "true", "false"]]
  })
}

test "a resubmission is refused for its sender's role, then for an approval, then for its form"
    with scenarios {
  with_server(() => {
    (ann, eve) = (sign_up("ann"), new_examiner("eve"))
    id = lodge_forty_sixty(ann).text_at("id")
    (uploads, photo) = ("/lodgements/{id}/uploads", Part.file("photo", "a.png", "", "x"))
    refused = send_form(ann, uploads, [photo])
    expect refused.status() == 400 and refused.text_at("field") == "photo"
    expect refusal(send_form(eve, uploads, [photo])) == "403 not_a_surveyor"

    expect approve(eve, id, 1).status() == 201
    expect refusal(send_form(ann, uploads, [photo])) == "409 approved"
    expect refusal(send_form(eve, uploads, [photo])) == "403 not_a_surveyor"
  })
}

test "a refused resubmission changes nothing" with scenarios {
  with_server(() => {
    ann = sign_up("ann")
    id = lodge_two_lots(ann).text_at("id")
    before = ann.get("/lodgements/{id}").body
    expect clients.resubmit(sign_up("bo"), id, schedule: ["Lot 1,100,Bo"]).status() == 404
    expect clients.resubmit(ann, "unknown", schedule: ["Lot 1,100,Bo"]).status() == 404
    expect clients.resubmit(ann, id, withdraw: [" "]).status() == 400
    expect clients.resubmit(ann, id, ["Lot 1|99"], ["Lot 1,many,Iris"]).status() == 422
    expect clients.resubmit(ann, id, ["Lot 1|99"], withdraw: ["LOT 1"]).status() == 422
    expect clients.resubmit(ann, id, ["Lot 1|99"], withdraw: ["Lot 9"])
        .text_at("problems.0.message")
      == `The lodgement has no lot "lot 9".`

    resized = [Part.field("parent_area_dm2", "100"), Part.field("withdraw", "Lot 2")]
    expect send_form(ann, "/lodgements/{id}/uploads", resized).text_at("field") == "parent_area_dm2"
    expect ann.get("/lodgements/{id}").body == before
  })
}

test "two resubmissions at once both take effect" with scenarios {
  with_server(() => {
    ann = sign_up("ann")
    id = lodge_two_lots(ann).text_at("id")
    rows = ["Lot 1,100,Kai", "Lot 2,200,Lee"]
    receipts = simulate(
      only: [],
      () => tasks.map_index(2, at => clients.resubmit(ann, id, schedule: [rows[at]])),
    )
    shown = ann.get("/lodgements/{id}")
    expect receipts.map(receipt => receipt.int_at("upload")).sorted() == [2, 3]
    for at, owner in ["Kai", "Lee"] {
      expect shown.text_at("lots.{at}.schedule.0.owner") == owner
      expect shown.int_at("lots.{at}.schedule.0.upload") == receipts[at].int_at("upload")
    }
  })
}

test "whatever fails, an upload is kept whole or not at all, and a retry saves it once"
    with scenarios {
  set_time_limit(120s)
  with_server(() => {
    ann = sign_up("ann")
    id = lodge_two_lots(ann).text_at("id")
    sender = keyed(ann, "1")
    (plan, schedule) = (["Lot 2|150", "Lot 3|50"], ["Lot 2,150,Jon", "Lot 3,50,Kai"])
    reply = simulate(() => clients.resubmit(sender, id, plan, schedule))

    shown = ann.get("/lodgements/{id}")
    expect shown.text_at("status") == "accepted"
    expect [(1, 2), (2, 3)].has((shown.int_at("last_upload"), shown.int_at("lots.size")))
    if reply.end is :status(201) { expect shown.int_at("last_upload") == 2 }

    expect clients.resubmit(sender, id, plan, schedule).int_at("upload") == 2
    power_loss()
    start([])
    uploads = "/lodgements/{id}/uploads"
    expect ann.get(uploads).int_at("uploads.size") == 2
    expect ann.get("{uploads}/1/plan").body == plan_text(["Lot 1|100", "Lot 2|200"])
    expect ann.get("{uploads}/2/plan").body == plan_text(plan)
    expect ann.get("{uploads}/2/schedule").body == schedule_text(schedule)
  })
}

test "after any resubmissions, the download is the model's" (steps: Steps) with scenarios {
  set_time_limit(120s)
  with_server(() => {
    ann = sign_up("ann")
    id = clients.lodge(ann, ["Lot 1|100", "Lot 2|200"], ["lot 1,100,Owner 1", "lot 2,200,Owner 1"])
      .text_at("id")
    lodged = [(Line { lot: 1, hundreds: 1 }, 1), (Line { lot: 2, hundreds: 2 }, 1)]
    var modeled = Model { plan: lodged, schedule: lodged }, upload = 1
    for step in steps {
      (plan, schedule, withdrawn) = step.parts()
      drawn = plan.map(line => "Lot  {line.lot}|{line.hundreds}00")
      rows = schedule.map(line => "LOT {line.lot} ,{line.hundreds}00,Owner {upload + 1}")
      names = withdrawn.map(lot => "lot {lot}")
      reply = clients.resubmit(
        ann,
        id,
        drawn.map(it => it[..]),
        rows.map(it => it[..]),
        names.map(it => it[..]),
      )
      if withdrawn.any(
        lot => not (modeled.plan + modeled.schedule).any(((line, _)) => line.lot == lot)
      ) {
        expect reply.status() == 422
        continue
      }

      upload += 1
      replace_lines(edit modeled.plan, plan, withdrawn, upload)
      replace_lines(edit modeled.schedule, schedule, withdrawn, upload)
      download = ann.get("/lodgements/{id}/schedule.csv")
      if modeled.rows() is some(expected) {
        expect reply.text_at("status") == "accepted" and disagreements(reply) == []
        expect download.body.lines()[1..].map(row => copy row).sorted() == expected.sorted()
      } else {
        expect reply.text_at("status") == "needs_correction" and disagreements(reply) != []
        expect download.status() == 409
      }
    }
  })
}
