// These tests run the real server on a simulated network, disk and clock.
import tasks
import server/access_test { Customer }
import server/request_search
import server/scenarios { anonymous }
import server/two_worlds
import ./testing/clients {
  approve, clear, four_lot_plan, keyed, lodge, lodge_files, lodge_two_lots, log_in, new_examiner,
  raise, refusal, resubmit, schedule_text, sign_up,
}
import ./testing/servers { with_server }

test "a lodgement shows each lot on both documents, to its surveyor alone" with scenarios {
  with_server(() => {
    (ann, bo) = (sign_up("ann"), sign_up("bo"))
    id = lodge_two_lots(ann).text_at("id")
    shown = ann.get("/lodgements/{id}")
    expect shown.text_at("surveyor") == "ann" and shown.text_at("parcel") == "CT 12/345 of ann"
    expect shown.text_at("status") == "accepted" and shown.int_at("lots.size") == 2
    expect shown.json_at("lots.1.plan") == `[{"label":"Lot 2","area_dm2":200,"upload":1}]`
    expect shown.json_at("lots.1.schedule")
      == `[{"label":"LOT 2","area_dm2":200,"owner":"Jon","upload":1}]`

    expect bo.get("/lodgements/{id}").status() == 404
    expect bo.get("/lodgements").int_at("lodgements.size") == 0
  })
}

test "a surveyor's lodgements are listed in pages, newest first" with scenarios {
  with_server(() => {
    ann = sign_up("ann")
    older = lodge_two_lots(ann).text_at("id")
    newer = lodge(ann, ["1|300"], ["2,300,Iris"]).text_at("id")
    first = ann.get("/lodgements?limit=1")
    expect first.text_at("lodgements.0.id") == newer
    expect first.text_at("lodgements.0.status") == "needs_correction"

    second = ann.get("/lodgements?limit=1&from={first.text_at("next")}")
    expect second.text_at("lodgements.0.id") == older and second.json_at("next") == "null"
  })
}

test "an examiner sees every lodgement until they're dismissed, and changes none" with scenarios {
  with_server(() => {
    id = lodge_two_lots(sign_up("ann")).text_at("id")
    _ = lodge_two_lots(sign_up("bo"))
    eve = new_examiner("eve")
    expect eve.get("/lodgements").int_at("lodgements.size") == 2
    expect eve.get("/lodgements/{id}").text_at("surveyor") == "ann"
    expect resubmit(eve, id, schedule: ["Lot 1,100,Eve"]).status() == 403
    expect lodge_two_lots(eve).status() == 403

    expect log_in("registrar").delete("/examiners/eve").status() == 204
    expect eve.get("/lodgements/{id}").status() == 404
    expect eve.get("/lodgements").int_at("lodgements.size") == 0
  })
}

test "only the registrar appoints examiners" with scenarios {
  with_server(() => {
    (ann, eve, registrar) = (sign_up("ann"), new_examiner("eve"), log_in("registrar"))
    expect ann.put("/examiners/ann", "").status() == 403
    expect eve.put("/examiners/ann", "").status() == 403
    expect registrar.put("/examiners/nobody", "").status() == 404
    expect registrar.delete("/examiners/registrar").status() == 403
  })
}

test "an examiner downloads the merged schedule, but only while it's accepted" with scenarios {
  with_server(() => {
    (ann, eve) = (sign_up("ann"), new_examiner("eve"))
    id = lodge_two_lots(ann).text_at("id")
    path = "/lodgements/{id}/schedule.csv"
    _ = resubmit(ann, id, ["Lot 2|150", "3-4|50"])
    expect refusal(eve.get(path)) == "409 needs_correction"

    _ = resubmit(ann, id, schedule: ["3-4,50,=1+1", `lot 2,150,"Smith, Zoë"`])
    download = eve.get(path)
    expect download.header("content-type") == "text/csv; charset=utf-8"
    expect download.body.lines() == [
      "label,area_dm2,owner,plan_upload,schedule_upload",
      "Lot 1,100,Iris,1,1",
      `Lot 2,150,"Smith, Zoë",2,3`,
      `"'3-4","50","'=1+1","2","3"`,
    ]
    expect ann.get(path).body == download.body and sign_up("bo").get(path).status() == 404
  })
}

// The next two tests find each route by themselves, starting from the requests that are sent here.
fn set_up_surveyor(name: Str) -> Customer {
  (surveyor, spare) = (sign_up(name), log_in(name))
  id = lodge_two_lots(surveyor).text_at("id")
  _ = resubmit(surveyor, id, schedule: ["Lot 2,200,{name}"])
  for path in ["uploads/1/plan", "uploads/2/schedule", "history?lot=Lot+2"] {
    expect surveyor.get("/lodgements/{id}/{path}").status() == 200
  }

  _ = new_examiner("examiner_{name}")
  registrar = log_in("registrar")
  expect raise(registrar, id, "Lot 1", "Ask {name}.").status() == 201
  expect clear(registrar, id, 1).status() == 200

  // These leave a parcel that's taken, and one that can still be approved.
  rows = schedule_text(List.filled_by(4, at => "Lot {at + 1},25,{name}").map(it => it[..]))
  ids = ["A", "A", "B"].map(
    parcel => lodge_files(surveyor, "{parcel} of {name}", 100, four_lot_plan, rows).text_at("id")
  )
  expect approve(registrar, ids[0], 1).status() == 201
  Customer {
    people: [surveyor],
    staff: [registrar],
    staff_only: [
      "/examiners/*",
      "POST /lodgements/:id/requisitions/*",
      "POST /lodgements/:id/approval",
    ],
    leavers: [(spare, spare.new_request("POST", "/logout", ""))],
  }
}

test "each route keeps surveyors apart" with scenarios {
  set_time_limit(5m)
  access_test.run(with_server, set_up_surveyor)
}

test "no sequence of requests breaks a rule" (seed: request_search.Seed) with scenarios {
  request_search.run(with_server, seed, set_up_surveyor)
}

// Bo has lodgements on both sides of Ann's, so that hers would fall between two of his pages.
test "Bo can't tell that Ann has lodged" with scenarios {
  set_time_limit(5m)
  two_worlds.run(with_server, worlds => {
    (ann, bo, registrar) = (sign_up("ann"), sign_up("bo"), log_in("registrar"))
    own = lodge_two_lots(bo).text_at("id")
    hidden = worlds
      .secretly(owner: ann, outsiders: [bo, anonymous()], () => {
        receipt = lodge_two_lots(keyed(ann, "1"))
        expect raise(registrar, receipt.text_at("id"), "Lot 1").status() == 201
        receipt
      })
      .text_at("id")
    _ = lodge_two_lots(keyed(bo, "1"))
    for id in [own, hidden] {
      _ = resubmit(bo, id, schedule: ["Lot 1,100,Kai"])
      _ = resubmit(bo, id, schedule: ["Lot 1,many,Kai"])
      _ = resubmit(bo, id, withdraw: ["Lot 9"])
      _ = resubmit(bo, id, withdraw: [" "])
      for client in [bo, anonymous()] {
        _ = raise(client, id, "Lot 1")
        _ = clear(client, id, 1)
        _ = approve(client, id, 1)
      }
    }

    for client in [bo, anonymous()] {
      _ = client.put("/examiners/ann", "")
      _ = client.delete("/examiners/ann")
    }

    next = bo.get("/lodgements?limit=1").text_at("next")
    worlds.also_get(["/lodgements?limit=1&from={next}", "/lodgements?limit=2"])
    for stage in ["with_surveyor", "with_examiner", "approved"] {
      worlds.also_get(["/lodgements?stage={stage}", "/lodgements?stage={stage}&limit=1"])
    }
  })
}
