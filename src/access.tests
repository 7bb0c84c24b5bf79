// What each role may see and do. Who may raise, clear and approve is in examining.tests.
import server/access_test { Customer }
import server/request_search
import server/scenarios
import ./testing/clients {
  approve, clear, four_lot_plan, lodge_files, lodge_two_lots, log_in, new_examiner, raise, resubmit,
  schedule_text, sign_up,
}
import ./testing/servers { with_server }

test "an examiner sees every lodgement until they're dismissed, and changes none" with scenarios {
  with_server(() => {
    id = lodge_two_lots(sign_up("ann")).text_at("id")
    _ = lodge_two_lots(sign_up("bo"))
    eve = new_examiner("eve")
    expect eve.get("/lodgements").int_at("lodgements.size") == 2
    expect eve.get("/lodgements/{id}").text_at("surveyor") == "ann"
    expect resubmit(eve, id, schedule: ["Lot 1,100,Eve"]).status() == 403
    expect lodge_two_lots(eve).status() == 403

    expect log_in("registrar").delete("/examiners/eve").status() == 204
    expect eve.get("/lodgements/{id}").status() == 404
    expect eve.get("/lodgements").int_at("lodgements.size") == 0
  })
}

// The next two tests find each route by themselves, starting from the requests that are sent here.
fn set_up_surveyor(name: Str) -> Customer {
  (client, spare) = (sign_up(name), log_in(name))
  id = lodge_two_lots(client).text_at("id")
  _ = resubmit(client, id, schedule: ["Lot 2,200,{name}"])
  for path in ["uploads/1/plan", "uploads/2/schedule", "history?lot=Lot+2"] {
    expect client.get("/lodgements/{id}/{path}").status() == 200
  }

  _ = new_examiner("examiner_{name}")
  registrar = log_in("registrar")
  expect raise(registrar, id, "Lot 1", "Ask {name}.").status() == 201
  expect clear(registrar, id, 1).status() == 200

  // These leave a parcel that's taken, and one that can still be approved.
  rows = schedule_text(List.filled_by(4, at => "Lot {at + 1},25,{name}").map(it => it[..]))
  ids = ["A", "A", "B"].map(
    parcel => lodge_files(client, "{parcel} of {name}", 100, four_lot_plan, rows).text_at("id")
  )
  expect approve(registrar, ids[0], 1).status() == 201
  Customer {
    people: [client],
    staff: [registrar],
    staff_only: [
      "/examiners/*",
      "POST /lodgements/:id/requisitions/*",
      "POST /lodgements/:id/approval",
    ],
    leavers: [(spare, spare.new_request("POST", "/logout", ""))],
  }
}

test "each route keeps surveyors apart" with scenarios {
  set_time_limit(5m)
  access_test.run(with_server, set_up_surveyor)
}

test "no sequence of requests breaks a rule" (seed: request_search.Seed) with scenarios {
  request_search.run(with_server, seed, set_up_surveyor)
}
