// These tests run the real server on a simulated network, disk and clock.
import multipart { Part }
import server/access_test { Customer }
import server/request_search
import server/scenarios { anonymous }
import ./clients {
  disagreements, lodge, lodge_two_lots, plan_part, schedule_part, send_form, sign_up,
}

fn with_server(scene: fn()) { scenarios.run(main, scene) }

test "a bundle that agrees is accepted" with scenarios {
  with_server(() => {
    receipt = lodge_two_lots(sign_up("ann"))
    expect receipt.status() == 201 and receipt.int_at("upload") == 1
    expect receipt.text_at("status") == "accepted" and disagreements(receipt) == []
    expect lodge_two_lots(anonymous()).status() == 401
  })
}

test "a bundle that disagrees is kept, and its receipt has every disagreement" with scenarios {
  with_server(() => {
    receipt =
      lodge(sign_up("ann"), ["Lot 1|100", "Lot 2|200"], ["lot 1,101,Iris", "Lot 22,200,Jon"])
    expect receipt.status() == 201 and receipt.text_at("status") == "needs_correction"
    expect disagreements(receipt) == [
      "Lot 1: areas_differ",
      "Lot 22: not_on_plan",
      "Lot 2: not_scheduled",
      "null: schedule_total",
    ]
    expect receipt.json_at("disagreements.0.plan_areas_dm2") == "[100]"
    expect receipt.json_at("disagreements.0.schedule_areas_dm2") == "[101]"
    expect receipt.text_at("disagreements.3.message")
      == "The schedule's lots add up to 301 dm², and the parent parcel is 300 dm²."
  })
}

test "files that can't be read are refused, with each bad line of both" with scenarios {
  with_server(() => {
    refusal = lodge(sign_up("ann"), ["Lot 1|100", "Lot 2|2.5"], ["Lot 1,100,", "Lot 2,200,Jon"])
    expect refusal.status() == 422 and refusal.int_at("problems.size") == 2
    expect refusal.text_at("problems.0.file") == "plan" and refusal.int_at("problems.0.line") == 2
    expect refusal.text_at("problems.1.file") == "schedule"
      and refusal.int_at("problems.1.line") == 2
  })
}

test "a first form needs each of its parts once, and no others" with scenarios {
  with_server(() => {
    ann = sign_up("ann")
    (parcel, area) = (Part.field("parcel", "CT 1"), Part.field("parent_area_dm2", "1"))
    (plan, schedule) = (plan_part("LOT|1|1|M"), schedule_part("label,area_dm2,owner\n1,1,Iris"))
    expect send_form(ann, "/lodgements", [schedule, plan, area, parcel]).status() == 201

    refused: List<(Str, List<Part>)> = [
      ("parcel", [area, plan, schedule]),
      ("parcel", [:field("parcel", " "), area, plan, schedule]),
      ("parent_area_dm2", [parcel, :field("parent_area_dm2", "3.5"), plan, schedule]),
      ("plan", [parcel, area, schedule]),
      ("plan", [parcel, area, :field("plan", "LOT|1|1|M"), schedule]),
      ("schedule", [parcel, area, plan]),
      ("photo", [parcel, area, plan, schedule, :file("photo", "a.png", "", "x")]),
    ]

    for (field, parts) in refused {
      refusal = send_form(ann, "/lodgements", parts)
      expect refusal.status() == 400 and refusal.text_at("field") == field
    }

    expect send_form(ann, "/lodgements", [parcel, area, plan, plan, schedule]).status() == 400
    expect send_form(ann, "/lodgements", [parcel, area, area, plan, schedule]).status() == 400
  })
}

test "a lodgement shows each lot on both documents, to its surveyor alone" with scenarios {
  with_server(() => {
    (ann, bo) = (sign_up("ann"), sign_up("bo"))
    id = lodge_two_lots(ann).text_at("id")
    shown = ann.get("/lodgements/{id}")
    expect shown.text_at("surveyor") == "ann" and shown.text_at("parcel") == "CT 12/345 of ann"
    expect shown.text_at("status") == "accepted" and shown.int_at("lots.size") == 2
    expect shown.json_at("lots.1.plan") == `[{"label":"Lot 2","area_dm2":200,"upload":1}]`
    expect shown.json_at("lots.1.schedule")
      == `[{"label":"LOT 2","area_dm2":200,"owner":"Jon","upload":1}]`

    expect bo.get("/lodgements/{id}").status() == 404
    expect bo.get("/lodgements").int_at("lodgements.size") == 0
  })
}

test "a surveyor's lodgements are listed in pages, newest first" with scenarios {
  with_server(() => {
    ann = sign_up("ann")
    older = lodge_two_lots(ann).text_at("id")
    newer = lodge(ann, ["1|300"], ["2,300,Iris"]).text_at("id")
    first = ann.get("/lodgements?limit=1")
    expect first.text_at("lodgements.0.id") == newer
    expect first.text_at("lodgements.0.status") == "needs_correction"

    second = ann.get("/lodgements?limit=1&from={first.text_at("next")}")
    expect second.text_at("lodgements.0.id") == older and second.json_at("next") == "null"
  })
}

// The next two tests find each route by themselves, starting from the requests that are sent here.
fn set_up_surveyor(name: Str) -> Customer {
  (surveyor, spare) = (sign_up(name), clients.log_in(name))
  _ = lodge_two_lots(surveyor)
  Customer { people: [surveyor], leavers: [(spare, spare.new_request("POST", "/logout", ""))] }
}

test "each route keeps surveyors apart" with scenarios {
  set_time_limit(5m)
  access_test.run(with_server, set_up_surveyor)
}

test "no sequence of requests breaks a rule" (seed: request_search.Seed) with scenarios {
  request_search.run(with_server, seed, set_up_surveyor)
}
