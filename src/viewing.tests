// Showing a lodgement, and listing lodgements, in pages and by stage.
import server/scenarios
import ./testing/clients {
  approve, lodge, lodge_forty_sixty, lodge_four, lodge_two_lots, new_examiner, queue, sign_up,
}
import ./testing/servers { with_lodgement, with_server }

test "a lodgement shows each lot on both documents, to its surveyor alone" with scenarios {
  with_server(() => {
    (ann, bo) = (sign_up("ann"), sign_up("bo"))
    id = lodge_two_lots(ann).text_at("id")
    shown = ann.get("/lodgements/{id}")
    expect shown.text_at("surveyor") == "ann" and shown.text_at("parcel") == "CT 12/345 of ann"
    expect shown.text_at("status") == "accepted" and shown.int_at("lots.size") == 2
    expect shown.json_at("lots.1.plan") == `[{"label":"Lot 2","area_dm2":200,"upload":1}]`
    expect shown.json_at("lots.1.schedule")
      == `[{"label":"LOT 2","area_dm2":200,"owner":"Jon","upload":1}]`

    expect bo.get("/lodgements/{id}").status() == 404
    expect bo.get("/lodgements").int_at("lodgements.size") == 0
  })
}

test "a surveyor's lodgements are listed in pages, newest first" with scenarios {
  with_server(() => {
    ann = sign_up("ann")
    older = lodge_two_lots(ann).text_at("id")
    newer = lodge(ann, ["1|300"], ["2,300,Iris"]).text_at("id")
    first = ann.get("/lodgements?limit=1")
    expect first.text_at("lodgements.0.id") == newer
    expect first.text_at("lodgements.0.status") == "needs_correction"

    second = ann.get("/lodgements?limit=1&from={first.text_at("next")}")
    expect second.text_at("lodgements.0.id") == older and second.json_at("next") == "null"
  })
}

test "a stage's list keeps the caller's usual order, in full pages" with scenarios {
  with_lodgement((ann, eve, a) => {
    bob = sign_up("bob")
    [b, c, d] = ["B", "C", "D"].map(parcel => lodge_four(bob, parcel).text_at("id"))
      else panic("there are three")
    e = lodge_four(ann, "E", last_area: 26).text_at("id")
    _ = approve(eve, c, 1)

    expect queue(eve, "with_examiner", limit: 2) == [[d, b], [a]]
    expect queue(eve, "with_surveyor") == [[e]] and queue(eve, "approved") == [[c]]
    expect queue(ann, "with_examiner") == [[a]] and queue(ann, "approved") == [[]]
    expect queue(bob, "with_examiner", limit: 1) == [[d], [b]]
    for unknown in ["accepted", "APPROVED", ""] {
      expect eve.get("/lodgements?stage={unknown}").status() == 400
    }
  })
}

test "working through a page of the queue skips nothing on the next" with scenarios {
  with_lodgement((ann, eve, older) => {
    newer = lodge_four(ann, "B").text_at("id")
    path = "/lodgements?stage=with_examiner&limit=1"
    next = eve.get(path).text_at("next")
    expect approve(eve, newer, 1).status() == 201
    expect eve.get("{path}&from={next}").text_at("lodgements.0.id") == older
  })
}

test "a page of any list has 1 to 50 entries" with scenarios {
  with_server(() => {
    (ann, eve) = (sign_up("ann"), new_examiner("eve"))
    id = lodge_forty_sixty(ann).text_at("id")
    for query in ["?", "/{id}/uploads?", "/{id}/requisitions?", "/{id}/history?lot=Lot+1&"] {
      for limit in [0, 51] {
        refused = eve.get("/lodgements{query}limit={limit}")
        expect refused.status() == 400 and refused.text_at("field") == "limit"
      }

      expect eve.get("/lodgements{query}limit=50").status() == 200
    }
  })
}
