// Requisitions, approval, and the stage that they leave a lodgement at.
import tasks
import server/scenarios { Reply, TestClient, kill, power_loss, start }
import ./testing/clients {
  approve, clear, keyed, lodge_four, log_in, new_examiner, queue, raise, refusal, requisitions_of,
  resubmit, sign_up,
}
import ./testing/examination_model { Action, Case }
import ./testing/servers { with_lodgement }

test "a requisition begins open, with its lot as the lodgement shows it" with scenarios {
  with_lodgement((ann, eve, id) => {
    first = raise(eve, id, "LOT  2", " Give the owner's full name.\n")
    expect first.status() == 201
    expect first.int_at("number") == 1 and first.text_at("lot") == "Lot 2"
    expect first.text_at("text") == "Give the owner's full name."
    expect first.text_at("examiner") == "eve"
      and first.text_at("raised_at").starts_with("2027-03-01T09:")
    expect first.text_at("state") == "open"
    expect first.json_at("answered_by") == "null" and first.json_at("cleared_by") == "null"

    second = raise(log_in("registrar"), id)
    expect second.int_at("number") == 2 and second.json_at("lot") == "null"
    expect second.text_at("examiner") == "registrar"
    expect raise(eve, lodge_four(ann, "CT 2").text_at("id")).int_at("number") == 1

    _ = resubmit(ann, id, ["LOT 2|25"])
    listed = requisitions_of(ann, id)
    expect listed.int_at("requisitions.size") == 2
    expect listed.text_at("requisitions.0.lot") == "Lot 2"
  })
}

test "a requisition's lot may be on just one document" with scenarios {
  with_lodgement((ann, eve, id) => {
    _ = resubmit(ann, id, ["Lot 5|1"], ["LOT 6,1,Mo"])
    expect raise(eve, id, "lot 5").text_at("lot") == "Lot 5"
    expect raise(eve, id, "lot 6").text_at("lot") == "LOT 6"
  })
}

test "a bad requisition gets 400 with its field, and isn't saved" with scenarios {
  with_lodgement((_, eve, id) => {
    for lot in ["Lot 9", "Lot2", "", " "] {
      refused = raise(eve, id, lot)
      expect refused.status() == 400 and refused.text_at("field") == "lot"
    }

    too_long = "é".repeat(500) + "x"
    for text in ["", "-", "\u{3164}", "a\nb", "a\u{0}", "a\u{202e}b", too_long[..]] {
      refused = raise(eve, id, text: text)
      expect refused.status() == 400 and refused.text_at("field") == "text"
    }

    for (body, field) in [
      ("\{}", "text"),
      (`{"text":1}`, "text"),
      (`{"text":"a","lot":1}`, "lot"),
    ] {
      refused = eve.post("/lodgements/{id}/requisitions", body)
      expect refused.status() == 400 and refused.text_at("field") == field
    }

    expect requisitions_of(eve, id).int_at("requisitions.size") == 0
  })
}

test "requisitions come in full pages, oldest first, even at their longest" with scenarios {
  with_lodgement((ann, eve, id) => {
    for _ in 0..51 { expect raise(eve, id, text: "é".repeat(500)).status() == 201 }
    first = requisitions_of(ann, id)
    expect first.int_at("requisitions.size") == 50
    for at in 0..50 { expect first.int_at("requisitions.{at}.number") == at + 1 }

    last = ann.get("/lodgements/{id}/requisitions?from={first.text_at("next")}")
    expect last.int_at("requisitions.0.number") == 51 and last.json_at("next") == "null"
  })
}

test "only an examiner examines, and never what they lodged" with scenarios {
  with_lodgement((ann, eve, id) => {
    (bob, registrar) = (sign_up("bob"), log_in("registrar"))
    _ = raise(eve, id)
    for surveyor in [ann, bob] {
      for target in [id[..], "unknown"] {
        expect_all_refused(surveyor, target, "403 not_an_examiner")
      }
    }

    expect_all_refused(eve, "unknown", "404 not_found")
    expect requisitions_of(ann, id).int_at("requisitions.size") == 1
    expect requisitions_of(bob, id).status() == 404

    expect registrar.put("/examiners/ann", "").status() == 204
    expect_all_refused(ann, id, "403 own_lodgement")

    expect registrar.delete("/examiners/eve").status() == 204
    expect_all_refused(eve, id, "403 not_an_examiner")
    listed = requisitions_of(ann, id)
    expect listed.int_at("requisitions.size") == 1
    expect listed.text_at("requisitions.0.state") == "open"
    expect listed.text_at("requisitions.0.examiner") == "eve"
  })
}

// Tries each of an examiner's writes, well-formed and not.
fn expect_all_refused(client: TestClient, id: Str, expected: Str) {
  expect refusal(raise(client, id)) == expected
  expect refusal(client.post("/lodgements/{id}/requisitions", "[")) == expected
  expect refusal(clear(client, id, 1)) == expected
  expect refusal(client.post("/lodgements/{id}/requisitions/first/clear", "")) == expected
  expect refusal(approve(client, id, 1)) == expected
  expect refusal(client.post("/lodgements/{id}/approval", "[")) == expected
}

// Each requisition's state, `answered_by` and `cleared_by`, as in "cleared null eve".
fn states(client: TestClient, id: Str) -> List<Text> {
  listed = requisitions_of(client, id)
  List.filled_by(listed.int_at("requisitions.size"), at => {
    fields = ["state", "answered_by", "cleared_by"]
    fields.map(field => listed.json_at("requisitions.{at}.{field}")).join(" ").replace(`"`, "")
  })
}

fn send_lot(client: TestClient, id: Str, lot: Str, area: Int = 25) -> Reply {
  resubmit(client, id, schedule: ["{lot},{area},Jon"])
}

test "the next saved upload answers the requisitions on what it names, and those with no lot"
    with scenarios {
  with_lodgement((ann, eve, id) => {
    _ = (raise(eve, id), raise(eve, id, "Lot 4"), raise(eve, id, "Lot 1"))
    cleared = clear(eve, id, 3)
    expect cleared.status() == 200 and cleared.text_at("state") == "cleared"
    again = clear(new_examiner("max"), id, 3)
    expect again.status() == 200 and again.body == cleared.body

    expect resubmit(ann, id, withdraw: ["Lot 9"]).status() == 422
    expect states(ann, id) == ["open null null", "open null null", "cleared null eve"]

    expect resubmit(ann, id, ["Lot 1|50"], ["Lot 1,50,Iris"], ["Lot 4"]).status() == 201
    expect states(ann, id) == ["answered 2 null", "answered 2 null", "cleared null eve"]
    expect standing(ann.get("/lodgements/{id}")) == "accepted with_examiner"

    (gone, dash) = (raise(eve, id, "Lot 4"), raise(eve, id, text: "-"))
    expect gone.status() == 400 and gone.text_at("field") == "lot"
    expect dash.status() == 400 and dash.text_at("field") == "text"
  })
}

test "a plan alone answers, and neither a retry nor another lodgement's upload does"
    with scenarios {
  with_lodgement((ann, eve, id) => {
    _ = send_lot(keyed(ann, "u1"), id, "Lot 2")
    _ = raise(eve, id, "Lot 2")
    expect send_lot(keyed(ann, "u1"), id, "Lot 2").status() == 200
    _ = send_lot(ann, lodge_four(ann, "CT 2").text_at("id"), "Lot 2")
    expect states(ann, id) == ["open null null"]

    _ = resubmit(ann, id, ["LOT  2|25"])
    expect clear(eve, id, each(0, 2)).status() == 404
    expect states(ann, id) == ["answered 3 null"]
    _ = clear(eve, id, 1)
    expect states(ann, id) == ["cleared 3 eve"]
  })
}

// A receipt's or a lodgement's status and stage.
fn standing(reply: Reply) -> Text { "{reply.text_at("status")} {reply.text_at("stage")}" }

test "a lodgement is with its surveyor while it disagrees or any requisition is open"
    with scenarios {
  with_lodgement((ann, eve, id) => {
    path = "/lodgements/{id}"
    expect standing(eve.get(path)) == "accepted with_examiner"
    _ = (raise(eve, id, "Lot 1"), raise(eve, id, "Lot 2"), clear(eve, id, 1))
    expect standing(eve.get(path)) == "accepted with_surveyor"
    expect ann.get("/lodgements").text_at("lodgements.0.stage") == "with_surveyor"
    expect eve.get("{path}/schedule.csv").status() == 200

    _ = clear(eve, id, 2)
    expect standing(eve.get(path)) == "accepted with_examiner"
    expect standing(send_lot(ann, id, "Lot 1", 26)) == "needs_correction with_surveyor"
    expect standing(send_lot(ann, id, "Lot 1")) == "accepted with_examiner"
  })
}

test "a requisition is answered, then cleared, and only then is the lodgement approved"
    with scenarios {
  with_lodgement((ann, eve, id) => {
    path = "/lodgements/{id}"
    expect raise(eve, id, "LOT  2", "Give the owner's full name.").status() == 201
    expect standing(ann.get(path)) == "accepted with_surveyor"
    expect send_lot(ann, id, "Lot 3").text_at("stage") == "with_surveyor"
    expect send_lot(ann, id, "Lot 2").text_at("stage") == "with_examiner"
    _ = send_lot(ann, id, "Lot 2")
    expect states(ann, id) == ["answered 3 null"]
    expect refusal(approve(eve, id, 4)) == "409 uncleared"
    expect ann.get(path).json_at("approval") == "null"
    expect ann.get("/lodgements").json_at("lodgements.0.approval") == "null"

    expect clear(new_examiner("max"), id, 1).text_at("cleared_by") == "max"
    approval = approve(eve, id, 4)
    expect approval.status() == 201
      and approval.text_at("approved_at").starts_with("2027-03-01T09:")
    expect approval.text_at("examiner") == "eve" and approval.int_at("upload") == 4

    // Dismissing her undoes nothing.
    expect log_in("registrar").delete("/examiners/eve").status() == 204
    expect standing(ann.get(path)) == "accepted approved"
    expect ann.get(path).json_at("approval") == approval.body
    expect ann.get("/lodgements").json_at("lodgements.0.approval") == approval.body
  })
}

test "an approval is refused for the first reason that applies" with scenarios {
  with_lodgement((ann, eve, id) => {
    _ = raise(eve, id, "Lot 1")
    expect refusal(approve(eve, id, 1)) == "409 uncleared"
    expect send_lot(ann, id, "Lot 1", 26).text_at("stage") == "with_surveyor"
    expect states(ann, id) == ["answered 2 null"]
    expect refusal(approve(eve, id, 1)) == "409 stale"
    expect refusal(approve(eve, id, 2)) == "409 needs_correction"

    _ = send_lot(ann, id, "Lot 1")
    for upload in [4, 0, -1] { expect refusal(approve(eve, id, upload)) == "409 stale" }
    expect refusal(approve(eve, id, 3)) == "409 uncleared"
    for body in ["\{}", `{"upload":"3"}`, `{"upload":null}`] {
      refused = eve.post("/lodgements/{id}/approval", body)
      expect refused.status() == 400 and refused.text_at("field") == "upload"
    }
  })
}

test "approval is final, even after a kill, but retries still get their replies" with scenarios {
  with_lodgement((ann, eve, id) => {
    (path, max) = ("/lodgements/{id}", new_examiner("max"))
    _ = (raise(keyed(eve, "r1"), id), send_lot(keyed(ann, "u1"), id, "Lot 2"), clear(eve, id, 1))
    expect approve(eve, id, 2).status() == 201
    (shown, schedule) = (ann.get(path).body, eve.get("{path}/schedule.csv").body)
    kill()
    start([])

    for late in [
      send_lot(ann, id, "Lot 2"),
      send_lot(keyed(ann, "u2"), id, "Lot 2"),
      send_lot(ann, id, "Lot 2", area: 0),
      resubmit(ann, id, withdraw: ["Lot 9"]),
      raise(eve, id),
      raise(eve, id, "Lot 9"),
      approve(max, id, 1),
      approve(eve, id, 2),
    ] {
      expect refusal(late) == "409 approved"
    }

    upload = send_lot(keyed(ann, "u1"), id, "Lot 2")
    expect upload.status() == 200 and upload.int_at("upload") == 2
    expect upload.text_at("stage") == "approved"
    expect refusal(send_lot(keyed(ann, "u1"), id, "Lot 3")) == "409 key_reused"
    requisition = raise(keyed(eve, "r1"), id)
    expect requisition.status() == 200 and requisition.int_at("number") == 1
    expect requisition.text_at("state") == "cleared"
    expect clear(max, id, 1).status() == 200
    expect send_lot(sign_up("bob"), id, "Lot 2").status() == 404

    expect ann.get("{path}/uploads").int_at("uploads.size") == 2
    expect states(ann, id) == ["cleared 2 eve"]
    expect ann.get(path).body == shown and eve.get("{path}/schedule.csv").body == schedule
  })
}

// An upload stores its file before its change, so the approval would always win unless it's held
// back.
test "of an approval and an upload at once, just one is saved" with scenarios {
  head_start = each(0ms, 1ms, 5ms, 50ms)
  with_lodgement((ann, eve, id) => {
    (approval, upload) = simulate(
      only: [],
      () => tasks.all(
        () => {
          scenarios.wait(head_start)
          approve(eve, id, 1)
        },
        () => resubmit(ann, id, schedule: ["Lot 2,25,Zoe"]),
      ),
    )
    shown = ann.get("/lodgements/{id}")
    outcome = (
      shown.text_at("stage"),
      shown.int_at("last_upload"),
      shown.text_at("lots.1.schedule.0.owner"),
    )
    if approval.status() == 201 {
      expect refusal(upload) == "409 approved" and outcome == ("approved", 1, "Jon")
    } else {
      expect refusal(approval) == "409 stale" and upload.status() == 201
      expect outcome == ("with_examiner", 2, "Zoe")
    }
  })
}

test "of an approval and a requisition at once, just one is saved" with scenarios {
  with_lodgement((ann, eve, id) => {
    max = new_examiner("max")
    (approval, raised) =
      simulate(only: [], () => tasks.all(() => approve(eve, id, 1), () => raise(max, id)))
    if approval.status() == 201 {
      expect refusal(raised) == "409 approved" and states(ann, id) == []
    } else {
      expect refusal(approval) == "409 uncleared" and states(ann, id) == ["open null null"]
    }
  })
}

test "a parcel is approved once, however it's spaced, and nobody learns that by lodging"
    with scenarios {
  with_lodgement((_, eve, id) => {
    expect approve(eve, id, 1).status() == 201
    power_loss()
    start([])

    bob = sign_up("bob")
    (twin, other) = (lodge_four(bob, "ct\u{200b}12/345"), lodge_four(bob, "CT 12/346"))
    for receipt in [twin, other] {
      expect receipt.status() == 201 and standing(receipt) == "accepted with_examiner"
    }

    twin_id = twin.text_at("id")
    refused = approve(eve, twin_id, 1)
    expect refusal(refused) == "409 parcel_taken" and refused.text_at("message").contains(id)
    expect standing(bob.get("/lodgements/{twin_id}")) == "accepted with_examiner"
    expect approve(eve, other.text_at("id"), 1).status() == 201

    _ = raise(eve, twin_id)
    expect refusal(approve(eve, twin_id, 1)) == "409 uncleared"
  })
}

test "of two approvals of one parcel at once, just one is saved" with scenarios {
  with_lodgement((_, eve, id) => {
    examiners = [eve, new_examiner("max")]
    ids = [id, lodge_four(sign_up("bob"), "ct 12/345").text_at("id")]
    replies = simulate(only: [], () => tasks.map_index(2, at => approve(examiners[at], ids[at], 1)))
    expect replies.map(reply => reply.status()).sorted() == [201, 409]
    for at, reply in replies {
      stage = eve.get("/lodgements/{ids[at]}").text_at("stage")
      if reply.status() == 201 {
        expect stage == "approved"
      } else {
        expect refusal(reply) == "409 parcel_taken" and stage == "with_examiner"
      }
    }
  })
}

type Which = Int where 0 <= it <= 1
type Actions = List<(Which, Action)> where it.size <= 12

test "after any actions on two lodgements of a parcel, the server agrees with the model" (
  actions: Actions,
) with scenarios {
  set_time_limit(120s)
  with_lodgement((ann, eve, id) => {
    surveyors = [ann, sign_up("bob")]
    ids = [id, lodge_four(surveyors[1], "ct12/345").text_at("id")]
    var cases = [Case {}, Case {}]
    for (at, action) in actions {
      reply = match action {
        :raise(none) => raise(eve, ids[at])
        :raise(some(lot)) => raise(eve, ids[at], "LOT {lot}")
        :send(lot) => send_lot(surveyors[at], ids[at], "lot {lot}")
        :send_wrong(lot) => send_lot(surveyors[at], ids[at], "lot {lot}", 26)
        :clear(number) => clear(eve, ids[at], number)
        :approve => approve(eve, ids[at], cases[at].uploads)
        :approve_first => approve(eve, ids[at], 1)
      }

      is_parcel_taken = cases[1 - at].is_approved
      expected = cases[at].act(action, is_parcel_taken)
      expect expected == if reply.status() < 400 { "{reply.status()}" } else { refusal(reply) }
      expect states(eve, ids[at]) == cases[at].states()
      expect eve.get("/lodgements/{ids[at]}").text_at("stage") == cases[at].stage()
      expect queue(surveyors[at], cases[at].stage()) == [[ids[at]]]
    }

    // The indexes are built afresh at a start.
    power_loss()
    start([])
    for stage in ["with_surveyor", "with_examiner", "approved"] {
      expect queue(eve, stage)
        == [[1, 0].filter(at => cases[at].stage() == stage).map(at => ids[at])]
    }
  })
}

test "whatever fails, a requisition is saved once, and an acknowledged approval stays"
    with scenarios {
  set_time_limit(120s)
  with_lodgement((ann, eve, id) => {
    other_id = lodge_four(ann, "CT 2").text_at("id")
    (raised, approval) = simulate(() => (raise(keyed(eve, "r1"), id), approve(eve, other_id, 1)))
    power_loss()
    start([])

    saved = states(ann, id).size
    if raised.end is :status(201) { expect saved == 1 }
    expect queue(eve, "with_surveyor") == if saved == 1 { [[id]] } else { [[]] }
    if approval.end is :status(201) { expect queue(eve, "approved") == [[other_id]] }
    expect raise(keyed(eve, "r1"), id).status() == if saved == 1 { 200 } else { 201 }
    expect states(ann, id) == ["open null null"]
  })
}
