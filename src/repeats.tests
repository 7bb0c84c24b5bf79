// Retries of an upload or a requisition under an idempotency key. Those after a crash are in
// lodging.tests and examining.tests, which also has those after an approval.
import multipart { Part }
import random
import tasks
import server/scenarios
import ./examining { NewRequisition }
import ./testing/clients {
  approve, clear, keyed, lodge_forty_sixty, lodge_four, lodge_two_lots, log_in, new_examiner,
  plan_part, plan_text, raise, refusal, requisitions_of, resubmit, schedule_part, send_form,
  sign_up,
}
import ./testing/servers { with_lodgement, with_server }

test "a late retry neither lodges twice nor undoes a later correction" with scenarios {
  with_server(() => {
    ann = sign_up("ann")
    (first, second) = (keyed(ann, "1"), keyed(ann, "2"))
    id = lodge_two_lots(first).text_at("id")
    expect resubmit(second, id, schedule: ["Lot 1,100,Kai"]).status() == 201
    _ = resubmit(ann, id, schedule: ["Lot 1,100,Lee"])

    retry = resubmit(second, id, schedule: ["Lot 1,100,Kai"])
    expect retry.status() == 200 and retry.int_at("upload") == 2
    expect lodge_two_lots(first).text_at("id") == id
    expect refusal(resubmit(second, id, schedule: ["Lot 1,100,Max"])) == "409 key_reused"
    expect ann.get("/lodgements/{id}").text_at("lots.0.schedule.0.owner") == "Lee"
    expect ann.get("/lodgements").int_at("lodgements.size") == 1

    // A key is only its sender's.
    expect lodge_two_lots(keyed(sign_up("bo"), "1")).status() == 201
  })
}

test "a retry that sends the schedule before the plan gets its receipt" with scenarios {
  with_server(() => {
    ann = sign_up("ann")
    uploads = "/lodgements/{lodge_two_lots(ann).text_at("id")}/uploads"
    sender = keyed(ann, "1")
    plan = plan_part("LOT|Lot 1|100|M1")
    schedule = schedule_part("label,area_dm2,owner\nLot 1,100,Kai")
    expect send_form(sender, uploads, [plan, schedule]).status() == 201
    expect send_form(sender, uploads, [schedule, plan]).status() == 200
  })
}

test "a retry is known by what it sends, in any order" (seed: u64, is_first: Bool) with scenarios {
  with_server(() => {
    ann = sign_up("ann")
    id = lodge_two_lots(ann).text_at("id")
    path = if is_first { copy "/lodgements" } else { "/lodgements/{id}/uploads" }
    var parts: List<Part> = if is_first {
      [:field("parcel", "CT 1"), :field("parent_area_dm2", "300")]
    } else {
      [:field("withdraw", "Lot 1"), :field("withdraw", "Lot 2")]
    }

    parts += [plan_part("LOT|3|300|M1"), schedule_part("label,area_dm2,owner\n3,300,Kai")]
    sender = keyed(ann, "1")
    var rng = random.new(seed)
    rng.shuffle(edit parts)
    first = send_form(sender, path, parts)
    rng.shuffle(edit parts)
    retry = send_form(sender, path, parts)
    expect first.status() == 201 and retry.status() == 200 and retry.body == first.body
  })
}

test "a used key is refused for another lodgement, or with other fields" with scenarios {
  with_server(() => {
    ann = sign_up("ann")
    (id, other_id) = (lodge_two_lots(ann).text_at("id"), lodge_two_lots(ann).text_at("id"))
    sender = keyed(ann, "1")
    expect resubmit(sender, id, withdraw: ["Lot 1"]).status() == 201
    expect refusal(resubmit(sender, other_id, withdraw: ["Lot 1"])) == "409 key_reused"
    expect refusal(resubmit(sender, id, withdraw: ["Lot 2"])) == "409 key_reused"
    expect resubmit(sender, id, withdraw: ["Lot 1"]).status() == 200
  })
}

test "an upload that's sent twice at once under one key is merged once" with scenarios {
  with_server(() => {
    ann = keyed(sign_up("ann"), "1")
    receipts = simulate(only: [], () => tasks.map_index(2, _ => lodge_two_lots(ann)))
    expect receipts.map(receipt => receipt.status()).sorted() == [200, 201]
    expect receipts[0].body == receipts[1].body
  })
}

test "a requisition's retry is known by what it sends, even days later and once its lot is gone"
    with scenarios {
  with_lodgement((ann, eve, id) => {
    (sender, path) = (keyed(eve, "r1"), "/lodgements/{id}/requisitions")
    expect raise(sender, id, "Lot 9").status() == 400
    expect sender.post(path, `{"text":"Why?","lot":"Lot 4"}`).status() == 201
    _ = raise(eve, id)
    _ = resubmit(ann, id, withdraw: ["Lot 4"])
    scenarios.move_clock(72h)

    retry = sender.post(path, `{ "lot": "Lot 4", "text": "Why?" }`)
    expect retry.status() == 200 and retry.int_at("number") == 1
    expect requisitions_of(eve, id).int_at("requisitions.size") == 2
  })
}

test "a used key is refused for any other request, and is only its sender's" with scenarios {
  with_lodgement((ann, eve, id) => {
    other_id = lodge_four(keyed(ann, "r1"), "CT 2").text_at("id")
    sender = keyed(eve, "r1")
    expect raise(sender, id, "Lot 1").status() == 201
    expect refusal(raise(sender, id, "Lot 1", "Another.")) == "409 key_reused"
    expect refusal(raise(sender, id)) == "409 key_reused"
    expect refusal(raise(sender, other_id, "Lot 1")) == "409 key_reused"
    expect raise(keyed(new_examiner("max"), "r1"), id, "Lot 1").status() == 201

    // An examiner's keys outlast their appointment.
    expect log_in("registrar").delete("/examiners/eve").status() == 204
    expect refusal(raise(sender, id, "Lot 1")) == "403 not_an_examiner"
    expect refusal(lodge_four(sender, "CT 3")) == "409 key_reused"
  })
}

test "requisitions at once get a number each, and a key's twin gets none" with scenarios {
  with_lodgement((_, eve, id) => {
    senders = [keyed(eve, "r1"), keyed(eve, "r1"), keyed(eve, "r2")]
    replies = simulate(only: [], () => tasks.map_index(3, at => raise(senders[at], id)))
    expect replies.map(reply => reply.status()).sorted() == [200, 201, 201]
    expect replies[0].body == replies[1].body
    expect [replies[0].int_at("number"), replies[2].int_at("number")].sorted() == [1, 2]
  })
}

test "a key can't be blank, and clearing and approving ignore theirs" with scenarios {
  with_server(() => {
    (ann, eve) = (sign_up("ann"), new_examiner("eve"))
    id = lodge_forty_sixty(ann).text_at("id")
    expect resubmit(keyed(ann, " "), id, ["Lot 1|40"]).status() == 400
    expect raise(keyed(eve, " "), id).status() == 400

    sender = keyed(eve, "k1")
    raised = raise(sender, id)
    expect raised.status() == 201 and raised.int_at("number") == 1
    expect clear(sender, id, 1).status() == 200 and approve(sender, id, 1).status() == 201
    expect refusal(approve(sender, id, 1)) == "409 approved"
  })
}

test "a bad form is refused before a bad key until the approval, and after it from then on"
    with scenarios {
  with_lodgement((ann, eve, id) => {
    (sender, blank) = (keyed(ann, "u1"), keyed(ann, " "))
    expect resubmit(sender, id, ["Lot 1|25"]).status() == 201
    expect refusal(resubmit(sender, id, ["Lot 1|x"])) == "422 refused"
    expect refusal(resubmit(blank, id, ["Lot 1|x"])) == "422 refused"

    expect approve(eve, id, 2).status() == 201
    expect refusal(resubmit(sender, id, ["Lot 1|x"])) == "409 key_reused"
    expect refusal(resubmit(blank, id, ["Lot 1|x"])) == "400 bad_request"

    // A file's name doesn't make it another request, but a retry's form is still checked.
    (name, plan) = ("x".repeat(256), plan_text(["Lot 1|25"]))
    renamed = send_form(sender, "/lodgements/{id}/uploads", [:file("plan", name, "", plan)])
    expect renamed.status() == 400 and renamed.text_at("field") == "plan"
  })
}

// If one of these changes, the retry of a request that an earlier release saved gets `key_reused`.
test "a request has the hash that earlier releases saved for it" {
  sent = multipart.encode([:field("withdraw", "Lot 2"), plan_part("LOT|Lot 1|100|M1")])
  form = multipart.read_with_files(sent.content_type, sent.body)
  expect form_hash("/lodgements/a/uploads", form)
    == "836a4929c87d4103b47b0c5c891a99b3c20a84d44b7a749b1dbc00c2f4673bc6"

  path = "/lodgements/a/requisitions"
  expect json_hash(path, NewRequisition { text: "Why?", lot: "Lot 1" })
    == "18676ed01a49859b8a39b85fe2c801601cef22079bddb4da88270d8b9a023ae0"
  expect json_hash(path, NewRequisition { text: "Why?", lot: none })
    == "70c54c7a9cd55c2ab7d1e0371b733115673168ec3a3a8e6ba47a43ac80c905a6"
}
