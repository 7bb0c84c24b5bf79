// The other lodgements of a parcel: `same_parcel` and `same_parcel_count`.
import json
import tasks
import server/scenarios { Reply, TestClient, kill, start }
import ./testing/clients {
  approve, keyed, lodge_four, log_in, new_examiner, raise, refusal, resubmit, sign_up,
}
import ./testing/parcel_model { Lodged, others_of, spellings }
import ./testing/servers { with_server }

fn lodge(client: TestClient, parcel: Str = "CT 12/345") -> Text {
  lodge_four(client, parcel).text_at("id")
}

fn count_in(reply: Reply) -> Int { reply.int_at("same_parcel_count") }

// A lodgement's count, and the ids that it lists.
fn others(client: TestClient, id: Str) -> (Int, List<Text>) {
  shown = client.get("/lodgements/{id}")
  ids = List.filled_by(shown.int_at("same_parcel.size"), at => shown.text_at("same_parcel.{at}.id"))
  (count_in(shown), ids)
}

// The surveyor, parcel and stage of the first that it lists.
fn first_other(client: TestClient, id: Str) -> List<Text> {
  shown = client.get("/lodgements/{id}")
  ["surveyor", "parcel", "stage"].map(field => shown.text_at("same_parcel.0.{field}"))
}

// Each entry's id and count.
fn counts_in_list(client: TestClient, query: Str = "") -> List<(Text, Int)> {
  page = client.get("/lodgements{query}")
  List.filled_by(page.int_at("lodgements.size"), at => {
    (page.text_at("lodgements.{at}.id"), page.int_at("lodgements.{at}.same_parcel_count"))
  })
}

test "two spellings of a parcel point to each other" with scenarios {
  with_server(() => {
    ann = sign_up("ann")
    first = lodge_four(ann, "CT 12/345")
    a = first.text_at("id")
    expect count_in(first) == 0 and others(ann, a) == (0, [])

    scenarios.wait(1m)
    second = lodge_four(ann, "ct12/345")
    b = second.text_at("id")
    expect second.status() == 201 and count_in(second) == 1
    expect others(ann, a) == (1, [b]) and others(ann, b) == (1, [a])
    expect counts_in_list(ann) == [(b, 1), (a, 1)]
    expect ann.get("/lodgements/{a}").json_at("same_parcel.0")
      == json.object()
        .put("id", b)
        .put("surveyor", "ann")
        .put("parcel", "ct12/345")
        .put("lodged_at", ann.get("/lodgements/{b}").text_at("lodged_at"))
        .put("stage", "with_examiner")
        .finish()
  })
}

test "an examiner is shown another surveyor's lodgement of the parcel, at any stage"
    with scenarios {
  with_server(() => {
    (ann, bob, eve) = (sign_up("ann"), sign_up("bob"), new_examiner("eve"))
    a = lodge(ann)
    b = lodge_four(bob, "CT\u{200b} 12/345", last_area: 26).text_at("id")
    c = lodge(bob, "CT 12-345")
    expect counts_in_list(eve, "?stage=with_examiner") == [(c, 0), (a, 1)]
    expect counts_in_list(eve) == [(c, 0), (b, 1), (a, 1)]
    expect others(eve, a) == (1, [b])
    expect first_other(eve, a) == ["bob", "CT\u{200b} 12/345", "with_surveyor"]

    expect resubmit(bob, b, schedule: ["Lot 4,25,Lee"]).text_at("status") == "accepted"
    expect first_other(eve, a) == ["bob", "CT\u{200b} 12/345", "with_examiner"]
  })
}

test "the approved one comes first, and is the one that stops an approval" with scenarios {
  with_server(() => {
    (ann, eve) = (sign_up("ann"), new_examiner("eve"))
    (a, b, c, d) = (lodge(ann), lodge(ann), lodge(ann), lodge(ann))
    expect approve(eve, b, 1).status() == 201
    expect others(eve, d) == (3, [b, c, a]) and others(eve, b) == (3, [d, c, a])
    expect first_other(eve, d) == ["ann", "CT 12/345", "approved"]

    refused = approve(eve, d, 1)
    expect refusal(refused) == "409 parcel_taken"
    expect refused.text_at("message").contains(b)

    // An approved lodgement shows one that came after its approval.
    e = lodge(ann)
    expect others(ann, b) == (4, [e, d, c, a])
  })
}

test "only 20 are listed, with the approved one however old, and the count goes on" with scenarios {
  with_server(() => {
    (ann, eve) = (sign_up("ann"), new_examiner("eve"))
    ids = List.filled_by(23, _ => lodge(ann))
    expect approve(eve, ids[0], 1).status() == 201
    for client in [eve, ann] {
      expect others(client, ids[22]) == (22, [ids[0]] + ids[3..22].reversed())
      expect others(client, ids[1]) == (22, [ids[0]] + ids[4..].reversed())
      expect others(client, ids[0]) == (22, ids[3..].reversed())
    }
  })
}

test "the list is full when the lodgement itself and the approved one are among the newest"
    with scenarios {
  with_server(() => {
    (ann, eve) = (sign_up("ann"), new_examiner("eve"))
    ids = List.filled_by(22, _ => lodge(ann))
    expect others(eve, ids[21]) == (21, ids[1..21].reversed())
    expect approve(eve, ids[19], 1).status() == 201
    expect others(eve, ids[21]) == (21, [ids[19], ids[20]] + ids[1..19].reversed())
  })
}

// The rows are saved just as they were before there was a `same_parcel`, and a start builds the
// indexes from them, so this is also what an upgrade does.
test "lodgements that are already stored show each other" with scenarios {
  with_server(() => {
    ann = sign_up("ann")
    (a, b) = (lodge(ann), lodge(ann))
    kill()
    start([])
    for client in [ann, log_in("registrar")] {
      expect others(client, a) == (1, [b]) and others(client, b) == (1, [a])
    }
  })
}

test "a retry's receipt has the count as it is now, even after a kill" with scenarios {
  with_server(() => {
    ann = sign_up("ann")
    sender = keyed(ann, "k1")
    (a, _) = (lodge(sender), lodge(ann))
    kill()
    start([])

    retry = lodge_four(sender, "CT 12/345")
    expect retry.status() == 200 and retry.int_at("upload") == 1 and count_in(retry) == 1
    receipt = resubmit(ann, a, schedule: ["Lot 1,25,Kai"])
    expect receipt.status() == 201 and count_in(receipt) == 1
  })
}

test "lodgements of one parcel at once each count those that were saved first" with scenarios {
  with_server(() => {
    ann = sign_up("ann")
    receipts = simulate(only: [], () => tasks.map_index(3, _ => lodge_four(ann, "CT 12/345")))
    expect receipts.map(receipt => count_in(receipt)).sorted() == [0, 1, 2]
    expect counts_in_list(ann).map(((_, count)) => count) == [2, 2, 2]
  })
}

test "a surveyor is shown only their own, unless they're made an examiner" with scenarios {
  with_server(() => {
    (ann, bob, registrar) = (sign_up("ann"), sign_up("bob"), log_in("registrar"))
    a = lodge(ann)
    expect approve(registrar, a, 1).status() == 201
    (first, second) = (lodge_four(bob, "CT 12/345"), lodge_four(bob, "CT 12/345"))
    (b, c) = (first.text_at("id"), second.text_at("id"))
    expect count_in(first) == 0 and count_in(second) == 1
    expect counts_in_list(ann) == [(a, 0)] and counts_in_list(bob) == [(c, 1), (b, 1)]
    expect others(ann, a) == (0, []) and others(bob, c) == (1, [b])

    expect registrar.put("/examiners/bob", "").status() == 204
    expect counts_in_list(bob) == [(c, 2), (b, 2), (a, 2)] and others(bob, c) == (2, [a, b])
    expect registrar.delete("/examiners/bob").status() == 204
    expect counts_in_list(bob) == [(c, 1), (b, 1)] and others(bob, c) == (1, [b])
  })
}

type Spelling = Int where 0 <= it < 3
type Fate = left | sent_back | queried | approved

// A step lodges once, and then picks any lodgement so far for its fate.
data Step { is_ann: Bool, spelling: Spelling, picked: u8, fate: Fate }
type Steps = List<Step> where it.size <= 8

test "after any lodgements and approvals, everyone is shown what the model says" (steps: Steps)
    with scenarios {
  set_time_limit(120s)
  with_server(() => {
    (ann, bob, eve) = (sign_up("ann"), sign_up("bob"), new_examiner("eve"))
    var lodged = List<Lodged>()
    for step in steps {
      (surveyor, (parcel, land)) = (if step.is_ann { ann } else { bob }, spellings[step.spelling])
      receipt = lodge_four(surveyor, parcel)
      new = Lodged {
        id: receipt.text_at("id"),
        surveyor: surveyor.name,
        land,
        stage: "with_examiner",
      }

      expect count_in(receipt) == others_of(lodged, new, surveyor.name).size
      lodged.push(new)

      at = step.picked % lodged.size
      one = lodged[at]
      if one.stage != "with_examiner" { continue }
      match step.fate {
        :left => continue
        :sent_back => {
          _ = resubmit(if one.surveyor == "ann" { ann } else { bob }, one.id, withdraw: ["Lot 1"])
        }
        :queried => { _ = raise(eve, one.id) }
        :approved => {
          reply = approve(eve, one.id, 1)
          if reply.status() != 201 {
            expect refusal(reply) == "409 parcel_taken"
            expect reply.text_at("message").contains(others(eve, one.id).1[0])
            continue
          }
        }
      }

      lodged[at].stage = if step.fate is :approved { "approved" } else { "with_surveyor" }
    }

    for viewer in [ann, bob, eve] { expect_as_modeled(viewer, lodged) }
  })
}

fn expect_as_modeled(viewer: TestClient, lodged: [Lodged]) {
  seen = lodged.filter(one => viewer.name == "eve" or one.surveyor == viewer.name).reversed()
  expect counts_in_list(viewer)
    == seen.map(one => (one.id, others_of(lodged, one, viewer.name).size))
  for one in seen {
    (shown, expected) = (viewer.get("/lodgements/{one.id}"), others_of(lodged, one, viewer.name))
    expect count_in(shown) == expected.size and shown.int_at("same_parcel.size") == expected.size
    for at, other in expected {
      expect ["id", "surveyor", "stage"].map(field => shown.text_at("same_parcel.{at}.{field}"))
        == [other.id, other.surveyor, other.stage]
    }
  }
}
