// Each of these runs twice, with and without another surveyor's lodgement, and compares every reply
// that an outsider gets.
import server/scenarios { anonymous }
import server/two_worlds
import ./testing/clients {
  approve, clear, keyed, lodge_four, lodge_two_lots, log_in, raise, resubmit, sign_up,
}
import ./testing/servers { with_server }

// Bo has lodgements on both sides of Ann's, so that hers would fall between two of his pages.
test "Bo can't tell that Ann has lodged" with scenarios {
  set_time_limit(5m)
  two_worlds.run(with_server, worlds => {
    (ann, bo, registrar) = (sign_up("ann"), sign_up("bo"), log_in("registrar"))
    own = lodge_two_lots(bo).text_at("id")
    hidden = worlds
      .secretly(owner: ann, outsiders: [bo, anonymous()], () => {
        receipt = lodge_two_lots(keyed(ann, "1"))
        expect raise(registrar, receipt.text_at("id"), "Lot 1").status() == 201
        receipt
      })
      .text_at("id")
    _ = lodge_two_lots(keyed(bo, "1"))
    for id in [own, hidden] {
      _ = resubmit(bo, id, schedule: ["Lot 1,100,Kai"])
      _ = resubmit(bo, id, schedule: ["Lot 1,many,Kai"])
      _ = resubmit(bo, id, withdraw: ["Lot 9"])
      _ = resubmit(bo, id, withdraw: [" "])
      for client in [bo, anonymous()] {
        _ = raise(client, id, "Lot 1")
        _ = clear(client, id, 1)
        _ = approve(client, id, 1)
      }
    }

    for client in [bo, anonymous()] {
      _ = client.put("/examiners/ann", "")
      _ = client.delete("/examiners/ann")
    }

    next = bo.get("/lodgements?limit=1").text_at("next")
    worlds.also_get(["/lodgements?limit=1&from={next}", "/lodgements?limit=2"])
    for stage in ["with_surveyor", "with_examiner", "approved"] {
      worlds.also_get(["/lodgements?stage={stage}", "/lodgements?stage={stage}&limit=1"])
    }
  })
}

test "Bob can't tell that Ann has lodged his parcel, or had it approved" with scenarios {
  set_time_limit(5m)
  parcel = "CT 12/345"
  two_worlds.run(with_server, worlds => {
    (ann, bob, registrar) = (sign_up("ann"), sign_up("bob"), log_in("registrar"))
    sender = keyed(bob, "k1")
    own = lodge_four(sender, parcel).text_at("id")
    _ = worlds.secretly(owner: ann, outsiders: [bob], () => {
      expect approve(registrar, lodge_four(ann, parcel).text_at("id"), 1).status() == 201
      lodge_four(ann, parcel)
    })

    expect lodge_four(bob, parcel).status() == 201 and lodge_four(sender, parcel).status() == 200
    _ = resubmit(bob, own, schedule: ["Lot 1,25,Kai"])
    _ = (bob.put("/examiners/ann", ""), bob.delete("/examiners/ann"))
    worlds.also_get(["/lodgements?stage=with_examiner"])
  })
}
