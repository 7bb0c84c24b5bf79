// The list of uploads, their original files, and a lot's history.
import codec
import sha256
import server/scenarios
import ./testing/clients {
  forty_sixty_plan, lodge_forty_sixty, lodge_two_lots, new_examiner, pages, plan_part, plan_text,
  resubmit, schedule_part, send_form, sign_up,
}
import ./testing/servers { with_server }

test "an examiner fetches any original as it was sent, even once it's superseded" with scenarios {
  with_server(() => {
    (ann, bo, eve) = (sign_up("ann"), sign_up("bo"), new_examiner("eve"))
    id = lodge_two_lots(ann).text_at("id")
    uploads = "/lodgements/{id}/uploads"
    plan = "\u{feff}# Revised\r\nLOT | lot  1 | 0100 | M1 M7 M3\r\nLOT|Lot 2|200|M3 M7 M9"
    schedule = "owner,label,area_dm2\r\nZoë,Lot 1,100"
    _ = send_form(ann, uploads, [schedule_part(schedule), plan_part(plan)])
    _ = resubmit(ann, id, withdraw: ["Lot 1", "Lot 2"])

    expect eve.get("{uploads}/1/plan").body == plan_text(["Lot 1|100", "Lot 2|200"])
    expect eve.get("{uploads}/2/plan").bytes() == plan.bytes
    expect eve.get("{uploads}/2/schedule").bytes() == schedule.bytes
    for missing in ["3/plan", "4/plan", "0/schedule"] {
      expect eve.get("{uploads}/{missing}").status() == 404
    }

    expect bo.get("{uploads}/1/plan").status() == 404 and bo.get(uploads).status() == 404

    listed = eve.get(uploads)
    expect listed.int_at("uploads.size") == 3
      and listed.text_at("uploads.1.plan.name") == "plan.txt"
    expect listed.int_at("uploads.1.schedule.bytes") == schedule.size
    expect listed.text_at("uploads.1.plan.sha256") == codec.hex(sha256.sha256(plan))
    expect listed.json_at("uploads.2.withdrawn") == `["lot 1","lot 2"]`
  })
}

test "a download is named for what it is, whatever the surveyor called the file" with scenarios {
  with_server(() => {
    (ann, eve) = (sign_up("ann"), new_examiner("eve"))
    id = lodge_forty_sixty(ann).text_at("id")
    path = "/lodgements/{id}"
    _ = send_form(ann, "{path}/uploads", [:file("plan", "plan.exe", "", forty_sixty_plan)])
    expect eve.get("{path}/uploads").text_at("uploads.1.plan.name") == "plan.exe"
    for (download, name) in [
      ("uploads/2/plan", "plan-{id}-upload-2.txt"),
      ("uploads/1/schedule", "schedule-{id}-upload-1.csv"),
      ("schedule.csv", "schedule-{id}-2.csv"),
    ] {
      disposition = eve.get("{path}/{download}").header("content-disposition")
      expect disposition == "attachment; filename=\"{name}\"; filename*=UTF-8''{name}"
    }

    expect eve.get("{path}/uploads/2/schedule").status() == 404
  })
}

test "a lot's history has each upload that named it, and what that said" with scenarios {
  with_server(() => {
    ann = sign_up("ann")
    id = lodge_two_lots(ann).text_at("id")
    _ = resubmit(ann, id, schedule: ["Lot 1,100,Kai"])
    _ = resubmit(ann, id, schedule: ["Lot 2,200,Lee"])
    _ = resubmit(ann, id, withdraw: ["Lot 2"])

    past = ann.get("/lodgements/{id}/history?lot=LOT++2")
    expect past.int_at("history.size") == 3
    expect past.text_at("history.0.schedule.0.owner") == "Jon"
      and past.int_at("history.0.plan.size") == 1
    expect past.int_at("history.1.upload") == 3 and past.int_at("history.1.plan.size") == 0
    expect past.text_at("history.1.schedule.0.owner") == "Lee"
    expect past.int_at("history.2.upload") == 4 and past.json_at("history.2.is_withdrawn") == "true"
    expect ann.get("/lodgements/{id}/history?lot=Lot+9").int_at("history.size") == 0
  })
}

test "a lodgement's uploads, and a lot's history, come in pages" with scenarios {
  with_server(() => {
    ann = sign_up("ann")
    id = lodge_two_lots(ann).text_at("id")
    _ = resubmit(ann, id, schedule: ["Lot 1,100,Kai"])
    _ = resubmit(ann, id, schedule: ["Lot 2,200,Lee"])
    _ = lodge_two_lots(ann)

    expect pages(ann, "/lodgements/{id}/uploads?limit=1", "uploads", "upload")
      == [["1"], ["2"], ["3"]]
    expect pages(ann, "/lodgements/{id}/history?lot=Lot+2&limit=1", "history", "upload")
      == [["1"], ["3"]]
  })
}
