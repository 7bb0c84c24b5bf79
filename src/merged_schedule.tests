// These tests send the merged schedule back to the server that wrote it.
import server/scenarios { Reply, TestClient }
import ./clients { plan_part, plan_text, schedule_part, schedule_text, send_form, sign_up }
import ./main { with_server }

const zeros = "0".repeat(100)

const five_lots: List<Text> = [
  "007: True",
  "3-4: @Home Ltd",
  "Lot 3: Tan,-Jones",
  "Lot 4: 't Hart",
  "{zeros}: O'Neil",
]

// Returns the lodgement's path.
fn lodge_five(client: TestClient) -> Text {
  receipt = send_form(client, "/lodgements", [
    :field("parcel", "CT 1/1"),
    :field("parent_area_dm2", "100"),
    plan_part(plan_text(["007|20", "3-4|20", "Lot 3|20", "Lot 4|20", "{zeros}|20"])),
    schedule_part(schedule_text([
      "007,20,True",
      "3-4,20,@Home Ltd",
      `Lot 3,20,"Tan,-Jones"`,
      "Lot 4,20,'t Hart",
      "{zeros},20,O'Neil",
    ])),
  ])
  "/lodgements/{receipt.text_at("id")}"
}

// Each lot's label and owner, as in "Lot 1: Iris".
fn owners(shown: Reply) -> List<Text> {
  List.filled_by(shown.int_at("lots.size"), at => {
    "{shown.text_at("lots.{at}.schedule.0.label")}: {shown.text_at("lots.{at}.schedule.0.owner")}"
  })
}

fn expect_accepted(client: TestClient, path: Str, schedule: [u8]) {
  receipt = send_form(client, "{path}/uploads", [:file("schedule", "a.csv", "text/csv", schedule)])
  expect receipt.status() == 201 and receipt.text_at("status") == "accepted"
}

test "a download that's sent back, twice over, leaves the same lots and owners" with scenarios {
  with_server(() => {
    ann = sign_up("ann")
    path = lodge_five(ann)
    first = ann.get("{path}/schedule.csv")
    for _ in 0..2 {
      expect_accepted(ann, path, ann.get("{path}/schedule.csv").bytes())
      expect owners(ann.get(path)) == five_lots
    }

    expect ann.get("{path}/uploads/2/schedule").bytes() == first.bytes()
  })
}

test "an edited download loses its marks, and any other schedule keeps them" with scenarios {
  with_server(() => {
    ann = sign_up("ann")
    path = lodge_five(ann)
    edited = "label,area_dm2,owner,plan_upload,schedule_upload\n'007,20,Iris Tan,1,1\n"
    expect_accepted(ann, path, edited)
    expect owners(ann.get(path))[0] == "007: Iris Tan"

    expect_accepted(ann, path, schedule_text(["Lot 3,20,'True"]))
    expect owners(ann.get(path))[2] == "Lot 3: 'True"
    expect_accepted(ann, path, ann.get("{path}/schedule.csv").bytes())
    expect owners(ann.get(path))[2] == "Lot 3: 'True"
  })
}
