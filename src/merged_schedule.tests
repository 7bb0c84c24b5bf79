// Downloading the merged schedule, and sending it back to the reader and to the server.
import server/scenarios { Reply, TestClient }
import ./labels
import ./lots { ScheduleEntry }
import ./reading { Reading }
import ./schedule_sheet
import ./testing/clients {
  lodge_files, lodge_two_lots, new_examiner, plan_text, refusal, resubmit, schedule_text, send_form,
  sign_up,
}
import ./testing/servers { with_server }
import ./wording

test "an examiner downloads the merged schedule, but only while it's accepted" with scenarios {
  with_server(() => {
    (ann, eve) = (sign_up("ann"), new_examiner("eve"))
    id = lodge_two_lots(ann).text_at("id")
    path = "/lodgements/{id}/schedule.csv"
    _ = resubmit(ann, id, ["Lot 2|150", "3-4|50"])
    expect refusal(eve.get(path)) == "409 needs_correction"

    _ = resubmit(ann, id, schedule: ["3-4,50,=1+1", `lot 2,150,"Smith, Zoë"`])
    download = eve.get(path)
    expect download.header("content-type") == "text/csv; charset=utf-8"
    expect download.body.lines() == [
      "label,area_dm2,owner,plan_upload,schedule_upload",
      "Lot 1,100,Iris,1,1",
      `Lot 2,150,"Smith, Zoë",2,3`,
      `"'3-4","50","'=1+1","2","3"`,
    ]
    expect ann.get(path).body == download.body and sign_up("bo").get(path).status() == 404
  })
}

const zeros = "0".repeat(100)

const five_lots: List<Text> = [
  "007: True",
  "3-4: @Home Ltd",
  "Lot 3: Tan,-Jones",
  "Lot 4: 't Hart",
  "{zeros}: O'Neil",
]

// Returns the lodgement's path.
fn lodge_five(client: TestClient) -> Text {
  plan = plan_text(["007|20", "3-4|20", "Lot 3|20", "Lot 4|20", "{zeros}|20"])
  schedule = schedule_text([
    "007,20,True",
    "3-4,20,@Home Ltd",
    `Lot 3,20,"Tan,-Jones"`,
    "Lot 4,20,'t Hart",
    "{zeros},20,O'Neil",
  ])
  "/lodgements/{lodge_files(client, "CT 1/1", 100, plan, schedule).text_at("id")}"
}

// Each lot's label and owner, as in "Lot 1: Iris".
fn owners(shown: Reply) -> List<Text> {
  List.filled_by(shown.int_at("lots.size"), at => {
    "{shown.text_at("lots.{at}.schedule.0.label")}: {shown.text_at("lots.{at}.schedule.0.owner")}"
  })
}

fn expect_accepted(client: TestClient, path: Str, schedule: [u8]) {
  receipt = send_form(client, "{path}/uploads", [:file("schedule", "a.csv", "text/csv", schedule)])
  expect receipt.status() == 201 and receipt.text_at("status") == "accepted"
}

test "a download that's sent back, twice over, leaves the same lots and owners" with scenarios {
  with_server(() => {
    ann = sign_up("ann")
    path = lodge_five(ann)
    first = ann.get("{path}/schedule.csv")
    for _ in 0..2 {
      expect_accepted(ann, path, ann.get("{path}/schedule.csv").bytes())
      expect owners(ann.get(path)) == five_lots
    }

    expect ann.get("{path}/uploads/2/schedule").bytes() == first.bytes()
  })
}

test "an edited download loses its marks, and any other schedule keeps them" with scenarios {
  with_server(() => {
    ann = sign_up("ann")
    path = lodge_five(ann)
    edited = "label,area_dm2,owner,plan_upload,schedule_upload\n'007,20,Iris Tan,1,1\n"
    expect_accepted(ann, path, edited)
    expect owners(ann.get(path))[0] == "007: Iris Tan"

    expect_accepted(ann, path, schedule_text(["Lot 3,20,'True"]))
    expect owners(ann.get(path))[2] == "Lot 3: 'True"
    expect_accepted(ann, path, ann.get("{path}/schedule.csv").bytes())
    expect owners(ann.get(path))[2] == "Lot 3: 'True"
  })
}

// What a spreadsheet would run or convert, what may stand before that, and the mark itself.
type Piece = Int where 0 <= it < 14
const pieces = ["'", "=", "+", "-", "@", ",", ";", "\t", " ", `"`, "0", "7", "True", "é"]

fn joined(drawn: [Piece]) -> Text { drawn.map(at => pieces[at]).join("") }

fn expect_read_back(lots: [(Text, Text)], area: Area) {
  listed = lots.map(((label, owner)) => {
    Row { key: labels.key_of(label), label, area, owner, plan_upload: 1, schedule_upload: 2 }
  })

  var download = sheet(listed)
  entries = lots.map(((label, owner)) => ScheduleEntry { label, area, owner })
  expect schedule_sheet.read(download.take_text()) == Reading { entries }
}

test "whatever lots are stored, their download is read as those lots" (
  drawn: List<(List<Piece>, List<Piece>, Text)>,
  area: Area,
) {
  lots = drawn.filter_map(((label, start, end)) => {
    owner = wording.read(joined(start) + end) catch _ { return none }
    (try labels.read(joined(label)), owner)
  })

  // These are as long as they may be, before they're marked.
  expect_read_back(lots + [("@".repeat(100), "=A{",=".repeat(499)}")], area)
}

test "every label and owner of up to four pieces is read back from its download" {
  for code in 0..15.pow(4) {
    text = joined([0, 1, 2, 3].filter_map(place => Piece.of(code / 15.pow(place) % 15)))
    label = labels.read(text) else continue
    expect_read_back([(label, wording.read(text) catch _ { copy "Iris" })], 1)
  }
}

// Returns the label and the owner that are read from this cell, beside these other headings.
fn read_beside(headings: Str, cell: Str) -> (Text, Text) {
  var out = csv.Writer.for_programs(',')
  others = headings.split(',').map(heading => copy heading)
  out.write_row(others + ["label", "area_dm2", "owner"])
  out.write_row(others.map(_ => copy "") + [cell, "1", cell])
  [entry] = schedule_sheet.read(out.take_text()).entries else panic("the row was refused")
  (entry.label, entry.owner)
}

test "without both of a download's headings, a schedule is read as written" (drawn: List<Piece>) {
  cell = "{joined(drawn).first_bytes(90).trim()}1"
  headings = each("note", "plan_upload", "schedule_upload", "plan_upload,plan_upload")
  expect read_beside(headings, cell) == (labels.read(cell) else "", cell)
}

test "a download's headings are matched as the others are" {
  headings = each("Schedule_Upload,note, PLAN_UPLOAD ", "plan_upload,schedule_upload,plan_upload")
  expect read_beside(headings, "'007") == ("007", "007")
}

test "a ' that's typed into a download stays, where a download wouldn't have added one" {
  cell = each("'t Hart", "O'Neil", "'90s Trust", "'12", "'Lot 3", "Tan, '-Jones")
  expect read_beside("plan_upload,schedule_upload", cell) == (cell, cell)
  expect read_beside("plan_upload,schedule_upload", "'90s Trust,'-Jones").1 == "'90s Trust,-Jones"
}
