// A schedule's headings, rows and cells, and what makes an owner.
import server/account
import server/scenarios { Reply, TestClient }
import ./areas
import ./testing/characters
import ./testing/clients {
  four_lot_plan, lodge, lodge_files, schedule_part, schedule_text, send_form, sign_up,
}
import ./testing/endings { Ending }
import ./testing/servers { with_server }

fn problem_lines(text: Str) -> List<Int?> { read(text).problems.map(problem => problem.line) }

test "columns are found by their headings, as a spreadsheet saves them" {
  found = read("\u{feff}Owner, Label ,note,AREA_DM2\r\n\"Smith, J\",Lot  1,corner,100\r\n,,,\r\n")
  expect found.problems == []
  expect found.entries == [ScheduleEntry { label: "Lot 1", area: 100, owner: "Smith, J" }]
}

test "each heading has to be there once" {
  expect problem_lines(each("label,area,owner\n1,1,A", "label,area_dm2,owner,owner\n1,1,A,B"))
    == [1]
  expect problem_lines("Lot 1,100,Ann\nLot 2,200,Bo") == [1]
}

test "every bad row is reported, on the line where it starts" {
  text = """
    label,area_dm2,owner
    1,100,"Ann
    and Bo"
    2,100,Smith, J
    3,100
    4,0,Ann
    ,100,Ann
    6,100,
    7,100,{"x".repeat(1_001)}
    8,100,{"x".repeat(1_000)}
    """
  expect problem_lines(text) == [2, 4, 5, 6, 7, 8, 9]
}

test "a schedule with no rows, or with broken quoting, is refused" {
  expect problem_lines(each("", "label,area_dm2,owner\n")) == [none]
  expect problem_lines("label,area_dm2,owner\n1,100,Ann\n2,100,\"Bo") == [3]
}

test "a ditto mark is reported on its own line, and not where a later quote breaks the CSV" {
  expect problem_lines("label,area_dm2,owner\n\n1,100,\"\n2,100,Bo\n3,100,\"Smith, J\"") == [3]
}

test "reading stops at the limit, and says so" {
  expect problem_lines("label,area_dm2,owner\n{",,\u{c}\n".repeat(6_000)}").size == 5_001
  expect problem_lines("label,area_dm2,owner\n{"1,1,A\n".repeat(5_000)}") == []
  expect problem_lines("label,area_dm2,owner\n{"1,1,A\n".repeat(6_000)}") == [5_002]
}

fn has_no_break(text: Str) -> Bool { not Ending.all.any(ending => text.contains(ending.written)) }

// Unicode's categories and the library's test of a member's name are the judges here.
fn can_name(c: Char) -> Bool {
  ["Lu", "Ll", "Lt", "Lm", "Lo", "Nd"].has(unicode.category(c).label)
    and account.is_visible_name("{c}")
}

fn is_owner(text: Str) -> Bool {
  text.chars.any(can_name) and not text.chars.any(characters.is_barred)
}

test "what a CSV writer wrote is read back, if it's an owner" (area: areas.Area, name: Text) {
  owner = "<{name.first_bytes(900)}>"
  var sheet = csv.Writer.for_programs(',')
  sheet.write_row(["label", "area_dm2", "owner"])
  sheet.write_row(["Lot 1", "{area}", owner])
  text = sheet.take_text()
  if is_owner(owner) {
    expect read(text) == Reading { entries: [ScheduleEntry { label: "Lot 1", area, owner }] }
  } else {
    expect problem_lines(text) == [2]
  }
}

type Stem = Int where 0 <= it < 6
const stems = ["Lot 1", "lot 1", "#2", "label", `"3"`, "Pt Lot 5, DP 12"]

type Turn = Int where 0 <= it < 4

fn turned(cells: [Text], turn: Turn) -> List<Text> { copy cells[turn..] + cells[..turn] }

// A none is a row of empty cells.
test "each row that's written is read back in order or reported, wherever its columns are" (
  rows: List<(Stem, areas.Area, Text)?>,
  turn: Turn,
) {
  var sheet = csv.Writer.for_programs(','), written = List<ScheduleEntry>()
  sheet.write_row(turned(["note", "label", "area_dm2", "owner"], turn))
  var text = sheet.take_text(), bad_lines = List<Int?>()
  for row in rows {
    (stem, area, name) = row else {
      sheet.write_row(["", "", "", ""])
      continue
    }

    text.add(sheet.take_text())
    owner = "<{name.first_bytes(900)}>"
    sheet.write_row(turned([name, stems[stem], "{area}", owner], turn))
    if has_no_break(name) and is_owner(owner) {
      written.push(ScheduleEntry { label: stems[stem], area, owner })
    } else {
      bad_lines.push(text.count("\n") + 1)
    }
  }

  text.add(sheet.take_text())
  if bad_lines.is_empty() and written.is_empty() { bad_lines.push(none) }
  expect read(text).entries == written and problem_lines(text) == bad_lines
}

test "no rows make the reader panic" (rows: Text) {
  found = read("label,area_dm2,owner\n{rows}")
  expect found.entries.size + found.problems.size > 0
}

test "a line break is refused in any cell, on the line where its row begins" {
  (ending, row, column) = (each(Ending.all), each(0..3), each(0..4))
  var rows: List<List<Text>> = [
    ["label", "area_dm2", "owner", "note"],
    ["1", "100", "Ann", ""],
    ["", "", "", ""],
  ]
  cell = copy rows[row][column]
  broken = each(ending.written + cell, cell + ending.written, "{cell}{ending.written}{cell}")

  // Outside quotes, an LF just ends the row.
  is_quoted = ending.written.has('\n') or each(true, false)
  rows[row][column] = if is_quoted { "\"{broken}\"" } else { broken }
  found = read(rows.map(cells => "{cells.join(",")}\r\n").join("") + "2,x,Bo,")
  expect found.problems[0].message.contains("stray quote or ditto mark")

  // Reading goes on unless it's in the headings, or is a CR outside quotes, which isn't CSV.
  is_last = row == 0 or (ending is :cr and not is_quoted)
  later: List<Int?> = if is_last { [] } else { [4 + broken.count("\n")] }
  expect found.problems.map(problem => problem.line) == [some(row + 1)] + later
}

// Returns the owner that's read from a cell with this text, or none if its row is refused.
fn owner_from(cell: Str) -> Text? {
  found = read("label,area_dm2,owner\n1,1,\"{cell.replace(`"`, `""`)}\"")
  expect found.entries.size + found.problems.size == 1
  found.entries.first()?.owner
}

test "of all Unicode's characters, just the visible letters and digits make an owner" {
  set_time_limit(120s)
  for code in 0..=0x10ffff {
    c = Char.of(u32(code)) else continue
    expect owner_from("{c}") == if can_name(c) { some("{c}") } else { none }
  }
}

test "any character may be inside an owner, but a line break, a control or an override" {
  set_time_limit(120s)
  for code in 0..=0x10ffff {
    c = Char.of(u32(code)) else continue
    owner = "Iris{c} Tan"
    expect owner_from(owner) == if characters.is_barred(c) { none } else { some(owner) }
  }
}

type Mark = Int where 0 <= it < 9
const marks = [`"`, "''", "\u{3003}", "”", "-", "^", ". .", "\u{301}", "\u{3164}"]

test "no run of marks is an owner, until it has a word" (start: List<Mark>, end: List<Mark>) {
  (before, after) = (start.map(at => marks[at]).join(""), end.map(at => marks[at]).join(""))
  owner = "{before.first_bytes(400).trim()}ditto{after.first_bytes(400).trim()}"
  expect owner_from(before + after) is none and owner_from(owner) == owner
}

// The next tests type schedules by hand, line by line, and know what each line says.
table Typed | written: Str   | meant: Str   | has_stray_quote: Bool {
  plain     | "Ann"          | "Ann"        | false
  quoted    | `"Reyes, Jon"` | "Reyes, Jon" | false
  ditto     | `"`            | `"`          | true
  opened    | `"Ann`         | `"Ann`       | true
  closed    | `Ann"`         | `Ann"`       | true
}

data TypedLot { stem: Stem, area: areas.Area, owner: Typed, note: Typed }
type Line = lot(TypedLot) | empty | commas

fn Line.written(self) -> Text {
  match self {
    :lot(lot) => "Lot {lot.stem},{lot.area},{lot.owner.written},{lot.note.written}"
    :empty => ""
    :commas => ",,,"
  }
}

fn Line.has_stray_quote(self) -> Bool {
  self is :lot(lot) and (lot.owner.has_stray_quote or lot.note.has_stray_quote)
}

fn lots_among(lines: [Line]) -> List<ScheduleEntry> {
  lines.filter_map(line => {
    :lot(lot) = line else return none
    ScheduleEntry { label: "Lot {lot.stem}", area: lot.area, owner: lot.owner.meant }
  })
}

test "however it's typed, a schedule gives each line's own lot or is refused" (
  heading: Typed,
  lines: List<(Line, Ending)>,
) {
  // Without a lot that's sure to be read, a schedule could be refused just for having none.
  last = Line.lot(TypedLot { stem: 0, area: 1, owner: :plain, note: :plain })
  body = lines.map(((line, ending)) => line.written() + ending.written).join("")
  found = read("label,area_dm2,owner,{heading.written}\n{body}{last.written()}")
  expect not found.problems.is_empty()
    or found.entries == lots_among(lines.map(((line, _)) => line) + [last])
}

test "the first stray quote is reported on its own line, and without one every lot is read" (
  first: TypedLot,
  rest: List<Line>,
  is_cr_lf: Bool,
) {
  lines = [Line.lot(first)] + rest
  ending = if is_cr_lf { "\r\n" } else { "\n" }
  found = read("label,area_dm2,owner,note{lines.map(line => ending + line.written()).join("")}")
  if lines.find_where(line => line.has_stray_quote()) is some(at) {
    // Two on one line make one cell of two, with no line break in it.
    is_closed =
      lines[at] is :lot(lot) and lot.owner is :ditto | :opened and lot.note is :ditto | :closed
    cause = if is_closed { "must have 4 cells" } else { "stray quote or ditto mark" }
    expect found.problems.first()?.line == at + 2 and found.problems[0].message.contains(cause)
  } else {
    expect found == Reading { entries: lots_among(lines) }
  }
}

type Blank = Int where 0 <= it < 6
const blank_rows = ["", " ", ",,", " ,\t,", `"",""`, ",,,,,,"]

// The lines are a download's, with any of them spoiled or left out, and `at` may be before them
// all.
test "blank rows change nothing but the line numbers below them, wherever they're put" (
  blanks: List<Blank>,
  kept: [Bool?; 3],
  at: Turn,
  has_bom: Bool,
) {
  var lines = List<Text>()
  for number, line in [
    "label,area_dm2,owner,plan_upload,schedule_upload", "'007,1,A,,", "2,2,B,,",
  ] {
    if kept[number] is some(is_whole) {
      lines.push(if is_whole { line } else { "x" })
    }
  }

  above = lines.first_items(at).size
  padded = copy lines[..above] + blanks.map(blank => copy blank_rows[blank]) + lines[above..]
  var expected = read(lines.join("\r\n"))
  for edit problem in expected.problems {
    problem.line = problem.line.map(line => if line > above { line + blanks.size } else { line })
  }

  expect read("{if has_bom { "\u{feff}" } else { "" }}{padded.join("\r\n")}") == expected
}

test "a line break is refused in a blank row above the headings too" {
  ending = each(Ending.all)
  found = read(",,\n,\"{ending.written}\",\nlabel,area_dm2,owner\n1,1,A")
  expect found.problems.map(problem => problem.line) == [2]
  expect found.problems[0].message.starts_with("A cell has a line break.")
}

// The rest of this file sends schedules to the server.

// Lodges Lot 1 to Lot 4 for Old Owner, and returns the lodgement's path.
fn lodge_for_old_owner(client: TestClient) -> Text {
  rows = List.filled_by(4, at => "Lot {at + 1},25,Old Owner\n").join("")
  receipt = lodge_files(client, "CT 1/1", 100, four_lot_plan, "label,area_dm2,owner\n{rows}")
  expect receipt.text_at("status") == "accepted"
  "/lodgements/{receipt.text_at("id")}"
}

// Sends the schedule as a resubmission and as a first lodgement. Both have to be refused for these
// lines, and save nothing.
fn expect_refused(schedule: Str, lines: [Int]) -> Reply {
  ann = sign_up("ann")
  path = lodge_for_old_owner(ann)
  before = ann.get(path).body
  refused = send_form(ann, "{path}/uploads", [schedule_part(schedule)])
  expect refused.status() == 422 and refused.int_at("problems.size") == lines.size
  for at, line in lines {
    expect refused.text_at("problems.{at}.field") == "schedule"
    expect refused.int_at("problems.{at}.line") == line
  }

  first = lodge_files(ann, "CT 1/1", 100, four_lot_plan, schedule)
  expect first.status() == 422 and first.body == refused.body
  expect ann.get(path).body == before and ann.get("{path}/uploads").int_at("uploads.size") == 1
  expect ann.get("/lodgements").int_at("lodgements.size") == 1
  refused
}

test "ditto marks can't give a lot the next row for its owner" with scenarios {
  rows = ["Lot 1,25,Iris Tan", `Lot 2,25,"`, `Lot 3,25,"`, "Lot 4,25,Jon Reyes"]
  with_server(() => {
    refused = expect_refused(schedule_text(rows), [3])
    expect refused.text_at("problems.0.message").contains("stray quote or ditto mark")
  })
}

test "ditto marks in a column of notes can't lose a correction" with scenarios {
  schedule = """
    label,area_dm2,owner,note
    Lot 1,25,Iris Tan,sold
    Lot 2,25,Jon Reyes,"
    Lot 3,25,Zoe Ng,"
    """
  with_server(() => { _ = expect_refused(schedule, [3]) })
}

test "nor can a stray quote in the headings" with scenarios {
  schedule = """
    label,area_dm2,owner,"note
    Lot 1,25,Iris Tan,"
    Lot 2,25,Jon Reyes,x
    """
  with_server(() => { _ = expect_refused(schedule, [1]) })
}

test "an address on a second line is refused, and so are the bad rows after it" with scenarios {
  rows = [`Lot 1,25,"Iris Tan`, `4 High St"`, "Lot 2,x,Jon Reyes"]
  with_server(() => { _ = expect_refused(schedule_text(rows), [2, 4]) })
}

test "a ditto mark from a spreadsheet, or a dash, isn't an owner" with scenarios {
  rows = ["Lot 1,25,Iris Tan", `Lot 2,25,""""`, "Lot 3,25,-"]
  with_server(() => { _ = expect_refused(schedule_text(rows), [3, 4]) })
}

test "an owner can't have a control character, a direction override or a line break"
    with scenarios {
  row = "Lot 1,25,Iris{each("\u{0}", "\u{202e}", "\u{2028}")} Tan"
  with_server(() => { _ = expect_refused(schedule_text([row]), [2]) })
}

test "an owner may have a joiner, which some names need" with scenarios {
  with_server(() => {
    ann = sign_up("ann")
    path = lodge_for_old_owner(ann)
    schedule = schedule_text(["Lot 1,25,Iris\u{200c} Tan"])
    expect send_form(ann, "{path}/uploads", [schedule_part(schedule)]).status() == 201
    expect ann.get(path).text_at("lots.0.schedule.0.owner") == "Iris\u{200c} Tan"
  })
}

test "an owner may be quoted, in any script, or a number" with scenarios {
  with_server(() => {
    ann = sign_up("ann")
    path = lodge_for_old_owner(ann)
    rows = [
      `Lot 1,25,"Reyes, Jon"`,
      `Lot 2,25,"The ""Oaks"" Trust"`,
      ",,",
      "Lot 3,25,王伟",
      "Lot 4,25,1234567",
    ]
    schedule = schedule_text(rows).replace("\n", "\r\n")
    receipt = send_form(ann, "{path}/uploads", [schedule_part(schedule)])
    expect receipt.status() == 201 and receipt.text_at("status") == "accepted"

    shown = ann.get(path)
    for at, owner in ["Reyes, Jon", `The "Oaks" Trust`, "王伟", "1234567"] {
      expect shown.text_at("lots.{at}.schedule.0.owner") == owner
      expect shown.int_at("lots.{at}.schedule.0.upload") == 2
    }
  })
}

test "blank rows above the headings are skipped, and still count as lines" with scenarios {
  with_server(() => {
    ann = sign_up("ann")
    uploads = "/lodgements/{lodge(ann, ["Lot 1|300"], ["Lot 1,300,Jon"]).text_at("id")}/uploads"
    schedule = ",,\n , ,\nlabel,area_dm2,owner\nLot 1,300,Iris Tan\n"
    receipt = send_form(ann, uploads, [schedule_part(schedule)])
    expect receipt.status() == 201 and receipt.text_at("status") == "accepted"

    refused = send_form(ann, uploads, [schedule_part(schedule.replace("300", "x"))])
    expect refused.status() == 422 and refused.int_at("problems.size") == 1
    expect refused.int_at("problems.0.line") == 4

    empty = send_form(ann, uploads, [schedule_part(",,")])
    expect empty.status() == 422 and empty.text_at("problems.0.message") == "The file has no lots."
  })
}
