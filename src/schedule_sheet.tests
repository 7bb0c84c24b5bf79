import ./areas

fn problem_lines(text: Str) -> List<Int?> { read(text).problems.map(problem => problem.line) }

test "columns are found by their headings, as a spreadsheet saves them" {
  found = read("\u{feff}Owner, Label ,note,AREA_DM2\r\n\"Smith, J\",Lot  1,corner,100\r\n,,,\r\n")
  expect found.problems == []
  expect found.entries == [ScheduleEntry { label: "Lot 1", area: 100, owner: "Smith, J" }]
}

test "each heading has to be there once" {
  expect problem_lines(each("label,area,owner\n1,1,A", "label,area_dm2,owner,owner\n1,1,A,B"))
    == [1]
  expect problem_lines("Lot 1,100,Ann\nLot 2,200,Bo") == [1]
}

test "every bad row is reported, on the line where it starts" {
  text = """
    label,area_dm2,owner
    1,100,"Ann
    and Bo"
    2,100,Smith, J
    3,100
    4,0,Ann
    ,100,Ann
    6,100,
    7,100,{"x".repeat(1_001)}
    8,100,{"x".repeat(1_000)}
    """
  expect problem_lines(text) == [4, 5, 6, 7, 8, 9]
}

test "a schedule with no rows, or with broken quoting, is refused" {
  expect problem_lines(each("", "label,area_dm2,owner\n")) == [none]
  expect problem_lines("label,area_dm2,owner\n1,100,Ann\n2,100,\"Bo") == [3]
}

test "reading stops at the limit, and says so" {
  expect problem_lines("label,area_dm2,owner\n{"1,1,A\n".repeat(5_000)}") == []
  expect problem_lines("label,area_dm2,owner\n{"1,1,A\n".repeat(6_000)}") == [5_002]
}

test "what a CSV writer wrote is read back" (area: areas.Area, name: Text) {
  owner = "<{name.first_bytes(900)}>"
  var sheet = csv.Writer.for_programs(',')
  sheet.write_row(["label", "area_dm2", "owner"])
  sheet.write_row(["Lot 1", "{area}", owner])
  expect read(sheet.take_text())
    == Reading { entries: [ScheduleEntry { label: "Lot 1", area, owner }] }
}

type Stem = Int where 0 <= it < 6
const stems = ["Lot 1", "lot 1", "#2", "label", `"3"`, "Pt Lot 5, DP 12"]

type Turn = Int where 0 <= it < 4

fn turned(cells: [Text], turn: Turn) -> List<Text> { copy cells[turn..] + cells[..turn] }

// A none is a row of empty cells.
test "each row that's written is read back in order, wherever its columns are" (
  rows: List<(Stem, areas.Area, Text)?>,
  turn: Turn,
) {
  var sheet = csv.Writer.for_programs(','), written = List<ScheduleEntry>()
  sheet.write_row(turned(["note", "label", "area_dm2", "owner"], turn))
  for row in rows {
    (stem, area, name) = row else {
      sheet.write_row(["", "", "", ""])
      continue
    }

    owner = "<{name.first_bytes(900)}>"
    sheet.write_row(turned([name, stems[stem], "{area}", owner], turn))
    written.push(ScheduleEntry { label: stems[stem], area, owner })
  }

  found = read(sheet.take_text())
  expect found.entries == written and found.problems.is_empty() == not written.is_empty()
}

test "no rows make the reader panic" (rows: Text) {
  found = read("label,area_dm2,owner\n{rows}")
  expect found.entries.size + found.problems.size > 0
}
