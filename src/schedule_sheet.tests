import ./areas

fn problem_lines(text: Str) -> List<Int?> { read(text).problems.map(problem => problem.line) }

test "columns are found by their headings, as a spreadsheet saves them" {
  found = read("\u{feff}Owner, Label ,note,AREA_DM2\r\n\"Smith, J\",Lot  1,corner,100\r\n,,,\r\n")
  expect found.problems == []
  expect found.entries == [ScheduleEntry { label: "Lot 1", area: 100, owner: "Smith, J" }]
}

test "each heading has to be there once" {
  expect problem_lines(each("label,area,owner\n1,1,A", "label,area_dm2,owner,owner\n1,1,A,B"))
    == [1]
  expect problem_lines("Lot 1,100,Ann\nLot 2,200,Bo") == [1]
}

test "every bad row is reported, on the line where it starts" {
  text = """
    label,area_dm2,owner
    1,100,"Ann
    and Bo"
    2,100,Smith, J
    3,100
    4,0,Ann
    ,100,Ann
    6,100,
    7,100,{"x".repeat(1_001)}
    8,100,{"x".repeat(1_000)}
    """
  expect problem_lines(text) == [4, 5, 6, 7, 8, 9]
}

test "a schedule with no rows, or with broken quoting, is refused" {
  expect problem_lines(each("", "label,area_dm2,owner\n")) == [none]
  expect problem_lines("label,area_dm2,owner\n1,100,Ann\n2,100,\"Bo") == [3]
}

test "what a CSV writer wrote is read back" (area: areas.Area, name: Text) {
  owner = "<{name.first_bytes(900)}>"
  var sheet = csv.Writer.for_programs(',')
  sheet.write_row(["label", "area_dm2", "owner"])
  sheet.write_row(["Lot 1", "{area}", owner])
  expect read(sheet.take_text())
    == Reading { entries: [ScheduleEntry { label: "Lot 1", area, owner }] }
}

test "no rows make the reader panic" (rows: Text) {
  found = read("label,area_dm2,owner\n{rows}")
  expect found.entries.size + found.problems.size > 0
}
