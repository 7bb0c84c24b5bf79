import ./reading { Problem }

fn problem_lines(text: Str) -> List<Int?> { read(text).problems.map(problem => problem.line) }

test "lots are read past comments, blank lines, CR LF and a byte-order mark" {
  found = read("\u{feff}# DP 4471\r\nLOT | Lot  1 | 100 | M1 M2 M3\r\n\r\n lot|#2|200|M2 M3 M4")
  expect found.problems == []
  expect found.entries
    == [PlanEntry { label: "Lot 1", area: 100 }, PlanEntry { label: "#2", area: 200 }]
}

test "every bad line is reported" {
  text = """
    LOT | 1 | 100 | M1
    LOT | 2 | 1.5 | M1
    LOT |   | 100 | M1
    LOT | 4 | 100 |
    LOT | 5 | 100
    LOT | 6 | 100 | M1 | M2
    MARK | M1 | 100 | 200
    """
  expect problem_lines(text) == [2, 3, 4, 5, 6, 7]
  expect read(text).problems[2].message == "4 has no boundary marks."
}

test "a file with no lots, or that isn't text, is refused" {
  expect read(each("", "# nothing\n")).problems
    == [Problem { line: none, message: "The file has no lots." }]
  expect read([0xff, 0xfe]).problems
    == [Problem { line: none, message: "The file isn't UTF-8 text." }]
}

test "reading stops at the limit, whether the lines are good or bad" {
  expect problem_lines("LOT|1|1|M\n".repeat(5_000)) == []
  expect problem_lines("LOT|1|1|M\n".repeat(6_000)) == [5_001]
  expect problem_lines("x\n".repeat(6_000)).size == 5_001
}

test "no file is passed over in silence" (content: List<u8>) {
  found = read(content)
  expect found.entries.size + found.problems.size > 0
}
