import ./areas { Area }
import ./testing/endings { Ending }
import ./reading { Problem }

fn problem_lines(text: Str) -> List<Int?> { read(text).problems.map(problem => problem.line) }

test "lots are read past comments, blank lines, CR LF and a byte-order mark" {
  found = read("\u{feff}# DP 4471\r\nLOT | Lot  1 | 100 | M1 M2 M3\r\n\r\n lot|#2|200|M2 M3 M4")
  expect found.problems == []
  expect found.entries
    == [PlanEntry { label: "Lot 1", area: 100 }, PlanEntry { label: "#2", area: 200 }]
}

test "every bad line is reported" {
  text = """
    LOT | 1 | 100 | M1
    LOT | 2 | 1.5 | M1
    LOT |   | 100 | M1
    LOT | 4 | 100 |
    LOT | 5 | 100
    LOT | 6 | 100 | M1 | M2
    MARK | M1 | 100 | 200
    """
  expect problem_lines(text) == [2, 3, 4, 5, 6, 7]
  expect read(text).problems[2].message == "4 has no boundary marks."
}

test "a lot after a comment that ends with a lone CR isn't dropped in silence" {
  expect read("LOT|1|100|M1\n# sheet 2\rLOT|2|200|M1\n").problems
    == [Problem { line: 2, message: "Lines must end with LF or CR LF." }]
}

test "nor is one after a comment that ends with a page break, or another kind of line break" {
  ending = each("\u{c}", "\u{b}", "\u{85}", "\u{2028}", "\u{2029}")
  expect read("LOT|1|100|M1\n# sheet 2{ending}LOT|2|200|M1\n").problems
    == [Problem { line: 2, message: "Lines must end with LF or CR LF." }]
}

test "a page break between lines hides nothing, and is passed over" {
  found = read("LOT|1|100|M1\n\u{c}# sheet 2\n\u{c}LOT|2|200|M1\n\u{c}")
  expect found.problems == [] and found.entries.size == 2
}

test "a file with no lots, or that isn't text, is refused" {
  expect read(each("", "# nothing\n")).problems
    == [Problem { line: none, message: "The file has no lots." }]
  expect read([0xff, 0xfe]).problems
    == [Problem { line: none, message: "The file isn't UTF-8 text." }]
}

test "reading stops at the limit, whether the lines are good or bad" {
  expect problem_lines("LOT|1|1|M\n".repeat(5_000)) == []
  expect problem_lines("LOT|1|1|M\n".repeat(6_000)) == [5_001]
  expect problem_lines("x\n".repeat(6_000)).size == 5_001
}

test "no file is passed over in silence" (content: List<u8>) {
  found = read(content)
  expect found.entries.size + found.problems.size > 0
}

// The rest of this file draws whole plans, line by line, and knows what each line says.
type Stem = Int where 0 <= it < 7
const stems = ["Lot 1", "lot 1", "#2", "LOT", "3-4", "Îlot É", "Pt Lot 5, DP 12"]

type Gap = Int where 0 <= it < 3
const gaps = ["", " ", " \t "]

data DrawnLot { stem: Stem, area: Area, gap: Gap, is_lower_case: Bool }
type Line = lot(DrawnLot) | bad(DrawnLot) | comment(DrawnLot) | blank(Gap)

fn DrawnLot.written(self, area: Str) -> Text {
  gap = gaps[@gap]
  kind = if @is_lower_case { "lot" } else { "LOT" }
  "{gap}{kind}{gap}|{gap}{stems[@stem]}{gap}|{gap}{area}{gap}|M1 #M2{gap}"
}

fn Line.written(self) -> Text {
  match self {
    :lot(drawn) => drawn.written("{drawn.area}")
    :bad(drawn) => drawn.written("{drawn.area}.5")
    :comment(drawn) => "{gaps[drawn.gap]}#{drawn.written("{drawn.area}")}"
    :blank(gap) => gaps[gap]
  }
}

fn lots_among(lines: [Line]) -> List<PlanEntry> {
  lines.filter_map(line => {
    :lot(drawn) = line else return none
    PlanEntry { label: stems[drawn.stem], area: drawn.area }
  })
}

test "each lot that's written is read back in order, and each bad line is reported" (
  lines: List<Line>,
  is_cr_lf: Bool,
  has_mark: Bool,
  has_last_ending: Bool,
) {
  ending = if is_cr_lf { "\r\n" } else { "\n" }
  var text = if has_mark { "\u{feff}" } else { "" }
  text.add(lines.map(line => line.written()).join(ending))
  if has_last_ending { text.add(ending) }

  var bad_lines = List<Int?>()
  for at, line in lines {
    if line is :bad(_) { bad_lines.push(at + 1) }
  }

  if bad_lines.is_empty() and lots_among(lines).is_empty() { bad_lines.push(none) }
  expect read(text).entries == lots_among(lines)
  expect problem_lines(text) == bad_lines
}

test "whatever ends its lines, a plan is read whole or refused" (
  first: DrawnLot,
  rest: List<(Line, Ending)>,
) {
  // Without a lot that's sure to be read, a plan could be refused just for having none.
  lines = [(Line.lot(first), Ending.lf)] + rest
  found = read(lines.map(((line, ending)) => line.written() + ending.written).join(""))
  expect not found.problems.is_empty()
    or found.entries == lots_among(lines.map(((line, _)) => line))
}
