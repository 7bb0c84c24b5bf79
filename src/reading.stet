// What the readers of plans and of schedules share.
import ./areas { Area }
import ./labels

// The most entries that a plan or a schedule may have, whether uploaded or merged.
pub const max_lots = 5_000

// Why a file can't be read. There's no line if it's about the whole file.
pub data Problem { line: Int?, message: Text }

// A reader carries on past a bad line, so that the surveyor hears of them all at once. The entries
// are the whole file only if there are no problems.
pub data Reading<T> { entries: List<T> = [], problems: List<Problem> = [] }

pub data BadLine { message: Text }

// Adds the entry that `read_entry` finds on this line, or else its problem. Returns false once the
// file is too long to read any further.
pub fn Reading.add_line<T: Owned>(
  edit self,
  line: Int,
  read_entry: fn() -> T fails BadLine,
) -> Bool {
  if @entries.size + @problems.size >= max_lots {
    @problems.push(Problem { line, message: "A file can't have more than {max_lots} lots." })
    return false
  }

  entry = read_entry() catch bad {
    @problems.push(Problem { line, message: bad.message })
    return true
  }

  @entries.push(entry)
  true
}

// Gives `read_text` the file's text, if it has any, and refuses a file in which that finds nothing.
pub fn read_file<T: Owned>(content: [u8], read_text: fn(Str, edit Reading<T>)) -> Reading<T> {
  var found = Reading<T> {}
  if content.utf8() is some(text) {
    read_text(text, edit found)
  } else {
    found.problems.push(Problem { line: none, message: "The file isn't UTF-8 text." })
  }

  if found.entries.is_empty() and found.problems.is_empty() {
    found.problems.push(Problem { line: none, message: "The file has no lots." })
  }

  found
}

pub fn label(written: Str) -> Text {
  labels.read(written) else fail BadLine { message: "The label {labels.requirement}." }
}

pub fn area(written: Str, lot: Str) -> Area {
  areas.read(written) else fail BadLine { message: "The area of {lot} {areas.requirement}." }
}
