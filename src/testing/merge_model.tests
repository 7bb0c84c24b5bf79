// A slow model of a lodgement, written from SPEC.md. A lot is a number here, and is spelled
// differently in each file.

pub type LotNumber = Int where 1 <= it <= 3
pub type Hundreds = Int where 1 <= it <= 2
pub data Line { lot: LotNumber, hundreds: Hundreds }

pub type Step = plan(Line) | schedule(Line) | both(Line) | twice(Line, Line) | withdraw(LotNumber)
pub type Steps = List<Step> where it.size <= 6

// Each line is paired with the number of its upload.
pub data Model { plan: List<(Line, Int)>, schedule: List<(Line, Int)> }

pub fn replace_lines(
  edit document: List<(Line, Int)>,
  sent: [Line],
  withdrawn: [LotNumber],
  upload: Int,
) {
  document.retain(
    ((line, _)) => not withdrawn.has(line.lot) and not sent.any(new => new.lot == line.lot)
  )
  for line in sent { document.push((line, upload)) }
}

// Returns the merged schedule's rows in any order, or none if it shouldn't be accepted.
pub fn Model.rows(self) -> List<Text>? {
  if @plan.size != @schedule.size or @schedule.sum(((row, _)) => Int(row.hundreds)) != 3 {
    return none
  }

  var rows = List<Text>()
  for (row, upload) in @schedule {
    [(drawn, plan_upload)] = @plan.filter(((line, _)) => line.lot == row.lot) else return none
    if drawn != row or @schedule.count(((line, _)) => line.lot == row.lot) > 1 { return none }
    rows.push("Lot {row.lot},{row.hundreds}00,Owner {upload},{plan_upload},{upload}")
  }

  rows
}

pub fn Step.parts(self) -> (List<Line>, List<Line>, List<LotNumber>) {
  match self {
    :plan(line) => ([line], [], [])
    :schedule(line) => ([], [line], [])
    :both(line) => ([line], [line], [])
    :twice(first, second) => ([first, second], [second, first], [])
    :withdraw(lot) => ([], [], [lot])
  }
}
