// An examiner's request that the surveyor correct or explain something.
import ./labels
import ./lots { Bundle }

pub data Requisition {
  lot: Text?,  // its label as the lodgement showed it then
  text: Text,
  examiner: Text,
  raised_at: Moment,
  answered_by: Int? = none,  // an upload's number
  cleared_by: Text? = none,
}

pub type Progress = open | answered | cleared

pub fn Requisition.progress(self) -> Progress {
  claim (result is :cleared) == (@cleared_by is not none)
  claim (result is :open) == (@cleared_by is none and @answered_by is none)

  if @cleared_by is not none {
    :cleared
  } else if @answered_by is not none {
    :answered
  } else {
    :open
  }
}

// Whether this upload is one that answers it, if it's still open.
pub fn Requisition.is_addressed_by(self, bundle: Bundle) -> Bool {
  claim if @lot is none { result }
  claim if @lot is some(label) {
    key = labels.key_of(label)
    result == (bundle.plan.has(key) or bundle.schedule.has(key) or bundle.withdrawn.has(key))
  }

  label = @lot else return true
  bundle.names(labels.key_of(label))
}
