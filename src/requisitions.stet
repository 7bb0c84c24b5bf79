// An examiner's request that the surveyor correct or explain something.
import ./labels
import ./lots { Bundle }

pub data Requisition {
  lot: Text?,  // its label as the lodgement showed it then
  text: Text,
  examiner: Text,
  raised_at: Moment,
  answered_by: Int? = none,  // an upload's number
  cleared_by: Text? = none,
}

pub type Progress = open | answered | cleared

pub fn Requisition.progress(self) -> Progress {
  if @cleared_by is not none {
    :cleared
  } else if @answered_by is not none {
    :answered
  } else {
    :open
  }
}

// Whether this upload is one that answers it, if it's still open.
pub fn Requisition.is_addressed_by(self, bundle: Bundle) -> Bool {
  label = @lot else return true
  bundle.names(labels.key_of(label))
}
