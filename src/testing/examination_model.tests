// A slow model of examination, written from "Examination" in README.md. Its lodgements are all of
// one parcel, and each has Lot 1 to Lot 4, which should be of 25.

pub type LotNumber = Int where 1 <= it <= 2
pub type Number = Int where 1 <= it <= 2

// `approve` names the last upload, and `approve_first` names upload 1.
pub type Action =
  | raise(LotNumber?)
  | send(LotNumber)
  | send_wrong(LotNumber)
  | clear(Number)
  | approve
  | approve_first

data Raised { lot: LotNumber?, state: Text = "open", answered_by: Int? = none }

pub data Case {
  uploads: Int = 1,
  wrong_lots: List<LotNumber> = [],
  raised: List<Raised> = [],
  is_approved: Bool = false,
}

// Returns the reply's status, and its `error` if it's a refusal.
pub fn Case.act(edit self, action: Action, is_parcel_taken: Bool) -> Text {
  if @is_approved and action is not :clear(_) { return "409 approved" }
  match action {
    :raise(lot) => @raised.push(Raised { lot })
    :send(lot) | :send_wrong(lot) => {
      @uploads += 1
      @wrong_lots.retain(wrong => wrong != lot)
      if action is :send_wrong(_) { @wrong_lots.push(lot) }
      for edit it in @raised {
        if it.state == "open" and (it.lot is none or it.lot == lot) {
          it.state = "answered"
          it.answered_by = @uploads
        }
      }
    }
    :clear(number) => {
      if number > @raised.size { return "404 not_found" }
      @raised[number - 1].state = "cleared"
      return "200"
    }
    :approve | :approve_first => {
      if action is :approve_first and @uploads != 1 { return "409 stale" }
      if not @wrong_lots.is_empty() { return "409 needs_correction" }
      if @raised.any(it => it.state != "cleared") { return "409 uncleared" }
      if is_parcel_taken { return "409 parcel_taken" }
      @is_approved = true
    }
  }

  "201"
}

pub fn Case.stage(self) -> Text {
  if @is_approved { return "approved" }
  if not @wrong_lots.is_empty() or @raised.any(it => it.state == "open") { return "with_surveyor" }
  "with_examiner"
}

// As in "cleared 2 eve", since Eve is the only examiner.
pub fn Case.states(self) -> List<Text> {
  @raised.map(it => {
    answered_by = it.answered_by.map(upload => "{upload}") else "null"
    "{it.state} {answered_by} {if it.state == "cleared" { "eve" } else { "null" }}"
  })
}
