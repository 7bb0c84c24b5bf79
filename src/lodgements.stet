// A lodgement, and the uploads that it's made from.
import server/attachments
import ./areas { Area }
import ./lots { Bundle, Lots }
import ./reconcile { Report }

// The parent parcel's title reference.
pub type Parcel = Text where 1 <= it.size <= 200

// Whether it's accepted isn't stored. That's worked out from the lots, so it can't be out of date.
pub data Lodgement {
  surveyor_name: Text,
  parcel: Parcel,
  parent_area: Area,
  lodged_at: Moment,
  last_upload: Int = 0,  // Its uploads are numbered from 1.
  lots: Lots = Lots {},
}

// A file exactly as it was sent.
pub data Original { name: Text, file: attachments.File }

pub data Upload { received_at: Moment, plan: Original?, schedule: Original?, bundle: Bundle }

pub fn Lodgement.report(self) -> Report { reconcile.report(@lots, @parent_area) }

pub fn Lodgement.merge(edit self, bundle: Bundle) {
  @last_upload += 1
  @lots.merge(bundle, @last_upload)
}
