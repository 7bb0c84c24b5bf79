// A slow model of `same_parcel`, written from "Other lodgements of a parcel" in README.md.

// Each spelling, and a number for the land that it names.
pub const spellings: List<(Text, Int)> = [
  ("CT 12/345", 1),
  ("ct\u{200b}12/345", 1),
  ("CT 12/34", 2),
]

pub data Lodged { id: Text, surveyor: Text, land: Int, stage: Text }

// All the others that `viewer` is to be told of, in order. `lodged` is oldest first, and Eve is the
// only examiner.
pub fn others_of(lodged: [Lodged], one: Lodged, viewer: Str) -> List<Lodged> {
  var found = List<Lodged>()
  for other in lodged.reversed() {
    if other.id == one.id or other.land != one.land { continue }
    if viewer != "eve" and other.surveyor != viewer { continue }
    if other.stage == "approved" { found.insert(0, other) } else { found.push(other) }
  }

  found
}
