// A form's parts and fields, and how the problems in its files are reported.
import multipart { Part }
import server/scenarios
import ./testing/characters
import ./testing/clients {
  four_lot_plan, lodge, lodge_files, plan_part, schedule_part, schedule_text, send_form, sign_up,
}
import ./testing/servers { with_server }

// Returns the parcel that's read from a form with this field, or none if it gets 400.
fn parcel_from(written: Str) -> Text? {
  sent = multipart.encode([:field("parcel", written)])
  form = multipart.read_with_files(sent.content_type, sent.body)
  name = parcel(form) catch error.Error { status: 400, .. } { return none }
  name
}

// These blocks have all of the controls and line breaks, and the marks of direction and joining.
test "a parcel is refused for a line break, a control or an override, unless it's trimmed off" {
  for code in 0..0x2100 {
    c = Char.of(u32(code)) else continue
    inside = "CT{c} 1/1"
    expect parcel_from(inside) == if characters.is_barred(c) { none } else { some(inside) }
    if c.is_space() { expect parcel_from("{c}CT 1/1{c}") == "CT 1/1" }
  }
}

test "a parcel needs no letter or digit" { expect parcel_from("-/-") == "-/-" }

test "a parcel can't have a control character" with scenarios {
  with_server(() => {
    schedule = schedule_text(["Lot 1,25,Iris Tan"])
    refused = lodge_files(sign_up("ann"), "CT\u{7} 1/1", 100, four_lot_plan, schedule)
    expect refused.status() == 400 and refused.text_at("field") == "parcel"
  })
}

test "a first form needs each of its parts once, and no others" with scenarios {
  with_server(() => {
    ann = sign_up("ann")
    (parcel, area) = (Part.field("parcel", "CT 1"), Part.field("parent_area_dm2", "1"))
    (plan, schedule) = (plan_part("LOT|1|1|M"), schedule_part("label,area_dm2,owner\n1,1,Iris"))
    expect send_form(ann, "/lodgements", [schedule, plan, area, parcel]).status() == 201

    long_name = "x".repeat(256)
    bad_forms: List<(Str, List<Part>)> = [
      ("parcel", [area, plan, schedule]),
      ("parcel", [:field("parcel", " "), area, plan, schedule]),
      ("parent_area_dm2", [parcel, plan, schedule]),
      ("parent_area_dm2", [parcel, :field("parent_area_dm2", "3.5"), plan, schedule]),
      ("plan", [parcel, area, schedule]),
      ("plan", [parcel, area, :field("plan", "LOT|1|1|M"), schedule]),
      ("plan", [parcel, area, :file("plan", long_name, "", "LOT|1|1|M"), schedule]),
      ("schedule", [parcel, area, plan]),
      ("photo", [parcel, area, plan, schedule, :file("photo", "a.png", "", "x")]),
    ]

    for (field, parts) in bad_forms {
      refused = send_form(ann, "/lodgements", parts)
      expect refused.status() == 400 and refused.text_at("field") == field
    }

    expect send_form(ann, "/lodgements", [parcel, area, plan, plan, schedule]).status() == 400
    expect send_form(ann, "/lodgements", [parcel, area, area, plan, schedule]).status() == 400
  })
}

test "files that can't be read are refused, with each bad line of both" with scenarios {
  with_server(() => {
    refused = lodge(sign_up("ann"), ["Lot 1|100", "Lot 2|2.5"], ["Lot 1,100,", "Lot 2,200,Jon"])
    expect refused.status() == 422 and refused.int_at("problems.size") == 2
    expect refused.text_at("problems.0.field") == "plan" and refused.int_at("problems.0.line") == 2
    expect refused.text_at("problems.1.field") == "schedule"
      and refused.int_at("problems.1.line") == 2
  })
}

test "an invisible character can't make a second Lot 1, or stand for an owner" with scenarios {
  with_server(() => {
    ann = sign_up("ann")
    twins =
      lodge(ann, ["Lot 1|100", "Lot 1\u{200b}|200"], ["Lot 1,100,Iris", "Lot 1\u{200b},200,Jon"])
    expect twins.status() == 422 and twins.int_at("problems.size") == 2
    expect twins.int_at("problems.0.line") == 2 and twins.int_at("problems.1.line") == 3
    expect lodge(ann, ["Lot 1|300"], ["Lot 1,300,\u{200b}"]).status() == 422
  })
}

type Unseen = Int where 0 <= it < 8
const unseen = [" ", "\u{200b}", "\u{feff}", "\u{ad}", "\u{200e}", "\u{3164}", "\u{2800}", "\u{1}"]

test "a parcel, a label, marks or an owner can't be just invisible text" (drawn: [Unseen; 3])
    with scenarios {
  with_server(() => {
    ann = sign_up("ann")
    nothing = drawn.map(at => unseen[at]).join("")
    cases: List<(Text, Text, Text, Text, Int)> = [
      ("CT 1", "1", "M", "Iris{nothing}", if nothing.contains("\u{1}") { 422 } else { 201 }),
      (nothing, "1", "M", "Iris", 400),
      ("CT 1", nothing, "M", "Iris", 422),
      ("CT 1", "1", nothing, "Iris", 422),
      ("CT 1", "1", "M", nothing, 422),
    ]

    for (parcel, label, marks, owner, status) in cases {
      schedule = schedule_text(["{label},1,{owner}"])
      reply = lodge_files(ann, parcel, 1, "LOT|{label}|1|{marks}", schedule)
      expect reply.status() == status
    }
  })
}
