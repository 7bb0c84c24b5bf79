// Each limit on a request, from both sides, and what its refusal says.
import multipart { Part }
import server/scenarios { Reply, TestClient, anonymous }
import ./testing/clients {
  lodge_four, lodge_two_lots, refusal, schedule_part, schedule_text, send_form, sign_up,
}
import ./testing/servers { with_quota, with_server }

test "withdrawing too many lots at once is refused with the limit, and saves nothing"
    with scenarios {
  with_server(() => {
    ann = sign_up("ann")
    path = "/lodgements/{lodge_two_lots(ann).text_at("id")}"
    before = ann.get(path).body
    refused = send_form(ann, "{path}/uploads", List.filled(1_001, Part.field("withdraw", "Lot 1")))
    expect refusal(refused) == "413 too_large"
    expect refused.text_at("message") == "a form can't have more than 1,000 parts"
    expect ann.get(path).body == before
  })
}

// Each limit that a form can pass, with the refusal that it then gets.
table Limit    | most: Int | status: Int | error: Str {
  parts        | 1_000     | 413         | "too_large"
  part_headers | 8_192     | 413         | "too_large"
  preamble     | 8_192     | 413         | "too_large"
  form_bytes   | 8_388_608 | 413         | "too_large"
  login_bytes  | 65_536    | 413         | "too_large"
  file_name    | 255       | 400         | "bad_request"
  parcel       | 200       | 400         | "bad_request"
  label        | 100       | 422         | "refused"
  owner        | 1_000     | 422         | "refused"
  cells        | 200       | 422         | "refused"
  lots         | 5_000     | 422         | "refused"
}

// A form with one file, written by hand so that its sizes are known.
fn raw_form(preamble: Int = 0, headers: Int = 100, total: Int = 0) -> Text {
  start = if preamble > 0 { "{"x".repeat(preamble)}\r\n" } else { copy "" }
  disposition = "content-disposition: form-data; name=plan; filename=a\r\nx: "
  head = "{start}--B\r\n{disposition.pad_end(headers, 'x')}\r\n\r\nLOT|Lot 1|100|M\n#"
  end = "\r\n--B--\r\n"
  head + "x".repeat(max(total - head.size - end.size, 0)) + end
}

// Sends a form that has this much of what's limited, and nothing else wrong with it.
fn send_sized(client: TestClient, path: Str, limit: Limit, size: Size) -> Reply {
  raw = client.with_header("content-type", "multipart/form-data; boundary=B")
  (text, commas) = ("x".repeat(size), ",".repeat(max(size - 3, 0)))
  schedule = match limit {
    :parts => return send_form(client, path, List.filled(size, Part.field("withdraw", "Lot 1")))
    :part_headers => return raw.call_with_bytes("POST", path, raw_form(headers: size))
    :preamble => return raw.call_with_bytes("POST", path, raw_form(preamble: size))
    :form_bytes => return raw.call_with_bytes("POST", path, raw_form(total: size))
    :login_bytes => return anonymous()
      .post("/login", "name=ann&password=ann+password&x=".pad_end(size, 'x'), :form)
    :file_name => return send_form(client, path, [:file("plan", text, "", "LOT|Lot 1|100|M")])
    :parcel => return lodge_four(client, text)
    :label => schedule_text(["{text},1,A"])
    :owner => schedule_text(["Lot 1,1,{text}"])
    :cells => "label,area_dm2,owner{commas}\nLot 1,1,A{commas}"
    :lots => "label,area_dm2,owner\n{"Lot 1,1,A\n".repeat(size / 2)}{"Lot 2,1,A\n".repeat(size - size / 2)}"
  }

  send_form(client, path, [schedule_part(schedule)])
}

// A name from the code has an underscore, or a dot inside it.
fn expect_gives(message: Str, most: Int) {
  words = message.replace(",", "").words().map(word => copy word.trim_chars(ascii_set("().")))
  expect words.has("{most}") and not words.any(word => word.has('_') or word.has('.'))
}

test "a form may reach each limit, and one that passes it is told the number" with scenarios {
  limit = each(Limit.all)
  with_server(() => {
    ann = sign_up("ann")
    path = "/lodgements/{lodge_two_lots(ann).text_at("id")}/uploads"
    refused = send_sized(ann, path, limit, limit.most + 1)
    expect refusal(refused) == "{limit.status} {limit.error}"
    expect_gives(
      refused.text_at(if limit.status == 422 { "problems.0.message" } else { "message" }),
      limit.most,
    )

    allowed = send_sized(ann, path, limit, limit.most)
    expect allowed.status() == if limit is :login_bytes { 200 } else { 201 }
  })
}

test "a first lodgement's form is told the same limits" with scenarios {
  limit = each(Limit.parts, Limit.part_headers, Limit.preamble, Limit.form_bytes)
  with_server(() => {
    refused = send_sized(sign_up("ann"), "/lodgements", limit, limit.most + 1)
    expect refusal(refused) == "413 too_large"
    expect_gives(refused.text_at("message"), limit.most)
  })
}

// The first is over the quota by itself, and the second with the upload before it.
test "a form that's past either quota is told its size" with scenarios {
  (limit, size, charged) = each(
    (Limit.form_bytes, 2_200_000, "files"),
    (Limit.form_bytes, 1_200_000, "files"),
    (Limit.lots, 5_000, "lots"),
  )
  with_quota(mib: 2, () => {
    ann = sign_up("ann")
    path = "/lodgements/{lodge_two_lots(ann).text_at("id")}/uploads"
    expect send_sized(ann, path, :form_bytes, 1_000_000).status() == 201
    refused = send_sized(ann, path, limit, size)
    expect refusal(refused) == "403 over_quota"
    expect refused.text_at("message") == "these {charged} would take you past your quota of 2 MiB"
  })
}

test "a limit is written with a comma between its thousands" (number: Size) {
  expect "{with_commas(number)}" == number.with_commas()
}
