// Sends the built server the largest bundle that it allows, has one lot queried, corrected and
// approved, kills the server, and checks what's left. Then it fills `same_parcel` with more of that
// size, and sends back a download that's full of marks. PROGRAM, PORT and URL come from the test
// runner.
import exec
import json
import multipart { Part }
import settings
import web

const lot_count = 5_000

fn start(quota_mib: Literal = "100") -> exec.Child {
  program = settings.program("PROGRAM") else panic("PROGRAM isn't set")
  options = exec.Start {
    output: :pipe,
    error: :inherit,
    overrides: exec.any_environment(),
    settings: [
      exec.EnvVar { name: "REGISTRAR_NAME", value: "registrar" },
      exec.EnvVar { name: "REGISTRAR_PASSWORD", value: "registrar password" },
      exec.EnvVar { name: "SURVEYOR_QUOTA_MIB", value: "{quota_mib}" },
    ],
  }

  :started(server) = exec.start(program, options) else panic("the server didn't start")
  if Exec.stream(server, :output)?.next() is none { panic("the server didn't start") }
  server
}

fn registrar(url: Url) -> web.Client {
  var client = web.Client { site: web.site(url) }
  entered =
    client.post_json<json.Tree>("/login", `{"name":"registrar","password":"registrar password"}`)
  client.auth = web.bearer_from_secret(copy entered.at("token").text(), url)
  client
}

fn post_form(api: web.Client, path: Url, parts: [Part]) -> json.Doc {
  form = multipart.encode(parts)
  api.post(path, :bytes(form.content_type, form.body)).json()
}

// Labels and owners are as long as they may be.
fn label(number: Int) -> Text { "Lot {number.zero_pad(96)}" }

fn owner(number: Int) -> Text { "Owner {number.zero_pad(994)}" }

// The download marks each of these labels, and each of the owners 500 times.
fn send_back_marked_download(api: web.Client) {
  var plan = "", schedule = "label,area_dm2,owner\n"
  for number in 0..lot_count {
    plan.add("LOT|{number.zero_pad(100)}|100|M1\n")
    schedule.add("{number.zero_pad(100)},100,=A{";=".repeat(499)}\n")
  }

  lodged = post_form(api, "/lodgements", [
    :field("parcel", "CT 67/890"),
    :field("parent_area_dm2", "{lot_count * 100}"),
    :file("plan", "plan.txt", "text/plain", plan),
    :file("schedule", "lots.csv", "text/csv", schedule),
  ])

  id = lodged.at("id").text()
  first = api.get("/lodgements/{id}/schedule.csv").body
  _ = post_form(api, "/lodgements/{id}/uploads", [:file("schedule", "a.csv", "text/csv", first)])
  if api.get("/lodgements/{id}/schedule.csv").body
      != first.replace(`"1"` + "\r\n", `"2"` + "\r\n") {
    panic("sending back the download changed more than its schedule_upload")
  }
}

fn main() {
  url = settings.url("URL") else panic("URL isn't set")
  var api = web.Client { site: web.site(url) }, server = start()
  joined = api.post_json<json.Tree>("/join", `{"name":"ann","password":"a long password"}`)
  api.auth = web.bearer_from_secret(copy joined.at("token").text(), url)

  marks = "M1 ".repeat(145)
  var plan = "", schedule = "label,area_dm2,owner\n"
  for number in 0..lot_count {
    plan.add("LOT|{label(number)}|100|{marks}\n")
    schedule.add("{label(number).upper_ascii()},100,{owner(number)}\n")
  }

  bundle: List<Part> = [
    :field("parcel", "CT 12/345"),
    :field("parent_area_dm2", "{lot_count * 100}"),
    :file("plan", "plan.txt", "text/plain", plan),
    :file("schedule", "lots.csv", "text/csv", schedule),
  ]
  receipt = post_form(api, "/lodgements", bundle)
  if receipt.at("status").text() != "accepted" { panic("the bundle wasn't accepted") }

  id = receipt.at("id").text()
  examiner = registrar(url)
  query = json.object().put("lot", label(7)).put("text", owner(7)).finish()
  _ = examiner.post_json<json.Tree>("/lodgements/{id}/requisitions", query)

  correction = "label,area_dm2,owner\n{label(7)},100,Kai\n"
  _ = post_form(api, "/lodgements/{id}/uploads", [
    :file("schedule", "fix.csv", "text/csv", correction),
  ])

  cleared = examiner.post_json<json.Tree>("/lodgements/{id}/requisitions/1/clear", "\{}")
  if cleared.at("answered_by").int() != 2 { panic("the requisition wasn't answered") }
  _ = examiner.post_json<json.Tree>("/lodgements/{id}/approval", `{"upload":2}`)

  _ = exec.stop(server, :kill, 0s)
  server = start(quota_mib: "1000")

  if api.get("/lodgements?stage=approved").json().at("lodgements").items().count() != 1 {
    panic("the approval was lost")
  }

  var merged = "\u{feff}label,area_dm2,owner,plan_upload,schedule_upload\r\n"
  for number in 0..lot_count {
    (name, upload) = if number == 7 { (copy "Kai", 2) } else { (owner(number), 1) }
    merged.add("{label(number)},100,{name},1,{upload}\r\n")
  }

  if api.get("/lodgements/{id}/schedule.csv").body != merged.bytes {
    panic("the merged schedule is wrong")
  }

  if api.get("/lodgements/{id}/uploads/1/plan").body != plan.bytes { panic("the plan has changed") }
  if api.get("/lodgements/{id}/uploads/1/schedule").body != schedule.bytes {
    panic("the schedule has changed")
  }

  if api.get("/lodgements/{id}").json().at("lots").items().count() != lot_count {
    panic("a lot is missing")
  }

  var newest = ""
  for _ in 0..21 {
    newest = copy post_form(api, "/lodgements", bundle).at("id").text()
  }

  shown = registrar(url).get("/lodgements/{newest}").json()
  if shown.at("same_parcel_count").int() != 21 or shown.at("same_parcel").items().count() != 20 {
    panic("the parcel's other lodgements are wrong")
  }

  if shown.at("same_parcel").item(0).at("id").text() != id { panic("the approved one isn't first") }

  send_back_marked_download(api)
  if exec.stop(server, :term, 10s) is not :exited(0) { panic("the server didn't stop cleanly") }
}
