// What the scenes share: people who are signed in, what they send, and how to read the replies.
import json
import multipart { Part }
import server/scenarios { Reply, TestClient, anonymous, as_user }

pub fn sign_up(name: Str) -> TestClient { enter("/join", name) }

pub fn log_in(name: Str) -> TestClient { enter("/login", name) }

pub fn new_examiner(name: Str) -> TestClient {
  examiner = sign_up(name)
  expect log_in("registrar").put("/examiners/{name}", "").status() == 204
  examiner
}

fn enter(path: Str, name: Str) -> TestClient {
  as_user(name).with_login(anonymous().post(path, "name={name}&password={name}+password", :form))
}

// The same client, whose requests all go under this idempotency key.
pub fn keyed(client: TestClient, key: Str) -> TestClient {
  client.with_header("idempotency-key", key)
}

pub fn send_form(client: TestClient, path: Str, parts: [Part]) -> Reply {
  form = multipart.encode(parts) catch e { panic("the form can't be encoded: {e}") }
  client.with_header("content-type", form.content_type).call_with_bytes("POST", path, form.body)
}

// Each lot is its label and area, as in "Lot 1|100".
pub fn plan_text(lots: [Str]) -> Text { lots.map(lot => "LOT|{lot}|M1 M2 M3\n").join("") }

pub fn schedule_text(rows: [Str]) -> Text { "label,area_dm2,owner\n{rows.join("\n")}\n" }

pub fn plan_part(text: Str) -> Part { :file("plan", "plan.txt", "text/plain", text) }

pub fn schedule_part(text: Str) -> Part { :file("schedule", "lots.csv", "text/csv", text) }

// Sends a first lodgement's form, with these texts as its files.
pub fn lodge_files(
  client: TestClient,
  parcel: Str,
  parent_area: Int,
  plan: Str,
  schedule: Str,
) -> Reply {
  send_form(client, "/lodgements", [
    :field("parcel", parcel),
    :field("parent_area_dm2", "{parent_area}"),
    plan_part(plan),
    schedule_part(schedule),
  ])
}

// Lodges a subdivision of a parcel of 300 dm².
pub fn lodge(client: TestClient, plan: [Str], schedule: [Str]) -> Reply {
  lodge_files(client, "CT 12/345 of {client.name}", 300, plan_text(plan), schedule_text(schedule))
}

pub fn lodge_two_lots(client: TestClient) -> Reply {
  lodge(client, ["Lot 1|100", "Lot 2|200"], ["lot 1,100,Iris", "LOT  2,200,Jon"])
}

pub const forty_sixty_plan = plan_text(["Lot 1|40", "Lot 2|60"])

// Lodges that plan, in a parcel of 100.
pub fn lodge_forty_sixty(client: TestClient) -> Reply {
  schedule = schedule_text(["Lot 1,40,Iris Tan", "Lot 2,60,Jon Reyes"])
  lodge_files(client, "CT 12/345", 100, forty_sixty_plan, schedule)
}

pub const four_lot_plan = plan_text(["Lot 1|25", "Lot 2|25", "Lot 3|25", "Lot 4|25"])

// Lodges that plan, in a parcel of 100.
pub fn lodge_four(client: TestClient, parcel: Str, last_area: Int = 25) -> Reply {
  schedule =
    schedule_text(["Lot 1,25,Iris", "lot 2,25,Jon", "Lot 3,25,Kai", "Lot 4,{last_area},Lee"])
  lodge_files(client, parcel, 100, four_lot_plan, schedule)
}

// Leaves out a file that would have no lots.
pub fn resubmit(
  client: TestClient,
  id: Str,
  plan: [Str] = [],
  schedule: [Str] = [],
  withdraw: [Str] = [],
) -> Reply {
  (plan_file, schedule_file) = (plan_text(plan), schedule_text(schedule))
  var parts = withdraw.map(label => Part.field("withdraw", label))
  if not plan.is_empty() { parts.push(plan_part(plan_file)) }
  if not schedule.is_empty() { parts.push(schedule_part(schedule_file)) }
  send_form(client, "/lodgements/{id}/uploads", parts)
}

pub fn raise(client: TestClient, id: Str, lot: Str? = none, text: Str = "Explain.") -> Reply {
  var body = json.object().put("text", text)
  if lot is some(label) { body = body.put("lot", label) }
  client.post("/lodgements/{id}/requisitions", body.finish())
}

pub fn requisitions_of(client: TestClient, id: Str) -> Reply {
  client.get("/lodgements/{id}/requisitions")
}

pub fn clear(client: TestClient, id: Str, number: Int) -> Reply {
  client.post("/lodgements/{id}/requisitions/{number}/clear", "")
}

pub fn approve(client: TestClient, id: Str, upload: Int) -> Reply {
  client.post("/lodgements/{id}/approval", json.object().put("upload", upload).finish())
}

// As in "409 stale".
pub fn refusal(reply: Reply) -> Text { "{reply.status()} {reply.text_at("error")}" }

// Each of a reply's disagreements, as in "Lot 1: areas_differ".
pub fn disagreements(reply: Reply) -> List<Text> {
  List.filled_by(reply.int_at("disagreements.size"), at => {
    "{reply.json_at("disagreements.{at}.lot").replace(`"`, "")}: {reply.text_at("disagreements.{at}.kind")}"
  })
}

// Follows `next` from a path that has a query, and returns one field of each page's entries.
pub fn pages(client: TestClient, path: Str, list: Str, field: Str) -> List<List<Text>> {
  var found = List<List<Text>>(), page = client.get("{path}&from=")
  for _ in 0..5 {
    found.push(
      List.filled_by(page.int_at("{list}.size"), at => page.text_at("{list}.{at}.{field}"))
    )
    if page.json_at("next") == "null" { return found }
    page = client.get("{path}&from={page.text_at("next")}")
  }

  panic("no scene has this many pages")
}

// The ids on each page of a stage's list.
pub fn queue(client: TestClient, stage: Str, limit: Int = 50) -> List<List<Text>> {
  pages(client, "/lodgements?stage={stage}&limit={limit}", "lodgements", "id")
}
