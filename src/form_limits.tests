// These tests run the real server, as those in main.tests do.
import multipart { Part }
import server/scenarios
import ./clients { lodge_two_lots, send_form, sign_up }
import ./main { with_server }

test "withdrawing too many lots at once is refused with the limit, and saves nothing"
    with scenarios {
  with_server(() => {
    ann = sign_up("ann")
    path = "/lodgements/{lodge_two_lots(ann).text_at("id")}"
    before = ann.get(path).body
    refusal = send_form(ann, "{path}/uploads", List.filled(1_001, Part.field("withdraw", "Lot 1")))
    expect refusal.status() == 413 and refusal.text_at("error") == "too_large"
    expect refusal.text_at("message") == "a form can't have more than 1,000 parts"
    expect ann.get(path).body == before
  })
}
