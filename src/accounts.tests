// These tests run the real server, as those in main.tests do.
import server/scenarios
import ./clients { approve, lodge_four, sign_up }
import ./main { with_server }

test "someone who joined with an email address is appointed and dismissed" with scenarios {
  with_server(() => {
    (eve, registrar) = (sign_up("Eve.Ng@Registry.gov"), clients.log_in("registrar"))
    id = lodge_four(sign_up("ann"), "CT 1/1").text_at("id")
    expect registrar.put("/examiners/eve.ng@registry.gov", "").status() == 204
    expect eve.get("/lodgements/{id}").status() == 200 and approve(eve, id, 1).status() == 201

    expect registrar.delete("/examiners/eve.ng%40registry.gov").status() == 204
    expect eve.get("/lodgements/{id}").status() == 404
    expect registrar.put("/examiners/nobody@example.org", "").status() == 404
  })
}
