// These tests run the real server, as those in main.tests do.
import json
import server/scenarios { TestClient, anonymous }
import ./access
import ./clients { approve, lodge_four, sign_up }
import ./main { with_server }

test "someone who joined with an email address is appointed and dismissed" with scenarios {
  with_server(() => {
    (eve, registrar) = (sign_up("Eve.Ng@Registry.gov"), clients.log_in("registrar"))
    id = lodge_four(sign_up("ann"), "CT 1/1").text_at("id")
    expect registrar.put("/examiners/eve.ng@registry.gov", "").status() == 204
    expect eve.get("/lodgements/{id}").status() == 200 and approve(eve, id, 1).status() == 201

    expect registrar.delete("/examiners/eve.ng%40registry.gov").status() == 204
    expect eve.get("/lodgements/{id}").status() == 404
    expect registrar.put("/examiners/nobody@example.org", "").status() == 404
  })
}

// What an address or a path gives a meaning to, and letters that have other forms.
type Piece = Int where 0 <= it < 16

const pieces = [
  "Eve",
  "@",
  "@x.org",
  ".",
  "/",
  `\`,
  "%",
  "%2F",
  "?",
  "#",
  ";",
  "+",
  " ",
  "İ",
  "e\u{301}",
  "李",
]

fn expect_appointed_if_it_joins(registrar: TestClient, name: Str) {
  login = json.object().put("name", name).put("password", "a long password").finish()
  joined = anonymous().post("/join", login)
  if joined.status() != 200 {
    expect ["bad_name", "taken"].has(joined.text_at("error"))
    return
  }

  path = "/examiners/{name.percent_encode()}"
  expect registrar.put(path, "").status() == 204
  expect anonymous().post("/login", login).int_at("role") == access.examiner
  expect registrar.delete(path).status() == 204
  expect anonymous().post("/login", login).int_at("role") == access.surveyor
}

test "every name that can join can be appointed and dismissed" (drawn: [[Piece; 3]; 8], other: Text)
    with scenarios {
  with_server(() => {
    registrar = clients.log_in("registrar")
    for name in drawn.map(parts => parts.map(at => pieces[at]).join("")) + [other] {
      expect_appointed_if_it_joins(registrar, name)
    }
  })
}
