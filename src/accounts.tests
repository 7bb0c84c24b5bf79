// Logging in and out, appointing examiners, and how the settings decide the registrar.
import json
import settings
import shlex
import server/saved_state
import server/scenarios {
  Reply, TestClient, anonymous, as_user, kill, power_loss, run_command, set_disk_fault, start,
  start_command,
}
import ./access
import ./main
import ./quota { Quota }
import ./testing/clients {
  approve, lodge_forty_sixty, lodge_four, new_examiner, raise, refusal, sign_up,
}
import ./testing/servers { with_server }

test "logging out ends just the token that's used" with scenarios {
  with_server(() => {
    (first, second) = (sign_up("ann"), clients.log_in("ann"))
    path = "/lodgements/{lodge_forty_sixty(first).text_at("id")}"
    expect second.post("/logout", "").status() == 204
    expect second.get(path).status() == 401 and first.get(path).status() == 200
  })
}

test "only the registrar appoints examiners" with scenarios {
  with_server(() => {
    (ann, eve, registrar) = (sign_up("ann"), new_examiner("eve"), clients.log_in("registrar"))
    expect ann.put("/examiners/ann", "").status() == 403
    expect eve.put("/examiners/ann", "").status() == 403
    expect registrar.put("/examiners/nobody", "").status() == 404
    expect registrar.delete("/examiners/registrar").status() == 403
  })
}

test "someone who joined with an email address is appointed and dismissed" with scenarios {
  with_server(() => {
    (eve, registrar) = (sign_up("Eve.Ng@Registry.gov"), clients.log_in("registrar"))
    id = lodge_four(sign_up("ann"), "CT 1/1").text_at("id")
    expect registrar.put("/examiners/eve.ng@registry.gov", "").status() == 204
    expect eve.get("/lodgements/{id}").status() == 200 and approve(eve, id, 1).status() == 201

    expect registrar.delete("/examiners/eve.ng%40registry.gov").status() == 204
    expect eve.get("/lodgements/{id}").status() == 404
    expect registrar.put("/examiners/nobody@example.org", "").status() == 404
  })
}

// What an address or a path gives a meaning to, and letters that have other forms.
type Piece = Int where 0 <= it < 16

const pieces = [
  "Eve",
  "@",
  "@x.org",
  ".",
  "/",
  `\`,
  "%",
  "%2F",
  "?",
  "#",
  ";",
  "+",
  " ",
  "İ",
  "e\u{301}",
  "李",
]

fn expect_appointed_if_it_joins(registrar: TestClient, name: Str) {
  login = json.object().put("name", name).put("password", "a long password").finish()
  joined = anonymous().post("/join", login)
  if joined.status() != 200 {
    expect ["bad_name", "taken"].has(joined.text_at("error"))
    return
  }

  path = "/examiners/{name.percent_encode()}"
  expect registrar.put(path, "").status() == 204
  expect anonymous().post("/login", login).int_at("role") == access.examiner
  expect registrar.delete(path).status() == 204
  expect anonymous().post("/login", login).int_at("role") == access.surveyor
}

test "every name that can join can be appointed and dismissed" (drawn: [[Piece; 3]; 8], other: Text)
    with scenarios {
  with_server(() => {
    registrar = clients.log_in("registrar")
    for name in drawn.map(parts => parts.map(at => pieces[at]).join("")) + [other] {
      expect_appointed_if_it_joins(registrar, name)
    }
  })
}

fn try_login(name: Str, password: Str) -> Reply {
  anonymous().post("/login", json.object().put("name", name).put("password", password).finish())
}

fn settings_for(name: Str, password: Str) -> List<Text> {
  ["REGISTRAR_NAME={name}", "REGISTRAR_PASSWORD={password}"]
}

// Runs the server, which has to give up, and returns what it said.
fn refused_start(name: Str, password: Str) -> Text {
  kill()
  attempt = start_command(shlex.join(settings_for(name, password)))
  expect attempt.wait_for_exit(10s) == 2 and attempt.stdout() == ""
  attempt.stderr()
}

// An earlier release added a registrar for each new name, and left the others as they were.
fn earlier_release(_program: Str) -> u8 {
  {
    with settings.Given = settings.give(Quota { bytes: 0 }), saved_state.Store = database.open() {
      members.add_admin_from_env("NAME", "PASSWORD", database, role: access.registrar)
      database.close()
    }
  } catch e {
    panic("the earlier release failed: {e}")
  }

  0
}

fn with_either_release(scene: fn()) {
  scenarios.run(
    main.main,
    settings: servers.registrar_settings,
    other_programs: earlier_release,
    scene,
  )
}

fn add_as_earlier_release(name: Str, password: Str) {
  kill()
  variables = shlex.join(["NAME={name}", "PASSWORD={password}"])
  expect run_command(variables, program: "earlier").exit_code == 0
}

test "a new password replaces the registrar's old one, and ends its tokens" with scenarios {
  with_server(() => {
    (earlier, _) = (clients.log_in("registrar"), sign_up("eve"))
    start(["REGISTRAR_PASSWORD=a second password"])
    for _ in 0..2 {
      expect earlier.put("/examiners/eve", "").status() == 401
      expect try_login("registrar", "registrar password").status() == 401
      current = as_user("registrar").with_login(try_login("registrar", "a second password"))
      expect current.put("/examiners/eve", "").status() == 204
      kill()
      start([])
    }
  })
}

test "a new name makes the earlier registrar a surveyor, and what they did stands" with scenarios {
  was_rita_added = each(false, true)
  with_either_release(() => {
    (ann, eve, earlier) = (sign_up("ann"), new_examiner("eve"), clients.log_in("registrar"))
    (a, b) = (lodge_four(ann, "CT 1/1").text_at("id"), lodge_four(ann, "CT 2/2").text_at("id"))
    expect approve(earlier, a, 1).status() == 201 and raise(earlier, b).status() == 201
    if was_rita_added { add_as_earlier_release("rita", "rita password") }

    start(settings_for("rita", "rita password"))
    _ = sign_up("kai")
    expect clients.log_in("rita").put("/examiners/kai", "").status() == 204
    for former in [earlier, clients.log_in("registrar")] {
      expect former.get("/lodgements/{a}").status() == 404
      refused = approve(former, b, 1)
      expect refusal(refused) == "403 not_an_examiner"
      expect former.put("/examiners/ann", "").status() == 403
    }

    expect eve.get("/lodgements/{a}").text_at("approval.examiner") == "registrar"
    expect eve.get("/lodgements/{b}/requisitions").text_at("requisitions.0.examiner") == "registrar"
  })
}

test "the server won't start with a surveyor's name for its registrar" with scenarios {
  with_server(() => {
    _ = sign_up("ann")
    expect refused_start("ann", "a second password").contains("taken")
    start([])
    expect try_login("registrar", "registrar password").int_at("role") == access.registrar
    expect try_login("ann", "ann password").int_at("role") == access.surveyor
  })
}

// The first three can be a registrar's, and "RITA" is the same name as "rita".
type Name = Int where 0 <= it < 8
const names = ["registrar", "rita", "r@x.org", "RITA", "ann@x.org", "eve", "a/b", ""]

// Only the first two are valid.
type Password = Int where 0 <= it < 3
const passwords = ["registrar password", "a second password", "short"]

data Start { name: Name, password: Password, is_earlier_release: Bool }
data Account { password: Text, role: Int }

// Does to the accounts what a start should, and returns false if it should be refused.
fn apply(edit accounts: Map<Text, Account>, name: Str, password: Str) -> Bool {
  if name == "" { return true }
  if name == "a/b" or password == "short" { return false }
  if accounts.get(name) is some(taken) and taken.role != access.registrar { return false }
  for _, edit account in accounts {
    if account.role == access.registrar { account.role = access.surveyor }
  }

  accounts[name] = Account { password, role: access.registrar }
  true
}

test "after any starts, only the last valid name and password give a registrar's powers" (
  starts: [Start; 4],
) with scenarios {
  set_time_limit(120s)
  with_either_release(() => {
    _ = (sign_up("ann@x.org"), new_examiner("eve"))
    var accounts = Map.of_pairs<Text, Account>([
      ("registrar", Account { password: "registrar password", role: access.registrar }),
      ("ann@x.org", Account { password: "ann@x.org password", role: access.surveyor }),
      ("eve", Account { password: "eve password", role: access.examiner }),
    ])

    // Each token that has been given, with the name and the password that it was given for.
    var tokens = [(copy "registrar", copy passwords[0], clients.log_in("registrar"))].list()
    for next in starts {
      (name, password) = (names[next.name], passwords[next.password])
      key = name.lower_ascii()
      if next.is_earlier_release and next.name < 3 and not accounts.has(key) {
        add_as_earlier_release(name, passwords[0])
        accounts[key] = Account { password: passwords[0], role: access.registrar }
        start(["REGISTRAR_NAME="])
      } else if apply(edit accounts, key, password) {
        start(settings_for(name, password))
      } else {
        expect refused_start(name, password).contains("REGISTRAR_")
        start(["REGISTRAR_NAME="])
      }

      for (holder, given_for, client) in tokens {
        status = client.put("/examiners/eve", "").status()
        if accounts[holder].password != given_for { expect status == 401 }
        if accounts[holder].role != access.registrar { expect status == 401 or status == 403 }
      }

      for holder in names[..6].map(written => written.lower_ascii()) {
        for tried in [passwords[0], passwords[1], "{holder} password"] {
          login = try_login(holder, tried)
          if accounts.get(holder)?.password == tried {
            expect login.int_at("role") == accounts[holder].role
            tokens.push((holder, tried, as_user(holder).with_login(login)))
          } else {
            expect login.status() == 401
          }
        }
      }
    }
  })
}

test "a start with a bad name or password says which, and changes no account" with scenarios {
  (name, password, fault) = each(
    ("a/b", "a second password", "REGISTRAR_NAME"),
    (" rita", "a second password", "REGISTRAR_NAME"),
    ("EVE", "a second password", "REGISTRAR_NAME"),
    ("rita", "", "REGISTRAR_PASSWORD"),
    ("registrar", "short", "REGISTRAR_PASSWORD"),
    ("registrar", "password", "REGISTRAR_PASSWORD"),
    ("registrar", "         ", "REGISTRAR_PASSWORD"),
    ("registrar", "a second password\n", "REGISTRAR_PASSWORD"),
  )

  with_server(() => {
    (registrar, _) = (clients.log_in("registrar"), new_examiner("eve"))
    said = refused_start(name, password)
    expect said.contains(fault) and not said.contains("a second password")
    start(["REGISTRAR_NAME="])
    expect try_login("eve", "eve password").int_at("role") == access.examiner
    expect registrar.delete("/examiners/eve").status() == 204
    expect sign_up("rita").put("/examiners/eve", "").status() == 403
  })
}

test "a start with a bad quota says so, and leaves the registrar as they were" with scenarios {
  with_server(() => {
    _ = sign_up("eve")
    kill()
    attempt =
      start_command(shlex.join(settings_for("rita", "rita password") + ["SURVEYOR_QUOTA_MIB=0"]))
    expect attempt.wait_for_exit(10s) == 2 and attempt.stderr().contains("SURVEYOR_QUOTA_MIB")
    start(["SURVEYOR_QUOTA_MIB=1", "REGISTRAR_NAME="])
    expect clients.log_in("registrar").put("/examiners/eve", "").status() == 204
  })
}

test "whatever fails as it starts, the server is left with one registrar" with scenarios {
  set_time_limit(120s)
  with_server(() => {
    simulate(() => start(settings_for("rita", "rita password")))
    power_loss()
    start(["REGISTRAR_NAME="])
    expect try_login("rita", "rita password").int_at("role") == access.registrar
    expect try_login("registrar", "registrar password").int_at("role") == access.surveyor
  })
}

test "a start that can't save its registrar is refused, and one with no name still serves"
    with scenarios {
  with_server(() => {
    ann = sign_up("ann")
    id = lodge_four(ann, "CT 1/1").text_at("id")
    kill()
    set_disk_fault(:full)
    attempt = start_command(shlex.join(settings_for("registrar", "a second password")))
    expect attempt.wait_for_exit(10s) == 1 and attempt.stderr().contains("unset REGISTRAR_NAME")
    start(["REGISTRAR_NAME="])
    expect ann.get("/lodgements/{id}").status() == 200
  })
}
