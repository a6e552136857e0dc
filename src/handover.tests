import system
import server/scenarios { anonymous, start }
import ./main
import ./scenes {
  each_odd_login, fixed_batch, log_in, Person, roles_json, send_login, shown_to, sign_up,
  with_cooperative, with_server,
}

fn restart_with(name: Str, password: Str) {
  start(["COORDINATOR_NAME={name}", "COORDINATOR_PASSWORD={password}"])
}

// Tries each of the coordinator's routes, which have to agree.
fn is_in_office(person: Person, applicant: Person) -> Bool {
  statuses = [
    person.client.get("/people"),
    person.client.put("/people/{applicant.id}/roles", roles_json(true, false)),
    person.client.put("/techniques/lace", `{"name":"Lace"}`),
  ].map(reply => reply.status())
  expect statuses == [200, 200, 200] or statuses == [403, 403, 403]
  statuses[0] == 200
}

test "a new coordinator replaces the last, who keeps everything else" with scenarios {
  with_cooperative(coordinator => {
    (rosa, ana) = (log_in("coordinator"), sign_up("ana"))
    keyed = coordinator.with_header("idempotency-key", "own-roles")
    shown = keyed.put("/people/{rosa.id}/roles", roles_json(true, true)).body
    batch = fixed_batch(rosa, "lace", "R")

    for name in ["marta", "coordinator", "", "marta"] {
      restart_with(name, "{name} password")
      expect is_in_office(log_in("marta"), ana)
      expect keyed.put("/people/{rosa.id}/roles", roles_json(true, true)).status() == 403
      for former in [rosa, log_in("coordinator")] {
        expect not is_in_office(former, ana)
        expect former.client.get("/me").body == shown
        expect shown_to(former, batch).body == batch.body
      }
    }

    restart_with("nina", "nina password")
    expect ["coordinator", "ana", "marta", "nina"].map(name => is_in_office(log_in(name), ana))
      == [false, false, false, true]
  })
}

test "a start that creates no account changes nobody's office or password" with scenarios {
  with_server(() => {
    ana = sign_up("ana")
    for (name, password) in [
      ("ana", "another long password"),
      ("ANA", "ana password"),
      ("Coordinator", "another long password"),
      ("marta", "short"),
      ("marta", ""),
      ("bad/name", "another long password"),
      ("", "another long password"),
    ] {
      restart_with(name, password)
      expect is_in_office(log_in("coordinator"), ana) and not is_in_office(log_in("ana"), ana)
      expect log_in("coordinator").client.get("/people").int_at("people.size") == 2
    }

    // A failed try doesn't use up the name.
    restart_with("marta", "marta password")
    expect is_in_office(log_in("marta"), ana)
  })
}

test "a start doesn't hand over to someone whose password is her name" with scenarios {
  with_server(() => {
    (rosa, ana) = (log_in("coordinator"), sign_up("ana"))
    for password in ["marta quispe", "Marta Quispe"] {
      restart_with("marta quispe", password)
      expect send_login("/login", "marta quispe", password).status() == 401
      expect is_in_office(rosa, ana)
    }

    restart_with("marta quispe", "another long password")
    login = send_login("/login", "marta quispe", "another long password")
    marta = Person { id: login.text_at("id"), client: scenarios.as_user("marta").with_login(login) }
    expect is_in_office(marta, ana) and not is_in_office(rosa, ana)
  })
}

test "a first start whose password is its name serves, with no coordinator" with scenarios {
  scenarios.run(main.main, autostart: false, () => {
    restart_with("marta quispe", "marta quispe")
    expect anonymous().get("/healthz").status() == 200
    expect send_login("/login", "marta quispe", "marta quispe").status() == 401
  })
}

// Starts with this name and password, on no data and on data that has a coordinator. Either way it
// has to serve, and `scene` is told whether it appointed anyone.
fn after_start_with(name: Str, password: Str, scene: fn(Bool)) {
  is_first = each(true, false)
  scenarios.run(main.main, autostart: false, () => {
    if not is_first { restart_with("rosa", "rosa password") }
    since = scenarios.checkpoint()
    restart_with(name, password)
    expect anonymous().get("/healthz").status() == 200
    expect password.is_empty() or not since.was_logged(password)
    has_warned = since.was_logged("WARNING: the admin can't be added")

    is_appointed = send_login("/login", name, password).status() == 200
    expect has_warned != is_appointed
    if not is_first {
      expect is_in_office(log_in("rosa"), sign_up("bea")) != is_appointed
    }

    scene(is_appointed)
  })
}

test "a start appoints nobody whom signing up would refuse, and warns and serves" with scenarios {
  (name, password) = if each(true, false) {
    each_odd_login()
  } else {
    bad_name = each<Text>("marta/quispe", " marta quispe", "marta\u{200B}quispe", "m".repeat(65))
    (bad_name, each<Text>(bad_name, "another long password"))
  }

  after_start_with(name, password, is_appointed => {
    // Signing up tells a name that's taken last. A start also refuses control characters.
    status = send_login("/join", name, password).status()
    has_control = password.bytes.any(byte => byte < ' ')
    expect status == if is_appointed { 409 } else if has_control { 200 } else { 400 }
  })
}

test "a start appoints nobody whose name isn't UTF-8, as no request could sign up with it"
    with scenarios {
  name = system.decode_file_name(concat(["Bego", [0xF1], "a"]))
  after_start_with(name, "another long password", is_appointed => { expect not is_appointed })
}

test "whatever fails during a handover, there's exactly one coordinator" with scenarios {
  with_server(() => {
    (rosa, ana) = (log_in("coordinator"), sign_up("ana"))
    simulate(() => restart_with("marta", "marta password"))

    restart_with("", "")
    has_account =
      anonymous().post("/login", "name=marta&password=marta+password", :form).status() == 200
    expect is_in_office(rosa, ana) != has_account
    if has_account { expect is_in_office(log_in("marta"), ana) }
  })
}
