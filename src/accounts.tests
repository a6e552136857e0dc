import tasks
import server/scenarios { anonymous, as_user, checkpoint, power_loss, Reply, start, TestClient }
import ./scenes {
  each_odd_login, new_member, password_change, send_login, sign_up, with_cooperative, with_server,
}

const new_password = "another long password"

fn me(client: TestClient) -> Int { client.get("/me").status() }

test "a new password ends the old one and all of that person's tokens" with scenarios {
  with_cooperative(coordinator => {
    (ana, bea) = (new_member(coordinator, "ana").client, sign_up("bea").client)
    login = send_login("/login", "ana", "ana password")
    (spare, shown) = (as_user("ana").with_login(login), ana.get("/me").body)

    wrong = password_change(ana, "bea password", new_password)
    expect wrong.status() == 403 and wrong.text_at("error") == "bad_password"
    short = password_change(ana, "ana password", "short")
    expect short.status() == 400 and short.text_at("error") == "bad_password"
    expect password_change(anonymous(), "ana password", new_password).status() == 401
    expect password_change(coordinator, "ana password", new_password).status() == 403
    expect me(ana) == 200 and me(spare) == 200

    changed = password_change(ana, "ana password", new_password)
    expect changed.status() == 200
    expect changed.body == login.body.replace(login.text_at("token"), changed.text_at("token"))
    renewed = as_user("ana").with_login(changed)
    for _ in 0..2 {
      expect me(ana) == 401 and me(spare) == 401 and me(bea) == 200
      expect renewed.get("/me").body == shown
      expect send_login("/login", "ana", "ana password").status() == 401
      expect send_login("/login", "ana", new_password).status() == 200
      power_loss()
      start([])
    }
  })
}

test "a new password is refused exactly as it would be at signing up" with scenarios {
  (name, password) = each_odd_login()
  with_server(() => {
    joined = send_login("/join", name, password)
    is_accepted = joined.status() == 200
    old_password = if is_accepted { password } else { Text(new_password) }
    client = as_user("ana")
      .with_login(if is_accepted { joined } else { send_login("/join", name, old_password) })

    changed = password_change(client, old_password, password)
    expect changed.status() == joined.status()
    expect is_accepted or changed.body == joined.body
    expect me(client) == if is_accepted { 401 } else { 200 }
  })
}

// How many whole seconds ten wrong guesses take.
fn time_to_guess(guess: fn(Str) -> Reply) -> Int {
  began = checkpoint().at
  for n in 0..10 {
    expect guess("guess number {n}").text_at("error") == "bad_password"
  }

  (checkpoint().at - began) / 1_000
}

test "guesses at the old password are slowed as at login, and after ten are refused for a while"
    with scenarios {
  with_server(() => {
    ana = sign_up("ana").client
    expect time_to_guess(guess => send_login("/login", "ana", guess)) == 7
    scenarios.wait(1h, jumps: 1)
    expect time_to_guess(guess => password_change(ana, guess, new_password)) == 7

    expect password_change(ana, "ana password", new_password).status() == 429
    scenarios.wait(30s)
    expect password_change(ana, "ana password", new_password).status() == 200
  })
}

test "of two changes and a login at once, only one change's token is left" with scenarios {
  with_server(() => {
    (ana, thief) = (sign_up("ana").client, scenes.log_in("ana").client)
    (own, stolen, login) = simulate(only: [], () => {
      tasks.all(
        () => password_change(ana, "ana password", new_password),
        () => password_change(thief, "ana password", "a thief's password"),
        () => send_login("/login", "ana", "ana password"),
      )
    })

    expect (own.status() == 200) != (stolen.status() == 200)
    expect me(as_user("ana").with_login(if own.status() == 200 { own } else { stolen })) == 200
    expect (send_login("/login", "ana", new_password).status() == 200) == (own.status() == 200)
    expect me(ana) == 401 and me(thief) == 401
    if login.status() == 200 { expect me(as_user("ana").with_login(login)) == 401 }
  })
}

test "neither password is logged or saved" with scenarios {
  with_server(() => {
    (since, ana) = (checkpoint(), sign_up("ana").client)
    expect password_change(ana, "ana password", new_password).status() == 200
    for password in ["ana password", new_password] {
      expect since.places_reached(password).is_empty()
      expect scenarios.count_writes_containing(password) == 0
    }
  })
}
