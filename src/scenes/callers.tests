// Who may call what, with which key or session.
import server/scenarios {
  anonymous, as_user, checkpoint, count_writes_containing, move_clock, power_loss, start,
}
import ../main { password, with_server }
import ./helpers { create_key, holder_of, log_in, noon, post, read_statuses, reading, with_new_key }

test "only a scraper's key can post, and only until it's revoked" with scenarios {
  with_server(() => {
    operator = log_in()
    key = create_key(operator, "scraper")
    batch = [reading("web", noon, 9, 3)]
    expect post(anonymous(), batch).status() == 401
    expect post(operator, batch).status() == 401
    expect post(with_new_key("dashboard"), batch).status() == 403
    expect post(holder_of(key), batch).int_at("stored") == 1

    expect operator.get("/keys").text_at("scraper.0.id") == key.text_at("id")
    expect operator.delete("/keys/{key.text_at("id")}").status() == 204
    expect operator.delete("/keys/{key.text_at("id")}").status() == 404
    expect post(holder_of(key), batch).status() == 401
  })
}

test "only an operator manages keys, and an old session needs the password" with scenarios {
  with_server(() => {
    operator = log_in()
    key = create_key(operator, each("scraper", "dashboard"))
    for client in [anonymous(), holder_of(key)] {
      expect create_key(client, "scraper").status() == 401
      expect client.get("/keys").status() == 401
      expect client.delete("/keys/{key.text_at("id")}").status() == 401
    }

    move_clock(11m)
    expect create_key(operator, "scraper").status() == 403
    confirmed = `{"purpose":"scraper","label":"test","password":"a long password"}`
    expect operator.post("/keys", confirmed).status() == 201
    expect operator.delete("/keys/{key.text_at("id")}").status() == 204
  })
}

test "a new password ends the operator's sessions, but not the scrapers' keys" with scenarios {
  with_server(() => {
    (operator, scraper) = (log_in(), with_new_key("scraper"))
    changed =
      operator.post("/password", `{"password":"a long password","new_password":"a longer one"}`)
    expect operator.get("/keys").status() == 401
    expect as_user("olga").with_login(changed).get("/keys").status() == 200
    expect post(scraper, [reading("web", noon, 9, 3)]).status() == 200
  })
}

test "only a dashboard or an operator can read" with scenarios {
  with_server(() => {
    expect read_statuses(anonymous()) == [401, 401, 401, 401]
    expect read_statuses(with_new_key("scraper")) == [403, 403, 403, 403]
    expect read_statuses(with_new_key("dashboard")) == [200, 200, 200, 200]
    expect read_statuses(log_in()) == [200, 200, 200, 200]
  })
}

test "a revoked dashboard key reads nothing, even after a power failure" with scenarios {
  with_server(() => {
    operator = log_in()
    (key, other) = (create_key(operator, "dashboard"), with_new_key("dashboard"))
    expect read_statuses(holder_of(key)) == [200, 200, 200, 200]
    expect operator.delete("/keys/{key.text_at("id")}").status() == 204
    expect read_statuses(holder_of(key)) == [401, 401, 401, 401]

    power_loss()
    start([])
    expect read_statuses(holder_of(key)) == [401, 401, 401, 401]
    expect read_statuses(other) == [200, 200, 200, 200]
    expect operator.get("/keys").int_at("dashboard.size") == 1
  })
}

test "logging out ends that session for good, but not other sessions or its keys" with scenarios {
  with_server(() => {
    (operator, elsewhere) = (log_in(), log_in())
    key = create_key(operator, "dashboard")
    expect operator.post("/logout", "").status() == 204
    if each(false, true) {
      power_loss()
      start([])
    }

    expect read_statuses(operator) == [401, 401, 401, 401]
    expect operator.get("/keys").status() == 401
    expect create_key(operator, "scraper").status() == 401
    expect operator.delete("/keys/{key.text_at("id")}").status() == 401
    expect read_statuses(elsewhere) == [200, 200, 200, 200]
    expect read_statuses(holder_of(key)) == [200, 200, 200, 200]
  })
}

test "a wrong password gets no session, and changes no password" with scenarios {
  with_server(() => {
    expect anonymous().post("/login", `{"name":"olga","password":"not the password"}`).status()
      == 401
    change = `{"password":"not the password","new_password":"a longer one"}`
    expect log_in().post("/password", change).status() == 403
    expect read_statuses(log_in()) == [200, 200, 200, 200]
  })
}

test "a key is shown once, and no key or password is logged or saved" with scenarios {
  with_server(() => {
    since = checkpoint()
    operator = log_in()
    key = create_key(operator, each("scraper", "dashboard"))
    _ = post(holder_of(key), [reading("web", noon, 9, 3)])
    _ = read_statuses(holder_of(key))

    listed = operator.get("/keys")
    expect listed.contains(key.text_at("id")) and count_writes_containing(key.text_at("id")) > 0
    for secret in [key.text_at("key"), password] {
      expect not listed.contains(secret)
      expect since.places_reached(secret).is_empty() and count_writes_containing(secret) == 0
    }
  })
}
