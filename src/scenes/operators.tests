// Adding and removing operators by the settings.
import server/scenarios {
  TestClient, as_user, checkpoint, power_loss, run_command, send_sigterm, start,
}
import ../main { with_operator, with_server }
import ./helpers {
  create_key, histories, holder_of, january_4, log_in, noon, post, read_statuses, reading,
  try_login, with_new_key,
}

// Each is a setting. An empty one undoes what an earlier start set.
fn start_with(admin: Str, removed: Str) { start(["ADMIN_NAME={admin}", "REMOVE_ADMIN={removed}"]) }

fn expect_locked_out(name: Str, session: TestClient) {
  expect try_login(name).status() == 401
  expect session.get("/keys").status() == 401
  expect read_statuses(session) == [401, 401, 401, 401]
}

test "starting with another ADMIN_PASSWORD changes no password, and ends no session"
    with scenarios {
  with_server(() => {
    olga = log_in()
    start(["ADMIN_NAME=olga", "ADMIN_PASSWORD=another long password"])
    expect try_login("olga").status() == 200
    expect try_login("olga", "another long password").status() == 401
    expect olga.get("/keys").status() == 200
  })
}

test "a removed operator is locked out, and their keys work until they're revoked" with scenarios {
  with_server(() => {
    olga = log_in()
    (key, dashboard) = (create_key(olga, "scraper"), with_new_key("dashboard"))
    (from, to) = (january_4.at("12:00:00"), january_4.at("12:02:00"))
    expect post(holder_of(key), [reading("web", from, 1000, 100, 5000)]).status() == 200

    start_with(admin: "pavel", removed: "Olga")
    expect_locked_out("olga", olga)
    pavel = log_in("pavel")
    expect pavel.get("/keys").text_at("scraper.0.id") == key.text_at("id")
    expect pavel.get("/keys").text_at("scraper.0.creator") == key.text_at("creator")
    later = [reading("web", to, 2200, 401, 8010)]
    expect post(holder_of(key), later).status() == 200
    for reader in [pavel, dashboard] {
      expect histories(reader, ["web"], from, to, "1m").json_at("histories.0.throttled_periods")
        == "[150,151]"
    }

    expect pavel.delete("/keys/{key.text_at("id")}").status() == 204
    expect post(holder_of(key), later).status() == 401
  })
}

test "a removed operator stays removed, even if ADMIN_NAME names them" with scenarios {
  with_server(() => {
    olga = log_in()
    start_with(admin: "pavel", removed: "Olga")
    power_loss()
    start_with(admin: "pavel", removed: each("Olga", ""))
    expect try_login("pavel").status() == 200
    for name in ["olga", "OLGA", " olga "] {
      start_with(admin: name, removed: "")
      expect_locked_out("olga", olga)
    }
  })
}

test "whoever changed an operator's password is locked out too" with scenarios {
  with_server(() => {
    change = `{"password":"a long password","new_password":"the thief's own"}`
    thief = as_user("thief").with_login(log_in().post("/password", change))
    start_with(admin: "pavel", removed: "olga")
    expect_locked_out("olga", thief)
    expect try_login("olga", "the thief's own").status() == 401
  })
}

test "the last operator isn't removed, and the server says so and doesn't start" with scenarios {
  with_server(() => {
    _ = with_new_key("dashboard")  // A key is no operator.
    start_with(admin: "pavel", removed: "Olga")
    pavel = log_in("pavel")
    send_sigterm()
    refused = run_command("ADMIN_NAME={each("olga", "pavel")} REMOVE_ADMIN=pavel")
    expect refused.exit_code == 1 and refused.stderr.contains("no operator would be left")

    start_with(admin: "olga", removed: "nobody")
    expect try_login("pavel").status() == 200 and pavel.get("/keys").status() == 200
  })
}

test "REMOVE_ADMIN removes just the operator whom that name would log in" with scenarios {
  (name, written) = each(
    ("olga", "OLGA"),
    ("olga", " olga\n"),
    ("olga", "\u{a0}olga\u{3000}"),
    ("olga", "olg"),
    ("olga", "olga,pavel"),
    ("olga", ""),
    ("olga", " "),
    ("olga", "o".repeat(5_000)),
    ("Ольга", "оЛЬГА"),
    ("zoé", "zoe\u{301}"),
    ("zoé", "zoe"),
    ("olga@example.com", "Olga@Example.com"),
  )
  with_operator(name, () => {
    (session, is_match) = (log_in(name), try_login(written).status() == 200)
    since = checkpoint()
    start_with(admin: "pavel", removed: written)
    expect since.was_logged("removed the operator") == is_match
    expected = if is_match { 401 } else { 200 }
    expect try_login(name).status() == expected and session.get("/keys").status() == expected
    expect try_login("pavel").status() == 200
  })
}

test "whatever fails at the start, a server that's up has removed the operator" with scenarios {
  set_time_limit(2m)
  with_server(() => {
    (olga, scraper) = (log_in(), with_new_key("scraper"))
    batch = [reading("web", noon, 9, 3)]
    _ = post(scraper, batch)
    simulate(() => start_with(admin: "pavel", removed: "olga"))
    expect_locked_out("olga", olga)
    expect try_login("pavel").status() == 200
    expect post(scraper, batch).int_at("duplicates") == 1
  })
}
