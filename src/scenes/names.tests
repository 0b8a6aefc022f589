// Containers' names, and the list of them.
import server/scenarios
import ../main { with_server }
import ./helpers {
  five_past, histories, histories_by_url, january_5, noon, post, reading, with_new_key,
}

test "a container's name can have 512 bytes, and no more" with scenarios {
  with_server(() => {
    (scraper, dashboard) = (with_new_key("scraper"), with_new_key("dashboard"))
    longest = each("x".repeat(512), "é".repeat(256))
    expect post(scraper, [reading(longest, noon, 9, 3)]).int_at("stored") == 1
    for reply in [
      histories(dashboard, [longest], noon, five_past, "1h"),
      histories_by_url(dashboard, [longest], noon, five_past, "1h"),
    ] {
      expect reply.text_at("histories.0.container") == longest
      expect reply.json_at("histories.0.scrapes") == "[1]"
    }

    too_long = longest + "x"
    for (reply, field) in [
      (post(scraper, [reading(too_long, noon, 9, 3)]), "snapshots[0].container"),
      (histories(dashboard, [too_long], noon, five_past, "1h"), "containers[0]"),
      (histories_by_url(dashboard, [too_long], noon, five_past, "1h"), "container"),
    ] {
      expect reply.status() == 400 and reply.text_at("field") == field
    }

    expect dashboard.get("/containers").int_at("containers.size") == 1
  })
}

test "containers whose names are nearly the same are kept apart" with scenarios {
  with_server(() => {
    (scraper, dashboard) = (with_new_key("scraper"), with_new_key("dashboard"))
    names: List<Text> = [
      "Web",
      "web",
      "web\0",
      "web\0\0",
      "web ",
      "web,db",
      "web/",
      "we\u{301}b",
      "wéb",
    ]
    for i, name in names {
      expect post(scraper, [reading(name, noon, 0, 0), reading(name, five_past, i, 0)])
          .int_at("stored")
        == 2
    }

    reply = histories(dashboard, names, noon, five_past, "1h")
    expect histories_by_url(dashboard, names, noon, five_past, "1h").body == reply.body
    listed = dashboard.get("/containers")
    expect listed.int_at("containers.size") == names.size
    for i, name in names {
      expect reply.text_at("histories.{i}.container") == name
      expect reply.json_at("histories.{i}.periods") == "[{i}]"
      expect listed.text_at("containers.{i}.container") == name
    }
  })
}

test "containers are listed by name, in pages" with scenarios {
  with_server(() => {
    (scraper, dashboard) = (with_new_key("scraper"), with_new_key("dashboard"))
    expect dashboard.get("/containers").body == `{"containers":[],"next":null}`
    for at in [five_past, noon] {
      _ = post(
        scraper,
        ["shop/web2", "mail", "shop/web", "zoo"].map(name => reading(name, at, 9, 3)),
      )
    }

    expect dashboard.get("/containers").int_at("containers.size") == 4
    expect dashboard.get("/containers?prefix=shop/&limit=1").body
      == `{"containers":[{"container":"shop/web","first_at":"2027-02-01T12:00:00Z",`
        + `"last_at":"2027-02-01T12:05:00Z"}],"next":"shop/web"}`
    rest = dashboard.get("/containers?prefix=shop/&limit=1&after=shop/web")
    expect rest.text_at("containers.0.container") == "shop/web2" and rest.contains(`"next":null`)
  })
}

test "a page begins after any name, stored or not, and has 1 to 1,000 containers" with scenarios {
  with_server(() => {
    (scraper, dashboard) = (with_new_key("scraper"), with_new_key("dashboard"))
    batch =
      ["p/a", "p/c", "p/e", "q", "p/a"].map(name => reading(name, january_5.at("12:00:00"), 1, 0))
    expect post(scraper, batch).body == `{"stored":4,"duplicates":1}`
    for (options, names, next) in [
      ("after=p/b&limit=1", "p/c", `"p/c"`),
      ("after=a", "p/a p/c p/e", "null"),
      ("after=p/e", "", "null"),
    ] {
      page = dashboard.get("/containers?prefix=p/&{options}")
      listed = List.filled_by(page.int_at("containers.size"), i => {
        page.text_at("containers.{i}.container")
      })

      expect listed.join(" ") == names and page.body.ends_with("\"next\":{next}}")
    }

    for limit in [0, 1_001] {
      refused = dashboard.get("/containers?limit={limit}")
      expect refused.status() == 400 and refused.text_at("field") == "limit"
    }
  })
}
