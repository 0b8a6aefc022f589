// Reading histories, also while late snapshots make cached days stale.
import gzip
import json
import tasks
import server/scenarios { TestClient }
import ../main { with_server }
import ./helpers { five_past, histories, histories_by_url, noon, post, reading, with_new_key }

test "a history spreads a missed scrape, skips a restart and covers just its range" with scenarios {
  with_server(() => {
    (scraper, dashboard) = (with_new_key("scraper"), with_new_key("dashboard"))
    expect post(scraper, [
      reading("web", noon, 1000, 100, 5000),
      reading("web", "2027-02-01T12:02:00Z", 2200, 401, 8010),
      reading("web", "2027-02-01T12:03:00Z", 50, 5, 70),
      reading("web", "2027-02-01T12:04:00Z", 650, 5, 70),
    ]).status() == 200

    (from, to) = ("2027-02-01T12:00:30Z", "2027-02-01T12:04:00.000001Z")
    reply = histories(dashboard, ["web", "no \"such\""], from, to, "1m")
    expect reply.header("content-type").starts_with("application/json")
    expect reply.body
      == `{"edges":["2027-02-01T12:00:30Z","2027-02-01T12:01:00Z",`
        + `"2027-02-01T12:02:00Z","2027-02-01T12:03:00Z","2027-02-01T12:04:00Z",`
        + `"2027-02-01T12:04:00.000001Z"],"histories":[{"container":"web",`
        + `"periods":[300,600,null,600,null],"throttled_periods":[75,151,null,0,null],`
        + `"throttled_usec":[750,1510,null,0,null],"covered_usec":[30000000,60000000,0,60000000,0],`
        + `"scrapes":[0,0,1,1,1],"restarts":[0,0,0,1,0]},{"container":"no \"such\"",`
        + `"periods":[null,null,null,null,null],"throttled_periods":[null,null,null,null,null],`
        + `"throttled_usec":[null,null,null,null,null],"covered_usec":[0,0,0,0,0],`
        + `"scrapes":[0,0,0,0,0],"restarts":[0,0,0,0,0]}]}`

    url = "/histories?container=web&container=no%20%22such%22&from={from}&to={to}&resolution=1m"
    expect dashboard.get(url).body == reply.body
  })
}

test "weeks begin on Thursdays, and histories come as they were asked for, even twice"
    with scenarios {
  with_server(() => {
    (scraper, dashboard) = (with_new_key("scraper"), with_new_key("dashboard"))
    (from, to) = ("2026-12-21T00:00:00Z", "2027-01-04T00:00:00Z")
    _ = post(scraper, [reading("week", from, 0, 0), reading("week", to, 1_400, 140, 14_000)])
    reply = histories(dashboard, ["week", "nobody", "week"], from, to, "1w")
    expect reply.json_at("edges")
      == json.encode([from, "2026-12-24T00:00:00Z", "2026-12-31T00:00:00Z", to])
    expect reply.int_at("histories.size") == 3
    for path in ["histories.0", "histories.2"] {
      expect reply.text_at("{path}.container") == "week"
      expect reply.json_at("{path}.periods") == "[300,700,400]"
      expect reply.json_at("{path}.throttled_periods") == "[30,70,40]"
      expect reply.json_at("{path}.scrapes") == "[1,0,0]"
    }

    expect reply.text_at("histories.1.container") == "nobody"
    expect reply.json_at("histories.1.periods") == "[null,null,null]"
  })
}

test "a request can name 1,000 containers, and no more" with scenarios {
  with_server(() => {
    dashboard = with_new_key("dashboard")
    names = List.filled_by(1_001, i => "web{i}")
    served = histories(dashboard, names[1..], noon, five_past, "1h")
    expect served.int_at("histories.size") == 1_000
    expect served.text_at("histories.999.container") == "web1000"
    refused = histories(dashboard, names, noon, five_past, "1h")
    expect refused.status() == 400 and refused.text_at("field") == "containers"

    expect histories_by_url(dashboard, names[1..], noon, five_past, "1h").body == served.body
    refused_url = histories_by_url(dashboard, names, noon, five_past, "1h")
    expect refused_url.status() == 400 and refused_url.text_at("field") == "container"
  })
}

test "a history is compressed for a client that accepts gzip" with scenarios {
  with_server(() => {
    dashboard = with_new_key("dashboard")
    plain = histories(dashboard, ["web"], noon, five_past, "1s")
    packed =
      histories(dashboard.with_header("accept-encoding", "gzip"), ["web"], noon, five_past, "1s")
    expect packed.header("content-encoding") == "gzip"
    expect packed.bytes().size < plain.bytes().size / 5
    expect gzip.decompress(packed.bytes(), 1 << 20) == plain.bytes()
  })
}

fn throttled_on_february_5(dashboard: TestClient, container: Text) -> Text {
  reply = histories(dashboard, [container], "2027-02-05T00:00:00Z", "2027-02-06T00:00:00Z", "12h")
  reply.json_at("histories.0.throttled_periods")
}

test "a late snapshot shows at once, whether it's before, in or after a cached day" with scenarios {
  with_server(() => {
    (scraper, dashboard) = (with_new_key("scraper"), with_new_key("dashboard"))
    for (at, throttled, expected) in [
      ("2027-02-05T12:00:00Z", 100, "[null,null]"),
      ("2027-02-01T12:00:00Z", 20, "[10,null]"),
      ("2027-02-09T12:00:00Z", 260, "[10,20]"),
      ("2027-02-04T12:00:00Z", 40, "[30,20]"),
      ("2027-02-06T12:00:00Z", 180, "[30,40]"),
      ("2027-02-05T06:00:00Z", 46, "[56,40]"),
    ] {
      expect post(scraper, [reading("web", at, throttled * 2, throttled)]).status() == 200
      for _ in 0..2 { expect throttled_on_february_5(dashboard, "web") == expected }
    }
  })
}

test "containers with snapshots at the same times don't share a cached day" with scenarios {
  with_server(() => {
    (scraper, dashboard) = (with_new_key("scraper"), with_new_key("dashboard"))
    for (name, throttled) in [("web", 2), ("db", 4)] {
      _ = post(scraper, [
        reading(name, "2027-02-05T00:00:00Z", 0, 0),
        reading(name, "2027-02-06T00:00:00Z", 8, throttled),
      ])
    }

    expect throttled_on_february_5(dashboard, "web") == "[1,1]"
    expect throttled_on_february_5(dashboard, "db") == "[2,2]"
  })
}

test "a history adds up while late snapshots arrive" with scenarios {
  with_server(() => {
    (scraper, dashboard) = (with_new_key("scraper"), with_new_key("dashboard"))
    (from, to) = ("2027-02-01T00:00:00Z", "2027-02-04T00:00:00Z")
    _ = post(scraper, [reading("web", from, 0, 0), reading("web", to, 900, 300)])
    late = [reading("web", noon, 100, 90), reading("web", "2027-02-03T00:00:00Z", 500, 290)]
    replies = simulate(only: [], () => {
      tasks.map_index(4, i => {
        if i < 2 { post(scraper, [late[i]]) } else { histories(dashboard, ["web"], from, to, "1d") }
      })
    })

    for reply in replies[2..] {
      expect json.decode<List<Int>>(reply.json_at("histories.0.throttled_periods")).sum() == 300
    }

    settled = histories(dashboard, ["web"], from, to, "1d")
    expect settled.json_at("histories.0.throttled_periods") == "[156,134,10]"
  })
}

// Each of them reads while the other's snapshot may be on its way, and its day being cached.
test "whoever has posted a snapshot sees it, while others post and read the same day"
    with scenarios {
  with_server(() => {
    (scraper, dashboard) = (with_new_key("scraper"), with_new_key("dashboard"))
    (from, to) = ("2027-02-01T00:00:00Z", "2027-02-02T00:00:00Z")
    _ = post(scraper, [reading("web", from, 0, 0)])
    scrapes = simulate(only: [], () => {
      tasks.map_index(3, i => {
        if i > 0 {
          expect post(scraper, [reading("web", "2027-02-01T{(i * 8).zero_pad(2)}:00:00Z", i, i)])
              .status()
            == 200
        }

        histories(dashboard, ["web"], from, to, "8h").int_at("histories.0.scrapes.{i}")
      })
    })

    expect scrapes == [1, 1, 1]
    expect histories(dashboard, ["web"], from, to, "8h").json_at("histories.0.scrapes") == "[1,1,1]"
  })
}
