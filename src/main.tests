// These tests run the real server on a simulated network, disk and clock, which starts just after
// 09:00 on 2027-03-01.
import json
import tasks
import server/scenarios { Reply, TestClient, anonymous, as_user, power_loss, start }

const password = "a long password"

fn with_server(scene: fn()) {
  scenarios.run(main, settings: ["ADMIN_NAME=olga", "ADMIN_PASSWORD={password}"], scene)
}

fn log_in() -> TestClient {
  login = json.object().put("name", "olga").put("password", password).finish()
  as_user("olga").with_login(anonymous().post("/login", login))
}

fn reading(container: Str, at: Str, periods: Int, throttled: Int, usec: Int = 0) -> Text {
  json.object()
    .put("container", container)
    .put("at", at)
    .put("periods", periods)
    .put("throttled_periods", throttled)
    .put("throttled_usec", usec)
    .finish()
}

fn post(client: TestClient, readings: [Text]) -> Reply {
  client.post("/snapshots", "\{\"snapshots\":[{readings.join(",")}]}")
}

const noon = "2027-02-01T12:00:00Z"

test "a snapshot outlasts a power failure, and is stored once" with scenarios {
  with_server(() => {
    scraper = log_in()
    expect post(scraper, [reading("web", noon, 9, 3)]).body == `{"stored":1,"duplicates":0}`
    power_loss()
    start([])
    again = post(scraper, [reading("web", noon, 9, 3), reading("db", noon, 9, 3)])
    expect again.body == `{"stored":1,"duplicates":1}`
  })
}

test "one bad snapshot refuses its whole batch, and is named" with scenarios {
  with_server(() => {
    scraper = log_in()
    good = reading("web", noon, 9, 3)
    for (bad, status, field) in [
      (reading("web", noon, 9, 4), 409, "snapshots[1]"),
      (reading("db", noon, 9, 10), 400, "snapshots[1].throttled_periods"),
      (reading("db", noon, 9, 3, -1), 400, "snapshots[1].throttled_usec"),
      (reading("", noon, 9, 3), 400, "snapshots[1].container"),
      (reading("db", "1969-12-31T23:59:59Z", 9, 3), 400, "snapshots[1].at"),
      (reading("db", "2027-03-01T09:15:00Z", 9, 3), 400, "snapshots[1].at"),
    ] {
      reply = post(scraper, [good, bad])
      expect reply.status() == status and reply.text_at("field") == field
    }

    expect post(scraper, [good, reading("db", "2027-03-01T09:09:00Z", 9, 3)]).int_at("stored") == 2
  })
}

test "when two scrapers disagree about the same moment, only one is stored" with scenarios {
  with_server(() => {
    scraper = log_in()
    statuses = simulate(only: [], () => {
      tasks.map_index(2, i => post(scraper, [reading("web", noon, 9, i)]).status())
    })

    expect statuses.has(200) and statuses.has(409)
  })
}

test "whatever fails, an acknowledged batch is kept, and no batch is kept in part" with scenarios {
  with_server(() => {
    scraper = log_in()
    batches = [0, 1].map(i => [reading("web{i}", noon, 9, 3), reading("db{i}", noon, 9, 3)])
    replies = simulate(() => tasks.map_index(2, i => post(scraper, batches[i])))
    for i, reply in replies {
      kept = post(scraper, batches[i]).int_at("duplicates")
      expect kept == 2 or (kept == 0 and reply.end is not :status(200))
    }
  })
}
