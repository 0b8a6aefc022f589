// A scene runs the real server on a simulated network, disk and clock, which starts just after
// 09:00 on 2027-03-01. This file starts the server for each, and has those that try every route.
// The others are in scenes/, by subject.
import server/access_test { Customer }
import server/request_search
import server/scenarios { anonymous }
import server/two_worlds
import ./scenes/helpers {
  create_key, five_past, histories, holder_of, log_in, noon, post, read_statuses, reading,
  report_over, with_new_key,
}

pub const password = "a long password"

pub fn with_server(scene: fn()) { with_operator("olga", scene) }

pub fn with_operator(name: Str, scene: fn()) {
  scenarios.run(main, settings: ["ADMIN_NAME={name}", "ADMIN_PASSWORD={password}"], scene)
}

// The same, but after a start with UNREADABLE set, the disk can't read that container's snapshots.
pub fn with_bad_disk(scene: fn()) {
  operator: [Str] = ["ADMIN_NAME=olga", "ADMIN_PASSWORD={password}"]
  scenarios.run(main_with_bad_disk, settings: operator, scene)
}

fn main_with_bad_disk() -> u8 {
  {
    var opened = saved_state_disk.open(database)
    if Env.get("UNREADABLE") is some(container) { opened.fail_reads(container) }
    with saved_state.Store = edit opened { serve("127.0.0.1", scenarios.port, http.Config {}) }
  } catch _ {
    return 1
  }

  0
}

test "a stranger or a revoked key can't tell that a container has snapshots" with scenarios {
  set_time_limit(5m)  // It tries the scene's words in each input of each route.
  two_worlds.run(with_server, worlds => {
    (operator, scraper) = (log_in(), with_new_key("scraper"))
    revoked = create_key(operator, "dashboard")
    _ = operator.delete("/keys/{revoked.text_at("id")}")
    outsiders = [anonymous(), holder_of(revoked)]
    dashboard = with_new_key("dashboard")
    _ = worlds.secretly(owner: dashboard, outsiders, () => post(scraper, [
      reading("web", noon, 9, 3),
    ]))
    for client in outsiders {
      _ = read_statuses(client)
      _ = post(client, [reading("web", noon, 9, 4)])
    }

    _ = read_statuses(dashboard)
  })
}

// The two tests below find each route by themselves, and vary the requests that are sent here.
fn set_up_site(name: Str) -> Customer {
  (operator, scraper, dashboard) = (log_in(), with_new_key("scraper"), with_new_key("dashboard"))
  _ = post(scraper, [reading(name, noon, 9, 3, 70), reading(name, five_past, 20, 5, 90)])
  _ = histories(dashboard, [name], noon, five_past, "1m")
  _ = dashboard.get("/histories?container={name}&from={noon}&to={five_past}&resolution=1m")
  _ = report_over(
    dashboard,
    (noon, five_past),
    "1m",
    "threshold=10&shoulder=5&min_duration=1m&limit=5",
  )
  _ = operator.delete("/keys/{create_key(operator, "scraper").text_at("id")}")
  Customer {
    people: [operator, scraper, dashboard],
    refused: [
      (operator, "/snapshots"),
      (scraper, "/* except /snapshots /login /healthz"),
      (dashboard, "/* except /histories /episodes /containers /login /healthz"),
    ],
  }
}

test "each caller is refused by every route but its own, including any new one" with scenarios {
  set_time_limit(5m)
  access_test.run(with_server, set_up_site, [:shared("/*")])  // Every reader sees every container.
}

test "no sequence of requests breaks a rule, panics or gets a 500" (seed: request_search.Seed)
    with scenarios {
  set_time_limit(5m)
  request_search.run(with_server, seed, set_up_site, except: ["POST /histories"])  // It only reads.
}
