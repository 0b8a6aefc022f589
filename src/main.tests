// These tests run the real server on a simulated network, disk and clock, which starts just after
// 09:00 on 2027-03-01.
import gzip
import json
import tasks
import server/access_test { Customer }
import server/request_search
import server/scenarios { Reply, TestClient, anonymous, start }
import server/two_worlds
import ./scenes/helpers {
  Day, create_key, episodes_on, five_past, histories, histories_by_url, holder_of, january_4,
  january_5, log_in, noon, post, post_minutes, post_rows, ranks_in, read_statuses, reading,
  report_over, sums_at, with_new_key,
}

pub const password = "a long password"
const admin_settings: [Str] = ["ADMIN_NAME=olga", "ADMIN_PASSWORD={password}"]

pub fn with_server(scene: fn()) { with_operator("olga", scene) }

pub fn with_operator(name: Str, scene: fn()) {
  scenarios.run(main, settings: ["ADMIN_NAME={name}", "ADMIN_PASSWORD={password}"], scene)
}

test "a stranger or a revoked key can't tell that a container has snapshots" with scenarios {
  set_time_limit(5m)  // It tries the scene's words in each input of each route.
  two_worlds.run(with_server, worlds => {
    (operator, scraper) = (log_in(), with_new_key("scraper"))
    revoked = create_key(operator, "dashboard")
    _ = operator.delete("/keys/{revoked.text_at("id")}")
    outsiders = [anonymous(), holder_of(revoked)]
    dashboard = with_new_key("dashboard")
    _ = worlds.secretly(owner: dashboard, outsiders, () => post(scraper, [
      reading("web", noon, 9, 3),
    ]))
    for client in outsiders {
      _ = read_statuses(client)
      _ = post(client, [reading("web", noon, 9, 4)])
    }

    _ = read_statuses(dashboard)
  })
}

const six_minutes = january_4.between("12:00:00", "12:06:00")
const two_bursts = [149, 150, 450, 0, 600, 30]

test "a report shows when a container was held back" with scenarios {
  with_server(() => {
    post_minutes(with_new_key("scraper"), "prod/web", january_4, two_bursts)
    dashboard = with_new_key("dashboard")
    reply = report_over(dashboard, six_minutes, "1m")
    expect reply.header("content-type").starts_with("application/json")
    expect reply.body
      == `{"checked":1,"held_back":1,"containers":[{"container":"prod/web","episode_count":2,`
        + `"periods":1800,"throttled_periods":1200,"throttled_usec":1200000,`
        + `"covered_usec":180000000,"scrapes":3,"restarts":0,"episodes":[`
        + `{"from":"2027-01-04T12:01:00Z","to":"2027-01-04T12:03:00Z",`
        + `"periods":1200,"throttled_periods":600,"throttled_usec":600000,`
        + `"covered_usec":120000000,"scrapes":2,"restarts":0,`
        + `"peak_percent":75,"peak_at":"2027-01-04T12:02:00Z"},`
        + `{"from":"2027-01-04T12:04:00Z","to":"2027-01-04T12:05:00Z",`
        + `"periods":600,"throttled_periods":600,"throttled_usec":600000,`
        + `"covered_usec":60000000,"scrapes":1,"restarts":0,`
        + `"peak_percent":100,"peak_at":"2027-01-04T12:04:00Z"}]}]}`

    packed = report_over(dashboard.with_header("accept-encoding", "gzip"), six_minutes, "1m")
    expect packed.header("content-encoding") == "gzip"
    expect gzip.decompress(packed.bytes(), 1 << 20) == reply.bytes()
  })
}

test "a report's options choose its episodes, and only per_container leaves the sums alone"
    with scenarios {
  with_server(() => {
    post_minutes(with_new_key("scraper"), "prod/web", january_4, two_bursts)
    dashboard = with_new_key("dashboard")
    first = "12:01:00 to 12:03:00: 1200 600 600000 120000000 2 0, 75% at 12:02:00"
    second = "12:04:00 to 12:05:00: 600 600 600000 60000000 1 0, 100% at 12:04:00"
    for (option, shown, count, sums) in [
      ("per_container=1", first, 2, "1800 1200 1200000 180000000 3 0"),
      ("min_duration=2m", first, 1, "1200 600 600000 120000000 2 0"),
      ("threshold=76", second, 1, "600 600 600000 60000000 1 0"),
    ] {
      reply = report_over(dashboard, six_minutes, "1m", option)
      expect episodes_on(january_4, reply) == [shown]
      expect reply.int_at("containers.0.episode_count") == count
      expect sums_at(reply, "containers.0") == sums
    }

    to = january_4.at("12:06:00")
    expect episodes_on(january_4, report_over(dashboard, (january_4.at("12:00:00"), to), "2m"))
      == ["12:02:00 to 12:06:00: 2400 1080 1080000 240000000 4 0, 52% at 12:04:00"]
    expect episodes_on(january_4, report_over(dashboard, (january_4.at("12:02:30"), to), "1m"))
      == ["12:02:30 to 12:03:00: 300 225 225000 30000000 0 0, 75% at 12:02:30", second]
  })
}

fn post_prod_job(scraper: TestClient) {
  post_rows(scraper, "prod/job", january_4, [
    ("12:00:00", 0, 0, 0),
    ("12:01:30", 900, 450, 9_000),
    ("12:01:45", 10, 0, 0),
    ("12:03:00", 760, 375, 7_500),
    ("12:04:00", 5, 0, 0),
    ("12:05:00", 605, 300, 6_000),
  ])
}

test "a restart ends an episode only if it leaves an interval with nothing covered" with scenarios {
  with_server(() => {
    (scraper, dashboard) = (with_new_key("scraper"), with_new_key("dashboard"))
    post_minutes(scraper, "prod/web", january_4, two_bursts)
    post_prod_job(scraper)
    expect episodes_on(january_4, report_over(dashboard, six_minutes, "1m", "prefix=prod/job")) == [
      "12:00:00 to 12:03:00: 1650 825 16500 165000000 3 1, 50% at 12:00:00",
      "12:04:00 to 12:05:00: 600 300 6000 60000000 1 1, 50% at 12:04:00",
    ]
    expect report_over(dashboard, six_minutes, "1m", "prefix=prod/job&min_duration=3m").body
      == `{"checked":1,"held_back":0,"containers":[]}`
  })
}

test "a report counts the containers that match, and lists the most throttled first"
    with scenarios {
  with_server(() => {
    (scraper, dashboard) = (with_new_key("scraper"), with_new_key("dashboard"))
    post_minutes(scraper, "prod/web", january_4, two_bursts)
    post_prod_job(scraper)
    post_rows(scraper, "prod/api", january_4, [
      ("12:00:00", 0, 0, 0),
      ("12:02:00", 1_200, 1_200, 0),
    ])
    post_rows(scraper, "prod/idle", january_4, [("12:00:00", 0, 0, 0), ("12:06:00", 0, 0, 0)])
    post_rows(scraper, "test/x", january_4, [("12:00:00", 0, 0, 0), ("12:06:00", 3_600, 3_600, 0)])
    post_rows(scraper, "prod/new", january_4, [("12:00:00", 9, 9, 9)])

    expect ranks_in(report_over(dashboard, six_minutes, "1m", "prefix=prod/"))
      == "3 of 4: prod/api 1200, prod/web 1200, prod/job 1125"
    expect ranks_in(report_over(dashboard, six_minutes, "1m", "limit=1")) == "4 of 5: test/x 3600"
    expect ranks_in(report_over(dashboard, six_minutes, "1m", "limit=2&prefix="))
      == "4 of 5: test/x 3600, prod/api 1200"
    nobody = report_over(dashboard, six_minutes, "1m", "prefix=dev/")
    expect nobody.status() == 200 and nobody.body == `{"checked":0,"held_back":0,"containers":[]}`
  })
}

test "unless it's told otherwise, a report lists 50 containers and 10 episodes of each"
    with scenarios {
  with_server(() => {
    scraper = with_new_key("scraper")
    for i in 0..51 {
      rows =
        List.filled_by(22, n => reading("web{i}", january_4.at("12:00:{n + 10}"), n, (n + 1) / 2))
      expect post(scraper, rows).status() == 200
    }

    reply = report_over(log_in(), january_4.between("12:00:00", "12:01:00"), "1s")
    expect reply.int_at("held_back") == 51 and reply.int_at("containers.size") == 50
    expect reply.int_at("containers.0.episode_count") == 11
      and episodes_on(january_4, reply).size == 10
  })
}

test "a late snapshot shows in a report at once, in an episode that crosses midnight"
    with scenarios {
  with_server(() => {
    (scraper, dashboard) = (with_new_key("scraper"), with_new_key("dashboard"))
    (from, to) = ("2027-01-01T00:00:00Z", "2027-01-04T00:00:00Z")
    _ = post(scraper, [reading("late", from, 0, 0), reading("late", to, 2_592_000, 36_000)])
    expect ranks_in(report_over(dashboard, (from, to), "1h")) == "0 of 1: "

    _ = post(scraper, [
      reading("late", "2027-01-02T23:00:00Z", 1_692_000, 0),
      reading("late", "2027-01-03T01:00:00Z", 1_764_000, 36_000),
    ])
    expect episodes_on(Day { date: "2027-01-02" }, report_over(dashboard, (from, to), "1h"))
      == ["23:00:00 to 2027-01-03T01:00:00Z: 72000 36000 0 7200000000 1 0, 50% at 23:00:00"]
  })
}

test "a report is exact for the largest counters, and for sums that an Int can't hold"
    with scenarios {
  with_server(() => {
    (scraper, dashboard) = (with_new_key("scraper"), with_new_key("dashboard"))
    post_rows(scraper, "big", january_4, [
      ("12:00:00", 0, 0, 0),
      ("12:01:00", 4_000_000_000_000_000_000, 999_999_999_999_999_999, 0),
      ("12:02:00", 8_000_000_000_000_000_000, 1_999_999_999_999_999_999, 0),
    ])
    expect episodes_on(january_4, report_over(dashboard, six_minutes, "1m", "prefix=big")) == [
      "12:01:00 to 12:02:00: 4000000000000000000 1000000000000000000 0 60000000 1 0, "
        + "25% at 12:01:00",
    ]

    (most, twice) = (Int.max_value(), "18446744073709551614")
    post_rows(scraper, "huge", january_4, [
      ("12:00:00", 0, 0, 0),
      ("12:00:10", most, most, most),
      ("12:00:20", 0, 0, 0),
      ("12:00:30", most, most, most),
    ])
    reply = report_over(dashboard, six_minutes, "1m")
    sums = "{twice} {twice} {twice} 20000000 4 1"
    expect reply.text_at("containers.0.container") == "huge"
      and sums_at(reply, "containers.0") == sums
    expect episodes_on(january_4, reply) == ["12:00:00 to 12:01:00: {sums}, 100% at 12:00:00"]
  })
}

test "a report's bad value is refused and named, and each limit is accepted" with scenarios {
  with_server(() => {
    dashboard = with_new_key("dashboard")
    for (field, refused, accepted) in [
      ("threshold", "0,101,2.5,-1,many,", "1,100"),
      ("shoulder", "0,26,101,2.5,-1,many,", "1,25"),
      ("limit", "0,1001,", "1,1000"),
      ("per_container", "0,101,", "1,100"),
      ("min_duration", "soon,5,-1m,-1ns,", "0s,0m,1ns,1h30m,100y"),
      ("prefix", "x".repeat(513), "x".repeat(512) + ","),
    ] {
      for value in refused.split(',') {
        reply = report_over(dashboard, six_minutes, "1m", "{field}={value}")
        expect reply.status() == 400 and reply.text_at("field") == field
      }

      for value in accepted.split(',') {
        expect report_over(dashboard, six_minutes, "1m", "{field}={value}").status() == 200
      }
    }

    // The range is refused just as a history's is.
    for (from, to, resolution, field) in [
      (noon, "2027-02-01T12:06:00Z", "1ms", "resolution"),
      (noon, five_past, "0s", "resolution"),
      (noon, noon, "1m", "to"),
      (noon, "2028-03-07T12:00:01Z", "1d", "to"),
      ("2027-02-01T12:00:00.0000000001Z", five_past, "1m", "from"),
      ("noon", five_past, "1m", "from"),
    ] {
      reply = report_over(dashboard, (from, to), resolution)
      expect reply.status() == 400 and reply.text_at("field") == field
      expect reply.body == histories_by_url(dashboard, ["web"], from, to, resolution).body
    }
  })
}

const eight_minutes = january_5.between("12:00:00", "12:08:00")
const ramp = [59, 60, 120, 240, 108, 66, 0, 90]

test "a shoulder shows where an episode builds up and tails off" with scenarios {
  with_server(() => {
    post_minutes(with_new_key("scraper"), "ramp/web", january_5, ramp)
    dashboard = with_new_key("dashboard")
    for (options, span, sums) in [
      ("", "12:03:00 to 12:04:00", "600 240 240000 60000000 1 0"),
      ("shoulder=25", "12:03:00 to 12:04:00", "600 240 240000 60000000 1 0"),
      ("shoulder=19", "12:02:00 to 12:04:00", "1200 360 360000 120000000 2 0"),
      ("shoulder=10", "12:01:00 to 12:06:00", "3000 594 594000 300000000 5 0"),
      ("shoulder=26&threshold=40", "12:03:00 to 12:04:00", "600 240 240000 60000000 1 0"),
    ] {
      reply = report_over(dashboard, eight_minutes, "1m", "prefix=ramp/web&{options}")
      expect episodes_on(january_5, reply) == ["{span}: {sums}, 40% at 12:03:00"]
      expect sums_at(reply, "containers.0") == sums
    }

    (from, to) = (january_5.at("12:02:30"), january_5.at("12:05:00"))
    expect episodes_on(january_5, report_over(dashboard, (from, to), "1m", "shoulder=10"))
      == ["12:02:30 to 12:05:00: 1500 408 408000 150000000 2 0, 40% at 12:03:00"]
    expect ranks_in(report_over(dashboard, eight_minutes, "1m", "shoulder=10&min_duration=2m"))
      == "0 of 1: "

    refused = report_over(dashboard, eight_minutes, "1m", "shoulder=11&threshold=10")
    expect refused.status() == 400 and refused.text_at("field") == "shoulder"
  })
}

test "containers are ranked, and their episodes chosen, once they're widened" with scenarios {
  with_server(() => {
    (scraper, dashboard) = (with_new_key("scraper"), with_new_key("dashboard"))
    post_minutes(scraper, "ramp/web", january_5, ramp)
    post_minutes(scraper, "ramp/job", january_5, [300])
    expect ranks_in(report_over(dashboard, eight_minutes, "1m", "prefix=ramp/&limit=1"))
      == "2 of 2: ramp/job 300"
    expect ranks_in(report_over(dashboard, eight_minutes, "1m", "prefix=ramp/&limit=1&shoulder=10"))
      == "2 of 2: ramp/web 594"

    post_minutes(scraper, "two", january_5, [300, 0, 120, 180, 120])
    expect episodes_on(
      january_5,
      report_over(dashboard, eight_minutes, "1m", "prefix=two&per_container=1"),
    ) == ["12:00:00 to 12:01:00: 600 300 300000 60000000 1 0, 50% at 12:00:00"]
    reply = report_over(dashboard, eight_minutes, "1m", "prefix=two&per_container=1&shoulder=20")
    expect episodes_on(january_5, reply)
      == ["12:02:00 to 12:05:00: 1800 420 420000 180000000 3 0, 30% at 12:03:00"]
    expect reply.int_at("containers.0.episode_count") == 2
    expect sums_at(reply, "containers.0") == "2400 720 720000 240000000 4 0"
  })
}

test "a shoulder crosses a midnight and a restart, but not an interval with nothing covered"
    with scenarios {
  with_server(() => {
    (scraper, dashboard) = (with_new_key("scraper"), with_new_key("dashboard"))
    post_rows(scraper, "night", january_4, [
      ("23:57:00", 0, 0, 0),
      ("23:58:00", 600, 90, 0),
      ("23:59:00", 0, 0, 0),
    ])
    _ = post(scraper, [
      reading("night", january_5.at("00:00:00"), 600, 90),
      reading("night", january_5.at("00:01:00"), 1_200, 390),
      reading("night", january_5.at("00:01:30"), 1_500, 435),
      reading("night", january_5.at("00:01:45"), 0, 0),
      reading("night", january_5.at("00:03:00"), 750, 90),
    ])
    (from, to) = (january_4.at("23:55:00"), january_5.at("00:05:00"))
    expect episodes_on(january_5, report_over(dashboard, (from, to), "1m", "shoulder=10"))
      == ["2027-01-04T23:59:00Z to 00:03:00: 2250 525 0 225000000 5 2, 50% at 00:00:00"]
  })
}

test "a report counts once the episodes that widen into each other" with scenarios {
  with_server(() => {
    post_minutes(with_new_key("scraper"), "dip", january_5, [240, 90, 240])
    dashboard = with_new_key("dashboard")
    expect report_over(dashboard, eight_minutes, "1m").int_at("containers.0.episode_count") == 2

    (reply, sums) =
      (report_over(dashboard, eight_minutes, "1m", "shoulder=10"), "1800 570 570000 180000000 3 0")
    expect episodes_on(january_5, reply) == ["12:00:00 to 12:03:00: {sums}, 40% at 12:00:00"]
    expect reply.int_at("containers.0.episode_count") == 1
    expect sums_at(reply, "containers.0") == sums
  })
}

const two_hours = january_5.between("12:00:00", "14:00:00")

test "a throttled period that rounding leaves alone in an interval is no episode" with scenarios {
  with_server(() => {
    (scraper, dashboard) = (with_new_key("scraper"), with_new_key("dashboard"))
    post_minutes(scraper, "calm", january_5, [1], second: "00.05")
    for options in ["", "threshold=1"] {
      expect ranks_in(report_over(dashboard, two_hours, "1m", options)) == "0 of 1: "
    }

    calm = histories(dashboard, ["calm"], january_5.at("12:00:00"), january_5.at("12:02:00"), "1m")
    expect calm.json_at("histories.0.periods") == "[599,1]"
    expect calm.json_at("histories.0.throttled_periods") == "[0,1]"

    post_minutes(scraper, "job", january_5, List.filled(60, 1), second: "00.05")
    _ = post(scraper, [reading("job", january_5.at("15:00:00"), 36_000, 60, 60_000)])
    (from, to) = (january_5.at("00:00:00"), "2027-01-06T00:00:00Z")
    for _ in 0..2 {
      reply = report_over(dashboard, (from, to), "1h", "prefix=job&min_duration=1h&threshold=100")
      expect ranks_in(reply) == "0 of 1: "
    }
  })
}

test "rounding makes up no peak, and changes no rank" with scenarios {
  with_server(() => {
    (scraper, dashboard) = (with_new_key("scraper"), with_new_key("dashboard"))
    post_minutes(scraper, "thirty", january_5, List.filled(60, 180), second: "00.05")
    expect episodes_on(january_5, report_over(dashboard, two_hours, "1m"))
      == ["12:00:00 to 13:01:00: 36000 10800 10800000 3600000000 61 0, 30% at 12:00:00"]

    post_minutes(scraper, "rank/mild", january_5, List.filled(60, 60), second: "00.05")
    post_minutes(scraper, "rank/hard", january_5, List.filled(5, 600), second: "00.05")
    reply = report_over(dashboard, two_hours, "1m", "prefix=rank/&shoulder=10")
    expect ranks_in(reply) == "1 of 2: rank/hard 3000"
    expect episodes_on(january_5, reply)
      == ["12:00:00 to 12:06:00: 3000 3000 3000000 300000000 6 0, 100% at 12:00:00"]
  })
}

test "rounding neither hides nor makes an episode at a fine resolution" with scenarios {
  with_server(() => {
    (scraper, dashboard) = (with_new_key("scraper"), with_new_key("dashboard"))
    post_minutes(scraper, "quarter", january_5, List.filled(60, 150))
    expect episodes_on(january_5, report_over(dashboard, two_hours, "15s", "min_duration=5m"))
      == ["12:00:00 to 13:00:00: 36000 9000 9000000 3600000000 60 0, 25% at 12:00:00"]

    post_minutes(scraper, "under", january_5, List.filled(10, 126))
    for resolution in ["1s", "100ms"] {
      expect ranks_in(report_over(dashboard, two_hours, resolution, "prefix=under")) == "0 of 1: "
    }

    expect episodes_on(
      january_5,
      report_over(dashboard, two_hours, "100ms", "prefix=under&threshold=21"),
    ) == ["12:00:00 to 12:10:00: 6000 1260 1260000 600000000 10 0, 21% at 12:00:00"]
  })
}

test "an interval that two gaps share has a percent between theirs" with scenarios {
  with_server(() => {
    post_minutes(with_new_key("scraper"), "mixed", january_5, [60, 360, 30], second: "30")
    dashboard = with_new_key("dashboard")
    expect episodes_on(january_5, report_over(dashboard, two_hours, "1m"))
      == ["12:01:00 to 12:03:00: 1200 405 405000 120000000 2 0, 35% at 12:01:00"]
    expect episodes_on(january_5, report_over(dashboard, two_hours, "1s", "shoulder=5"))
      == ["12:00:30 to 12:03:30: 1800 450 450000 180000000 3 0, 60% at 12:01:30"]
  })
}

// Each late snapshot moves the first or the last of a container's life, and changes who ranks
// first.
test "a report agrees with itself while snapshots arrive, and has those that were acknowledged"
    with scenarios {
  with_server(() => {
    (scraper, dashboard) = (with_new_key("scraper"), with_new_key("dashboard"))
    post_rows(scraper, "a", january_4, [("12:02:00", 100, 100, 0), ("12:03:00", 110, 110, 0)])
    post_rows(scraper, "b", january_4, [("12:02:00", 0, 0, 0), ("12:03:00", 20, 20, 0)])
    replies = simulate(only: [], () => {
      tasks.map_index(3, i => {
        if i == 1 {
          post_rows(scraper, "a", january_4, [("12:00:00", 0, 0, 0), ("12:04:00", 111, 111, 0)])
        }

        if i == 2 {
          post_rows(scraper, "b", january_4, [("12:05:00", 220, 220, 0)])
        }

        report_over(dashboard, six_minutes, "1m")
      })
    })

    (neither, just_a) = ("2 of 2: b 20, a 10", "2 of 2: a 111, b 20")
    (just_b, both) = ("2 of 2: b 220, a 10", "2 of 2: b 220, a 111")
    expect [neither, just_a, just_b, both].has(ranks_in(replies[0]))
    expect [just_a, both].has(ranks_in(replies[1]))
    expect [just_b, both].has(ranks_in(replies[2]))
    for reply in replies {
      for path in ["containers.0", "containers.1"] {
        expect sums_at(reply, path) == sums_at(reply, "{path}.episodes.0")
      }
    }
  })
}

// Like main, but with UNREADABLE set, the disk can't read that container's snapshots.
fn main_with_bad_disk() -> u8 {
  {
    var opened = saved_state_disk.open(database)
    if Env.get("UNREADABLE") is some(container) { opened.fail_reads(container) }
    with saved_state.Store = edit opened { serve("127.0.0.1", scenarios.port, http.Config {}) }
  } catch _ {
    return 1
  }

  0
}

test "a failed read is never shown as a history with nothing in it" with scenarios {
  scenarios.run(main_with_bad_disk, settings: admin_settings, () => {
    (scraper, plain) = (with_new_key("scraper"), with_new_key("dashboard"))
    (from, to) = ("2027-02-01T00:00:00Z", "2027-02-02T00:00:00Z")
    for name in ["web", "mail"] {
      _ = post(scraper, [reading(name, from, 0, 0), reading(name, to, 864_001, 12_345, 98_765_431)])
    }

    start(["UNREADABLE=mail"])
    dashboard = plain.with_header("accept-encoding", each("identity", "gzip"))

    // A short response hasn't begun, so it gets the failure's status, whether or not it's cached.
    for resolution in ["1h", "4m"] {
      expect histories(dashboard, ["web", "mail"], from, to, resolution).status() == 503
    }

    // A long one breaks off after the history that could be read.
    whole = histories(dashboard, ["web"], from, to, "10s")
    broken = histories(dashboard, ["web", "mail"], from, to, "10s")
    expect whole.end is :status(200) and is_whole(whole)
    expect broken.end is :truncated and not broken.bytes().is_empty() and not is_whole(broken)

    start(["UNREADABLE=none of them"])
    expect histories(plain, ["mail"], from, to, "1d").json_at("histories.0.periods") == "[864001]"
  })
}

test "a failed read is never shown as a report that lacks a container" with scenarios {
  scenarios.run(main_with_bad_disk, settings: admin_settings, () => {
    (scraper, dashboard) = (with_new_key("scraper"), with_new_key("dashboard"))
    (from, to) = ("2027-02-01T00:00:00Z", "2027-02-02T00:00:00Z")
    for name in ["cron", "mail", "web"] {
      _ = post(scraper, [reading(name, from, 0, 0), reading(name, to, 900, 900)])
    }

    start(["UNREADABLE={each("cron", "mail", "web")}"])
    for resolution in ["1h", "4m"] {
      expect report_over(dashboard, (from, to), resolution).status() == 503
    }

    start(["UNREADABLE=none of them"])
    expect ranks_in(report_over(dashboard, (from, to), "1h"))
      == "3 of 3: cron 900, mail 900, web 900"
  })
}

fn is_whole(reply: Reply) -> Bool {
  bytes = reply.bytes()
  text = if bytes.starts_with("\{") {
    bytes
  } else {
    gzip.decompress(bytes, 1 << 24) catch _ { return false }
  }

  _ = json.parse(text) catch _ { return false }
  true
}

// The two tests below find each route by themselves, and vary the requests that are sent here.
fn set_up_site(name: Str) -> Customer {
  (operator, scraper, dashboard) = (log_in(), with_new_key("scraper"), with_new_key("dashboard"))
  _ = post(scraper, [reading(name, noon, 9, 3, 70), reading(name, five_past, 20, 5, 90)])
  _ = histories(dashboard, [name], noon, five_past, "1m")
  _ = dashboard.get("/histories?container={name}&from={noon}&to={five_past}&resolution=1m")
  _ = report_over(
    dashboard,
    (noon, five_past),
    "1m",
    "threshold=10&shoulder=5&min_duration=1m&limit=5",
  )
  _ = operator.delete("/keys/{create_key(operator, "scraper").text_at("id")}")
  Customer {
    people: [operator, scraper, dashboard],
    refused: [
      (operator, "/snapshots"),
      (scraper, "/* except /snapshots /login /healthz"),
      (dashboard, "/* except /histories /episodes /containers /login /healthz"),
    ],
  }
}

test "each caller is refused by every route but its own, including any new one" with scenarios {
  set_time_limit(5m)
  access_test.run(with_server, set_up_site, [:shared("/*")])  // Every reader sees every container.
}

test "no sequence of requests breaks a rule, panics or gets a 500" (seed: request_search.Seed)
    with scenarios {
  set_time_limit(5m)
  request_search.run(with_server, seed, set_up_site, except: ["POST /histories"])  // It only reads.
}
