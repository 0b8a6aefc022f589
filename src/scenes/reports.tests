// A report's episodes, options and ranks.
import gzip
import tasks
import server/scenarios { TestClient }
import ../main { with_server }
import ./helpers {
  Day, episodes_on, five_past, histories, histories_by_url, january_4, january_5, log_in, noon,
  post, post_minutes, post_rows, ranks_in, reading, report_over, sums_at, with_new_key,
}

const six_minutes = january_4.between("12:00:00", "12:06:00")
const two_bursts = [149, 150, 450, 0, 600, 30]

test "a report shows when a container was held back" with scenarios {
  with_server(() => {
    post_minutes(with_new_key("scraper"), "prod/web", january_4, two_bursts)
    dashboard = with_new_key("dashboard")
    reply = report_over(dashboard, six_minutes, "1m")
    expect reply.header("content-type").starts_with("application/json")
    expect reply.body
      == `{"checked":1,"held_back":1,"containers":[{"container":"prod/web","episode_count":2,`
        + `"periods":1800,"throttled_periods":1200,"throttled_usec":1200000,`
        + `"covered_usec":180000000,"scrapes":3,"restarts":0,"episodes":[`
        + `{"from":"2027-01-04T12:01:00Z","to":"2027-01-04T12:03:00Z",`
        + `"periods":1200,"throttled_periods":600,"throttled_usec":600000,`
        + `"covered_usec":120000000,"scrapes":2,"restarts":0,`
        + `"peak_percent":75,"peak_at":"2027-01-04T12:02:00Z"},`
        + `{"from":"2027-01-04T12:04:00Z","to":"2027-01-04T12:05:00Z",`
        + `"periods":600,"throttled_periods":600,"throttled_usec":600000,`
        + `"covered_usec":60000000,"scrapes":1,"restarts":0,`
        + `"peak_percent":100,"peak_at":"2027-01-04T12:04:00Z"}]}]}`

    packed = report_over(dashboard.with_header("accept-encoding", "gzip"), six_minutes, "1m")
    expect packed.header("content-encoding") == "gzip"
    expect gzip.decompress(packed.bytes(), 1 << 20) == reply.bytes()
  })
}

test "a report's options choose its episodes, and only per_container leaves the sums alone"
    with scenarios {
  with_server(() => {
    post_minutes(with_new_key("scraper"), "prod/web", january_4, two_bursts)
    dashboard = with_new_key("dashboard")
    first = "12:01:00 to 12:03:00: 1200 600 600000 120000000 2 0, 75% at 12:02:00"
    second = "12:04:00 to 12:05:00: 600 600 600000 60000000 1 0, 100% at 12:04:00"
    for (option, shown, count, sums) in [
      ("per_container=1", first, 2, "1800 1200 1200000 180000000 3 0"),
      ("min_duration=2m", first, 1, "1200 600 600000 120000000 2 0"),
      ("threshold=76", second, 1, "600 600 600000 60000000 1 0"),
    ] {
      reply = report_over(dashboard, six_minutes, "1m", option)
      expect episodes_on(january_4, reply) == [shown]
      expect reply.int_at("containers.0.episode_count") == count
      expect sums_at(reply, "containers.0") == sums
    }

    to = january_4.at("12:06:00")
    expect episodes_on(january_4, report_over(dashboard, (january_4.at("12:00:00"), to), "2m"))
      == ["12:02:00 to 12:06:00: 2400 1080 1080000 240000000 4 0, 52% at 12:04:00"]
    expect episodes_on(january_4, report_over(dashboard, (january_4.at("12:02:30"), to), "1m"))
      == ["12:02:30 to 12:03:00: 300 225 225000 30000000 0 0, 75% at 12:02:30", second]
  })
}

fn post_prod_job(scraper: TestClient) {
  post_rows(scraper, "prod/job", january_4, [
    ("12:00:00", 0, 0, 0),
    ("12:01:30", 900, 450, 9_000),
    ("12:01:45", 10, 0, 0),
    ("12:03:00", 760, 375, 7_500),
    ("12:04:00", 5, 0, 0),
    ("12:05:00", 605, 300, 6_000),
  ])
}

test "a restart ends an episode only if it leaves an interval with nothing covered" with scenarios {
  with_server(() => {
    (scraper, dashboard) = (with_new_key("scraper"), with_new_key("dashboard"))
    post_minutes(scraper, "prod/web", january_4, two_bursts)
    post_prod_job(scraper)
    expect episodes_on(january_4, report_over(dashboard, six_minutes, "1m", "prefix=prod/job")) == [
      "12:00:00 to 12:03:00: 1650 825 16500 165000000 3 1, 50% at 12:00:00",
      "12:04:00 to 12:05:00: 600 300 6000 60000000 1 1, 50% at 12:04:00",
    ]
    expect report_over(dashboard, six_minutes, "1m", "prefix=prod/job&min_duration=3m").body
      == `{"checked":1,"held_back":0,"containers":[]}`
  })
}

test "a reading of zeros is a restart, and the next counts the whole lifetime again"
    with scenarios {
  with_server(() => {
    (scraper, dashboard) = (with_new_key("scraper"), with_new_key("dashboard"))
    post_rows(scraper, "zeros", january_5, [
      ("12:00:00", 6_000, 3_000, 30_000),
      ("12:01:00", 0, 0, 0),
      ("12:02:00", 7_200, 3_000, 30_000),
    ])
    (from, to) = january_5.between("12:00:00", "12:02:00")
    history = histories(dashboard, ["zeros"], from, to, "1m")
    expect history.json_at("histories.0.periods") == "[null,7200]"
    expect history.json_at("histories.0.throttled_periods") == "[null,3000]"
    expect history.json_at("histories.0.restarts") == "[0,1]"
    expect episodes_on(january_5, report_over(dashboard, (from, to), "1m", "prefix=zeros"))
      == ["12:01:00 to 12:02:00: 7200 3000 30000 60000000 1 1, 41% at 12:01:00"]
  })
}

test "throttled time with no periods shows in a history, but is no episode" with scenarios {
  with_server(() => {
    (scraper, dashboard) = (with_new_key("scraper"), with_new_key("dashboard"))
    post_rows(scraper, "tail", january_5, [("12:00:00", 10, 5, 100), ("12:02:00", 10, 5, 1_101)])
    (from, to) = january_5.between("12:00:00", "12:02:00")
    history = histories(dashboard, ["tail"], from, to, "1m")
    expect history.json_at("histories.0.periods") == "[0,0]"
    expect history.json_at("histories.0.throttled_usec") == "[500,501]"
    expect ranks_in(report_over(dashboard, (from, to), "1m", "prefix=tail")) == "0 of 1: "
  })
}

test "a report counts the containers that match, and lists the most throttled first"
    with scenarios {
  with_server(() => {
    (scraper, dashboard) = (with_new_key("scraper"), with_new_key("dashboard"))
    post_minutes(scraper, "prod/web", january_4, two_bursts)
    post_prod_job(scraper)
    post_rows(scraper, "prod/api", january_4, [
      ("12:00:00", 0, 0, 0),
      ("12:02:00", 1_200, 1_200, 0),
    ])
    post_rows(scraper, "prod/idle", january_4, [("12:00:00", 0, 0, 0), ("12:06:00", 0, 0, 0)])
    post_rows(scraper, "test/x", january_4, [("12:00:00", 0, 0, 0), ("12:06:00", 3_600, 3_600, 0)])
    post_rows(scraper, "prod/new", january_4, [("12:00:00", 9, 9, 9)])

    expect ranks_in(report_over(dashboard, six_minutes, "1m", "prefix=prod/"))
      == "3 of 4: prod/api 1200, prod/web 1200, prod/job 1125"
    expect ranks_in(report_over(dashboard, six_minutes, "1m", "limit=1")) == "4 of 5: test/x 3600"
    expect ranks_in(report_over(dashboard, six_minutes, "1m", "limit=2&prefix="))
      == "4 of 5: test/x 3600, prod/api 1200"
    nobody = report_over(dashboard, six_minutes, "1m", "prefix=dev/")
    expect nobody.status() == 200 and nobody.body == `{"checked":0,"held_back":0,"containers":[]}`
  })
}

test "unless it's told otherwise, a report lists 50 containers and 10 episodes of each"
    with scenarios {
  with_server(() => {
    scraper = with_new_key("scraper")
    for i in 0..51 {
      rows =
        List.filled_by(22, n => reading("web{i}", january_4.at("12:00:{n + 10}"), n, (n + 1) / 2))
      expect post(scraper, rows).status() == 200
    }

    reply = report_over(log_in(), january_4.between("12:00:00", "12:01:00"), "1s")
    expect reply.int_at("held_back") == 51 and reply.int_at("containers.size") == 50
    expect reply.int_at("containers.0.episode_count") == 11
      and episodes_on(january_4, reply).size == 10
  })
}

test "a late snapshot shows in a report at once, in an episode that crosses midnight"
    with scenarios {
  with_server(() => {
    (scraper, dashboard) = (with_new_key("scraper"), with_new_key("dashboard"))
    (from, to) = ("2027-01-01T00:00:00Z", "2027-01-04T00:00:00Z")
    _ = post(scraper, [reading("late", from, 0, 0), reading("late", to, 2_592_000, 36_000)])
    expect ranks_in(report_over(dashboard, (from, to), "1h")) == "0 of 1: "

    _ = post(scraper, [
      reading("late", "2027-01-02T23:00:00Z", 1_692_000, 0),
      reading("late", "2027-01-03T01:00:00Z", 1_764_000, 36_000),
    ])
    expect episodes_on(Day { date: "2027-01-02" }, report_over(dashboard, (from, to), "1h"))
      == ["23:00:00 to 2027-01-03T01:00:00Z: 72000 36000 0 7200000000 1 0, 50% at 23:00:00"]
  })
}

test "a report is exact for the largest counters, and for sums that an Int can't hold"
    with scenarios {
  with_server(() => {
    (scraper, dashboard) = (with_new_key("scraper"), with_new_key("dashboard"))
    post_rows(scraper, "big", january_4, [
      ("12:00:00", 0, 0, 0),
      ("12:01:00", 4_000_000_000_000_000_000, 999_999_999_999_999_999, 0),
      ("12:02:00", 8_000_000_000_000_000_000, 1_999_999_999_999_999_999, 0),
    ])
    expect episodes_on(january_4, report_over(dashboard, six_minutes, "1m", "prefix=big")) == [
      "12:01:00 to 12:02:00: 4000000000000000000 1000000000000000000 0 60000000 1 0, "
        + "25% at 12:01:00",
    ]

    (most, twice) = (Int.max_value(), "18446744073709551614")
    post_rows(scraper, "huge", january_4, [
      ("12:00:00", 0, 0, 0),
      ("12:00:10", most, most, most),
      ("12:00:20", 0, 0, 0),
      ("12:00:30", most, most, most),
    ])
    reply = report_over(dashboard, six_minutes, "1m")
    sums = "{twice} {twice} {twice} 20000000 4 1"
    expect reply.text_at("containers.0.container") == "huge"
      and sums_at(reply, "containers.0") == sums
    expect episodes_on(january_4, reply) == ["12:00:00 to 12:01:00: {sums}, 100% at 12:00:00"]
  })
}

test "a report's bad value is refused and named, and each limit is accepted" with scenarios {
  with_server(() => {
    dashboard = with_new_key("dashboard")
    for (field, refused, accepted) in [
      ("threshold", "0,101,2.5,-1,many,", "1,100"),
      ("shoulder", "0,26,101,2.5,-1,many,", "1,25"),
      ("limit", "0,1001,", "1,1000"),
      ("per_container", "0,101,", "1,100"),
      ("min_duration", "soon,5,-1m,-1ns,", "0s,0m,1ns,1h30m,100y"),
      ("prefix", "x".repeat(513), "x".repeat(512) + ","),
    ] {
      for value in refused.split(',') {
        reply = report_over(dashboard, six_minutes, "1m", "{field}={value}")
        expect reply.status() == 400 and reply.text_at("field") == field
      }

      for value in accepted.split(',') {
        expect report_over(dashboard, six_minutes, "1m", "{field}={value}").status() == 200
      }
    }

    // The range is refused just as a history's is.
    for (from, to, resolution, field) in [
      (noon, "2027-02-01T12:06:00Z", "1ms", "resolution"),
      (noon, five_past, "0s", "resolution"),
      (noon, noon, "1m", "to"),
      (noon, "2028-03-07T12:00:01Z", "1d", "to"),
      ("2027-02-01T12:00:00.0000000001Z", five_past, "1m", "from"),
      ("noon", five_past, "1m", "from"),
    ] {
      reply = report_over(dashboard, (from, to), resolution)
      expect reply.status() == 400 and reply.text_at("field") == field
      expect reply.body == histories_by_url(dashboard, ["web"], from, to, resolution).body
    }
  })
}

// Each late snapshot moves the first or the last of a container's life, and changes who ranks
// first.
test "a report agrees with itself while snapshots arrive, and has those that were acknowledged"
    with scenarios {
  with_server(() => {
    (scraper, dashboard) = (with_new_key("scraper"), with_new_key("dashboard"))
    post_rows(scraper, "a", january_4, [("12:02:00", 100, 100, 0), ("12:03:00", 110, 110, 0)])
    post_rows(scraper, "b", january_4, [("12:02:00", 0, 0, 0), ("12:03:00", 20, 20, 0)])
    replies = simulate(only: [], () => {
      tasks.map_index(3, i => {
        if i == 1 {
          post_rows(scraper, "a", january_4, [("12:00:00", 0, 0, 0), ("12:04:00", 111, 111, 0)])
        }

        if i == 2 {
          post_rows(scraper, "b", january_4, [("12:05:00", 220, 220, 0)])
        }

        report_over(dashboard, six_minutes, "1m")
      })
    })

    (neither, just_a) = ("2 of 2: b 20, a 10", "2 of 2: a 111, b 20")
    (just_b, both) = ("2 of 2: b 220, a 10", "2 of 2: b 220, a 111")
    expect [neither, just_a, just_b, both].has(ranks_in(replies[0]))
    expect [just_a, both].has(ranks_in(replies[1]))
    expect [just_b, both].has(ranks_in(replies[2]))
    for reply in replies {
      for path in ["containers.0", "containers.1"] {
        expect sums_at(reply, path) == sums_at(reply, "{path}.episodes.0")
      }
    }
  })
}
