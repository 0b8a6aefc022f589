// Reports on intervals that have so few periods that rounding could decide their percent.
import server/scenarios
import ../main { with_server }
import ./helpers {
  episodes_on, histories, january_5, post, post_minutes, ranks_in, reading, report_over,
  with_new_key,
}

const two_hours = january_5.between("12:00:00", "14:00:00")

test "a throttled period that rounding leaves alone in an interval is no episode" with scenarios {
  with_server(() => {
    (scraper, dashboard) = (with_new_key("scraper"), with_new_key("dashboard"))
    post_minutes(scraper, "calm", january_5, [1], second: "00.05")
    for options in ["", "threshold=1"] {
      expect ranks_in(report_over(dashboard, two_hours, "1m", options)) == "0 of 1: "
    }

    calm = histories(dashboard, ["calm"], january_5.at("12:00:00"), january_5.at("12:02:00"), "1m")
    expect calm.json_at("histories.0.periods") == "[599,1]"
    expect calm.json_at("histories.0.throttled_periods") == "[0,1]"

    post_minutes(scraper, "job", january_5, List.filled(60, 1), second: "00.05")
    _ = post(scraper, [reading("job", january_5.at("15:00:00"), 36_000, 60, 60_000)])
    (from, to) = (january_5.at("00:00:00"), "2027-01-06T00:00:00Z")
    for _ in 0..2 {
      reply = report_over(dashboard, (from, to), "1h", "prefix=job&min_duration=1h&threshold=100")
      expect ranks_in(reply) == "0 of 1: "
    }
  })
}

test "rounding makes up no peak, and changes no rank" with scenarios {
  with_server(() => {
    (scraper, dashboard) = (with_new_key("scraper"), with_new_key("dashboard"))
    post_minutes(scraper, "thirty", january_5, List.filled(60, 180), second: "00.05")
    expect episodes_on(january_5, report_over(dashboard, two_hours, "1m"))
      == ["12:00:00 to 13:01:00: 36000 10800 10800000 3600000000 61 0, 30% at 12:00:00"]

    post_minutes(scraper, "rank/mild", january_5, List.filled(60, 60), second: "00.05")
    post_minutes(scraper, "rank/hard", january_5, List.filled(5, 600), second: "00.05")
    reply = report_over(dashboard, two_hours, "1m", "prefix=rank/&shoulder=10")
    expect ranks_in(reply) == "1 of 2: rank/hard 3000"
    expect episodes_on(january_5, reply)
      == ["12:00:00 to 12:06:00: 3000 3000 3000000 300000000 6 0, 100% at 12:00:00"]
  })
}

test "rounding neither hides nor makes an episode at a fine resolution" with scenarios {
  with_server(() => {
    (scraper, dashboard) = (with_new_key("scraper"), with_new_key("dashboard"))
    post_minutes(scraper, "quarter", january_5, List.filled(60, 150))
    expect episodes_on(january_5, report_over(dashboard, two_hours, "15s", "min_duration=5m"))
      == ["12:00:00 to 13:00:00: 36000 9000 9000000 3600000000 60 0, 25% at 12:00:00"]

    post_minutes(scraper, "under", january_5, List.filled(10, 126))
    for resolution in ["1s", "100ms"] {
      expect ranks_in(report_over(dashboard, two_hours, resolution, "prefix=under")) == "0 of 1: "
    }

    expect episodes_on(
      january_5,
      report_over(dashboard, two_hours, "100ms", "prefix=under&threshold=21"),
    ) == ["12:00:00 to 12:10:00: 6000 1260 1260000 600000000 10 0, 21% at 12:00:00"]
  })
}

test "an interval that two gaps share has a percent between theirs" with scenarios {
  with_server(() => {
    post_minutes(with_new_key("scraper"), "mixed", january_5, [60, 360, 30], second: "30")
    dashboard = with_new_key("dashboard")
    expect episodes_on(january_5, report_over(dashboard, two_hours, "1m"))
      == ["12:01:00 to 12:03:00: 1200 405 405000 120000000 2 0, 35% at 12:01:00"]
    expect episodes_on(january_5, report_over(dashboard, two_hours, "1s", "shoulder=5"))
      == ["12:00:30 to 12:03:30: 1800 450 450000 180000000 3 0, 60% at 12:01:30"]
  })
}

test "a resolution that leaves intervals with no periods splits an episode" with scenarios {
  with_server(() => {
    post_minutes(with_new_key("scraper"), "fine", january_5, [600])
    (dashboard, one_second) = (with_new_key("dashboard"), january_5.between("12:00:00", "12:00:01"))
    expect episodes_on(january_5, report_over(dashboard, one_second, "100ms", "prefix=fine"))
      == ["12:00:00 to 12:00:01: 10 10 10000 1000000 1 0, 100% at 12:00:00"]

    reply = report_over(dashboard, one_second, "50ms", "prefix=fine")
    split = episodes_on(january_5, reply)
    expect reply.int_at("containers.0.episode_count") == 10 and split.size == 10
    expect split[0].starts_with("12:00:00.05 to 12:00:00.1:")
    expect split.all(it => it.contains(": 1 1 1000 50000 0 0, 100% at "))

    long_only = report_over(dashboard, one_second, "50ms", "prefix=fine&min_duration=100ms")
    expect ranks_in(long_only) == "0 of 1: "
  })
}
