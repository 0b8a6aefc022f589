// Widening a report's episodes with `shoulder`.
import server/scenarios
import ../main { with_server }
import ./helpers {
  episodes_on, january_4, january_5, post, post_minutes, post_rows, ranks_in, reading, report_over,
  sums_at, with_new_key,
}

const eight_minutes = january_5.between("12:00:00", "12:08:00")
const ramp = [59, 60, 120, 240, 108, 66, 0, 90]

test "a shoulder shows where an episode builds up and tails off" with scenarios {
  with_server(() => {
    post_minutes(with_new_key("scraper"), "ramp/web", january_5, ramp)
    dashboard = with_new_key("dashboard")
    for (options, span, sums) in [
      ("", "12:03:00 to 12:04:00", "600 240 240000 60000000 1 0"),
      ("shoulder=25", "12:03:00 to 12:04:00", "600 240 240000 60000000 1 0"),
      ("shoulder=19", "12:02:00 to 12:04:00", "1200 360 360000 120000000 2 0"),
      ("shoulder=10", "12:01:00 to 12:06:00", "3000 594 594000 300000000 5 0"),
      ("shoulder=26&threshold=40", "12:03:00 to 12:04:00", "600 240 240000 60000000 1 0"),
    ] {
      reply = report_over(dashboard, eight_minutes, "1m", "prefix=ramp/web&{options}")
      expect episodes_on(january_5, reply) == ["{span}: {sums}, 40% at 12:03:00"]
      expect sums_at(reply, "containers.0") == sums
    }

    (from, to) = (january_5.at("12:02:30"), january_5.at("12:05:00"))
    expect episodes_on(january_5, report_over(dashboard, (from, to), "1m", "shoulder=10"))
      == ["12:02:30 to 12:05:00: 1500 408 408000 150000000 2 0, 40% at 12:03:00"]
    expect ranks_in(report_over(dashboard, eight_minutes, "1m", "shoulder=10&min_duration=2m"))
      == "0 of 1: "

    refused = report_over(dashboard, eight_minutes, "1m", "shoulder=11&threshold=10")
    expect refused.status() == 400 and refused.text_at("field") == "shoulder"
  })
}

test "containers are ranked, and their episodes chosen, once they're widened" with scenarios {
  with_server(() => {
    (scraper, dashboard) = (with_new_key("scraper"), with_new_key("dashboard"))
    post_minutes(scraper, "ramp/web", january_5, ramp)
    post_minutes(scraper, "ramp/job", january_5, [300])
    expect ranks_in(report_over(dashboard, eight_minutes, "1m", "prefix=ramp/&limit=1"))
      == "2 of 2: ramp/job 300"
    expect ranks_in(report_over(dashboard, eight_minutes, "1m", "prefix=ramp/&limit=1&shoulder=10"))
      == "2 of 2: ramp/web 594"

    post_minutes(scraper, "two", january_5, [300, 0, 120, 180, 120])
    expect episodes_on(
      january_5,
      report_over(dashboard, eight_minutes, "1m", "prefix=two&per_container=1"),
    ) == ["12:00:00 to 12:01:00: 600 300 300000 60000000 1 0, 50% at 12:00:00"]
    reply = report_over(dashboard, eight_minutes, "1m", "prefix=two&per_container=1&shoulder=20")
    expect episodes_on(january_5, reply)
      == ["12:02:00 to 12:05:00: 1800 420 420000 180000000 3 0, 30% at 12:03:00"]
    expect reply.int_at("containers.0.episode_count") == 2
    expect sums_at(reply, "containers.0") == "2400 720 720000 240000000 4 0"
  })
}

test "a shoulder crosses a midnight and a restart, but not an interval with nothing covered"
    with scenarios {
  with_server(() => {
    (scraper, dashboard) = (with_new_key("scraper"), with_new_key("dashboard"))
    post_rows(scraper, "night", january_4, [
      ("23:57:00", 0, 0, 0),
      ("23:58:00", 600, 90, 0),
      ("23:59:00", 0, 0, 0),
    ])
    _ = post(scraper, [
      reading("night", january_5.at("00:00:00"), 600, 90),
      reading("night", january_5.at("00:01:00"), 1_200, 390),
      reading("night", january_5.at("00:01:30"), 1_500, 435),
      reading("night", january_5.at("00:01:45"), 0, 0),
      reading("night", january_5.at("00:03:00"), 750, 90),
    ])
    (from, to) = (january_4.at("23:55:00"), january_5.at("00:05:00"))
    expect episodes_on(january_5, report_over(dashboard, (from, to), "1m", "shoulder=10"))
      == ["2027-01-04T23:59:00Z to 00:03:00: 2250 525 0 225000000 5 2, 50% at 00:00:00"]
  })
}

test "a report counts once the episodes that widen into each other" with scenarios {
  with_server(() => {
    post_minutes(with_new_key("scraper"), "dip", january_5, [240, 90, 240])
    dashboard = with_new_key("dashboard")
    expect report_over(dashboard, eight_minutes, "1m").int_at("containers.0.episode_count") == 2

    (reply, sums) =
      (report_over(dashboard, eight_minutes, "1m", "shoulder=10"), "1800 570 570000 180000000 3 0")
    expect episodes_on(january_5, reply) == ["12:00:00 to 12:03:00: {sums}, 40% at 12:00:00"]
    expect reply.int_at("containers.0.episode_count") == 1
    expect sums_at(reply, "containers.0") == sums
  })
}
