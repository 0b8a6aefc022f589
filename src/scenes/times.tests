// How times, ranges and resolutions are read.
import json
import time
import server/scenarios { Reply, TestClient }
import ../main { with_server }
import ../model { time_text }
import ./helpers {
  five_past, histories, histories_by_url, january_4, noon, post, reading, with_new_key,
}

test "a snapshot's time is rounded down to a microsecond, however it's written" with scenarios {
  with_server(() => {
    (scraper, dashboard) = (with_new_key("scraper"), with_new_key("dashboard"))
    expect post(scraper, [reading("web", "2027-02-01T11:59:59.999999999Z", 9, 3)]).status() == 200
    for at in ["2027-02-01T11:59:59.999999Z", "2027-02-01T12:59:59.9999995+01:00"] {
      expect post(scraper, [reading("web", at, 9, 3)]).body == `{"stored":0,"duplicates":1}`
      expect post(scraper, [reading("web", at, 9, 4)]).status() == 409
    }

    expect post(scraper, [reading("web", "2027-02-01T12:00:00.000000999Z", 11, 4)]).status() == 200
    reply = histories(dashboard, ["web"], "2027-02-01T11:59:59Z", "2027-02-01T12:00:01Z", "1s")
    expect reply.json_at("histories.0")
      == `{"container":"web","periods":[2,null],"throttled_periods":[1,null],`
        + `"throttled_usec":[0,null],"covered_usec":[1,0],"scrapes":[1,1],"restarts":[0,0]}`

    // Rounding toward zero would take this one for the start of 1970.
    expect post(scraper, [reading("db", "1969-12-31T23:59:59.9999999Z", 9, 3)]).status() == 400
    expect post(scraper, [reading("db", "1970-01-01T00:00:00.0000001Z", 9, 3)]).status() == 200
    expect dashboard.get("/containers").text_at("containers.0.first_at") == "1970-01-01T00:00:00Z"
  })
}

test "a resolution is rounded down to a microsecond" with scenarios {
  with_server(() => {
    dashboard = with_new_key("dashboard")
    to = "2027-02-01T12:00:00.000002Z"
    expect histories(dashboard, ["web"], noon, to, "1999ns").json_at("edges")
      == json.encode([noon, "2027-02-01T12:00:00.000001Z", to])
    expect histories(dashboard, ["web"], noon, to, "999ns").text_at("field") == "resolution"
  })
}

test "a range or a resolution that can't be served is refused, and named" with scenarios {
  with_server(() => {
    dashboard = with_new_key("dashboard")
    for (from, to, resolution, field) in [
      (noon, noon, "1m", "to"),
      (five_past, noon, "1m", "to"),
      (noon, "2028-03-07T12:00:01Z", "1d", "to"),
      ("1969-12-31T23:59:59Z", "1970-01-02T00:00:00Z", "1h", "from"),
      (noon, "2027-02-01T12:00:01.0000001Z", "1m", "to"),
      ("2027-02-01T12:00:00.0000001Z", five_past, "1m", "from"),
      (noon, five_past, "0s", "resolution"),
      (noon, five_past, "-1m", "resolution"),
      (noon, five_past, "often", "resolution"),
      (noon, "2027-02-01T12:01:40.001Z", "1ms", "resolution"),
    ] {
      reply = histories(dashboard, ["web"], from, to, resolution)
      expect reply.status() == 400 and reply.text_at("field") == field
    }

    expect histories(dashboard, [], noon, five_past, "1m").status() == 400
    expect dashboard.get("/histories?from={noon}&to={five_past}&resolution=1m").status() == 400
    expect histories(dashboard, ["web"], noon, "2028-03-07T12:00:00Z", "10y").int_at("edges.size")
      == 2
  })
}

fn by_post_and_get(client: TestClient, from: Str, to: Str) -> List<Reply> {
  [histories(client, ["web"], from, to, "1m"), histories_by_url(client, ["web"], from, to, "1m")]
}

test "a range that's finer than a microsecond is refused, even past the ninth digit"
    with scenarios {
  with_server(() => {
    dashboard = with_new_key("dashboard")
    for (from, to, field) in [
      ("12:00:00.0000000001", "12:01:00", "from"),
      ("12:00:00", "12:01:00.000000000000001", "to"),
    ] {
      for reply in by_post_and_get(dashboard, january_4.at(from), january_4.at(to)) {
        expect reply.status() == 400 and reply.text_at("field") == field
      }
    }

    (from, to) = (january_4.at("12:00:00.0000010000"), january_4.at("12:01:00"))
    for reply in by_post_and_get(dashboard, from, to) {
      expect reply.status() == 200 and reply.text_at("edges.0") == january_4.at("12:00:00.000001")
    }
  })
}

type Micros = Int where 0 <= it <= 999_999
type Zeros = Int where 0 <= it <= 30
type Digit = Int where 0 <= it <= 9

// The digits after a time's point. It's a whole number of microseconds only if `finer` is 0.
data Fraction { micros: Micros, zeros_before: Zeros, finer: Digit, zeros_after: Zeros }

fn Fraction.digits(self) -> Text {
  "{@micros.zero_pad(6)}{"0".repeat(@zeros_before)}{@finer}{"0".repeat(@zeros_after)}"
}

table Zone   | hour_at_noon: Str | suffix: Str {
  utc        | "T12"             | "Z"
  lower_case | "t12"             | "z"
  ahead      | "T13"             | "+01:00"
  behind     | "T01"             | "-11"
}

test "however a time is written, a range is exact or refused, and a snapshot's is rounded down" (
  fraction: Fraction,
  zone: Zone,
) with scenarios {
  with_server(() => {
    (scraper, dashboard) = (with_new_key("scraper"), with_new_key("dashboard"))
    written = "2027-02-01{zone.hour_at_noon}:00:00.{fraction.digits()}{zone.suffix}"
    rounded = time_text(time.Timestamp.parse(noon).moment().micros() + fraction.micros)
    for (field, from, to, edge) in [
      ("from", written, "2027-02-01T12:00:01Z", "edges.0"),
      (
        "to",
        "2027-02-01T11:59:59Z",
        written,
        if fraction.micros == 0 { "edges.1" } else { "edges.2" },
      ),
    ] {
      for reply in by_post_and_get(dashboard, from, to) {
        if fraction.finer == 0 {
          expect reply.status() == 200 and reply.text_at(edge) == rounded
        } else {
          expect reply.status() == 400 and reply.text_at("field") == field
        }
      }
    }

    expect post(scraper, [reading("web", written, 9, 3)]).status() == 200
    expect dashboard.get("/containers").text_at("containers.0.first_at") == rounded
  })
}
