// What the scenes share: times, callers, posting snapshots, and reading histories and reports.
import json
import server/scenarios { Reply, TestClient, anonymous, as_user }
import ../main { password }

pub const noon = "2027-02-01T12:00:00Z"
pub const five_past = "2027-02-01T12:05:00Z"

pub type Range = (Text, Text)  // from, to
pub data Day { date: Text }

pub const january_4 = Day { date: "2027-01-04" }
pub const january_5 = Day { date: "2027-01-05" }

pub fn Day.at(self, time_of_day: Str) -> Text { "{@date}T{time_of_day}Z" }

pub fn Day.between(self, from: Str, to: Str) -> Range { (@at(from), @at(to)) }

// Undoes `at`. A time on another day is left whole.
fn Day.shorten(self, written: Str) -> Text {
  rest = written.strip_prefix("{@date}T") else return written
  rest.trim_suffix("Z")
}

pub fn try_login(name: Str, given: Str = password) -> Reply {
  anonymous().post("/login", json.object().put("name", name).put("password", given).finish())
}

pub fn log_in(name: Str = "olga") -> TestClient { as_user(name).with_login(try_login(name)) }

pub fn create_key(operator: TestClient, purpose: Str) -> Reply {
  operator.post("/keys", json.object().put("purpose", purpose).put("label", "test").finish())
}

pub fn holder_of(key: Reply) -> TestClient {
  as_user(key.text_at("id")).with_login(key, token_at: "key")
}

pub fn with_new_key(purpose: Str) -> TestClient { holder_of(create_key(log_in(), purpose)) }

pub fn reading(container: Str, at: Str, periods: Int, throttled: Int, usec: Int = 0) -> Text {
  json.object()
    .put("container", container)
    .put("at", at)
    .put("periods", periods)
    .put("throttled_periods", throttled)
    .put("throttled_usec", usec)
    .finish()
}

pub fn post(client: TestClient, readings: [Text]) -> Reply {
  client.post("/snapshots", "\{\"snapshots\":[{readings.join(",")}]}")
}

// Each row has a time on that day, and the three counters.
pub fn post_rows(scraper: TestClient, container: Str, day: Day, rows: [(Str, Int, Int, Int)]) {
  batch = rows.map(((at, periods, throttled, usec)) => {
    reading(container, day.at(at), periods, throttled, usec)
  })

  expect post(scraper, batch).status() == 200
}

// From `second` past noon on that day, each minute has 600 periods, and this many are throttled.
pub fn post_minutes(
  scraper: TestClient,
  container: Str,
  day: Day,
  throttled: [Int],
  second: Str = "00",
) {
  batch = List.filled_by(throttled.size + 1, minute => {
    so_far = throttled[..minute].sum()
    at = day.at("{12 + minute / 60}:{(minute % 60).zero_pad(2)}:{second}")
    reading(container, at, minute * 600, so_far, so_far * 1_000)
  })

  expect post(scraper, batch).status() == 200
}

pub fn histories(
  client: TestClient,
  containers: [Text],
  from: Str,
  to: Str,
  resolution: Str,
) -> Reply {
  wanted = json.object()
    .put("containers", containers)
    .put("from", from)
    .put("to", to)
    .put("resolution", resolution)
  client.post("/histories", wanted.finish())
}

pub fn histories_by_url(
  client: TestClient,
  containers: [Text],
  from: Str,
  to: Str,
  resolution: Str,
) -> Reply {
  names = containers.map(name => "container={name.percent_encode()}").join("&")
  range = "from={from.percent_encode()}&to={to.percent_encode()}"
  client.get("/histories?{names}&{range}&resolution={resolution}")
}

pub fn report_over(client: TestClient, range: Range, resolution: Str, options: Str = "") -> Reply {
  (from, to) = range
  client.get("/episodes?from={from}&to={to}&resolution={resolution}&{options}")
}

// What each route that reads snapshots says to a client.
pub fn read_statuses(client: TestClient) -> List<Int> {
  [
    client.get("/containers").status(),
    histories(client, ["web"], noon, five_past, "1m").status(),
    histories_by_url(client, ["web"], noon, five_past, "1m").status(),
    report_over(client, (noon, five_past), "1m").status(),
  ]
}

pub fn sums_at(reply: Reply, path: Str) -> Text {
  columns = [
    "periods", "throttled_periods", "throttled_usec", "covered_usec", "scrapes", "restarts",
  ]
  columns.map(column => reply.json_at("{path}.{column}")).join(" ")
}

// The first container's episodes, each as its edges, its six sums and its peak. Times on `day` are
// shown without their date.
pub fn episodes_on(day: Day, reply: Reply) -> List<Text> {
  List.filled_by(reply.int_at("containers.0.episodes.size"), i => {
    path = "containers.0.episodes.{i}"
    times = ["from", "to", "peak_at"].map(name => day.shorten(reply.text_at("{path}.{name}")))
    peak = reply.int_at("{path}.peak_percent")
    "{times[0]} to {times[1]}: {sums_at(reply, path)}, {peak}% at {times[2]}"
  })
}

// A report's two counts, and the throttled periods of each container that it lists.
pub fn ranks_in(reply: Reply) -> Text {
  listed = List.filled_by(reply.int_at("containers.size"), i => {
    "{reply.text_at("containers.{i}.container")} {reply.int_at("containers.{i}.throttled_periods")}"
  })

  "{reply.int_at("held_back")} of {reply.int_at("checked")}: {listed.join(", ")}"
}
