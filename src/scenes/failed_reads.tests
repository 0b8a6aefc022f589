// What a reader gets when the disk can't be read.
import gzip
import json
import server/scenarios { Reply, start }
import ../main { with_bad_disk }
import ./helpers { histories, post, ranks_in, reading, report_over, with_new_key }

fn is_whole(reply: Reply) -> Bool {
  bytes = reply.bytes()
  text = if bytes.starts_with("\{") {
    bytes
  } else {
    gzip.decompress(bytes, 1 << 24) catch _ { return false }
  }

  _ = json.parse(text) catch _ { return false }
  true
}

test "a failed read is never shown as a history with nothing in it" with scenarios {
  with_bad_disk(() => {
    (scraper, plain) = (with_new_key("scraper"), with_new_key("dashboard"))
    (from, to) = ("2027-02-01T00:00:00Z", "2027-02-02T00:00:00Z")
    for name in ["web", "mail"] {
      _ = post(scraper, [reading(name, from, 0, 0), reading(name, to, 864_001, 12_345, 98_765_431)])
    }

    start(["UNREADABLE=mail"])
    dashboard = plain.with_header("accept-encoding", each("identity", "gzip"))

    // A short response hasn't begun, so it gets the failure's status, whether or not it's cached.
    for resolution in ["1h", "4m"] {
      expect histories(dashboard, ["web", "mail"], from, to, resolution).status() == 503
    }

    // A long one breaks off after the history that could be read.
    whole = histories(dashboard, ["web"], from, to, "10s")
    broken = histories(dashboard, ["web", "mail"], from, to, "10s")
    expect whole.end is :status(200) and is_whole(whole)
    expect broken.end is :truncated and not broken.bytes().is_empty() and not is_whole(broken)

    start(["UNREADABLE=none of them"])
    expect histories(plain, ["mail"], from, to, "1d").json_at("histories.0.periods") == "[864001]"
  })
}

test "a failed read is never shown as a report that lacks a container" with scenarios {
  with_bad_disk(() => {
    (scraper, dashboard) = (with_new_key("scraper"), with_new_key("dashboard"))
    (from, to) = ("2027-02-01T00:00:00Z", "2027-02-02T00:00:00Z")
    for name in ["cron", "mail", "web"] {
      _ = post(scraper, [reading(name, from, 0, 0), reading(name, to, 900, 900)])
    }

    start(["UNREADABLE={each("cron", "mail", "web")}"])
    for resolution in ["1h", "4m"] {
      expect report_over(dashboard, (from, to), resolution).status() == 503
    }

    start(["UNREADABLE=none of them"])
    expect ranks_in(report_over(dashboard, (from, to), "1h"))
      == "3 of 3: cron 900, mail 900, web 900"
  })
}
