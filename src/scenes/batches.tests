// Posting batches of snapshots.
import tasks
import server/scenarios { power_loss, start }
import ../main { with_server }
import ./helpers { january_4, log_in, noon, post, reading, with_new_key }

test "a snapshot outlasts a power failure, and is stored once" with scenarios {
  with_server(() => {
    scraper = with_new_key("scraper")
    expect post(scraper, [reading("web", noon, 9, 3)]).body == `{"stored":1,"duplicates":0}`
    power_loss()
    start([])
    again = post(scraper, [reading("web", noon, 9, 3), reading("db", noon, 9, 3)])
    expect again.body == `{"stored":1,"duplicates":1}`
  })
}

test "one bad snapshot refuses its whole batch, and is named" with scenarios {
  with_server(() => {
    scraper = with_new_key("scraper")
    good = reading("web", noon, 9, 3)
    for (bad, status, field) in [
      (reading("web", noon, 9, 4), 409, "snapshots[1]"),
      (reading("db", noon, 9, 10), 400, "snapshots[1].throttled_periods"),
      (reading("db", noon, 9, 3, -1), 400, "snapshots[1].throttled_usec"),
      (reading("", noon, 9, 3), 400, "snapshots[1].container"),
      (reading("db", "1969-12-31T23:59:59Z", 9, 3), 400, "snapshots[1].at"),
      (reading("db", "2027-03-01T09:15:00Z", 9, 3), 400, "snapshots[1].at"),
    ] {
      reply = post(scraper, [good, bad])
      expect reply.status() == status and reply.text_at("field") == field
    }

    expect post(scraper, [good, reading("db", "2027-03-01T09:09:00Z", 9, 3)]).int_at("stored") == 2
  })
}

test "of several bad snapshots, the first is named" with scenarios {
  with_server(() => {
    scraper = with_new_key("scraper")
    (too_throttled, unnamed) = (reading("web", noon, 9, 10), reading("", noon, 9, 3))
    expect post(scraper, [too_throttled, too_throttled]).text_at("field")
      == "snapshots[0].throttled_periods"
    expect post(scraper, [too_throttled, unnamed, unnamed]).text_at("field")
      == "snapshots[0].throttled_periods"

    first = reading("a", january_4.at("12:00:00"), 1, 2)
    negative = reading("a", january_4.at("12:01:00"), -1, 0)
    for (reply, field) in [
      (post(scraper, [first, negative]), "snapshots[0].throttled_periods"),
      (post(scraper, [negative, first]), "snapshots[0].periods"),
    ] {
      expect reply.status() == 400 and reply.text_at("field") == field
    }
  })
}

test "a conflict is named before later snapshots that can't be read" with scenarios {
  with_server(() => {
    (scraper, at) = (with_new_key("scraper"), january_4.at("12:00:00"))
    expect post(scraper, [reading("c", at, 1, 1)]).status() == 200
    reply = post(scraper, [
      reading("d", at, 5, 0),
      reading("c", at, 2, 1),
      reading("", at, 1, 1),
      `{"container":"e","periods":1,"throttled_periods":1,"throttled_usec":0}`,
    ])
    expect reply.status() == 409 and reply.text_at("field") == "snapshots[1]"
    listed = log_in().get("/containers")
    expect listed.int_at("containers.size") == 1 and listed.text_at("containers.0.container") == "c"
  })
}

// Each way in which a snapshot can be at fault, and the field that's named after its index.
table Fault        | status: Int | field: Str {
  conflict         | 409         | ""
  too_throttled    | 400         | ".throttled_periods"
  in_the_future    | 400         | ".at"
  before_1970      | 400         | ".at"
  not_a_time       | 400         | ".at"
  no_time          | 400         | ".at"
  empty_name       | 400         | ".container"
  long_name        | 400         | ".container"
  half_a_character | 400         | ".container"
  negative         | 400         | ".periods"
  fraction         | 400         | ".periods"
  too_large        | 400         | ".periods"
  quoted           | 400         | ".periods"
  null_counter     | 400         | ".periods"
  deeply_nested    | 400         | ".periods"
  repeated_field   | 400         | ".periods"
  unknown_field    | 400         | ".extra"
  not_an_object    | 400         | ""
}

// The conflict is with `reading("known", noon, 9, 3)`.
fn Fault.snapshot(self) -> Text {
  with_periods = reading("web", noon, 777, 0)
  match self {
    :conflict => reading("known", noon, 9, 4)
    :too_throttled => reading("web", noon, 9, 10)
    :in_the_future => reading("web", "2028-01-01T00:00:00Z", 9, 3)
    :before_1970 => reading("web", "1969-01-01T00:00:00Z", 9, 3)
    :not_a_time => reading("web", "noon", 9, 3)
    :no_time => `{"container":"web","periods":9,"throttled_periods":3,"throttled_usec":0}`
    :empty_name => reading("", noon, 9, 3)
    :long_name => reading("x".repeat(513), noon, 9, 3)
    :half_a_character => reading("web", noon, 9, 3).replace("web", `\ud800`)
    :negative => with_periods.replace("777", "-1")
    :fraction => with_periods.replace("777", "1.5")
    :too_large => with_periods.replace("777", "9".repeat(20))
    :quoted => with_periods.replace("777", `"9"`)
    :null_counter => with_periods.replace("777", "null")
    :deeply_nested => with_periods.replace("777", "[".repeat(200) + "]".repeat(200))
    :repeated_field => with_periods.replace("777", `9,"periods":9`)
    :unknown_field => with_periods.replace("777", `9,"extra":1`)
    :not_an_object => "null"
  }
}

test "whatever two faults a batch has, it's refused just as if it ended at the first"
    with scenarios {
  with_server(() => {
    scraper = with_new_key("scraper")
    known = reading("known", noon, 9, 3)
    _ = post(scraper, [known])

    // These are all fine, however they're written.
    fine = [reading(`new"],\{`, noon, 9, 3), " {known}\n", known.replace(":9,", ":9.0,")]
    for i, first in Fault.all {
      earlier = fine[..i % 4]
      alone = post(scraper, earlier + [first.snapshot()])
      expect alone.status() == first.status
      expect alone.text_at("field") == "snapshots[{earlier.size}]{first.field}"
      for second in Fault.all {
        reply = post(scraper, earlier + [first.snapshot(), fine[0], second.snapshot()])
        expect reply.status() == alone.status() and reply.body == alone.body
      }
    }

    expect log_in().get("/containers").int_at("containers.size") == 1
  })
}

test "a body that isn't JSON or is over a limit is refused whole, whatever is in it"
    with scenarios {
  with_server(() => {
    scraper = with_new_key("scraper")
    known = reading("known", noon, 9, 3)
    _ = post(scraper, [known])
    for fault in Fault.all {
      for rest in ["]", ",]}", ",\{]}", "]}}"] {
        reply = scraper.post("/snapshots", "\{\"snapshots\":[{fault.snapshot()}{rest}")
        expect reply.status() == 400 and reply.text_at("message").starts_with("must be JSON")
      }
    }

    bad = each(Fault.conflict, Fault.too_throttled, Fault.negative).snapshot()
    expect post(scraper, [bad, " ".repeat(4 << 20) + known]).status() == 413
    expect post(scraper, [bad] + List.filled(4_999, "null"))
      .text_at("field")
      .starts_with("snapshots[0]")
    for filler in [known, "null"] {
      reply = post(scraper, [bad] + List.filled(5_000, filler))
      expect reply.status() == 400
      expect reply.text_at("message") == "snapshots: can't have more than 5000 snapshots"
    }
  })
}

test "a field beside the snapshots is refused, even if it's named like one" with scenarios {
  with_server(() => {
    (scraper, name) = (with_new_key("scraper"), each("extra", "snapshots[0]"))
    (extra, good) = ("\"{name}\":5", "\"snapshots\":[{reading("web", noon, 9, 3)}]")
    for fields in [extra, "{extra},{good}", "{good},{extra}"] {
      reply = scraper.post("/snapshots", "\{{fields}}")
      expect reply.status() == 400 and reply.text_at("field") == name
    }

    expect log_in().get("/containers").int_at("containers.size") == 0
  })
}

test "a batch can have 5,000 snapshots, and one with more stores none" with scenarios {
  with_server(() => {
    scraper = with_new_key("scraper")
    batch = List.filled_by(5_001, i => reading("web{i}", noon, 9, 3))
    refused = post(scraper, batch)
    expect refused.status() == 400 and refused.text_at("field") == "snapshots"
    expect post(scraper, batch[1..]).body == `{"stored":5000,"duplicates":0}`
    expect post(scraper, batch[..1]).body == `{"stored":1,"duplicates":0}`
  })
}

test "when two scrapers disagree about the same moment, only one is stored" with scenarios {
  with_server(() => {
    scraper = with_new_key("scraper")
    statuses = simulate(only: [], () => {
      tasks.map_index(2, i => post(scraper, [reading("web", noon, 9, i)]).status())
    })

    expect statuses.has(200) and statuses.has(409)
  })
}

test "whatever fails, an acknowledged batch is kept, and no batch is kept in part" with scenarios {
  with_server(() => {
    scraper = with_new_key("scraper")
    batches = [0, 1].map(i => [reading("web{i}", noon, 9, 3), reading("db{i}", noon, 9, 3)])
    replies = simulate(() => tasks.map_index(2, i => post(scraper, batches[i])))
    for i, reply in replies {
      kept = post(scraper, batches[i]).int_at("duplicates")
      expect kept == 2 or (kept == 0 and reply.end is not :status(200))
    }
  })
}
