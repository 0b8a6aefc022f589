// Bodies that are large, slow or sent in chunks, and the queues that they wait in.
import server/scenarios { Reply, anonymous, close, write, write_bytes }
import ../main { with_server }
import ./helpers { create_key, five_past, histories, holder_of, log_in, noon, with_new_key }

// Each of these requests may yet send 4 MiB. A scene's server assumes that it has 2 GiB, so twelve
// take all of the room that one key gets for bodies.
const uploads_that_fit = 12

// A request that names these is too large to go ahead without room for its body.
const long_names: List<Text> = List.filled(100, "x".repeat(512))

const good_body = `{"containers":["web"],"from":"2027-02-01T12:00:00Z","to":"2027-02-01T12:05:00Z",`
  + `"resolution":"1m"}`

fn chunked_head(key: Reply, more_headers: Str = "") -> Text {
  "POST /histories HTTP/1.1\r\nhost: 127.0.0.1\r\ntransfer-encoding: chunked\r\n"
    + "authorization: Bearer {key.text_at("key")}\r\n{more_headers}\r\n"
}

fn chunk_of(text: Str) -> Text { "{text.size.hex(1)}\r\n{text}\r\n" }

fn begin_uploads(key: Reply, count: Int = uploads_that_fit) {
  begun = chunked_head(key) + chunk_of(" ".repeat(10_000))
  for i in 0..count { expect write("upload {i}", begun, 10ms)[0].end is :gave_up }
}

test "a large body in chunks takes the room of the largest, until its client hangs up"
    with scenarios {
  with_server(() => {
    key = create_key(log_in(), "dashboard")
    dashboard = holder_of(key).with_timeout(5s)
    begin_uploads(key)
    expect histories(dashboard, long_names, noon, five_past, "1m").end is :gave_up
    expect histories(dashboard, ["web"], noon, five_past, "1m").status() == 200
    expect histories(with_new_key("dashboard"), long_names, noon, five_past, "1m").status() == 200
    close("upload 0")
    expect histories(dashboard, long_names, noon, five_past, "1m").status() == 200
  })
}

test "a body in chunks gets the same answer as one that states its size" with scenarios {
  with_server(() => {
    key = create_key(log_in(), "dashboard")
    (text, status) = each(
      (good_body, 200),
      (good_body.replace("web", ""), 400),
      (good_body.replace("from", "extra"), 400),
      (good_body + "}", 400),
    )
    for size in [0, 8_192, 8_193, 100_000] {
      body = text.pad_start(size)
      whole = holder_of(key).post("/histories", body)
      chunks = [body[..9], body[9..], ""].map(chunk_of).join("")
      reply = write("size {size}", chunked_head(key) + chunks, 5s)[0]
      expect reply.status() == status and whole.status() == status and reply.body == whole.body
    }
  })
}

test "a body can have 4 MiB and no more, whether or not it's sent in chunks" with scenarios {
  with_server(() => {
    key = create_key(log_in(), "dashboard")
    for (size, status) in [(4_194_304, 200), (4_194_305, 413)] {
      body = good_body.pad_start(size)
      expect holder_of(key).post("/histories", body).status() == status
      in_chunks = chunked_head(key) + chunk_of(body) + chunk_of("")
      expect write("size {size}", in_chunks, 5s)[0].status() == status
    }
  })
}

test "a body in chunks that isn't text is refused for that, or for its encoding" with scenarios {
  with_server(() => {
    (header, reason) = each(("", "isn't valid UTF-8"), ("content-encoding: gzip\r\n", "bad_type"))
    head = chunked_head(create_key(log_in(), "dashboard"), header)
    expect write_bytes("binary", concat([head, "1\r\n", [0xff], "\r\n0\r\n\r\n"]), 5s)
      .contains(reason)
  })
}

test "a body that's text is read whatever encoding it claims, in chunks or not" with scenarios {
  with_server(() => {
    key = create_key(log_in(), "dashboard")
    mislabeled = holder_of(key).with_header("content-encoding", "gzip")
    expect mislabeled.post("/histories", good_body).status() == 200
    head = chunked_head(key, "content-encoding: gzip\r\n")
    expect write("text", head + chunk_of(good_body) + chunk_of(""), 5s)[0].status() == 200
  })
}

// slow/busy.py waits behind responses that are never read, which a scene's clients can't do.
test "a request that has waited five minutes for room gets 503" with scenarios {
  with_server(() => {
    key = create_key(log_in(), "dashboard")
    begin_uploads(key, 6 * uploads_that_fit)  // Each holds its room for a minute.
    began = Clock.monotonic()
    reply = histories(holder_of(key).with_timeout(10m), long_names, noon, five_past, "1m")
    waited = Clock.monotonic() - began
    expect reply.status() == 503 and reply.text_at("error") == "busy"
    expect 5m <= waited < 5m + 1s
  })
}

test "the time that a body spends in a queue isn't part of its minute" with scenarios {
  with_server(() => {
    key = create_key(log_in(), "dashboard")
    begin_uploads(key, 2 * uploads_that_fit)
    slow = holder_of(key).with_timeout(10m).with_slow_body(2m + 50s)
    expect histories(slow, long_names, noon, five_past, "1m").status() == 200
  })
}

test "a body in chunks gets a minute in all, on both sides of its time in a queue" with scenarios {
  with_server(() => {
    key = create_key(log_in(), "dashboard")
    expect write("slow", chunked_head(key) + chunk_of(" "), 40s)[0].end is :gave_up

    // It turns out to be large, and waits a minute behind these.
    begin_uploads(key)
    expect write("slow", chunk_of(" ".repeat(10_000)), 1m + 15s)[0].end is :gave_up
    expect write("slow", chunk_of(" "), 10s)[0].status() == 408
  })
}

type Seconds = Int where 1 <= it <= 59
type Padding = Int where 200 <= it <= 20_000

test "any route waits just a minute for a body, however steadily it arrives" (
  margin: Seconds,
  padding: Padding,
) with scenarios {
  set_time_limit(2m)
  with_server(() => {
    (operator, scraper) = (log_in(), with_new_key("scraper"))
    padded = " ".repeat(padding) + `{"unknown":1}`
    for (client, path) in [
      (operator, "/histories"),
      (scraper, "/snapshots"),
      (operator, "/keys"),
      (operator, "/password"),
      (anonymous(), "/login"),
    ] {
      patient = client.with_timeout(10m)
      expect patient.with_slow_body(1m - 1s * margin).post(path, padded).status() == 400
      expect patient.with_slow_body(1m + 1s * margin).post(path, padded).status() == 408
    }
  })
}
