// The routes that dashboards read histories from.
import error
import json { Json }
import server/compression
import server/http { Request }
import server/verbs { Verbs }
import ./access { Reader }
import ./grid { Grid }
import ./history
import ./history_json
import ./room
import ./snapshot { Container }
import ./state { database }
import ./time_range { WrittenTime }

// This has room for the most names, even if JSON's escapes take six bytes for each of theirs.
const max_body = 4 << 20

pub fn add_routes(edit router: http.Router<Text>) {
  // Coarse histories can take minutes before there's enough to send, so any limit on CPU time would
  // fail some. As with a report, each read of the store lets others run, and a hang-up stops it.
  router.any_cpu(unlimited => {
    unlimited.with(access.for_readers, group => group.stream("GET /histories", by_url))

    // Hundreds of names don't fit in a URL.
    with_body = http.Options { ..access.for_readers, max_body, stream_body: true }
    unlimited.with(with_body, group => group.stream("POST /histories", by_body))
  })
}

type Containers = List<Container> where 1 <= it.size <= 1_000, "must name 1 to 1000 containers"

data InUrl is http.Query {
  container: Containers,
  from: WrittenTime,
  to: WrittenTime,
  resolution: Text,
}

data InBody is Json { containers: Containers, from: WrittenTime, to: WrittenTime, resolution: Text }

fn by_url(reader: Reader, edit out: http.Stream, request: Request, wanted: InUrl) {
  grid = time_range.grid_for(wanted.from, wanted.to, wanted.resolution)
  room.for_response(reader, grid, () => send(edit out, request, wanted.container, grid))
}

fn by_body(reader: Reader, edit out: http.Stream, request: Request, body: http.Later<InBody>) {
  size = request.header("content-length")?.to_int() else return by_chunks(reader, edit out, request)

  // The body is left unread until there's room for it, so that waiting takes no memory.
  room.for_request(reader, min(size, max_body), () => {
    wanted = out.with_full_body(body, given => given)
    answer(reader, edit out, request, wanted)
  })
}

// A body that's sent in chunks doesn't state its size, so its start is read to see whether it's
// small. If it isn't, it takes the room of the largest.
fn by_chunks(reader: Reader, edit out: http.Stream, request: Request) {
  room.for_first_chunks(reader, () => {
    var body = List<u8>()
    while body.size <= room.max_small_body {
      chunk = out.next_chunk(request)
        else return answer(reader, edit out, request, parse_body(request, body))
      body.append(chunk)
    }

    room.for_request(reader, max_body, () => {
      while out.next_chunk(request) is some(chunk) { body.append(chunk) }
      answer(reader, edit out, request, parse_body(request, replace(edit body, [])))
    })
  })
}

// Reads it just as the server would read a handler's input, and frees it.
fn parse_body(request: Request, take body: List<u8>) -> InBody {
  if body.utf8() is some(text) { return request.with_body(text).any_sent().read<InBody>() }
  if request.header("content-encoding") is none {
    fail error.bad_request("the body isn't valid UTF-8")
  }

  fail error.new(415, "the body has to be sent with no content-encoding", code: "bad_type")
}

fn answer(reader: Reader, edit out: http.Stream, request: Request, wanted: InBody) {
  grid = time_range.grid_for(wanted.from, wanted.to, wanted.resolution)
  room.for_response(reader, grid, () => send(edit out, request, wanted.containers, grid))
}

// Each container is read from one version of the store, which isn't held while the client reads.
fn send(edit out: http.Stream, request: Request, containers: [Container], grid: Grid) {
  claim before history.history_of(_, container, asked) {
    asked == grid and containers.has(container)
  }

  // Compression can't give a secret away here, since a history holds none.
  compression.send_gzipped(request, edit out, http.json(200, ""), add => {
    add(history_json.opening(grid))
    for i, container in containers {
      if i > 0 { add(",") }
      intervals = history.history_of(database.state(), container, grid)
      add(history_json.item(container, intervals))
    }

    add(history_json.closing)
  })
}
