// The routes that dashboards read histories from.
import json { Json }
import server/compression
import server/http { Request }
import server/verbs { Verbs }
import ./access { Reader }
import ./grid { Grid }
import ./history
import ./history_json
import ./request_body
import ./room
import ./snapshot { Container }
import ./state { database }
import ./time_range { WrittenTime }

pub fn add_routes(edit router: http.Router<Text>) {
  // Coarse histories can take minutes before there's enough to send, so any limit on CPU time would
  // fail some. As with a report, each read of the store lets others run, and a hang-up stops it.
  router.any_cpu(unlimited => {
    unlimited.with(access.for_readers, group => group.stream("GET /histories", by_url))

    // Hundreds of names don't fit in a URL.
    with_body = http.Options {
      ..access.for_readers,
      max_body: request_body.max_size,
      stream_body: true,
    }

    unlimited.with(with_body, group => group.stream("POST /histories", by_body))
  })
}

type Containers = List<Container> where 1 <= it.size <= 1_000, "must name 1 to 1000 containers"

data Wanted is Json { containers: Containers, from: WrittenTime, to: WrittenTime, resolution: Text }

// A URL has `container` once for each name.
data WantedInUrl is http.Query {
  container: Containers,
  from: WrittenTime,
  to: WrittenTime,
  resolution: Text,
}

fn by_url(reader: Reader, edit out: http.Stream, request: Request, take in_url: WantedInUrl) {
  WantedInUrl { container, from, to, resolution } = take in_url
  answer(reader, edit out, request, Wanted { containers: container, from, to, resolution })
}

fn by_body(reader: Reader, edit out: http.Stream, request: Request, body: http.Later<Wanted>) {
  request_body.with_room(reader, edit out, request, body, (stream, wanted) => {
    answer(reader, edit stream, request, wanted)
  })
}

fn answer(reader: Reader, edit out: http.Stream, request: Request, wanted: Wanted) {
  grid = time_range.grid_for(wanted.from, wanted.to, wanted.resolution)
  room.for_histories(reader, grid, () => send(edit out, request, wanted.containers, grid))
}

// Each container is read from one version of the store, which isn't held while the client reads.
fn send(edit out: http.Stream, request: Request, containers: [Container], grid: Grid) {
  claim before history.history_of(_, container, asked) {
    asked == grid and containers.has(container)
  }

  // Compression can't give a secret away here, since a history holds none.
  compression.send_gzipped(request, edit out, http.json(200, ""), add => {
    add(history_json.opening(grid))
    for i, container in containers {
      if i > 0 { add(",") }
      intervals = history.history_of(database.state(), container, grid)
      add(history_json.item(container, intervals))
    }

    add(history_json.closing)
  })
}
