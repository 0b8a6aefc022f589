// The route by which a dashboard finds the containers to ask about.
import json { Json }
import time
import server/http { Request }
import server/verbs { Verbs }
import ./access { Reader }
import ./snapshot { Container }
import ./state { database }

pub fn add_routes(edit router: http.Router<Text>) {
  router.with(access.for_readers, group => group.read("GET /containers", list))
}

type PageSize = Int where 1 <= it <= 1_000
data Wanted is http.Query { prefix: Container?, after: Container?, limit: PageSize = 1_000 }

data Listed { container: Text, first_at: time.Timestamp, last_at: time.Timestamp }

// `next` is the `after` for the following page, if there is one.
data Page { containers: List<Listed> = [], next: Text? = none }
Page is Json { writes_null = true }

fn list(_: Reader, request: Request, wanted: Wanted) -> Page {
  database.read(request, state => {
    var page = Page {}, previous: Text = wanted.after else ""
    while state.next_container(wanted.prefix else "", previous) is some(seen) {
      if page.containers.size == wanted.limit {
        page.next = previous
        break
      }

      page.containers.push(Listed {
        container: seen.container,
        first_at: snapshot.timestamp_of(seen.first),
        last_at: snapshot.timestamp_of(seen.last),
      })

      previous = seen.container
    }

    page
  })
}
