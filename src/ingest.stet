// The route that scrapers post snapshots to.
import error
import json { Json }
import server/http { Request, Response, SignedIn }
import server/verbs { Verbs }
import ./access { Scraper }
import ./batch { Batch, Posted }
import ./snapshot { Counters }
import ./state { database, State }

// A snapshot can't be removed, and one from a clock that's far ahead would distort all that comes
// before it.
const max_clock_lead = 10m

pub fn add_routes(edit router: http.Router<Text>) {
  // Finding the fault in a body of this size can take more than the usual 250 ms.
  options = http.Options { ..access.for_scrapers, max_body: 4 << 20, cpu: 2s }
  router.with(options, group => group.write("POST /snapshots", post))
}

data Receipt is Json { stored: Int = 0, duplicates: Int = 0 }

// Saves the whole batch, or none of it.
fn post(scraper: Scraper, request: Request, body: http.Body, whole: http.Later<Batch>) -> Response {
  (readable, unreadable) = batch.read_until_fault(body, whole)
  database.write(request, scraper.caller, (state, tx) => {
    http.json_of(200, store_all(edit state, readable, unreadable, tx.now))
  })
}

// `unreadable` refuses the snapshot that came after these, so it's the last thing to be raised.
fn store_all(
  edit state: State,
  snapshots: [Posted],
  unreadable: error.Error?,
  now: Moment,
) -> Receipt {
  // A receipt means that each of the snapshots is in the store, just as it was posted.
  claim if succeeds {
    unreadable is none and every posted in snapshots { is_stored(posted, state) }
  }

  claim if succeeds { result.stored + result.duplicates == snapshots.size }

  var receipt = Receipt {}
  for index, posted in snapshots {
    // Recording a snapshot loses none of the batch's earlier ones.
    invariant every i in 0..index { is_stored(snapshots[i], state) }

    field = "snapshots[{index}]"
    at = time_of(posted, field, now)
    match state.record(posted.container, at, counters_of(posted, field)) {
      :stored => receipt.stored += 1
      :duplicate => receipt.duplicates += 1
      :conflict => {
        fail error.with_field(error.conflict("has other counters stored for its time"), field)
      }
    }
  }

  if unreadable is some(refusal) { fail refusal }
  receipt
}

spec fn is_stored(posted: Posted, state: State) -> Bool {
  at = snapshot.Instant.of(posted.at.moment().micros()) else return false
  state.counters_at(posted.container, at) is some(kept)
    and kept.periods == posted.periods
    and kept.throttled_periods == posted.throttled_periods
    and kept.throttled_usec == posted.throttled_usec
}

fn time_of(posted: Posted, field: Str, now: Moment) -> snapshot.Instant {
  if posted.at.moment() > now + max_clock_lead {
    fail error.with_field(error.bad_request("is in the future"), "{field}.at")
  }

  snapshot.instant_in("{field}.at", posted.at)
}

fn counters_of(posted: Posted, field: Str) -> Counters {
  Posted { periods, throttled_periods, throttled_usec, .. } = posted
  if throttled_periods > periods {
    fail error.with_field(error.bad_request("can't exceed periods"), "{field}.throttled_periods")
  }

  Counters { periods, throttled_periods, throttled_usec }
}
