// Reads the snapshots that a scraper posts.
import error
import json { Json }
import time
import server/http
import ./snapshot { Container, Count }

const max_snapshots = 5_000

pub data Posted is Json {
  container: Container,
  at: time.Timestamp,
  periods: Count,
  throttled_periods: Count,
  throttled_usec: Count,
}

type PostedList = List<Posted> where it.size <= max_snapshots, "can't have more than 5000 snapshots"
pub data Batch is Json { snapshots: PostedList }

// Returns all of the snapshots, or else those before the first that can't be read, with the refusal
// for that one. It fails if the body is at fault as a whole.
pub fn read_until_fault(body: http.Body, whole: http.Later<Batch>) -> (List<Posted>, error.Error?) {
  batch = whole.read() catch refusal {
    if not error.field_of(refusal).starts_with("snapshots[") { fail refusal }

    var readable = List<Posted>()
    for text in snapshot_texts(body) else fail refusal {
      // These are the options that the server reads a body with.
      posted = json.decode_known<Posted>(
        text,
        :known,
        accepts_quoted_numbers: false,
        accepts_null_as_empty: false,
      ) catch _ {
        break
      }

      readable.push(posted)
    }

    return (readable, refusal)
  }

  (batch.snapshots, none)
}

// Returns each snapshot as it's written, or none if the body begins with another field. The server
// stops at a snapshot that it can't read, so this has to check the syntax and the count again.
fn snapshot_texts(body: http.Body) -> List<Str>? {
  syntax_only = json.Options { max_depth: 0, keep_deeper_raw: true }
  _ = json.parse_with(body.bytes, syntax_only) catch e {
    fail error.bad_request(e.reason_as_sentence())
  }

  var fields = json.Parts.of(body.bytes.utf8() else panic("JSON is UTF-8"))
  (name, list) = try fields.next_member()
  if name != "snapshots" { return none }

  var items = json.Parts.of(list), texts = List<Str>()
  while items.next_item() is some(text) {
    if texts.size == max_snapshots {
      too_many = error.bad_request("can't have more than {max_snapshots} snapshots")
      fail error.with_field(too_many, "snapshots")
    }

    texts.push(text)
  }

  texts
}
