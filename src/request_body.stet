// Reads a request's body once there's room for it, so that waiting takes no memory. Its route needs
// `stream_body`, and `max_size` as its `max_body`.
import error
import server/http { Request }
import ./access { Reader }
import ./room

// This has room for the most names, even if JSON's escapes take six bytes for each of theirs.
pub const max_size = 4 << 20

// Passes the body to `respond`, and holds its room until that returns.
pub fn with_room<T: http.Input + Owned + Copy>(
  reader: Reader,
  edit out: http.Stream,
  request: Request,
  body: http.Later<T>,
  respond: fn(edit http.Stream, T) fails error.Error,
) {
  size = request.header("content-length")?.to_int()
    else return in_chunks<T>(reader, edit out, request, respond)
  room.for_body(reader, min(size, max_size), () => {
    parsed = out.with_full_body(body, given => given)
    respond(edit out, parsed)
  })
}

// A body that's sent in chunks doesn't state its size, so its start is read to see whether it's
// small. If it isn't, it takes the room of the largest.
fn in_chunks<T: http.Input + Owned>(
  reader: Reader,
  edit out: http.Stream,
  request: Request,
  respond: fn(edit http.Stream, T) fails error.Error,
) {
  room.for_first_chunks(reader, () => {
    var body = List<u8>()
    while body.size <= room.max_small_body {
      chunk = out.next_chunk(request) else return respond(edit out, parse<T>(request, body))
      body.append(chunk)
    }

    room.for_body(reader, max_size, () => {
      while out.next_chunk(request) is some(chunk) { body.append(chunk) }
      respond(edit out, parse<T>(request, replace(edit body, [])))
    })
  })
}

// Reads it as the server would read a handler's input, and frees it.
fn parse<T: http.Input + Owned>(request: Request, take body: List<u8>) -> T {
  text = body.utf8() else fail refusal_of_binary(request)
  request.with_body(text).any_sent().read<T>()
}

// This follows what the server does with a body that states its size. It never decompresses one,
// and reads any text, whatever encoding that claims. The header only explains why one isn't text.
fn refusal_of_binary(request: Request) -> error.Error {
  if request.header("content-encoding") is none {
    return error.bad_request("the body isn't valid UTF-8")
  }

  error.new(415, "the body has to be sent with no content-encoding", code: "bad_type")
}
