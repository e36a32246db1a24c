// The library ignores a query or a body that a handler doesn't ask for. A route that changes
// something takes these to refuse them instead, since it would otherwise do what wasn't meant.
import error
import json
import server/http { Request }

pub type NoQuery {}

pub NoQuery is http.Input {
  source = :request

  fn read(request: Request, _name: Str) -> NoQuery {
    if request.target().cut('?').1 is some(query) and not query.is_empty() {
      fail error.bad_request("This route takes no query parameters.")
    }

    NoQuery {}
  }
}

// An empty JSON object counts as no body, whatever its content type.
pub type NoBody {}

pub NoBody is http.Input {
  source = :request

  fn read(request: Request, _name: Str) -> NoBody {
    body = request.any_sent().body()
    if not (body.is_empty() or is_empty_object(body)) {
      fail error.bad_request("This route takes no body.")
    }

    NoBody {}
  }
}

fn is_empty_object(body: [u8]) -> Bool {
  json.try_decode<Map<Text, json.RawJson>>(body.utf8_lossy()) is some(fields) and fields.is_empty()
}
