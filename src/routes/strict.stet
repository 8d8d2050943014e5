// A rewind or a retraction goes ahead only on a request that it wholly understands.
import error
import server/http { Request }

// Canceling is final, so a stamp that was sent in the wrong place has to stop it. The library
// refuses a body's unknown fields, but ignores a query's.
pub fn refuse_query(request: Request) {
  if request.target().cut('?').1 is some(query) and not query.is_empty() {
    fail error.bad_request("This takes no query. A stamp goes in the body.")
  }
}
