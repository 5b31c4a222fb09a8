// The log's record of who changed whose token. An admin who issues a token can act as its account,
// so none is told of a change until its line is in the log.
//
// A handler can't see to that. It ends before its commit.
import error
import runtime
import server/http
import ./access { Bearer }

// The usual order of a request's steps, with that line just before the reply.
pub data BeforeReply {}

pub BeforeReply is http.Order<Bearer> {
  fn answer(
    self,
    edit arrived: http.Arrived<Bearer>,
    steps: http.OrderSteps<Bearer>,
  ) -> http.Response {
    arrived.require_path()
    route = arrived.require_route()
    if arrived.pattern(route) != "/accounts/:id/token" { return arrived.run(steps, route) }

    caller = arrived.caller()  // It's gone once the route has run.
    response = arrived.run(steps, route)
    if response.status >= 300 { return response }

    admin = caller?.account_id else panic("only an admin's change succeeds")
    id = arrived.values(route)[0].1.to_int() else panic("the handler read it as a number")
    write_or_fail(
      if route.method == "POST" {
        "token: account {admin} issued a token for account {id}"
      } else {
        "token: account {admin} revoked account {id}'s token"
      }
    )

    response
  }
}

// The log drops a line if its disk is full or its reader is far behind, and only counts it.
fn write_or_fail(line: LogLine) {
  lost_before = runtime.read(:log_lost)
  Log.line(line)
  if runtime.read(:log_lost) != lost_before {
    fail error.with_client_message(
      error.other(line),
      "the old token no longer works, but the log can't be written, so mend that and ask again",
    )
  }
}
