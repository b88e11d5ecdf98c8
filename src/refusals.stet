// The order in which a request is refused. It's the library's (`stet doc ROUTES.order`), with two
// changes:
// - A write whose token has ended gets 401, however late its body is, and even if it's a repeat.
// - A query parameter that the route doesn't take gets 400. That comes after a 401 or a 403, and
//   before the request's idempotency key is looked at or its handler runs.
import error
import format
import server/db { ForAdmit }
import server/http { Input }
import server/verbs { Caller }
import ./sign_in { Identity }

// ## A token that has ended

// main.stet serves every request in this order. The library says 503 for a body that's over 3 s
// late, and 409 for a used idempotency key, in place of the 401 from the caller's `admit`. So after
// either, this looks at the token itself.
pub data EndedTokenFirst {}

pub EndedTokenFirst is http.Order<Identity> {
  fn answer(
    self,
    edit arrived: http.Arrived<Identity>,
    steps: http.OrderSteps<Identity>,
  ) -> http.Response {
    arrived.require_path()
    route = arrived.require_route()
    caller = arrived.caller()
    arrived.run(steps, route) catch e {
      if route.writes and e.cause is :not_started | :already_done and caller is some(identity) {
        _ = db.snapshot(tx => sign_in.check_again(identity, edit tx))
      }

      fail e
    }
  }
}

// ## A stray parameter

// The caller W, whose request has no query parameter that the handler's inputs A don't read.
// routes.stet wraps every route's caller in this.
pub check Strict<W, A> { pub readonly caller: W }

pub Strict<W: Caller<C>, A: record of Input + Named> is Caller {
  checks = W.checks
  role = W.role
  may_write = W.may_write
  never_refuses = W.never_refuses

  // A refusal in `admit` would become a 409 if the request's idempotency key had been used.
  fn enter(by: W.By, request: http.Request) {
    W.enter(by, request)
    sent = parameters_in(request.target())
    stray = sent.first_where(name => not read_by<A>.has(name)) else return

    // A 401 or a 403 comes first, as it does for a body's unknown field. Those come from `admit`,
    // which hasn't run yet, so it's run here. It needs its `given`, which the library hasn't yet
    // read from the request. Every caller here takes `()`, which can be made without reading.
    // One that took more would skip this, and get the 400 ahead of its own refusal.
    if value_without_fields<W.Given>() is some(given) {
      W.Tx.by_itself(tx => { _ = W.admit(copy by, given, edit tx) })
    }

    fail error.with_field(error.bad_request("isn't a known parameter", code: "unknown_name"), stray)
  }

  fn admit(take by: W.By, given: W.Given, edit tx: W.Tx) -> Strict<W, A> {
    Strict { caller: W.admit(by, given, edit tx) }
  }

  fn rank(self) -> Int { @caller.rank() }
}

// Returns the only value of a record that has no fields, such as `()`, and none for any other
// record. It builds an R field by field, and gives up at the first.
fn value_without_fields<R: record of Input>() -> R? {
  R { for _ => { return none } } catch _ { none }
}

// The query parameters that an input reads.
pub trait Named { const parameters: List<Str> }

every http.Query is Named {
  parameters = format.names_of<Self, http.InQuery>()
}

every other type is Named {
  parameters = []
}

const read_by<A: record of Input + Named>: List<Str> = {
  var names = List<Str>()
  for part<F> in A { names.extend(F.parameters) }
  names
}

// A name that can't be decoded is left as it was sent.
fn parameters_in(target: Str) -> List<Text> {
  query = target.cut('?').1 else return []
  query.split('&').filter(pair => not pair.is_empty()).map(pair => {
    sent = pair.cut('=').0
    sent.replace("+", " ").percent_decode() else Text(sent)
  })
}

expect parameters_in(each("/gears", "/gears?", "/gears?&")).is_empty()
expect parameters_in("/gears?a=1=2&&b&c?=&=3") == ["a", "b", "c?", ""]
expect parameters_in("/gears?%6cimit=1&a+b%26c=%zz&%zz&%ff") == ["limit", "a b&c", "%zz", "%ff"]
