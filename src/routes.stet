// Every route is added by one of these verbs. They're the library's, except that they refuse a
// query parameter that isn't a field of one of the handler's `http.Query` inputs.
import error
import format
import serving
import server/db { ForAdmit, Tx }
import server/http { Input, Reply }
import server/marks
import server/repeats
import server/row_ids { Searchable }
import server/verbs { Caller, Outcome, Route }

// ## Verbs
// W is the handler's first parameter, and `..A` stands for those that are read from the request.

// Import this by name, and a router has the methods below.
pub trait Verbs: verbs.Verbs {}
pub http.Router<C: Copy + Owned> is Verbs

pub fn Verbs.read<W: Caller<Self.Id>, A: record of Input + Named, R: Reply>(
  edit self,
  route: Route<http.Reads, Self.Id, Strict<W, A>, A, R>,
  handler: exposed fn(W, ..A) -> R fails error.Error allowing marks.InRead,
) {
  from handler

  verbs.Verbs.read(edit self, route, (by: Strict<W, A>, ..inputs) => handler(by.caller, ..inputs))
}

pub fn Verbs.query<W: Caller<Self.Id>, A: record of Input + Named, R: Reply>(
  edit self,
  route: Route<http.Reads, Self.Id, Strict<W, A>, A, R>,
  handler: readonly fn(W, edit Tx, ..A) -> R fails error.Error allowing serving.Reads,
) {
  from handler

  verbs.Verbs.query(edit self, route, (by: Strict<W, A>, edit tx: Tx, ..inputs) => {
    handler(by.caller, edit tx, ..inputs)
  })
}

pub fn Verbs.stream<W: Caller<Self.Id>, A: record of Input + Named>(
  edit self,
  route: Route<http.Reads, Self.Id, Strict<W, A>, A>,
  handler: exposed fn(W, edit http.Stream, ..A) fails error.Error allowing marks.InRead,
) {
  from handler

  verbs.Verbs.stream(edit self, route, (by: Strict<W, A>, edit out: http.Stream, ..inputs) => {
    handler(by.caller, edit out, ..inputs)
  })
}

pub fn Verbs.change<W: Caller<Self.Id>, A: record of Input + Named, R: Searchable + Outcome of db.Recorded>(
  edit self,
  route: Route<http.Writes, Self.Id, Strict<W, A>, A, R>,
  handler: pure fn(W, edit Tx, ..A) -> R fails error.Error allowing marks.InTx,
  key: repeats.Use = :optional,
) {
  from handler

  verbs.Verbs.change(edit self, route, key: key, (by: Strict<W, A>, edit tx: Tx, ..inputs) => {
    handler(by.caller, edit tx, ..inputs)
  })
}

// ## Refusing a parameter

// A W whose request has no parameter that A doesn't read.
pub check Strict<W, A> { caller: W }

pub Strict<W: Caller<C>, A: record of Input + Named> is Caller {
  checks = W.checks
  role = W.role
  may_write = W.may_write
  never_refuses = W.never_refuses

  // A refusal in `admit` would become a 409 if the request's idempotency key had been used.
  fn enter(by: W.By, request: http.Request) {
    W.enter(by, request)
    sent = parameters_in(request.target())
    stray = sent.first_where(name => not read_by<A>.has(name)) else return

    // A 401 or a 403 comes first, as it does for a body's unknown field.
    if empty<W.Given>() is some(given) {
      W.Tx.by_itself(tx => { _ = W.admit(copy by, given, edit tx) })
    }

    fail error.with_field(error.bad_request("isn't a known parameter", code: "unknown_name"), stray)
  }

  fn admit(take by: W.By, given: W.Given, edit tx: W.Tx) -> Strict<W, A> {
    Strict { caller: W.admit(by, given, edit tx) }
  }

  fn rank(self) -> Int { @caller.rank() }
}

// Returns none if R has any fields.
fn empty<R: record of Input>() -> R? {
  R { for _ => { return none } } catch _ { none }
}

// The query parameters that an input reads.
pub trait Named { const parameters: List<Str> }

every http.Query is Named {
  parameters = format.names_of<Self, http.InQuery>()
}

every other type is Named {
  parameters = []
}

const read_by<A: record of Input + Named>: List<Str> = {
  var names = List<Str>()
  for part<F> in A { names.extend(F.parameters) }
  names
}

// A name that can't be decoded is left as it was sent.
fn parameters_in(target: Str) -> List<Text> {
  query = target.cut('?').1 else return []
  query.split('&').filter(pair => not pair.is_empty()).map(pair => {
    sent = pair.cut('=').0
    sent.replace("+", " ").percent_decode() else Text(sent)
  })
}

expect parameters_in(each("/gears", "/gears?", "/gears?&")).is_empty()
expect parameters_in("/gears?a=1=2&&b&c?=&=3") == ["a", "b", "c?", ""]
expect parameters_in("/gears?%6cimit=1&a+b%26c=%zz&%zz&%ff") == ["limit", "a b&c", "%zz", "%ff"]
